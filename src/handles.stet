// A pull is the tape to copy for a piece: the piece, with a handle at each end to fade over.
import ./cutting { Remains }
import ./spans { Span }
import ./tapes { Tape }
import ./withdrawals { Withdrawal }

pub type HandleMs = Int where 0 <= it <= 10_000

// It has all of the piece, stays on its tape, has nothing that's withdrawn, and adds at most a
// handle at each end.
spec fn may_pull(
  span: Span,
  piece: Span,
  tape: Tape,
  withdrawals: [Withdrawal],
  handle_ms: Int,
) -> Bool {
  piece.is_inside(span)
    and span.end_ms <= tape.length_ms
    and cutting.is_clear(tape.id, span, withdrawals)
    and piece.start_ms - span.start_ms <= handle_ms
    and span.end_ms - piece.end_ms <= handle_ms
}

// Neither of its handles could be any longer.
pub spec fn is_longest_pull(
  span: Span,
  piece: Span,
  tape: Tape,
  withdrawals: [Withdrawal],
  handle_ms: Int,
) -> Bool {
  may_pull(span, piece, tape, withdrawals, handle_ms) and every other: Span {
    if may_pull(other, piece, tape, withdrawals, handle_ms) { other.is_inside(span) }
  }
}

// A withdrawn passage is no more use than what's past the tape's end, so a handle stops at either.
pub fn pull(piece: Span, tape: Tape, remains: Remains, handle_ms: HandleMs) -> Span {
  require piece.end_ms <= tape.length_ms
  proved require piece.end_ms - piece.start_ms >= 1000
  proved require cutting.is_clear(tape.id, piece, remains.withdrawals)
  claim is_longest_pull(result, piece, tape, remains.withdrawals, handle_ms)
  claim never panics

  stretches = remains.of_tape(tape.id)
  around = stretches[stretches.partition_point(stretch => stretch.end_ms < piece.end_ms)]
  Span {
    start_ms: max(piece.start_ms - handle_ms, around.start_ms),
    end_ms: min(piece.end_ms + handle_ms, min(around.end_ms, tape.length_ms)),
  }
}
