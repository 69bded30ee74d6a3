// A pull is the tape to copy for a piece: the piece, with a handle at each end to fade over.
import ./cutting { Remains }
import ./spans { Span }
import ./tapes { Tape }

pub type HandleMs = Int where 0 <= it <= 10_000

// A withdrawn passage is no more use than what's past the tape's end, so a handle stops at either.
pub fn pull(piece: Span, tape: Tape, remains: Remains, handle_ms: HandleMs) -> Span {
  require piece.end_ms <= tape.length_ms

  stretches = remains.of_tape(tape.id)
  around = stretches[stretches.partition_point(stretch => stretch.end_ms < piece.end_ms)]
  Span {
    start_ms: max(piece.start_ms - handle_ms, around.start_ms),
    end_ms: min(piece.end_ms + handle_ms, min(around.end_ms, tape.length_ms)),
  }
}
