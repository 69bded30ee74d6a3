// Applies withdrawals to clips. Clips are stored as they were logged, and only shown through this.
import json { Json }
import sql { Row }
import ./span_index { SpanIndex }
import ./spans { Span, whole_tape }
import ./withdrawals { Withdrawal }

pub data Clip { id: Int, tape_id: Int, span: Span }
pub Clip is Row

// What's left of a clip, which may be nothing.
pub data CutClip { clip_id: Int, tape_id: Int, length_ms: Int, pieces: List<Span> }
pub CutClip is Json

// The span, which is on this tape, doesn't share a millisecond with any withdrawal.
pub spec fn is_clear(tape_id: Int, span: Span, withdrawals: [Withdrawal]) -> Bool {
  every each in withdrawals {
    each.tape_id != tape_id
      or each.span.end_ms <= span.start_ms
      or span.end_ms <= each.span.start_ms
  }
}

pub spec fn CutClip.is_cut_from(self, clip: Clip, withdrawals: [Withdrawal]) -> Bool {
  @clip_id == clip.id
    and @tape_id == clip.tape_id
    and @length_ms == @pieces.sum(piece => piece.end_ms - piece.start_ms)
    and spans.are_in_order(@pieces)
    and every piece in @pieces {
      piece.is_inside(clip.span)
        and piece.end_ms - piece.start_ms >= 1000
        and is_clear(clip.tape_id, piece, withdrawals)
    }
    and every usable: Span {
      if usable.is_inside(clip.span)
          and usable.end_ms - usable.start_ms >= 1000
          and is_clear(clip.tape_id, usable, withdrawals) {
        any piece in @pieces { usable.is_inside(piece) }
      }
    }
}

// The stretches of a tape that can still be used, in order.
spec fn are_left_of(tape_id: Int, stretches: [Span], withdrawals: [Withdrawal]) -> Bool {
  spans.are_in_order(stretches)
    and every stretch in stretches { is_clear(tape_id, stretch, withdrawals) }
    and every usable: Span {
      if usable.end_ms - usable.start_ms >= 1000 and is_clear(tape_id, usable, withdrawals) {
        any stretch in stretches { usable.is_inside(stretch) }
      }
    }
}

// What some withdrawals have left of each tape. It's worked out once for all the clips of a draft,
// and a tape has at most one stretch for each of its seconds, however much is withdrawn from it.
pub type Remains { pub readonly withdrawals: [Withdrawal], by_tape: Map<Int, List<Span>> }
  claim every each in @withdrawals { @by_tape.has(each.tape_id) }
  claim every tape_id, stretches in @by_tape { are_left_of(tape_id, stretches, @withdrawals) }

const untouched: List<Span> = [whole_tape]

pub fn remains_after(withdrawals: [Withdrawal]) -> Remains {
  claim result.withdrawals == withdrawals

  var by_tape = Map<Int, List<Span>>()
  for tape_id, group in withdrawals.group_by(each => each.tape_id) {
    by_tape[tape_id] = spans.surviving_pieces(whole_tape, group.map(each => each.span))
  }

  Remains { withdrawals, by_tape }
}

pub fn Remains.of_tape(self, tape_id: Int) -> [Span] {
  claim are_left_of(tape_id, result, @withdrawals)

  @by_tape.get(tape_id) else untouched
}

// Tells whether a span has any of some withdrawals' passages, without looking at each.
pub type WithdrawalIndex { pub readonly withdrawals: [Withdrawal], by_tape: Map<Int, SpanIndex> }
  claim every each in @withdrawals { @by_tape.has(each.tape_id) }
  claim every tape_id, index in @by_tape {
    every span: Span {
      span.avoids(index.spans) == is_clear(tape_id, span, @withdrawals)
    }
  }

pub fn WithdrawalIndex.new(withdrawals: [Withdrawal]) -> WithdrawalIndex {
  claim result.withdrawals == withdrawals

  var by_tape = Map<Int, SpanIndex>()
  for tape_id, group in withdrawals.group_by(each => each.tape_id) {
    by_tape[tape_id] = SpanIndex(group.map(each => each.span))
  }

  WithdrawalIndex { withdrawals, by_tape }
}

pub fn WithdrawalIndex.overlaps(self, tape_id: Int, span: Span) -> Bool {
  claim result == not is_clear(tape_id, span, @withdrawals)

  @by_tape.get(tape_id) is some(index) and index.overlaps(span)
}

pub fn Clip.cut(self, remains: Remains) -> CutClip {
  claim result.is_cut_from(self, remains.withdrawals)

  pieces = spans.pieces_within(@span, remains.of_tape(@tape_id))
  length_ms = pieces.sum(piece => piece.end_ms - piece.start_ms)
  CutClip { clip_id: @id, tape_id: @tape_id, length_ms, pieces }
}
