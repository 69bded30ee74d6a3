// Applies withdrawals to clips. Clips are stored as they were logged, and only shown through this.
import json { Json }
import sql { Row }
import ./spans { Span }
import ./withdrawals { Withdrawal }

pub data Clip { id: Int, tape_id: Int, span: Span }
pub Clip is Row

// What's left of a clip, which may be nothing.
pub data CutClip { clip_id: Int, tape_id: Int, length_ms: Int, pieces: List<Span> }
pub CutClip is Json

// The span, which is on this tape, doesn't share a millisecond with any withdrawal.
pub spec fn is_clear(tape_id: Int, span: Span, withdrawals: [Withdrawal]) -> Bool {
  every each in withdrawals {
    each.tape_id != tape_id
      or each.span.end_ms <= span.start_ms
      or span.end_ms <= each.span.start_ms
  }
}

pub spec fn CutClip.is_cut_from(self, clip: Clip, withdrawals: [Withdrawal]) -> Bool {
  @clip_id == clip.id
    and @tape_id == clip.tape_id
    and @length_ms == @pieces.sum(piece => piece.end_ms - piece.start_ms)
    and spans.are_in_order(@pieces)
    and every piece in @pieces {
      piece.is_inside(clip.span)
        and piece.end_ms - piece.start_ms >= 1000
        and is_clear(clip.tape_id, piece, withdrawals)
    }
    and every usable: Span {
      if usable.is_inside(clip.span)
          and usable.end_ms - usable.start_ms >= 1000
          and is_clear(clip.tape_id, usable, withdrawals) {
        any piece in @pieces { usable.is_inside(piece) }
      }
    }
}

pub fn Clip.cut(self, withdrawals: [Withdrawal]) -> CutClip {
  claim result.is_cut_from(self, withdrawals)

  passages = withdrawals.filter_map(each => {
    if each.tape_id == @tape_id and each.span.overlaps(@span) { each.span } else { none }
  })

  pieces = spans.surviving_pieces(@span, passages)
  length_ms = pieces.sum(piece => piece.end_ms - piece.start_ms)
  CutClip { clip_id: @id, tape_id: @tape_id, length_ms, pieces }
}
