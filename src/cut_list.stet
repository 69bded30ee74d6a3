// Lists each piece that a draft plays, with the tape that the producer copies to mix it.
import json { Json }
import server/db { Tx }
import server/http { Staff }
import server/verbs { Verbs }
import ./clips
import ./cutting
import ./db_clock
import ./drafts
import ./handles { HandleMs }
import ./running_order { Slot }
import ./spans { Span }
import ./tapes { Tape }
import ./wire
import ./withdrawals { Withdrawal }

pub fn add_routes(edit router: http.Router<Text>) {
  router.with(wire.cutting_limits, group => group.query("GET /drafts/:id/cuts", show_cuts))
}

// `item` is its clip's position in the draft, and `at_ms` is when it begins in the episode.
data Cut { item: Int, clip_id: Int, tape_id: Int, at_ms: Int, span: Span, pull: Span }
Cut is Json

data Handles is http.Query { handle_ms: HandleMs = 2000 }

// A mix has the pieces that there were at `exported_at`, so that's the time for its airing to give.
data CutList is Json { draft_id: Int, exported_at: Moment, running_ms: Int, cuts: List<Cut> }

fn show_cuts(staff: Staff<Text>, edit tx: Tx, id: Int, wanted: Handles) -> CutList {
  // It has just the pieces and the length that the draft plays, whatever handles were asked for.
  claim if succeeds {
    any drafts.contents(_, _, draft_id) returned stored {
      draft_id == id
        and result.running_ms == stored.running_order().running_ms
        and are_pieces_of(result.cuts, stored.running_order().slots)
    }
  }

  // Each pull is as long as it can be, given its tape and the withdrawals that were read for it.
  claim if succeeds {
    any drafts.contents(_, _, _) returned stored {
      any tapes.by_id(_, _, _) returned used {
        every cut in result.cuts {
          clips.were_read_for(stored.withdrawals, cut.tape_id)
            and cut.has_longest_pull(stored.withdrawals, used, wanted.handle_ms)
        }
      }
    }
  }

  draft = drafts.find(edit tx, staff, id)
  exported_at = db_clock.transaction_start(edit tx)
  stored = drafts.contents(edit tx, staff, id)
  used = tapes.by_id(edit tx, staff, stored.tape_ids())

  order = stored.running_order()
  cuts = cuts_of(order.slots, stored.withdrawals, used, wanted.handle_ms)
  CutList { draft_id: draft.id, exported_at, running_ms: order.running_ms, cuts }
}

// It's one of its item's pieces, and begins as the piece before it ends.
spec fn Cut.is_played_in(self, slots: [Slot]) -> Bool {
  0 <= @item < slots.size
    and slots[@item].content is :clip(clip)
    and @clip_id == clip.clip_id
    and @tape_id == clip.tape_id
    and any n in 0..clip.pieces.size {
      @span == clip.pieces[n]
        and @at_ms
          == slots[@item].at_ms + clip.pieces[..n].sum(piece => piece.end_ms - piece.start_ms)
    }
}

spec fn Cut.comes_before(self, item: Int, span: Span) -> Bool {
  @item < item or (@item == item and @span.end_ms < span.start_ms)
}

spec fn are_in_playing_order(cuts: [Cut]) -> Bool {
  every i in 1..cuts.size { cuts[i - 1].comes_before(cuts[i].item, cuts[i].span) }
}

spec fn lists_all_of(cuts: [Cut], item: Int, pieces: [Span]) -> Bool {
  every piece in pieces {
    any cut in cuts { cut.item == item and cut.span == piece }
  }
}

spec fn lists_every_piece(cuts: [Cut], slots: [Slot]) -> Bool {
  every item in 0..slots.size {
    if slots[item].content is :clip(clip) { lists_all_of(cuts, item, clip.pieces) }
  }
}

// Each piece has one cut, in playing order, and there are no others.
spec fn are_pieces_of(cuts: [Cut], slots: [Slot]) -> Bool {
  every cut in cuts { cut.is_played_in(slots) }
    and are_in_playing_order(cuts)
    and lists_every_piece(cuts, slots)
}

spec fn Cut.has_longest_pull(
  self,
  withdrawals: [Withdrawal],
  used: Map<Int, Tape>,
  handle_ms: Int,
) -> Bool {
  used.get(@tape_id) is some(tape)
    and handles.is_longest_pull(@pull, @span, tape, withdrawals, handle_ms)
}

fn cuts_of(
  slots: [Slot],
  withdrawals: [Withdrawal],
  used: Map<Int, Tape>,
  handle_ms: HandleMs,
) -> List<Cut> {
  proved require every id, tape in used { tape.id == id }
  proved require every slot in slots {
    if slot.content is :clip(clip) {
      spans.are_in_order(clip.pieces) and every piece in clip.pieces {
        piece.end_ms - piece.start_ms >= 1000 and cutting.is_clear(clip.tape_id, piece, withdrawals)
      }
    }
  }

  claim are_pieces_of(result, slots)
  claim every cut in result { cut.has_longest_pull(withdrawals, used, handle_ms) }

  // The producer is never told to copy a millisecond that anyone has withdrawn.
  claim every cut in result {
    every withdrawal in withdrawals {
      every ms: Int {
        not (withdrawal.tape_id == cut.tape_id and withdrawal.span.has(ms) and cut.pull.has(ms))
      }
    }
  }

  remains = cutting.remains_after(withdrawals)
  var cuts = List<Cut>()
  for item, slot in slots {
    invariant every cut in cuts { cut.item < item and cut.is_played_in(slots) }
    invariant are_in_playing_order(cuts) and lists_every_piece(cuts, slots[..item])

    :clip(clip) = slot.content else continue
    tape = used.get(clip.tape_id) else panic("a foreign key keeps a clip's tape")
    var at_ms = slot.at_ms
    for n, span in clip.pieces {
      invariant at_ms == slot.at_ms + clip.pieces[..n].sum(piece => piece.end_ms - piece.start_ms)
      invariant if n < clip.pieces.size and cuts.last() is some(last) {
        last.comes_before(item, clip.pieces[n])
      }

      invariant lists_every_piece(cuts, slots[..item])
        and lists_all_of(cuts, item, clip.pieces[..n])

      pull = handles.pull(span, tape, remains, handle_ms)
      cuts.push(Cut { item, clip_id: clip.clip_id, tape_id: clip.tape_id, at_ms, span, pull })
      at_ms += span.length_ms()
    }
  }

  cuts
}
