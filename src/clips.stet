// A clip is a stretch of one tape. It has no label, since that would be likely to quote its words.
import error
import json { Json }
import server/db { Page, Tx }
import server/http { Created, Staff }
import server/row
import server/verbs { Verbs }
import ./access { Producer }
import ./cutting { Clip, CutClip }
import ./spans { Span }
import ./tapes
import ./wire { Added, Paging }
import ./withdrawals { Withdrawal }

pub fn add_routes(edit router: http.Router<Text>) {
  router.change("POST /tapes/:id/clips", add_clip)
  router.with(wire.cutting_limits, group => {
    group.query("GET /tapes/:id/clips", list_clips)
    group.query("GET /clips/:id", show_clip)
  })
}

pub fn find(edit tx: Tx, staff: Staff<Text>, id: Int) -> Clip {
  error.found(tx.find<Clip>(access.clips(staff), id))
}

pub fn by_id(edit tx: Tx, staff: Staff<Text>, ids: [Int]) -> Map<Int, Clip> {
  found = tx.all<Clip>("select * from {access.clips(staff)} where id = any({ids})")
  Map.of(found, clip => (clip.id, clip))
}

// A proof can't see what a statement returns, so the claims stop at this one.
fn select_withdrawals(edit tx: Tx, staff: Staff<Text>, tape_ids: [Int]) -> List<Withdrawal> {
  tx.all<Withdrawal>("select * from {access.withdrawals(staff)} where tape_id = any({tape_ids})")
}

// These are all the rows that the database gave, when it was asked about tapes that include this.
pub spec fn were_read_for(withdrawals: [Withdrawal], tape_id: Int) -> Bool {
  any select_withdrawals(_, _, tape_ids) returned rows {
    tape_ids.has(tape_id) and withdrawals == rows
  }
}

// Returns every withdrawal from these clips' tapes.
pub fn withdrawals_from(edit tx: Tx, staff: Staff<Text>, clips: [Clip]) -> List<Withdrawal> {
  claim if succeeds {
    every clip in clips { were_read_for(result, clip.tape_id) }
  }

  select_withdrawals(edit tx, staff, Set.of(clips.map(clip => clip.tape_id)).keys())
}

// The withdrawals from its tape were read, and none of them is heard in it.
pub spec fn is_safe_to_play(clip: CutClip) -> Bool {
  any select_withdrawals(_, _, tape_ids) returned rows {
    tape_ids.has(clip.tape_id)
      and every piece in clip.pieces { cutting.is_clear(clip.tape_id, piece, rows) }
  }
}

data NewClip is Json { span: Span }

// It may cover a passage that's already withdrawn, and is then cut like any other.
fn add_clip(producer: Producer, edit tx: Tx, id: Int, new: NewClip) -> Created<Added> {
  tapes.find(edit tx, producer.staff, id).check_holds(new.span)
  is_usable = new.span.length_ms() >= spans.shortest_piece_ms
  error.check(is_usable, "A clip has to last at least a second.", code: "too_short")

  Created(row.required(tx.execute_one<Added>("""
    insert into {producer.clips()} (tape_id, start_ms, end_ms)
    values ({id}, {new.span.start_ms}, {new.span.end_ms}) returning *
    """)))
}

fn list_clips(staff: Staff<Text>, edit tx: Tx, id: Int, paging: Paging) -> Page<CutClip> {
  claim if succeeds {
    every clip in result.items { is_safe_to_play(clip) }
  }

  tape = tapes.find(edit tx, staff, id)
  page = tx.page<Clip>(access.clips(staff).where("tape_id = {tape.id}"), "id", paging.page())
  withdrawn = withdrawals_from(edit tx, staff, page.items)
  remains = cutting.remains_after(withdrawn)
  Page { items: page.items.map(clip => clip.cut(remains)), next: page.next }
}

fn show_clip(staff: Staff<Text>, edit tx: Tx, id: Int) -> CutClip {
  claim if succeeds { is_safe_to_play(result) }

  clip = find(edit tx, staff, id)
  withdrawn = withdrawals_from(edit tx, staff, [clip])
  clip.cut(cutting.remains_after(withdrawn))
}
