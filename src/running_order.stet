// Lays a draft's items end to end, as they play once the withdrawals are cut out.
import json { Json }
import ./cutting { Clip, CutClip, Remains, WithdrawalIndex }
import ./spans { Span }
import ./wire { LengthMs }
import ./withdrawals { Withdrawal }

// A draft as the producer arranged it.
pub type Item = clip(Clip) | narration(Narration)
pub data Narration { script: Text, length_ms: LengthMs, about: Clip? }

// Narration is orphaned if nothing is left of the clip that it's about. If that clip has only lost
// a part, the script may still refer to what has gone.
pub type Standing = intact | clip_shortened | orphaned

pub data CutNarration { script: Text, length_ms: Int, about_clip_id: Int?, standing: Standing }

pub type Content = clip(CutClip) | narration(CutNarration)
pub Content is Json { tag = :member("type") }

// A clip with nothing left keeps its slot, so an item has the same position in every cut.
pub data Slot { at_ms: Int, content: Content }
pub Slot is Json

pub data RunningOrder { running_ms: Int, slots: List<Slot> }

// This adds up the pieces themselves, and doesn't trust the length beside them.
pub spec fn played_ms(slot: Slot) -> Int {
  match slot.content {
    :clip(clip) => clip.pieces.sum(piece => piece.end_ms - piece.start_ms)
    :narration(narration) => narration.length_ms
  }
}

spec fn Content.is_cut_from(self, item: Item, withdrawals: [Withdrawal]) -> Bool {
  match item {
    :clip(clip) => self is :clip(cut) and cut.is_cut_from(clip, withdrawals)
    :narration(narration) => self is :narration(cut)
      and cut.script == narration.script
      and cut.length_ms == narration.length_ms
      and cut.about_clip_id == narration.about?.id
      and cut.standing.is_true_of(narration.about, withdrawals)
  }
}

spec fn Standing.is_true_of(self, about: Clip?, withdrawals: [Withdrawal]) -> Bool {
  clip = about else return self is :intact
  if is_gone(clip, withdrawals) { return self is :orphaned }
  if cutting.is_clear(clip.tape_id, clip.span, withdrawals) { return self is :intact }
  self is :clip_shortened
}

// Not one unbroken second of it is left.
pub spec fn is_gone(clip: Clip, withdrawals: [Withdrawal]) -> Bool {
  every usable: Span {
    not (usable.is_inside(clip.span)
      and usable.end_ms - usable.start_ms >= 1000
      and cutting.is_clear(clip.tape_id, usable, withdrawals))
  }
}

fn standing(about: Clip?, remains: Remains) -> Standing {
  claim result.is_true_of(about, remains.withdrawals)

  clip = about else return :intact
  for stretch in remains.of_tape(clip.tape_id) {
    first_piece = stretch.usable_overlap(clip.span) else continue
    return if first_piece == clip.span { :intact } else { :clip_shortened }
  }

  :orphaned
}

fn Item.cut(self, remains: Remains) -> Content {
  claim result.is_cut_from(self, remains.withdrawals)

  match self {
    :clip(clip) => :clip(clip.cut(remains))
    :narration(narration) => :narration(CutNarration {
      script: narration.script,
      length_ms: narration.length_ms,
      about_clip_id: narration.about?.id,
      standing: standing(narration.about, remains),
    })
  }
}

pub fn Content.length_ms(self) -> Int {
  match self {
    :clip(clip) => clip.length_ms
    :narration(narration) => narration.length_ms
  }
}

pub fn lay_out(items: [Item], withdrawals: [Withdrawal]) -> RunningOrder {
  // Each item keeps its place, and loses only what it has to.
  claim result.slots.size == items.size
  claim every i in 0..items.size { result.slots[i].content.is_cut_from(items[i], withdrawals) }

  // No withdrawn millisecond is played.
  claim every slot in result.slots {
    if slot.content is :clip(clip) {
      every piece in clip.pieces {
        every withdrawal in withdrawals {
          every ms: Int {
            not (withdrawal.tape_id == clip.tape_id and withdrawal.span.has(ms) and piece.has(ms))
          }
        }
      }
    }
  }

  // Narration never passes for intact once a millisecond of its clip has been withdrawn.
  claim every i in 0..items.size {
    if items[i] is :narration(narration) and narration.about is some(clip) {
      every withdrawal in withdrawals {
        if withdrawal.tape_id == clip.tape_id and withdrawal.span.overlaps(clip.span) {
          result.slots[i].content is :narration(cut) and cut.standing is not :intact
        }
      }
    }
  }

  // The length is the sum of the pieces, and each slot begins as the last one ends.
  claim result.running_ms == result.slots.sum(played_ms)
  claim every i in 0..items.size { result.slots[i].at_ms == result.slots[..i].sum(played_ms) }

  remains = cutting.remains_after(withdrawals)
  var slots = List<Slot>(), running_ms = 0
  for item in items {
    content = item.cut(remains)
    length_ms = content.length_ms()
    slots.push(Slot { at_ms: running_ms, content })
    running_ms += length_ms
  }

  RunningOrder { running_ms, slots }
}

// Returns the positions of the narration that has this standing, counted from 0.
pub fn RunningOrder.narration_that_is(self, wanted: Standing) -> List<Int> {
  claim every i: Int {
    result.has(i)
      == (0 <= i < @slots.size and @slots[i].content is :narration(cut) and cut.standing == wanted)
  }

  var positions = List<Int>()
  for position, slot in @slots {
    if slot.content is :narration(narration) and narration.standing == wanted {
      positions.push(position)
    }
  }

  positions
}

// Returns the ids of the clips in which some of these withdrawals' passages is heard.
pub fn RunningOrder.clips_that_play(self, withdrawals: [Withdrawal]) -> List<Int> {
  claim every id: Int {
    result.has(id) == any slot in @slots {
      slot.content is :clip(clip)
        and clip.clip_id == id
        and any piece in clip.pieces { not cutting.is_clear(clip.tape_id, piece, withdrawals) }
    }
  }

  withdrawn = WithdrawalIndex(withdrawals)
  var ids = List<Int>()
  for slot in @slots {
    :clip(clip) = slot.content else continue
    if clip.pieces.any(piece => withdrawn.overlaps(clip.tape_id, piece)) {
      ids.push_unique(clip.clip_id)
    }
  }

  ids
}

// A clip that plays some of a passage also does so under fewer withdrawals.
pub proof fn fewer_cuts_play_more(
  items: [Item],
  fewer: [Withdrawal],
  more: [Withdrawal],
  passages: [Withdrawal],
) {
  require every each in fewer { more.has(each) }
  claim if lay_out(items, fewer) returns longer and lay_out(items, more) returns shorter {
    every id in shorter.clips_that_play(passages) { longer.clips_that_play(passages).has(id) }
  }

  prove if lay_out(items, fewer) returns longer and lay_out(items, more) returns shorter {
    every i in 0..items.size {
      if shorter.slots[i].content is :clip(short) {
        longer.slots[i].content is :clip(long)
          and long.clip_id == short.clip_id
          and long.tape_id == short.tape_id
          and spans.fit_in(short.pieces, long.pieces)
      }
    }
  }
}
