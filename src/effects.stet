// Works out what withdrawals that were made together did to a draft, for the editor's report.
import ./cutting { Clip }
import ./running_order { Item, RunningOrder, Standing, is_gone, lay_out, played_ms }
import ./spans { Span }
import ./withdrawals { Withdrawal }

pub data Effect {
  clip_ids: List<Int>,
  before_ms: Int,
  after_ms: Int,
  orphaned_narration: List<Int>,   // The clip that it's about has gone.
  narration_to_review: List<Int>,  // The clip that it's about is shorter.
}

// Some of a passage is in a usable stretch of the clip, which the earlier withdrawals had left.
spec fn takes_from(taken: [Withdrawal], clip: Clip, earlier: [Withdrawal]) -> Bool {
  any usable: Span {
    usable.is_inside(clip.span)
      and usable.end_ms - usable.start_ms >= 1000
      and cutting.is_clear(clip.tape_id, usable, earlier)
      and not cutting.is_clear(clip.tape_id, usable, taken)
  }
}

// The draft plays this clip, and no other with its id. That's so of any that its narration is
// about.
spec fn plays(items: [Item], clip: Clip) -> Bool {
  any item in items { item is :clip(played) and played == clip } and every item in items {
    if item is :clip(played) and played.id == clip.id { played == clip }
  }
}

// Returns none if the withdrawals took nothing from the draft that the earlier ones had left.
pub fn effect_of(taken: [Withdrawal], items: [Item], earlier: [Withdrawal]) -> Effect? {
  require earlier.size + taken.size <= Size.max_items()

  // It names just the clips that lost something, and gives the lengths before and after.
  claim every id: Int {
    (result is some(effect) and effect.clip_ids.has(id)) == any item in items {
      item is :clip(clip) and clip.id == id and takes_from(taken, clip, earlier)
    }
  }

  claim if result is some(effect) {
    not effect.clip_ids.is_empty()
      and effect.before_ms == lay_out(items, earlier).running_ms
      and effect.after_ms == lay_out(items, earlier + taken).running_ms
  }

  // It names the narration that's about those clips, by whether anything is left of them.
  claim every i: Int {
    if result is some(effect)
        and (effect.orphaned_narration.has(i) or effect.narration_to_review.has(i)) {
      0 <= i < items.size and items[i] is :narration(narration) and narration.about is not none
    }
  }

  claim every i in 0..items.size {
    if items[i] is :narration(narration) and narration.about is some(clip) and plays(items, clip) {
      spec is_cut = takes_from(taken, clip, earlier)
      spec has_gone = is_gone(clip, earlier + taken)
      (result is some(effect) and effect.orphaned_narration.has(i)) == (is_cut and has_gone)
        and (result is some(effect) and effect.narration_to_review.has(i))
          == (is_cut and not has_gone)
    }
  }

  // No running time changes, and no narration is orphaned, without the editor being told.
  claim if lay_out(items, earlier + taken) returns later {
    if later.running_ms != lay_out(items, earlier).running_ms { result is not none }
  }

  claim every i in 0..items.size {
    if items[i] is :narration(narration) and narration.about is some(clip) and plays(items, clip) {
      (result is some(effect) and effect.orphaned_narration.has(i))
        == (is_gone(clip, earlier + taken) and not is_gone(clip, earlier))
    }
  }

  before = lay_out(items, earlier)
  clip_ids = before.clips_that_play(taken)
  prove every i in 0..items.size {
    if items[i] is :clip(clip) and takes_from(taken, clip, earlier) { clip_ids.has(clip.id) }
  }

  if clip_ids.is_empty() {
    proof keeps_its_length(taken, items, earlier)
    return none
  }

  after = lay_out(items, earlier + taken)
  Effect {
    before_ms: before.running_ms,
    after_ms: after.running_ms,
    orphaned_narration: narration_about(after, clip_ids, :orphaned),
    narration_to_review: narration_about(after, clip_ids, :clip_shortened),
    clip_ids,
  }
}

fn narration_about(order: RunningOrder, clip_ids: [Int], standing: Standing) -> List<Int> {
  claim every i: Int {
    result.has(i)
      == (0 <= i < order.slots.size
        and order.slots[i].content is :narration(cut)
        and cut.standing == standing
        and cut.about_clip_id is some(id)
        and clip_ids.has(id))
  }

  order.narration_that_is(standing).filter(position => {
    order.slots[position].content is :narration(narration)
      and narration.about_clip_id is some(id)
      and clip_ids.has(id)
  })
}

// A draft from whose clips the withdrawals take nothing lasts as long as it did.
proof fn keeps_its_length(taken: [Withdrawal], items: [Item], earlier: [Withdrawal]) {
  require earlier.size + taken.size <= Size.max_items(), items.size <= Size.max_items()
  require every item in items {
    not (item is :clip(clip) and takes_from(taken, clip, earlier))
  }

  claim lay_out(items, earlier + taken).running_ms == lay_out(items, earlier).running_ms

  before = lay_out(items, earlier).slots
  after = lay_out(items, earlier + taken).slots
  prove every i in 0..items.size { played_ms(after[i]) == played_ms(before[i]) } by {
    if before[i].content is :clip(was) and after[i].content is :clip(now) {
      spans.are_the_same(was.pieces, now.pieces)
    }
  }
}
