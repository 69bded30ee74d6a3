// Replays a draft at earlier points in the history of withdrawals, for the editor's reports.
part of drafts

// Returns the draft as it played once this withdrawal was made, and before the next.
pub fn Contents.as_of(self, withdrawal_id: Int) -> RunningOrder {
  running_order.lay_out(@items, @withdrawals.filter(each => each.id <= withdrawal_id))
}

// An airing may be recorded with fewer withdrawals than its audio had been cut for, since those in
// doubt count as missed. That never hides a clip in which a passage was heard.
pub proof fn doubt_hides_no_clip(
  draft: Contents,
  recorded_id: Int,
  exported_id: Int,
  passages: [Withdrawal],
) {
  require recorded_id <= exported_id
  claim every id in draft.as_of(exported_id).clips_that_play(passages) {
    draft.as_of(recorded_id).clips_that_play(passages).has(id)
  }

  recorded = draft.withdrawals.filter(each => each.id <= recorded_id)
  exported = draft.withdrawals.filter(each => each.id <= exported_id)
  running_order.fewer_cuts_play_more(draft.items, recorded, exported, passages)
}

pub fn Contents.effect_of(self, taken: Together) -> Effect? {
  effects.effect_of(taken, @items, @withdrawals.filter(each => each.id < taken[0].id))
}
