// Shows drafts as they play, with every withdrawal cut out.
import format
import json { Json }
import server/db { Page, Tx }
import server/http { Staff }
import server/verbs { Verbs }
import ./access
import ./clips
import ./drafts { Draft }
import ./episodes
import ./running_order { RunningOrder, Slot }
import ./wire { ShortPaging }

pub fn add_routes(edit router: http.Router<Text>) {
  router.with(wire.cutting_limits, group => {
    group.query("GET /episodes/:id/drafts", list_drafts)
    group.query("GET /drafts/:id", show_draft)
  })
}

data Summary is Json {
  id: Int,
  episode_id: Int,
  created_at: Moment,
  running_ms: Int,
  orphaned_narration: List<Int>,
}

fn summarize(draft: Draft, order: RunningOrder) -> Summary {
  Summary {
    id: draft.id,
    episode_id: draft.episode_id,
    created_at: draft.created_at,
    running_ms: order.running_ms,
    orphaned_narration: order.narration_that_is(:orphaned),
  }
}

data WholeDraft is Json { summary: format.Flat<Summary>, items: List<Slot> }

fn show_draft(staff: Staff<Text>, edit tx: Tx, id: Int) -> WholeDraft {
  // The reply plays nothing that's withdrawn, and its length is the sum of what it shows.
  claim if succeeds {
    result.summary.value.running_ms == result.items.sum(running_order.played_ms)
      and every slot in result.items {
        if slot.content is :clip(clip) { clips.is_safe_to_play(clip) }
      }
  }

  draft = drafts.find(edit tx, staff, id)
  order = drafts.contents(edit tx, staff, id).running_order()
  WholeDraft { summary: format.Flat(summarize(draft, order)), items: order.slots }
}

fn list_drafts(staff: Staff<Text>, edit tx: Tx, id: Int, paging: ShortPaging) -> Page<Summary> {
  episode = episodes.find(edit tx, staff, id)
  rows = access.drafts(staff).where("episode_id = {episode.id}")
  page = tx.page<Draft>(rows, "id desc", paging.page())
  items = page.items.map(draft => {
    summarize(draft, drafts.contents(edit tx, staff, draft.id).running_order())
  })

  Page { items, next: page.next }
}
