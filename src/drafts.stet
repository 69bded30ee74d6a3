// Each edit of an episode is a new draft. A draft refers to its clips and stores no times of its
// own, so an old one is cut by a withdrawal just as the latest is.
//
// Only this module and its parts have a draft's uncut items. So keep the routes that show a draft
// outside it, as those in draft_views.stet and cut_list.stet are.
part draft_saving, draft_history

import error
import json { Json }
import sql { Row }
import server/db { Tx }
import server/http { Created, Staff }
import server/row
import server/verbs { Verbs }
import ./access { Producer }
import ./clips
import ./cutting { Clip }
import ./effects { Effect }
import ./episodes
import ./running_order { Item, Narration, RunningOrder }
import ./spans
import ./wire { Added, LengthMs, Words }
import ./withdrawals { Together, Withdrawal }

pub data Draft { id: Int, episode_id: Int, created_at: Moment }
pub Draft is Row

pub fn find(edit tx: Tx, staff: Staff<Text>, id: Int) -> Draft {
  error.found(tx.find<Draft>(access.drafts(staff), id))
}

// A draft's items, and every withdrawal from their tapes. The items are private, so other modules
// only get a draft once it has been cut.
pub type Contents { items: List<Item>, pub readonly withdrawals: List<Withdrawal> }

pub fn contents(edit tx: Tx, staff: Staff<Text>, draft_id: Int) -> Contents {
  // However many tapes the draft uses, none is left out.
  claim if succeeds {
    every item in result.items {
      match item {
        :clip(clip) => clips.were_read_for(result.withdrawals, clip.tape_id)
        :narration(narration) => if narration.about is some(clip) {
          clips.were_read_for(result.withdrawals, clip.tape_id)
        }
      }
    }
  }

  rows = tx.all<ItemRow>(
    "select * from {access.draft_items(staff)} where draft_id = {draft_id} order by position"
  )
  used = clips.by_id(edit tx, staff, rows.filter_map(each => each.clip_id))
  Contents {
    items: rows.map(each => each.to_item(used)),
    withdrawals: clips.withdrawals_from(edit tx, staff, used.values()),
  }
}

// Only narration has a script and a length. Its clip_id is the clip that it's about.
data ItemRow is Row {
  draft_id: Int,
  position: Int,
  clip_id: Int?,
  script: Text?,
  length_ms: LengthMs?,
}

fn ItemRow.to_item(self, used: Map<Int, Clip>) -> Item {
  clip: Clip? = @clip_id.map(id => used.get(id) else panic("a foreign key keeps an item's clip"))
  script = @script else return :clip(clip else panic("a check gives an item a clip or a script"))
  length_ms = @length_ms else panic("a check gives a script its length")
  :narration(Narration { script, length_ms, about: clip })
}

// Returns the draft as it plays with every withdrawal so far cut out.
pub fn Contents.running_order(self) -> RunningOrder { running_order.lay_out(@items, @withdrawals) }

pub fn Contents.tape_ids(self) -> List<Int> {
  @items.filter_map(item => if item is :clip(clip) { clip.tape_id } else { none })
}
