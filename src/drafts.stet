// Each edit of an episode is a new draft. A draft refers to its clips and stores no times of its
// own, so an old one is cut by a withdrawal just as the latest is.
import error
import json { Json }
import sql { Row }
import server/db { Page, Tx }
import server/http { Created, Staff }
import server/row
import server/verbs { Verbs }
import ./access { Producer }
import ./clips
import ./cutting { Clip }
import ./effects { Effect }
import ./episodes
import ./running_order { Item, Narration, RunningOrder, Slot }
import ./spans
import ./wire { Added, LengthMs, ShortPaging, Words }
import ./withdrawals { Together, Withdrawal }

pub fn add_routes(edit router: http.Router<Text>) {
  router.with(http.Options { max_body: 2_000_000 }, group => {
    group.change("POST /episodes/:id/drafts", add_draft)
  })

  router.with(wire.cutting_limits, group => {
    group.query("GET /episodes/:id/drafts", list_drafts)
    group.query("GET /drafts/:id", show_draft)
  })
}

// ## Saving

data NewClipItem { clip_id: Int }
data NewNarration { script: Words, length_ms: LengthMs, about_clip_id: Int? }
type NewItem = clip(NewClipItem) | narration(NewNarration)
NewItem is Json { tag = :member("type") }
type NewItems = List<NewItem> where 1 <= it.size <= 500
data NewDraft is Json { items: NewItems }

// Only narration has a script and a length. Its clip_id is the clip that it's about.
data ItemRow is Row {
  draft_id: Int,
  position: Int,
  clip_id: Int?,
  script: Text?,
  length_ms: LengthMs?,
}

fn NewItem.to_row(self, draft_id: Int, position: Int) -> ItemRow {
  match self {
    :clip(clip) => ItemRow {
      draft_id,
      position,
      clip_id: clip.clip_id,
      script: none,
      length_ms: none,
    }
    :narration(said) => ItemRow {
      draft_id,
      position,
      clip_id: said.about_clip_id,
      script: said.script,
      length_ms: said.length_ms,
    }
  }
}

fn check_items(edit tx: Tx, staff: Staff<Text>, items: [NewItem]) {
  // A report finds narration through the clips that were cut, so it would miss any about another.
  claim if succeeds {
    every item in items {
      if item is :narration(narration) and narration.about_clip_id is some(id) {
        any other in items { other is :clip(clip) and clip.clip_id == id }
      }
    }
  }

  ids = items.filter_map(item => if item is :clip(clip) { clip.clip_id } else { none })
  used = clips.by_id(edit tx, staff, ids)
  var logged_ms = 0
  for item in items {
    match item {
      :clip(wanted) => {
        clip = used.get(wanted.clip_id)
          else fail error.bad_request("A clip doesn't exist.", code: "unknown_clip")
        logged_ms += clip.span.length_ms()
      }
      :narration(narration) => {
        if narration.about_clip_id is some(id) and not ids.has(id) {
          fail error.bad_request(
            "Narration is about a clip that the draft lacks.",
            code: "stray_narration",
          )
        }

        logged_ms += narration.length_ms
      }
    }
  }

  error.check(logged_ms <= spans.day_ms, "A draft lasts a day at most.", code: "too_long")
}

fn add_draft(producer: Producer, edit tx: Tx, id: Int, new: NewDraft) -> Created<Added> {
  claim before NewItem.to_row(_, _, _) {
    any check_items(_, _, checked) returned _ { checked == new.items }
  }

  episode = episodes.find(edit tx, producer.staff, id)
  check_items(edit tx, producer.staff, new.items)

  last_withdrawal_id = access.last_withdrawal_id(edit tx)
  draft = row.required(tx.execute_one<Added>("""
    insert into {producer.drafts()} (episode_id, last_withdrawal_id)
    values ({episode.id}, {last_withdrawal_id}) returning *
    """))
  rows = List.filled_by(new.items.size, at => new.items[at].to_row(draft.id, at))
  _ = tx.insert_all(producer.draft_items(), rows)
  Created(draft)
}

// ## Reading

pub data Draft { id: Int, episode_id: Int, created_at: Moment }
pub Draft is Row

pub fn find(edit tx: Tx, staff: Staff<Text>, id: Int) -> Draft {
  error.found(tx.find<Draft>(access.drafts(staff), id))
}

// A draft's items, and every withdrawal from their tapes. The items are private, so other modules
// only get a draft once it has been cut.
pub type Contents { items: List<Item>, pub readonly withdrawals: List<Withdrawal> }

pub fn contents(edit tx: Tx, staff: Staff<Text>, draft_id: Int) -> Contents {
  // However many tapes the draft uses, none is left out.
  claim if succeeds {
    every item in result.items {
      match item {
        :clip(clip) => clips.were_read_for(result.withdrawals, clip.tape_id)
        :narration(narration) => if narration.about is some(clip) {
          clips.were_read_for(result.withdrawals, clip.tape_id)
        }
      }
    }
  }

  rows = tx.all<ItemRow>(
    "select * from {access.draft_items(staff)} where draft_id = {draft_id} order by position"
  )
  used = clips.by_id(edit tx, staff, rows.filter_map(each => each.clip_id))
  Contents {
    items: rows.map(each => each.to_item(used)),
    withdrawals: clips.withdrawals_from(edit tx, staff, used.values()),
  }
}

fn ItemRow.to_item(self, used: Map<Int, Clip>) -> Item {
  clip: Clip? = @clip_id.map(id => used.get(id) else panic("a foreign key keeps an item's clip"))
  script = @script else return :clip(clip else panic("a check gives an item a clip or a script"))
  length_ms = @length_ms else panic("a check gives a script its length")
  :narration(Narration { script, length_ms, about: clip })
}

// An item reads back from its row as it was sent, so narration is still about the same clip.
pub proof fn item_reads_back(sent: NewItem, draft_id: Int, position: Int, used: Map<Int, Clip>) {
  claim if sent.to_row(draft_id, position).to_item(used) returns item {
    match sent {
      :clip(wanted) => item is :clip(clip) and used.get(wanted.clip_id) == some(clip)
      :narration(said) => item is :narration(narration)
        and narration.script == said.script
        and narration.length_ms == said.length_ms
        and narration.about == if said.about_clip_id is some(id) { used.get(id) } else { none }
    }
  }
}

pub fn Contents.running_order(self) -> RunningOrder { running_order.lay_out(@items, @withdrawals) }

pub fn Contents.tape_ids(self) -> List<Int> {
  @items.filter_map(item => if item is :clip(clip) { clip.tape_id } else { none })
}

// Returns the draft as it played once this withdrawal was made, and before the next.
pub fn Contents.as_of(self, withdrawal_id: Int) -> RunningOrder {
  running_order.lay_out(@items, @withdrawals.filter(each => each.id <= withdrawal_id))
}

// An airing may be recorded with fewer withdrawals than its audio had been cut for, since those in
// doubt count as missed. That never hides a clip in which a passage was heard.
pub proof fn doubt_hides_no_clip(
  draft: Contents,
  recorded_id: Int,
  exported_id: Int,
  passages: [Withdrawal],
) {
  require recorded_id <= exported_id
  claim every id in draft.as_of(exported_id).clips_that_play(passages) {
    draft.as_of(recorded_id).clips_that_play(passages).has(id)
  }

  recorded = draft.withdrawals.filter(each => each.id <= recorded_id)
  exported = draft.withdrawals.filter(each => each.id <= exported_id)
  running_order.fewer_cuts_play_more(draft.items, recorded, exported, passages)
}

pub fn Contents.effect_of(self, taken: Together) -> Effect? {
  effects.effect_of(taken, @items, @withdrawals.filter(each => each.id < taken[0].id))
}

data Summary is Json {
  id: Int,
  episode_id: Int,
  created_at: Moment,
  running_ms: Int,
  orphaned_narration: List<Int>,
  items: List<Slot>?,  // A list of drafts leaves these out.
}

fn Draft.summary(self, order: RunningOrder) -> Summary {
  Summary {
    id: @id,
    episode_id: @episode_id,
    created_at: @created_at,
    running_ms: order.running_ms,
    orphaned_narration: order.narration_that_is(:orphaned),
    items: none,
  }
}

fn show_draft(staff: Staff<Text>, edit tx: Tx, id: Int) -> Summary {
  // The reply plays nothing that's withdrawn, and its length is the sum of what it shows.
  claim if succeeds {
    result.items is some(slots)
      and result.running_ms == slots.sum(running_order.played_ms)
      and every slot in slots {
        if slot.content is :clip(clip) { clips.is_safe_to_play(clip) }
      }
  }

  draft = find(edit tx, staff, id)
  order = contents(edit tx, staff, id).running_order()
  Summary { ..draft.summary(order), items: order.slots }
}

fn list_drafts(staff: Staff<Text>, edit tx: Tx, id: Int, paging: ShortPaging) -> Page<Summary> {
  episode = episodes.find(edit tx, staff, id)
  rows = access.drafts(staff).where("episode_id = {episode.id}")
  page = tx.page<Draft>(rows, "id desc", paging.page())
  items = page.items.map(draft => draft.summary(contents(edit tx, staff, draft.id).running_order()))
  Page { items, next: page.next }
}
