// The producer saves an edit of an episode as a new draft.
part of drafts

pub fn add_routes(edit router: http.Router<Text>) {
  router.with(http.Options { max_body: 2_000_000 }, group => {
    group.change("POST /episodes/:id/drafts", add_draft)
  })
}

data NewClipItem { clip_id: Int }
data NewNarration { script: Words, length_ms: LengthMs, about_clip_id: Int? }
type NewItem = clip(NewClipItem) | narration(NewNarration)
NewItem is Json { tag = :member("type") }
type NewItems = List<NewItem> where 1 <= it.size <= 500
data NewDraft is Json { items: NewItems }

fn NewItem.to_row(self, draft_id: Int, position: Int) -> ItemRow {
  match self {
    :clip(clip) => ItemRow {
      draft_id,
      position,
      clip_id: clip.clip_id,
      script: none,
      length_ms: none,
    }
    :narration(said) => ItemRow {
      draft_id,
      position,
      clip_id: said.about_clip_id,
      script: said.script,
      length_ms: said.length_ms,
    }
  }
}

fn check_items(edit tx: Tx, staff: Staff<Text>, items: [NewItem]) {
  // A report finds narration through the clips that were cut, so it would miss any about another.
  claim if succeeds {
    every item in items {
      if item is :narration(narration) and narration.about_clip_id is some(id) {
        any other in items { other is :clip(clip) and clip.clip_id == id }
      }
    }
  }

  ids = items.filter_map(item => if item is :clip(clip) { clip.clip_id } else { none })
  used = clips.by_id(edit tx, staff, ids)
  var logged_ms = 0
  for item in items {
    match item {
      :clip(wanted) => {
        clip = used.get(wanted.clip_id)
          else fail error.bad_request("A clip doesn't exist.", code: "unknown_clip")
        logged_ms += clip.span.length_ms()
      }
      :narration(narration) => {
        if narration.about_clip_id is some(id) and not ids.has(id) {
          fail error.bad_request(
            "Narration is about a clip that the draft lacks.",
            code: "stray_narration",
          )
        }

        logged_ms += narration.length_ms
      }
    }
  }

  error.check(logged_ms <= spans.day_ms, "A draft lasts a day at most.", code: "too_long")
}

fn add_draft(producer: Producer, edit tx: Tx, id: Int, new: NewDraft) -> Created<Added> {
  claim before NewItem.to_row(_, _, _) {
    any check_items(_, _, checked) returned _ { checked == new.items }
  }

  episode = episodes.find(edit tx, producer.staff, id)
  check_items(edit tx, producer.staff, new.items)

  last_withdrawal_id = access.last_withdrawal_id(edit tx)
  draft = row.required(tx.execute_one<Added>("""
    insert into {producer.drafts()} (episode_id, last_withdrawal_id)
    values ({episode.id}, {last_withdrawal_id}) returning *
    """))
  rows = List.filled_by(new.items.size, at => new.items[at].to_row(draft.id, at))
  _ = tx.insert_all(producer.draft_items(), rows)
  Created(draft)
}

// An item reads back from its row as it was sent, so narration is still about the same clip.
pub proof fn item_reads_back(sent: NewItem, draft_id: Int, position: Int, used: Map<Int, Clip>) {
  claim if sent.to_row(draft_id, position).to_item(used) returns item {
    match sent {
      :clip(wanted) => item is :clip(clip) and used.get(wanted.clip_id) == some(clip)
      :narration(said) => item is :narration(narration)
        and narration.script == said.script
        and narration.length_ms == said.length_ms
        and narration.about == if said.about_clip_id is some(id) { used.get(id) } else { none }
    }
  }
}
