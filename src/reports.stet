// Tells the editor what a withdrawal affected. A report is worked out from the history of
// withdrawals, so later withdrawals don't change it.
import error
import format
import json { Json }
import sql
import server/db { Page, PageRequest, Tx }
import server/http { Staff }
import server/verbs { Verbs }
import ./access
import ./airings { Airing }
import ./drafts { Draft, DraftPaging }
import ./effects { Effect }
import ./episodes { Episode }
import ./wire
import ./withdrawals { Withdrawal }

pub fn add_routes(edit router: http.Router<Text>) {
  router.with(wire.cutting_limits, group => {
    group.query("GET /withdrawals/:id/drafts", list_affected_drafts)
    group.query("GET /withdrawals/:id/airings", list_affected_airings)
  })
}

// Returns the drafts that were logged with some of the passage. An earlier withdrawal may already
// have cut it out of them.
fn drafts_logged_with(staff: Staff<Text>, passage: Withdrawal) -> sql.Rows<access.Drafts> {
  access.drafts(staff).where("""
    id in (
      select draft_item.draft_id
      from {access.draft_items(staff)} join {access.clips(staff)} on clip.id = draft_item.clip_id
      where clip.tape_id = {passage.tape_id}
        and clip.start_ms < {passage.span.end_ms} and {passage.span.start_ms} < clip.end_ms)
    """)
}

// An empty page would read as "nothing was affected", so it's only returned at the end of a list.
fn first_page_with_items<T: Owned>(
  take wanted: PageRequest,
  read_page: fn(PageRequest) -> Page<T> fails error.Error,
) -> Page<T> {
  loop {
    page = read_page(wanted)
    if page.next is none or not page.items.is_empty() { return page }
    wanted.after = page.next
  }
}

data AffectedDraft is Json { episode: Episode, draft_id: Int, effect: format.Flat<Effect> }

fn effect_on_draft(
  edit tx: Tx,
  staff: Staff<Text>,
  draft: Draft,
  withdrawal: Withdrawal,
) -> AffectedDraft? {
  effect = try drafts.contents(edit tx, staff, draft.id).effect_of(withdrawal)
  episode = episodes.find(edit tx, staff, draft.episode_id)
  AffectedDraft { episode, draft_id: draft.id, effect: format.Flat(effect) }
}

fn list_affected_drafts(
  staff: Staff<Text>,
  edit tx: Tx,
  id: Int,
  paging: DraftPaging,
) -> Page<AffectedDraft> {
  withdrawal = error.found(tx.find<Withdrawal>(access.withdrawals(staff), id))
  rows = drafts_logged_with(staff, withdrawal).where("last_withdrawal_id < {id}")
  first_page_with_items(paging.page(), wanted => {
    page = tx.page<Draft>(rows, "id desc", wanted)
    items = page.items.filter_map(draft => effect_on_draft(edit tx, staff, draft, withdrawal))
    Page { items, next: page.next }
  })
}

data AffectedAiring is Json {
  episode: Episode,
  draft_id: Int,
  airing_id: Int,
  exported_at: Moment?,
  aired_at: Moment,
  clip_ids: List<Int>,
}

fn effect_on_airing(
  edit tx: Tx,
  staff: Staff<Text>,
  airing: Airing,
  withdrawal: Withdrawal,
) -> AffectedAiring? {
  as_aired = drafts.contents(edit tx, staff, airing.draft_id).as_of(airing.last_withdrawal_id)
  clip_ids = as_aired.clips_that_play(withdrawal)
  if clip_ids.is_empty() { return none }

  draft = drafts.find(edit tx, staff, airing.draft_id)
  AffectedAiring {
    episode: episodes.find(edit tx, staff, draft.episode_id),
    draft_id: draft.id,
    airing_id: airing.id,
    exported_at: airing.exported_at,
    aired_at: airing.aired_at,
    clip_ids,
  }
}

// Lists each broadcast in which some of the passage was heard, whenever that was recorded.
fn list_affected_airings(
  staff: Staff<Text>,
  edit tx: Tx,
  id: Int,
  paging: DraftPaging,
) -> Page<AffectedAiring> {
  withdrawal = error.found(tx.find<Withdrawal>(access.withdrawals(staff), id))
  candidates = drafts_logged_with(staff, withdrawal)
  rows = access.airings(staff)
    .where("last_withdrawal_id < {id} and draft_id in (select draft.id from {candidates})")
  first_page_with_items(paging.page(), wanted => {
    page = tx.page<Airing>(rows, "id desc", wanted)
    items = page.items.filter_map(airing => effect_on_airing(edit tx, staff, airing, withdrawal))
    Page { items, next: page.next }
  })
}
