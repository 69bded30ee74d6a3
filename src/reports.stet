// Tells the editor what a withdrawal or a retraction affected. A report is worked out from the
// history of withdrawals, so later withdrawals don't change it.
import error
import format
import json { Json }
import sql
import server/db { Page, PageRequest, Tx }
import server/http { Staff }
import server/verbs { Verbs }
import ./access
import ./airings { Airing }
import ./drafts { Draft }
import ./effects { Effect }
import ./episodes { Episode }
import ./retractions { Retraction }
import ./wire { ShortPaging }
import ./withdrawals { Together, Withdrawal }

pub fn add_routes(edit router: http.Router<Text>) {
  router.with(wire.cutting_limits, group => {
    group.query("GET /withdrawals/:id/drafts", withdrawal_drafts)
    group.query("GET /withdrawals/:id/airings", withdrawal_airings)
    group.query("GET /retractions/:id/drafts", retraction_drafts)
    group.query("GET /retractions/:id/airings", retraction_airings)
  })
}

fn withdrawal_drafts(
  staff: Staff<Text>,
  edit tx: Tx,
  id: Int,
  paging: ShortPaging,
) -> Page<AffectedDraft> {
  withdrawal = error.found(tx.find<Withdrawal>(access.withdrawals(staff), id))
  list_affected_drafts(edit tx, staff, [withdrawal], paging)
}

fn withdrawal_airings(
  staff: Staff<Text>,
  edit tx: Tx,
  id: Int,
  paging: ShortPaging,
) -> Page<AffectedAiring> {
  withdrawal = error.found(tx.find<Withdrawal>(access.withdrawals(staff), id))
  list_affected_airings(edit tx, staff, [withdrawal], paging)
}

fn retraction_drafts(
  staff: Staff<Text>,
  edit tx: Tx,
  id: Int,
  paging: ShortPaging,
) -> Page<AffectedDraft> {
  taken = taken_by_retraction(edit tx, staff, id) else return Page { items: [], next: none }
  list_affected_drafts(edit tx, staff, taken, paging)
}

fn retraction_airings(
  staff: Staff<Text>,
  edit tx: Tx,
  id: Int,
  paging: ShortPaging,
) -> Page<AffectedAiring> {
  taken = taken_by_retraction(edit tx, staff, id) else return Page { items: [], next: none }
  list_affected_airings(edit tx, staff, taken, paging)
}

// Returns none if its speaker had already withdrawn all of its passages.
fn taken_by_retraction(edit tx: Tx, staff: Staff<Text>, id: Int) -> Together? {
  retraction = error.found(tx.find<Retraction>(access.retractions(staff), id))
  Together.of(
    tx.all<Withdrawal>(
      "select * from {access.withdrawals(staff)} where retraction_id = {retraction.id} order by id"
    )
  )
}

// Returns the drafts that were logged with some of a passage. An earlier withdrawal may already
// have cut it out of them.
//
// Don't use a join or `in` here. Postgres takes every tape to be as little used as the average, and
// would search all of its uses again for each draft in the archive. An array is worked out once.
fn drafts_logged_with(staff: Staff<Text>, taken: Together) -> sql.Rows<access.Drafts> {
  // A clip overlaps a passage if more of them start before it ends than are over when it starts.
  // width_bucket counts those by binary search.
  starts = taken.map(each => Int(each.span.start_ms))
  ends = taken.map(each => Int(each.span.end_ms))
  access.drafts(staff).where("""
    id = any(array(
      select distinct draft_item.draft_id from {access.draft_items(staff)}
      where draft_item.clip_id = any(array(
        select clip.id from {access.clips(staff)}
        where clip.tape_id = {taken[0].tape_id}
          and width_bucket(clip.end_ms - 1, {starts}::bigint[])
            > width_bucket(clip.start_ms, {ends}::bigint[])))))
    """)
}

// An empty page would read as "nothing was affected", so it's only returned at the end of a list.
fn first_page_with_items<T: Owned>(
  take wanted: PageRequest,
  read_page: fn(PageRequest) -> Page<T> fails error.Error,
) -> Page<T> {
  loop {
    page = read_page(wanted)
    if page.next is none or not page.items.is_empty() { return page }
    wanted.after = page.next
  }
}

data AffectedDraft is Json { episode: Episode, draft_id: Int, effect: format.Flat<Effect> }

fn effect_on_draft(
  edit tx: Tx,
  staff: Staff<Text>,
  draft: Draft,
  taken: Together,
) -> AffectedDraft? {
  effect = try drafts.contents(edit tx, staff, draft.id).effect_of(taken)
  episode = episodes.find(edit tx, staff, draft.episode_id)
  AffectedDraft { episode, draft_id: draft.id, effect: format.Flat(effect) }
}

fn list_affected_drafts(
  edit tx: Tx,
  staff: Staff<Text>,
  taken: Together,
  paging: ShortPaging,
) -> Page<AffectedDraft> {
  rows = drafts_logged_with(staff, taken).where("last_withdrawal_id < {taken[0].id}")
  first_page_with_items(paging.page(), wanted => {
    page = tx.page<Draft>(rows, "id desc", wanted)
    items = page.items.filter_map(draft => effect_on_draft(edit tx, staff, draft, taken))
    Page { items, next: page.next }
  })
}

data AffectedAiring is Json {
  episode: Episode,
  draft_id: Int,
  airing_id: Int,
  exported_at: Moment?,
  aired_at: Moment,
  clip_ids: List<Int>,
}

fn effect_on_airing(
  edit tx: Tx,
  staff: Staff<Text>,
  airing: Airing,
  taken: Together,
) -> AffectedAiring? {
  as_aired = drafts.contents(edit tx, staff, airing.draft_id).as_of(airing.last_withdrawal_id)
  clip_ids = as_aired.clips_that_play(taken)
  if clip_ids.is_empty() { return none }

  draft = drafts.find(edit tx, staff, airing.draft_id)
  AffectedAiring {
    episode: episodes.find(edit tx, staff, draft.episode_id),
    draft_id: draft.id,
    airing_id: airing.id,
    exported_at: airing.exported_at,
    aired_at: airing.aired_at,
    clip_ids,
  }
}

// Lists each broadcast in which some of a passage was heard, whenever that was recorded.
fn list_affected_airings(
  edit tx: Tx,
  staff: Staff<Text>,
  taken: Together,
  paging: ShortPaging,
) -> Page<AffectedAiring> {
  candidates = drafts_logged_with(staff, taken)
  rows = access.airings(staff)
    .where("last_withdrawal_id < {taken[0].id} and draft_id in (select draft.id from {candidates})")
  first_page_with_items(paging.page(), wanted => {
    page = tx.page<Airing>(rows, "id desc", wanted)
    items = page.items.filter_map(airing => effect_on_airing(edit tx, staff, airing, taken))
    Page { items, next: page.next }
  })
}
