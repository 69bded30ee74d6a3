// An airing records that a draft was broadcast. A withdrawal still cuts that draft, as for a
// repeat, but the airing remembers which withdrawals its audio was exported before.
import error
import json { Json }
import sql { Row }
import server/db { Page, Tx }
import server/http { Created, Staff }
import server/row
import server/verbs { Verbs }
import ./access { Producer }
import ./db_clock
import ./drafts
import ./wire { Added, Paging }

pub fn add_routes(edit router: http.Router<Text>) {
  router.change("POST /drafts/:id/airings", add_airing)
  router.read("GET /airings", list_airings)
}

// It went out with the withdrawals up to last_withdrawal_id cut from it.
pub data Airing {
  id: Int,
  draft_id: Int,
  exported_at: Moment?,  // An airing that was recorded before this was required has none.
  aired_at: Moment,
  last_withdrawal_id: Int,
}

Airing is Json
pub Airing is Row

data NewAiring is Json { exported_at: Moment, aired_at: Moment }

// A withdrawal is dated when its transaction begins, and drafts have the passage until it commits.
// A request has 30 s, and this leaves as long again for the commit.
const longest_withdrawal = 1m

fn add_airing(producer: Producer, edit tx: Tx, id: Int, new: NewAiring) -> Created<Added> {
  NewAiring { exported_at, aired_at } = new
  draft = drafts.find(edit tx, producer.staff, id)

  now = db_clock.transaction_start(edit tx)
  error.check(aired_at <= now, "An airing is recorded once it has happened.", code: "in_future")
  error.check(
    exported_at <= aired_at,
    "Audio is exported before it goes out.",
    code: "exported_after_airing",
  )

  // The broadcast missed every withdrawal since its audio was exported. One that may still have
  // been under way then counts as one of those, so that it's reported.
  missed_from = exported_at - longest_withdrawal
  first_missed = tx.one<Int>("""
    select id from {access.withdrawals(producer.staff)} where withdrawn_at >= {missed_from}
    order by id limit 1
    """)
  last_withdrawal_id =
    first_missed.map(missed => missed - 1) else access.last_withdrawal_id(edit tx)

  Created(row.required(tx.execute_one<Added>("""
    insert into {producer.airings()} (draft_id, exported_at, aired_at, last_withdrawal_id)
    values ({draft.id}, {exported_at}, {aired_at}, {last_withdrawal_id}) returning *
    """)))
}

fn list_airings(staff: Staff<Text>, paging: Paging) -> Page<Airing> {
  db.page<Airing>(access.airings(staff), "id desc", paging.page())
}
