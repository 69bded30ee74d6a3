// A speaker takes back a passage. That erases its words and adds one row, however many clips and
// drafts use it, since those are cut each time that they're read.
import error
import json { Json }
import sql { Row }
import server/db { Page, Tx }
import server/http { SignedIn, Staff }
import server/row
import server/verbs { Verbs }
import ./access
import ./ownership { Turn }
import ./spans { Span }
import ./wire { Paging }

pub fn add_routes(edit router: http.Router<Text>) {
  router.change("POST /my/withdrawals", withdraw)
  router.read("GET /my/withdrawals", list_own_withdrawals)
  router.read("GET /withdrawals", list_withdrawals)
}

pub data Withdrawal { id: Int, tape_id: Int, speaker_id: Int, span: Span, withdrawn_at: Moment }
pub Withdrawal is Json
pub Withdrawal is Row

data Passage is Json { tape_id: Int, span: Span }

// This keeps one speaker from filling the database a millisecond at a time. Whole lines can always
// be withdrawn, so it never leaves them with words that they can't take back.
const max_free_form_withdrawals = 1000

fn withdraw(speaker: SignedIn<Text>, edit tx: Tx, passage: Passage) -> Withdrawal {
  Passage { tape_id, span } = passage
  speaker_id = access.account_id(speaker)
  own = access.own_withdrawals(speaker)
  earlier = tx.all<Withdrawal>("select * from {own} where tape_id = {tape_id} order by id")
  if earlier.first_where(each => each.span.contains(span)) is some(same) { return same }

  turns = access.turns_during(edit tx, tape_id, span)
  if not ownership.is_own_passage(speaker_id, span, turns) {
    fail error.forbidden("That passage isn't all your own words.", code: "not_your_words")
  }

  if earlier.size >= max_free_form_withdrawals and not turns.has(Turn { speaker_id, span }) {
    fail error.conflict(
      "On this tape, you can now only withdraw a whole line.",
      code: "whole_lines",
    )
  }

  tx.execute(access.erase_own_words(speaker, tape_id, span))
  id = access.last_withdrawal_id(edit tx) + 1
  row.required(tx.execute_one<Withdrawal>("""
    insert into {own} (id, tape_id, start_ms, end_ms)
    values ({id}, {tape_id}, {span.start_ms}, {span.end_ms}) returning *
    """))
}

fn list_own_withdrawals(speaker: SignedIn<Text>, paging: Paging) -> Page<Withdrawal> {
  db.page<Withdrawal>(access.own_withdrawals(speaker), "id desc", paging.page())
}

fn list_withdrawals(staff: Staff<Text>, paging: Paging) -> Page<Withdrawal> {
  db.page<Withdrawal>(access.withdrawals(staff), "id desc", paging.page())
}
