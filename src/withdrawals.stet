// A speaker takes back a passage. That erases its words and adds one row, however many clips and
// drafts use it, since those are cut each time that they're read.
import error
import json { Json }
import sql { Row }
import server/db { Page, Tx }
import server/http { SignedIn, Staff }
import server/row
import server/verbs { Verbs }
import ./access
import ./ownership { Turn }
import ./spans { Span }
import ./wire { NoQuery, Paging, TapeSpan }

pub fn add_routes(edit router: http.Router<Text>) {
  // A retry finds the first withdrawal without a key, and stored keys would get around the quota.
  router.change("POST /my/withdrawals", withdraw, key: :ignored)
  router.read("GET /my/withdrawals", list_own_withdrawals)
  router.read("GET /withdrawals", list_withdrawals)
}

// A span of one speaker's own words, which a withdrawal takes from a tape.
pub data Passage { speaker_id: Int, span: Span }
pub Passage is Row

pub data Withdrawal {
  id: Int,
  tape_id: Int,
  speaker_id: Int,
  span: Span,
  withdrawn_at: Moment,
  retraction_id: Int? = none,  // Only the passages that a retraction took at once have one.
}

pub Withdrawal is Json
pub Withdrawal is Row

// One withdrawal, or all of a retraction's. They're from one tape, in its order, and their ids have
// no other between them.
pub type Together = List<Withdrawal> where it.size >= 1

// This keeps one speaker from filling the database a millisecond at a time. Whole lines can always
// be withdrawn, so it never leaves them with words that they can't take back.
const max_free_form_withdrawals = 1000

fn withdraw(speaker: SignedIn<Text>, edit tx: Tx, _query: NoQuery, asked: TapeSpan) -> Withdrawal {
  // What's saved is what was asked for.
  claim before save(_, by, tape_id, span) {
    identical(by, speaker) and tape_id == asked.tape_id and span == asked.span
  }

  // A success was saved just now, unless one of the speaker's withdrawals already covers it.
  claim if succeeds {
    save returned _ or any own_on_tape(_, _, tape_id) returned earlier {
      tape_id == asked.tape_id and any each in earlier { asked.span.is_inside(each.span) }
    }
  }

  // Nothing is refused unread. A speaker's own passage is then saved, until they reach the quota,
  // and a whole line of theirs always is.
  claim if fails { own_on_tape failed _ or access.turns_during called }
  claim before access.turns_during(_, tape_id, span) {
    tape_id == asked.tape_id and span == asked.span
  }

  claim after access.turns_during(_, _, _) returned turns {
    if turns.has(Turn { speaker_id: access.account_id(speaker), span: asked.span }) { save called }
  }

  claim if any own_on_tape(_, _, _) returned earlier { earlier.size < 1000 } {
    after access.turns_during(_, _, _) returned turns {
      if ownership.belongs_to(access.account_id(speaker), asked.span, turns) { save called }
    }
  }

  TapeSpan { tape_id, span } = asked
  speaker_id = access.account_id(speaker)
  earlier = own_on_tape(edit tx, speaker, tape_id)
  if earlier.first_where(each => each.span.contains(span)) is some(same) { return same }

  turns = access.turns_during(edit tx, tape_id, span)
  if not ownership.is_own_passage(speaker_id, span, turns) {
    fail error.forbidden("That passage isn't all your own words.", code: "not_your_words")
  }

  if earlier.size >= max_free_form_withdrawals and not turns.has(Turn { speaker_id, span }) {
    fail error.conflict(
      "On this tape, you can now only withdraw a whole line.",
      code: "whole_lines",
    )
  }

  save(edit tx, speaker, tape_id, span)
}

pub fn own_on_tape(edit tx: Tx, speaker: SignedIn<Text>, tape_id: Int) -> List<Withdrawal> {
  own = access.own_withdrawals(speaker)
  tx.all<Withdrawal>("select * from {own} where tape_id = {tape_id} order by id")
}

fn list_own_withdrawals(speaker: SignedIn<Text>, paging: Paging) -> Page<Withdrawal> {
  db.page<Withdrawal>(access.own_withdrawals(speaker), "id desc", paging.page())
}

fn list_withdrawals(staff: Staff<Text>, paging: Paging) -> Page<Withdrawal> {
  db.page<Withdrawal>(access.withdrawals(staff), "id desc", paging.page())
}

// ## Saving
// Every withdrawal is added here, whether it's sent alone, in a retraction or for a late line.

// P is a Passage, or just a Span for a speaker's own rows, since the library fills in their id.
data NewWithdrawal<P> { id: Int, tape_id: Int, passage: P, retraction_id: Int? }
NewWithdrawal<P: Row> is Row

// Gives the passages the next ids, in order and with no gaps. Reports rely on that, since they tell
// which withdrawals came earlier by their ids.
fn numbered<P: Copy + Owned>(
  edit tx: Tx,
  tape_id: Int,
  passages: [P],
  retraction_id: Int? = none,
) -> List<NewWithdrawal<P>> {
  first_id = access.last_withdrawal_id(edit tx) + 1
  List.filled_by(passages.size, at => NewWithdrawal {
    id: first_id + at,
    tape_id,
    passage: passages[at],
    retraction_id,
  })
}

// The claims in main.stet say when this may be called. Its reply needs the stored row, which
// add_all would take another statement to read.
fn save(edit tx: Tx, speaker: SignedIn<Text>, tape_id: Int, span: Span) -> Withdrawal {
  tx.execute(access.erase_own_words(speaker, tape_id, span))
  id = numbered(edit tx, tape_id, [span])[0].id
  row.required(tx.execute_one<Withdrawal>("""
    insert into {access.writable_withdrawals(speaker)} (id, tape_id, start_ms, end_ms)
    values ({id}, {tape_id}, {span.start_ms}, {span.end_ms}) returning *
    """))
}

// The caller brings its own right to write the table, so this gives nobody more access.
pub fn add_all<W: sql.Inserted, P: Row + Copy + Owned>(
  edit tx: Tx,
  writable: sql.Writable<access.Withdrawals, W>,
  tape_id: Int,
  passages: [P],
  retraction_id: Int? = none,
) {
  rows = numbered(edit tx, tape_id, passages, retraction_id)
  _ = tx.insert_all(writable, rows)
}
