// A speaker takes back all that they said in a stretch of a tape, whoever else speaks in it. Each
// of their passages becomes an ordinary withdrawal, so nothing that cuts clips knows of this.
import error
import json { Json }
import sql { Row }
import server/db { Page, Tx }
import server/http { SignedIn, Staff }
import server/row
import server/verbs { Verbs }
import ./access
import ./ownership { Talk, Turn }
import ./span_index { SpanIndex }
import ./spans { Span }
import ./wire { NoQuery, Paging, TapeSpan }
import ./withdrawals

pub fn add_routes(edit router: http.Router<Text>) {
  // As with a withdrawal, a retry needs no key, and stored keys would get around the quota.
  router.change("POST /my/retractions", retract, key: :ignored)
  router.query("POST /my/retractions/preview", preview)
  router.read("GET /my/retractions", list_own_retractions)
  router.read("GET /retractions", list_retractions)
}

// Its span is the stretch as it was sent, which may run past the end of the tape.
pub data Retraction {
  id: Int,
  tape_id: Int,
  speaker_id: Int,
  span: Span,
  withdrawn_at: Moment,
  passage_count: Int,
}

Retraction is Json
pub Retraction is Row

pub fn Retraction.meets(self, line: Turn) -> Bool {
  @speaker_id == line.speaker_id and @span.overlaps(line.span)
}

const max_retractions_from_tape = 100

// Returns the speaker's passages in the stretch, less any that's inside one that they've withdrawn.
pub fn new_passages(talk: Talk, speaker_id: Int, stretch: Span, withdrawn: [Span]) -> List<Span> {
  claim every passage: Span {
    result.has(passage)
      == (talk.own_passages(speaker_id, stretch).has(passage)
        and not any each in withdrawn { passage.is_inside(each) })
  }

  claim every passage in result {
    passage.is_inside(stretch) and ownership.belongs_to(speaker_id, passage, talk.turns)
  }

  // Nothing that the speaker says in the stretch is left on the air.
  claim every ms: Int {
    if stretch.has(ms) and ownership.speaks_at(speaker_id, ms, talk.turns) {
      spans.covers(result, ms) or spans.covers(withdrawn, ms)
    }
  }

  earlier = SpanIndex(withdrawn)
  talk.own_passages(speaker_id, stretch).filter(passage => not earlier.contains(passage))
}

type Plan = repeat(Retraction) | withdraw(List<Span>)

// Decides what retracting the stretch would do now, and fails if it would be refused.
fn plan(edit tx: Tx, speaker: SignedIn<Text>, asked: TapeSpan) -> Plan {
  TapeSpan { tape_id, span } = asked
  speaker_id = access.account_id(speaker)
  earlier = own_on_tape(edit tx, speaker, tape_id)
  if earlier.first_where(each => each.span.contains(span)) is some(same) { return :repeat(same) }

  turns = access.turns_during(edit tx, tape_id, span)
  if not turns.any(turn => turn.speaker_id == speaker_id) {
    fail error.forbidden(
      "No line of yours is logged in that stretch, so nothing was retracted. If you spoke there, ask again once it has been logged.",
      code: "not_your_words",
    )
  }

  if earlier.size >= max_retractions_from_tape {
    fail error.conflict(
      "You've made 100 retractions from this tape, which is the most.",
      code: "too_many_retractions",
    )
  }

  withdrawn = withdrawals.own_on_tape(edit tx, speaker, tape_id).map(each => each.span)
  :withdraw(new_passages(Talk(turns), speaker_id, span, withdrawn))
}

fn own_on_tape(edit tx: Tx, speaker: SignedIn<Text>, tape_id: Int) -> List<Retraction> {
  own = access.own_retractions(speaker)
  tx.all<Retraction>("select * from {own} where tape_id = {tape_id} order by id")
}

// By the rows that were read, each millisecond that the speaker says in the stretch is in one of
// these passages, or in an earlier withdrawal of theirs.
spec fn takes_all_of(
  stretch: Span,
  speaker: SignedIn<Text>,
  tape_id: Int,
  passages: [Span],
) -> Bool {
  any access.turns_during(_, tape_read, span_read) returned turns {
    any withdrawals.own_on_tape(_, by, tape_asked) returned earlier {
      tape_read == tape_id
        and span_read == stretch
        and tape_asked == tape_id
        and identical(by, speaker)
        and every ms: Int {
          if stretch.has(ms) and ownership.speaks_at(access.account_id(speaker), ms, turns) {
            spans.covers(passages, ms) or any each in earlier { each.span.has(ms) }
          }
        }
    }
  }
}

fn retract(speaker: SignedIn<Text>, edit tx: Tx, _query: NoQuery, asked: TapeSpan) -> Retraction {
  // What's saved is what was asked for, and leaves nothing that the speaker says in it.
  claim before save(_, by, tape_id, span, passages) {
    identical(by, speaker)
      and tape_id == asked.tape_id
      and span == asked.span
      and takes_all_of(span, speaker, tape_id, passages)
  }

  // A success was saved just now, unless one of the speaker's retractions already covers it.
  claim if succeeds {
    save returned _ or any own_on_tape(_, _, tape_id) returned earlier {
      tape_id == asked.tape_id and earlier.has(result) and asked.span.is_inside(result.span)
    }
  }

  // Nothing is refused unread. Up to the quota, a stretch with a line of the speaker's is then
  // saved.
  claim if fails { own_on_tape failed _ or access.turns_during called }
  claim before access.turns_during(_, tape_id, span) {
    tape_id == asked.tape_id and span == asked.span
  }

  claim if any own_on_tape(_, _, _) returned earlier { earlier.size < 100 } {
    after access.turns_during(_, _, _) returned turns {
      if any turn in turns { turn.speaker_id == access.account_id(speaker) } {
        save called or withdrawals.own_on_tape failed _
      }
    }
  }

  match plan(edit tx, speaker, asked) {
    :repeat(same) => same
    :withdraw(passages) => save(edit tx, speaker, asked.tape_id, asked.span, passages)
  }
}

data Preview is Json { passages: List<Span>, line_ids: List<Int> }

fn preview(speaker: SignedIn<Text>, edit tx: Tx, _query: NoQuery, asked: TapeSpan) -> Preview {
  :withdraw(passages) = plan(edit tx, speaker, asked)
    else return Preview { passages: [], line_ids: [] }
  line_ids = tx.all<Int>("""
    select id from {access.own_lines(speaker)}
    where tape_id = {asked.tape_id} and words is not null
      and start_ms < {asked.span.end_ms} and {asked.span.start_ms} < end_ms
    order by start_ms, id
    """)
  Preview { passages, line_ids }
}

// The claims in main.stet say when this may be called. All of its rows are dated by now(), which
// is when the transaction began.
fn save(
  edit tx: Tx,
  speaker: SignedIn<Text>,
  tape_id: Int,
  stretch: Span,
  passages: [Span],
) -> Retraction {
  retraction = row.required(tx.execute_one<Retraction>("""
    insert into {access.writable_retractions(speaker)} (tape_id, start_ms, end_ms, passage_count)
    values ({tape_id}, {stretch.start_ms}, {stretch.end_ms}, {passages.size}) returning *
    """))

  own = access.writable_withdrawals(speaker)
  withdrawals.add_all(edit tx, own, tape_id, passages, retraction.id)

  // This is slow on a long tape, so it waits until no other withdrawal can take those ids.
  tx.execute(access.erase_own_words(speaker, tape_id, stretch))
  retraction
}

fn list_own_retractions(speaker: SignedIn<Text>, paging: Paging) -> Page<Retraction> {
  db.page<Retraction>(access.own_retractions(speaker), "id desc", paging.page())
}

fn list_retractions(staff: Staff<Text>, paging: Paging) -> Page<Retraction> {
  db.page<Retraction>(access.retractions(staff), "id desc", paging.page())
}
