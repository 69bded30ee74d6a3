// The timed lines of a tape. A line is the only place where a speaker's words are stored.
import error
import json { Json }
import sql { Row }
import server/db { Page, Tx }
import server/http { Created, SignedIn, Staff }
import server/row
import server/verbs { Verbs }
import ./access { Producer }
import ./clips
import ./late_lines
import ./ownership { Turn }
import ./retractions { Retraction }
import ./spans { Span }
import ./tapes
import ./wire { Paging, Words }

pub fn add_routes(edit router: http.Router<Text>) {
  // A hash of the request would let someone confirm a guess at words that have been erased, so
  // this route keeps none with its idempotency keys. A batch that meets a hundred retractions from
  // a long tape computes for over the usual 250 ms.
  router.with(http.Options { max_body: 2_000_000, sensitive: true, cpu: 2s }, group => {
    group.change("POST /tapes/:id/lines", log_lines)
  })

  router.query("GET /tapes/:id/lines", list_lines)
  router.query("GET /clips/:id/lines", list_clip_lines)
  router.change("DELETE /lines/:id", delete_line)
  router.read("GET /my/lines", list_own_lines)
}

const max_lines_on_tape = 20_000

data NewLine is Json { speaker_id: Int, span: Span, words: Words }
type Batch = List<NewLine> where 1 <= it.size <= 1000
data NewLines is Json { lines: Batch }
data Logged is Json { lines_on_tape: Int }
data LineOnTape is Row { tape_id: Int, speaker_id: Int, span: Span, words: Text? }

fn NewLine.turn(self) -> Turn { Turn { speaker_id: @speaker_id, span: @span } }

// Retracted words aren't even sent to the database, so they reach none of its logs.
fn NewLine.to_row(self, tape_id: Int, met: [Retraction]) -> LineOnTape {
  is_retracted = met.any(retraction => retraction.meets(@turn()))
  words: Text? = if is_retracted { none } else { @words }
  LineOnTape { tape_id, speaker_id: @speaker_id, span: @span, words }
}

fn log_lines(producer: Producer, edit tx: Tx, id: Int, new: NewLines) -> Created<Logged> {
  tape = tapes.find(edit tx, producer.staff, id)
  for line in new.lines { tape.check_holds(line.span) }

  speakers = Set.of(new.lines.map(line => line.speaker_id)).keys()
  known = tx.all<Int>("select id from {producer.accounts()} where id = any({speakers})")
  error.check(known.size == speakers.size, "A speaker has no account.", code: "unknown_speaker")

  logged = row.required(tx.one<Int>("select count(*) from {producer.lines()} where tape_id = {id}"))
  if logged > max_lines_on_tape - new.lines.size {
    fail error.conflict("A tape has 20,000 lines at most.", code: "too_many_lines")
  }

  batch = new.lines.map(line => line.turn())
  met = late_lines.retractions_met(edit tx, producer.staff, id, batch)

  // The database gives the batch a 409 if a line has words over its speaker's withdrawal. A
  // retracted line has no words, so it's never the cause.
  added = tx.insert_all(producer.lines(), new.lines.map(line => line.to_row(id, met)))
  if not met.is_empty() { late_lines.withdraw(edit tx, producer, id, met) }
  Created(Logged { lines_on_tape: logged + added })
}

// Its words are none once they've been erased.
data Line is Row { id: Int, tape_id: Int, speaker_id: Int, span: Span, words: Text? }
Line is Json { writes_null = true }

fn list_lines(staff: Staff<Text>, edit tx: Tx, id: Int, paging: Paging) -> Page<Line> {
  tape = tapes.find(edit tx, staff, id)
  tx.page<Line>(access.lines(staff).where("tape_id = {tape.id}"), "start_ms, id", paging.page())
}

fn list_clip_lines(staff: Staff<Text>, edit tx: Tx, id: Int, paging: Paging) -> Page<Line> {
  clip = clips.find(edit tx, staff, id)
  lines = access.lines(staff).where(
    "tape_id = {clip.tape_id} and start_ms < {clip.span.end_ms} and {clip.span.start_ms} < end_ms"
  )
  tx.page<Line>(lines, "start_ms, id", paging.page())
}

// This is how a line with the wrong words, time or speaker is corrected.
fn delete_line(producer: Producer, edit tx: Tx, id: Int) {
  tx.must_change("delete from {producer.lines()} where id = {id}")
}

fn list_own_lines(speaker: SignedIn<Text>, paging: Paging) -> Page<Line> {
  db.page<Line>(access.own_lines(speaker), "tape_id, start_ms, id", paging.page())
}
