// A tape is a title and a length. Its audio is kept elsewhere.
import error
import json { Json }
import sql { Row }
import server/db { Page, Tx }
import server/http { Created, Staff }
import server/row
import server/verbs { Verbs }
import ./access { Producer }
import ./spans { Ms, Span }
import ./wire { Added, LengthMs, Name, Paging }

pub fn add_routes(edit router: http.Router<Text>) {
  router.change("POST /tapes", add_tape)
  router.read("GET /tapes", list_tapes)
}

pub data Tape { id: Int, title: Text, length_ms: Ms }
Tape is Json
Tape is Row

pub fn find(edit tx: Tx, staff: Staff<Text>, id: Int) -> Tape {
  error.found(tx.find<Tape>(access.tapes(staff), id))
}

pub fn by_id(edit tx: Tx, staff: Staff<Text>, ids: [Int]) -> Map<Int, Tape> {
  found = tx.all<Tape>("select * from {access.tapes(staff)} where id = any({ids})")
  Map.of(found, tape => (tape.id, tape))
}

pub fn Tape.check_holds(self, span: Span) {
  error.check(span.end_ms <= @length_ms, "That runs past the end of the tape.", code: "past_end")
}

data NewTape is Json { title: Name, length_ms: LengthMs }

fn add_tape(producer: Producer, edit tx: Tx, new: NewTape) -> Created<Added> {
  Created(row.required(tx.execute_one<Added>("""
    insert into {producer.tapes()} (title, length_ms) values ({new.title}, {new.length_ms})
    returning *
    """)))
}

fn list_tapes(staff: Staff<Text>, paging: Paging) -> Page<Tape> {
  db.page<Tape>(access.tapes(staff), "id", paging.page())
}
