import keys
import server/scenarios
import ./studio { add_person, add_tape, log_line, producer, said, test_keys, with_server, words_at }

with scenarios
with Keys, keys.KeyChecks = test_keys()

test "staff read a transcript in tape order, and a speaker reads only their own lines" {
  with_server(() => {
    (ann, bo, eve) = (add_person("Ann"), add_person("Bo"), add_person("Eve", "editor"))
    tape = add_tape()
    lines = [
      said(ann, 9000, 12_000, "last"),
      said(bo, 4000, 9500, "next"),
      said(ann, 0, 4000, "first"),
    ]
    expect studio.log_lines(tape, lines).int_at("lines_on_tape") == 3

    expect eve.client.get("/tapes").int_at("items.0.length_ms") == 60_000
    expect words_at(eve.client, "/tapes/{tape}/lines") == ["first", "next", "last"]
    expect words_at(ann.client, "/my/lines") == ["first", "last"]
    expect words_at(bo.client, "/my/lines") == ["next"]
    expect bo.client.get("/tapes/{tape}/lines").status() == 403
  })
}

test "a batch with a bad line saves nothing" {
  with_server(() => {
    (ann, tape) = (add_person("Ann"), add_tape())
    nobody = studio.Person { ..ann, id: 99 }
    for bad in [
      said(ann, 59_000, 60_001, "past the end"),
      said(ann, 5000, 5000, "takes no time"),
      said(ann, -1, 5000, "before the start"),
      said(ann, 0, 5000, ""),
      said(nobody, 0, 5000, "has no speaker"),
    ] {
      expect studio.log_lines(tape, [said(ann, 0, 1000, "fine"), bad]).status() == 400
    }

    expect studio.log_lines(99, [said(ann, 0, 1000, "fine")]).status() == 404
    expect words_at(ann.client, "/my/lines").is_empty()
  })
}

test "a producer deletes a line that was given to the wrong speaker" {
  with_server(() => {
    (ann, tape) = (add_person("Ann"), add_tape())
    log_line(tape, ann, 0, 60_000, "Bo said this")
    expect ann.client.delete("/lines/1").status() == 403
    expect producer().delete("/lines/1").status() == 204
    expect words_at(ann.client, "/my/lines").is_empty()
  })
}
