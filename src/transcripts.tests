import keys
import server/scenarios
import ./interview { with_one_line }
import ./studio { add_person, add_tape, log_line, producer, said, test_keys, with_server, words_at }

with scenarios
with Keys, keys.KeyChecks = test_keys()

test "staff read a transcript in tape order, and a speaker reads only their own lines" {
  with_server(() => {
    (ann, bo, eve) = (add_person("Ann"), add_person("Bo"), add_person("Eve", "editor"))
    tape = add_tape()
    lines = [
      said(ann, 9000, 12_000, "last"),
      said(bo, 4000, 9500, "next"),
      said(ann, 0, 4000, "first"),
    ]
    expect studio.log_lines(tape, lines).int_at("lines_on_tape") == 3

    expect eve.client.get("/tapes").int_at("items.0.length_ms") == 60_000
    expect words_at(eve.client, "/tapes/{tape}/lines") == ["first", "next", "last"]
    expect words_at(ann.client, "/my/lines") == ["first", "last"]
    expect words_at(bo.client, "/my/lines") == ["next"]
    expect bo.client.get("/tapes/{tape}/lines").status() == 403
  })
}

test "a batch with a bad line saves nothing" {
  with_server(() => {
    (ann, tape) = (add_person("Ann"), add_tape())
    nobody = studio.Person { ..ann, id: 99 }
    for bad in [
      said(ann, 59_000, 60_001, "past the end"),
      said(ann, 5000, 5000, "takes no time"),
      said(ann, -1, 5000, "before the start"),
      said(ann, 0, 5000, ""),
      said(nobody, 0, 5000, "has no speaker"),
    ] {
      expect studio.log_lines(tape, [said(ann, 0, 1000, "fine"), bad]).status() == 400
    }

    expect studio.log_lines(99, [said(ann, 0, 1000, "fine")]).status() == 404
    expect words_at(ann.client, "/my/lines").is_empty()
  })
}

test "a producer deletes a line that was given to the wrong speaker" {
  with_server(() => {
    (ann, tape) = (add_person("Ann"), add_tape())
    log_line(tape, ann, 0, 60_000, "Bo said this")
    expect ann.client.delete("/lines/1").status() == 403
    expect producer().delete("/lines/1").status() == 204
    expect words_at(ann.client, "/my/lines").is_empty()
  })
}

test "a different batch under a used idempotency key isn't saved" {
  with_one_line((_, bo) => {
    used_key = producer().with_header("idempotency-key", "first")
    expect studio.log_lines(1, [said(bo, 20_000, 24_000, "b1")], used_key).status() == 201

    second = [said(bo, 30_000, 34_000, "b2")]
    refused = studio.log_lines(1, second, used_key)
    expect refused.status() == 409 and refused.text_at("code") == "already_done"
    expect words_at(producer(), "/tapes/1/lines") == ["a1", "b1"]

    saved = studio.log_lines(1, second, producer().with_header("idempotency-key", "second"))
    expect saved.status() == 201 and saved.int_at("lines_on_tape") == 3
  })
}

test "a batch has up to 1,000 lines" {
  with_one_line((_, bo) => {
    for (count, status) in [(1000, 201), (1001, 400)] {
      expect studio.log_lines(1, List.filled(count, said(bo, 0, 1000, "Yes"))).status() == status
    }
  })
}
