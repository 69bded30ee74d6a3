import keys
import tasks
import server/scenarios { Reply }
import server/test_db
import ./interview {
  day_ms, retraction_count, running_ms, tape, with_interview, with_one_line, words_of,
}
import ./replies { withdrawn }
import ./stored { rows_in_all_tables, run_sql }
import ./studio {
  Attempts, add_person, add_tape, log_line, log_lines, nothing_logged, producer, said, test_keys,
  with_server,
}

with scenarios
with Keys, keys.KeyChecks = test_keys()

const all_of_anns: List<Text> = [
  "10000-20000 of 1", "30000-36000 of 1", "50000-66000 of 1", "76001-78000 of 1",
]

test "retracting everything withdraws each of the speaker's passages, at one time" {
  with_interview((ann, bo) => {
    reply = ann.retract(tape, 0, day_ms)
    at = reply.text_at("withdrawn_at")
    expect reply.status() == 200
    expect reply.body
      == `{"id":1,"tape_id":1,"speaker_id":2,`
        + `"span":{"start_ms":0,"end_ms":86400000},"withdrawn_at":"`
        + at
        + `","passage_count":4}`

    expect withdrawn() == all_of_anns and withdrawn(ann.client, "/my/withdrawals") == all_of_anns
    for n in 0..4 {
      expect producer().get("/withdrawals").text_at("items.{n}.withdrawn_at") == at
    }

    expect words_of(ann) == "- - - - - -" and words_of(bo) == "b1 b2"
    expect running_ms() == 18_000
  })
}

test "a passage that's inside an earlier withdrawal is left out" {
  with_interview((ann, _) => {
    expect not ann.withdraw(tape, 10_000, 14_000).contains("retraction_id")
    _ = ann.withdraw(tape, 30_000, 36_000)
    expect ann.retract(tape, 0, day_ms).int_at("passage_count") == 3
    expect withdrawn()
      == ["10000-14000", "30000-36000", "10000-20000 of 1", "50000-66000 of 1", "76001-78000 of 1"]
  })
}

test "a passage isn't left out for someone else's withdrawal, or for two that share it" {
  with_interview((ann, bo) => {
    _ = bo.withdraw(tape, 35_000, 38_000)
    _ = ann.withdraw(tape, 76_001, 77_000)
    _ = ann.withdraw(tape, 77_000, 78_000)
    expect ann.retract(tape, 35_000, 40_000).int_at("passage_count") == 1
    expect ann.retract(tape, 70_000, 80_000).int_at("passage_count") == 1
    expect ann.retract(tape, 70_000, 90_000).int_at("passage_count") == 0
    expect withdrawn()[3..] == ["35000-36000 of 1", "76001-78000 of 2"]
  })
}

test "a stretch that's inside an earlier retraction returns that, and stores nothing" {
  with_interview((ann, bo) => {
    first = ann.retract(tape, 0, day_ms)
    for again in [ann.with_key("key").retract(tape, 0, day_ms), ann.retract(tape, 21_000, 29_000)] {
      expect again.status() == 200 and again.body == first.body
    }

    expect retraction_count() == 1 and withdrawn() == all_of_anns
    expect test_db.rows("select count(*) from acted_once") == [["0"]]
    expect ann.preview(tape, 0, day_ms).body == `{"passages":[],"line_ids":[]}`
    expect bo.client.get("/my/retractions").int_at("items.size") == 0
    expect bo.client.get("/retractions").status() == 403
  })
}

test "a repeat is the speaker's oldest on that tape, and lists have the newest first" {
  with_interview((ann, bo) => {
    other_tape = add_tape()
    log_line(other_tape, ann, 10_000, 14_000, "elsewhere")
    expect bo.retract(tape, 0, day_ms).int_at("id") == 1
    expect ann.retract(other_tape, 0, day_ms).int_at("id") == 2
    expect ann.retract(tape, 10_000, 20_000).int_at("id") == 3
    expect ann.retract(tape, 0, day_ms).int_at("id") == 4
    expect ann.retract(tape, 11_000, 12_000).int_at("id") == 3

    (own, all) =
      (ann.client.get("/my/retractions"), add_person("Eve", "editor").client.get("/retractions"))
    expect own.int_at("items.size") == 3 and own.int_at("items.0.id") == 4
    expect all.int_at("items.size") == 4 and all.int_at("items.3.speaker_id") == bo.id
  })
}

test "a preview shows what would go, and changes nothing" {
  with_interview((ann, _) => {
    reply = ann.with_key("key").preview(tape, 12_000, 32_000)
    expect reply.status() == 200 and reply.json_at("line_ids") == "[1,2,3]"
    expect reply.json_at("passages")
      == `[{"start_ms":12000,"end_ms":20000},{"start_ms":30000,"end_ms":32000}]`
    expect retraction_count() == 0 and withdrawn().is_empty() and running_ms() == 35_000
    expect words_of(ann) == "a1 a2 a3 a4 a5 a6"

    _ = ann.retract(tape, 12_000, 32_000)
    expect words_of(ann) == "- - - a4 a5 a6" and running_ms() == 24_500
    expect ann.with_key("key").preview(tape, 12_000, 32_000).int_at("passages.size") == 0
    expect test_db.rows("select count(*) from acted_once") == [["0"]]
  })
}

test "a preview is in tape order, and leaves out what has gone already" {
  with_interview((ann, _) => {
    log_line(tape, ann, 9000, 10_000, "logged ninth")
    log_line(add_tape(), ann, 9000, 10_000, "elsewhere")
    _ = ann.withdraw(tape, 10_000, 10_001)
    _ = ann.withdraw(tape, 30_000, 36_000)
    reply = ann.preview(tape, 0, 50_000)
    expect reply.json_at("passages") == `[{"start_ms":9000,"end_ms":20000}]`
    expect reply.json_at("line_ids") == "[9,2]"
  })
}

fn expect_same_refusal(previewed: Reply, sent: Reply) {
  expect previewed.status() == sent.status() and previewed.body == sent.body
}

test "a stretch with no line of the caller's is refused, and so is its preview" {
  with_interview((ann, _) => {
    for (on, start_ms, end_ms) in [
      (tape, 21_000, 29_000),
      (tape, 14_000, 16_000),
      (99, 0, day_ms),
    ] {
      reply = ann.retract(on, start_ms, end_ms)
      expect reply.status() == 403 and reply.text_at("code") == "not_your_words"
      expect_same_refusal(ann.preview(on, start_ms, end_ms), reply)
    }

    no_span = ann.client.post("/my/retractions", `{"tape_id":1}`)
    expect no_span.status() == 400
    expect_same_refusal(ann.client.post("/my/retractions/preview", `{"tape_id":1}`), no_span)
    expect retraction_count() == 0 and withdrawn().is_empty()
    expect words_of(ann) == "a1 a2 a3 a4 a5 a6"
  })
}

test "a speaker whose words aren't logged yet is told to ask again, and then can" {
  with_one_line((_, bo) => {
    reply = bo.retract(tape, 0, day_ms)
    expect reply.status() == 403 and reply.text_at("code") == "not_your_words"
    expect reply.text_at("error") == nothing_logged
    expect_same_refusal(bo.preview(tape, 0, day_ms), reply)
    expect_same_refusal(bo.retract(99, 0, day_ms), reply)
    expect retraction_count() == 0 and withdrawn().is_empty()

    log_line(tape, bo, 30_000, 34_000, "b1")
    again = bo.retract(tape, 0, day_ms)
    expect again.status() == 200 and again.int_at("passage_count") == 1
  })
}

test "a retraction stores a row for itself and each passage, and a preview or a repeat none" (
  attempts: Attempts,
) {
  set_time_limit(5m)
  with_server(() => {
    (ann, bo) = (add_person("Ann"), add_person("Bo"))
    _ = log_lines(add_tape(), [
      said(ann, 0, 2000, "a"),
      said(bo, 2000, 3000, "b"),
      said(ann, 3000, 5000, "c"),
    ])
    var latest = ann.retract(tape, 0, 1000).int_at("id"), rows = rows_in_all_tables()

    for attempt in attempts {
      (first, last) = (min(attempt.from, attempt.to), max(attempt.from, attempt.to))
      sender = attempt.key.map(key => ann.with_key("key {key}")) else ann
      _ = sender.preview(tape, first * 1000, (last + 1) * 1000)
      reply = sender.retract(tape, first * 1000, (last + 1) * 1000)
      expect reply.status() is 200 | 403
      if reply.status() == 200 and reply.int_at("id") > latest {
        latest = reply.int_at("id")
        rows += 1 + reply.int_at("passage_count")
      }

      expect rows_in_all_tables() == rows
    }
  })
}

test "a speaker has 100 retractions from a tape" {
  set_time_limit(5m)
  with_interview((ann, bo) => {
    for n in 0..100 {
      expect ann.retract(tape, 10_000 + n, 10_001 + n).int_at("id") == n + 1
    }

    reply = ann.retract(tape, 0, day_ms)
    expect reply.status() == 409 and reply.text_at("code") == "too_many_retractions"
    expect_same_refusal(ann.preview(tape, 0, day_ms), reply)
    expect ann.retract(tape, 10_000, 10_001).int_at("id") == 1
    expect ann.retract(tape, 21_000, 29_000).status() == 403
    expect words_of(ann) == "- a2 a3 a4 a5 a6"

    other_tape = add_tape()
    log_line(other_tape, ann, 0, 1000, "elsewhere")
    expect ann.retract(other_tape, 0, day_ms).int_at("id") == 101
    expect bo.retract(tape, 0, day_ms).int_at("id") == 102
  })
}

test "the quota on withdrawals doesn't stop a retraction" {
  set_time_limit(5m)
  with_interview((_, bo) => {
    for n in 0..1000 {
      expect bo.withdraw(tape, 21_000 + n, 21_001 + n).status() == 200
    }

    expect bo.withdraw(tape, 25_000, 25_001).status() == 409
    expect bo.retract(tape, 0, day_ms).int_at("passage_count") == 2
  })
}

test "a retraction's withdrawals count toward the quota" {
  with_interview((ann, _) => {
    run_sql("""
      insert into withdrawal (id, tape_id, speaker_id, start_ms, end_ms)
      select n, 1, {ann.id}, n, n + 1 from generate_series(1, 998) n
      """)
    expect ann.retract(tape, 0, 40_000).int_at("passage_count") == 2
    expect ann.withdraw(tape, 50_000, 51_000).text_at("code") == "whole_lines"
  })
}

test "a retraction is saved whole or not at all, and a retry saves it once" {
  set_time_limit(5m)
  with_interview((ann, _) => {
    first = simulate(() => ann.retract(tape, 0, day_ms))
    is_saved = retraction_count() == 1
    expect withdrawn() == if is_saved { all_of_anns } else { [] }
    expect words_of(ann) == if is_saved { "- - - - - -" } else { "a1 a2 a3 a4 a5 a6" }
    if first.end is :status(200) { expect is_saved }

    expect ann.retract(tape, 0, day_ms).int_at("passage_count") == 4
    expect retraction_count() == 1 and withdrawn().size == 4
  })
}

test "speakers retract at once, and a reader sees all of each retraction or none" {
  set_time_limit(5m)
  with_interview((ann, bo) => {
    (replies, seen_ms) = simulate(
      only: [],
      () => tasks.all(
        () => tasks.map_index(3, i => (if i < 2 { ann } else { bo }).retract(tape, 0, day_ms)),
        () => running_ms(),
      ),
    )

    expect replies[0].body == replies[1].body and retraction_count() == 2
    expect replies.map(reply => reply.int_at("passage_count")) == [4, 4, 2]
    expect seen_ms is 35_000 | 18_000 | 24_000 | 8000
    expect withdrawn().size == 6 and running_ms() == 8000
  })
}
