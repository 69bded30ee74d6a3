import keys
import tasks
import server/scenarios { checkpoint }
import server/test_db
import ./interview { pieces, with_one_line, words_of }
import ./stored { places_holding, rows_in_all_tables, run_sql, stored_words }
import ./studio {
  Attempts, add_person, add_tape, log_line, log_lines, producer, said, test_keys, with_server,
  words_at,
}

with scenarios
with Keys, keys.KeyChecks = test_keys()

test "a withdrawal erases each of the speaker's lines that it touches, and nobody else's" {
  with_server(() => {
    (ann, bo, tape, other_tape) = (add_person("Ann"), add_person("Bo"), add_tape(), add_tape())
    _ = log_lines(tape, [
      said(ann, 0, 4000, "before"),
      said(ann, 4000, 8000, "inside"),
      said(bo, 5000, 6000, "crosstalk"),
      said(ann, 9000, 12_000, "partly inside"),
      said(ann, 12_000, 15_000, "after"),
    ])
    log_line(other_tape, ann, 4000, 8000, "elsewhere")

    expect ann.withdraw(tape, 4000, 9001).int_at("id") == 1
    expect words_at(ann.client, "/my/lines") == ["before", "-", "-", "after", "elsewhere"]
    expect stored_words() == ["before", "crosstalk", "after", "elsewhere"]
    expect producer().get("/withdrawals").json_at("items.0.span")
      == `{"start_ms":4000,"end_ms":9001}`
    expect ann.client.get("/my/withdrawals").int_at("items.size") == 1
    expect bo.client.get("/my/withdrawals").int_at("items.size") == 0
  })
}

test "nobody withdraws another's words, not even the producer" {
  with_server(() => {
    (ann, bo, tape) = (add_person("Ann"), add_person("Bo"), add_tape())
    _ = log_lines(tape, [
      said(ann, 0, 4000, "a"),
      said(bo, 4000, 5000, "b"),
      said(ann, 5000, 9000, "c"),
    ])
    expect bo.withdraw(tape, 0, 4000).status() == 403
    expect ann.withdraw(tape, 0, 9000).status() == 403
    expect ann.withdraw(99, 0, 4000).status() == 403
    expect add_person("Pat", "producer").withdraw(tape, 0, 4000).status() == 403
    expect stored_words() == ["a", "b", "c"]
    expect producer().get("/withdrawals").int_at("items.size") == 0
  })
}

test "a passage crosses a pause of 10 s and no more, whoever speaks then on another tape" {
  with_server(() => {
    (ann, bo, tape, other_tape) = (add_person("Ann"), add_person("Bo"), add_tape(), add_tape())
    _ = log_lines(tape, [
      said(ann, 0, 1000, "a"),
      said(ann, 11_000, 12_000, "b"),
      said(ann, 22_001, 23_000, "c"),
    ])
    _ = log_lines(other_tape, [said(bo, 0, 12_000, "d"), said(ann, 12_000, 23_000, "e")])
    expect ann.withdraw(tape, 11_000, 23_000).text_at("code") == "not_your_words"
    expect bo.withdraw(tape, 0, 1000).text_at("code") == "not_your_words"
    expect ann.withdraw(tape, 999, 11_001).status() == 200
    expect stored_words() == ["c", "d", "e"]
  })
}

test "withdrawn words can't be logged again, but what's left of their line can" {
  with_server(() => {
    (ann, tape) = (add_person("Ann"), add_tape())
    since = checkpoint()
    log_line(tape, ann, 0, 9000, "I took the money, and went home")
    _ = ann.withdraw(tape, 0, 4000)
    expect producer().delete("/lines/1").status() == 204
    expect log_lines(tape, [said(ann, 3999, 9000, "I took the money")]).status() == 409
    log_line(tape, ann, 4000, 9000, "and went home")
    expect stored_words() == ["and went home"]
    expect since.places_reached("I took the money") == [:peer("sql")]
  })
}

test "a withdrawn line that's logged again at another time has its words, and plays" {
  with_one_line((ann, _) => {
    _ = ann.withdraw(1, 10_000, 14_000)
    expect producer().delete("/lines/1").status() == 204
    log_line(1, ann, 20_000, 24_000, "a1")
    expect words_of(ann) == "a1" and pieces() == ["0-10000", "14000-60000"]
  })
}

test "withdrawn words aren't left in Postgres's statistics" {
  with_server(() => {
    (ann, tape) = (add_person("Ann"), add_tape())
    _ = log_lines(tape, [said(ann, 0, 4000, "I took the money"), said(ann, 4000, 9000, "kept")])
    run_sql("analyze")  // Postgres does this by itself, after about 50 new lines.
    _ = ann.withdraw(tape, 0, 4000)
    expect test_db.rows("select attname from pg_stats s where s::text like '%I took%'") == []
  })
}

type LineNumber = Int where 0 <= it < 3
type Step = log(LineNumber) | withdraw(LineNumber) | analyze
type Steps = List<Step> where it.size <= 12

test "words are stored in their line alone, and nowhere once they're withdrawn" (steps: Steps) {
  set_time_limit(5m)
  with_server(() => {
    (ann, tape) = (add_person("Ann"), add_tape())
    for n in 0..3 { log_line(tape, ann, n * 5000, n * 5000 + 4000, "secret {n}") }

    var withdrawn = Set<Int>()
    for at, step in steps {
      match step {
        :log(n) => {
          lines = [said(ann, n * 5000, n * 5000 + 4000, "secret {n}")]
          reply = log_lines(tape, lines, producer().with_header("idempotency-key", "key {at}"))
          expect reply.status() == if withdrawn.has(n) { 409 } else { 201 }
        }
        :withdraw(n) => {
          expect ann.withdraw(tape, n * 5000, n * 5000 + 1).status() == 200
          withdrawn.add(n)
        }
        :analyze => run_sql("analyze")
      }
    }

    for n in 0..3 {
      expect places_holding("secret {n}").join(", ") == if withdrawn.has(n) { "" } else { "line" }
    }
  })
}

test "a retry withdraws once, whatever fails" {
  with_server(() => {
    (ann, tape) = (add_person("Ann"), add_tape())
    log_line(tape, ann, 0, 9000, "a secret")
    first = simulate(() => ann.withdraw(tape, 1000, 5000))
    saved = ann.client.get("/my/withdrawals").int_at("items.size")
    expect stored_words().size == 1 - saved
    if first.end is :status(200) { expect saved == 1 }

    expect ann.withdraw(tape, 1000, 5000).int_at("id") == 1
    expect ann.withdraw(tape, 2000, 3000).int_at("id") == 1
    expect stored_words().is_empty()
  })
}

test "a withdrawal that's sent under ever new keys isn't stored again" {
  with_server(() => {
    (ann, tape) = (add_person("Ann"), add_tape())
    log_line(tape, ann, 0, 9000, "a secret")
    for n in 0..5 {
      expect ann.with_key("key {n}").withdraw(tape, 0, 9000).int_at("id") == 1
    }

    expect test_db.rows("select count(*) from acted_once") == [["0"]]
  })
}

// So the quota on withdrawals also limits what a speaker can store.
test "a speaker's request stores one row if it's a new withdrawal, or else none" (
  attempts: Attempts,
) {
  set_time_limit(5m)
  with_server(() => {
    (ann, tape) = (add_person("Ann"), add_tape())
    log_line(tape, ann, 0, 5000, "She doesn't speak in the last second.")
    var latest = ann.withdraw(tape, 0, 1000).int_at("id")
    other_rows = rows_in_all_tables() - latest

    for attempt in attempts {
      (first, last) = (min(attempt.from, attempt.to), max(attempt.from, attempt.to))
      sender = attempt.key.map(key => ann.with_key("key {key}")) else ann
      reply = sender.withdraw(tape, first * 1000, (last + 1) * 1000)
      expect reply.status() == if last < 5 { 200 } else { 403 }
      if last < 5 { latest = max(latest, reply.int_at("id")) }
      expect rows_in_all_tables() == other_rows + latest
    }
  })
}

test "speakers withdraw at once, while the producer logs the same words again" {
  with_server(() => {
    (speakers, tape) = ([add_person("Ann"), add_person("Bo")], add_tape())
    for speaker in speakers { log_line(tape, speaker, 0, 9000, "together") }
    replies = simulate(only: [], () => tasks.map_index(4, i => {
      speaker = speakers[i % 2]
      if i < 2 {
        speaker.withdraw(tape, 0, 9000)
      } else {
        log_lines(tape, [said(speaker, 0, 10, "again")])
      }
    }))

    expect replies[..2].map(reply => reply.int_at("id")).sorted() == [1, 2]
    expect replies[2..].all(reply => reply.status() is 201 | 409)
    expect stored_words().is_empty()
  })
}

test "a speaker who has used up their quota can still withdraw a whole line" {
  with_server(() => {
    (ann, tape) = (add_person("Ann"), add_tape())
    run_sql("""
      insert into withdrawal (id, tape_id, speaker_id, start_ms, end_ms)
      select n, {tape}, {ann.id}, n, n + 1 from generate_series(1, 999) n
      """)

    log_line(tape, ann, 5000, 9000, "one more")
    expect ann.withdraw(tape, 5000, 6000).int_at("id") == 1000
    expect ann.withdraw(tape, 6000, 7000).status() == 409
    expect ann.withdraw(tape, 5000, 9000).int_at("id") == 1001
  })
}
