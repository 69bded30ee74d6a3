import keys
import tasks
import server/scenarios { becomes_true, move_clock, set_peer, wait }
import server/test_db
import ./database { Migrations }
import ./interview { with_one_line }
import ./main
import ./replies { airing_ids, cut_list_of, items_at, reported_airings, when_withdrawn }
import ./studio {
  add_episode, add_person, add_tape, arrange, log_clip, log_line, now, play, post_airing, producer,
  test_keys, with_server,
}

with scenarios
with Keys, keys.KeyChecks = test_keys()

const day = 24h

// Draft 1 is clip 1, which has Ann's line. The scene runs a week after she withdraws that, and is
// given the time when she did.
fn a_week_after_withdrawal(scene: fn(Moment)) {
  with_server(() => {
    (ann, tape) = (add_person("Ann"), add_tape())
    log_line(tape, ann, 10_000, 14_000, "I never liked him.")
    _ = arrange(add_episode(), [play(log_clip(tape, 0, 30_000))])
    withdrawn_at = when_withdrawn(ann.withdraw(tape, 10_000, 14_000))
    move_clock(day * 7)
    scene(withdrawn_at)
  })
}

// This isn't the server's own type, so it also holds its JSON to the names in README.md.
data Listed is Json { id: Int, exported_at: Moment, aired_at: Moment }

fn listed() -> List<Listed> { items_at<Listed>("/airings") }

test "a broadcast that was exported before a withdrawal is reported, though it went out after" {
  a_week_after_withdrawal(withdrawn_at => {
    (exported_at, aired_at) = (withdrawn_at - day * 2, withdrawn_at + day * 2)
    expect post_airing(1, exported_at, aired_at).status() == 201
    expect reported_airings("/withdrawals/1")
        .map(each => (each.airing_id, each.exported_at, each.aired_at, each.clip_ids))
      == [(1, exported_at, aired_at, [1])]
    expect listed() == [Listed { id: 1, exported_at, aired_at }]
  })
}

test "a broadcast that was exported a day after a withdrawal isn't reported" {
  a_week_after_withdrawal(withdrawn_at => {
    expect post_airing(1, withdrawn_at + day, withdrawn_at + day * 2).status() == 201
    expect reported_airings("/withdrawals/1").is_empty()
  })
}

test "the minute of doubt counts back from the export" {
  a_week_after_withdrawal(withdrawn_at => {
    for later in [60s, 60s + 1ms] {
      expect post_airing(1, withdrawn_at + later, withdrawn_at + day * 2).status() == 201
    }

    expect airing_ids(reported_airings("/withdrawals/1")) == [1]
  })
}

test "each broadcast of one export is reported" {
  a_week_after_withdrawal(withdrawn_at => {
    for aired_at in [withdrawn_at - day, withdrawn_at + day * 3] {
      expect post_airing(1, withdrawn_at - day * 2, aired_at).status() == 201
    }

    expect airing_ids(reported_airings("/withdrawals/1")) == [2, 1]
  })
}

test "a mix is reported if its cut list was read before the withdrawal, and not if well after" {
  with_one_line((ann, _) => {
    first = cut_list_of(1)
    withdrawn_at = when_withdrawn(ann.withdraw(1, 10_000, 14_000))
    expect first.exported_at <= withdrawn_at

    move_clock(2m)
    second = cut_list_of(1)
    expect second.cuts.size == 2
    for list in [first, second] {
      expect post_airing(1, list.exported_at, now()).status() == 201
    }

    expect airing_ids(reported_airings("/withdrawals/1")) == [1]
  })
}

type Cause = withdrawal | retraction | late_line

// A request waits for the database many times, and gets 504 if that takes 30 s in all.
type DelayMs = Int where 1 <= it <= 1000
type Waits = Int where 0 <= it <= 15

test "a mix that has a passage is reported, whenever its cut list was read" (
  cause: Cause,
  delay_ms: DelayMs,
  withdrawn_after: Waits,
  read_after: Waits,
) {
  set_time_limit(5m)
  with_one_line((ann, _) => {
    _ = ann.retract(1, 0, 30_000)
    log_line(1, ann, 40_000, 44_000, "Nor did she.")
    move_clock(1h)

    delay = Duration.from_ms(delay_ms)
    set_peer("sql", :slow(delay))
    (_, list) = tasks.all(
      () => {
        wait(delay * withdrawn_after)
        match cause {
          :withdrawal => expect ann.withdraw(1, 40_000, 44_000).status() == 200
          :retraction => expect ann.retract(1, 30_000, 60_000).status() == 200
          :late_line => log_line(1, ann, 25_000, 29_000, "Nobody did.")
        }
      },
      () => {
        wait(delay * read_after)
        cut_list_of(1)
      },
    )

    set_peer("sql", :ok)
    move_clock(day)
    expect post_airing(1, list.exported_at, now()).status() == 201
    has_passage = list.cuts != cut_list_of(1).cuts
    is_reported = reported_airings("/withdrawals/2").size == 1
    expect is_reported or not has_passage
  })
}

// Each body, and a field that it lacks. The clock starts on 2027-03-01.
const incomplete: List<(Text, Text)> = [
  (`{}`, "exported_at"),
  (`{"aired_at":"2027-03-03T18:00:00Z"}`, "exported_at"),
  (`{"exported_at":"2027-03-03T18:00:00Z"}`, "aired_at"),
  (`{"exported_at":null,"aired_at":"2027-03-03T18:00:00Z"}`, "exported_at"),
  (`{"exported_at":"2027-03-03T18:00:00Z","aired_at":null}`, "aired_at"),
]

test "an airing that lacks either time is refused, and told which" {
  a_week_after_withdrawal(_ => {
    for (body, missing) in incomplete {
      reply = producer().post("/drafts/1/airings", body)
      expect reply.status() == 400 and reply.text_at("error").contains(missing)
    }

    expect listed().is_empty()
  })
}

fn refusal(exported_at: Moment, aired_at: Moment) -> Text {
  reply = post_airing(1, exported_at, aired_at)
  expect reply.status() == 400
  reply.text_at("code")
}

test "an airing can't be in the future, or come before its export" {
  a_week_after_withdrawal(_ => {
    (yesterday, tomorrow) = (now() - day, now() + day)
    expect refusal(exported_at: yesterday + 1ms, aired_at: yesterday) == "exported_after_airing"
    expect refusal(exported_at: tomorrow, aired_at: yesterday) == "exported_after_airing"
    expect refusal(exported_at: tomorrow + day, aired_at: tomorrow) == "in_future"
    expect post_airing(1, yesterday, yesterday).status() == 201
    expect listed() == [Listed { id: 1, exported_at: yesterday, aired_at: yesterday }]
  })
}

// What the last release stored for two airings: one with an `aired_at` of the day before Ann's
// withdrawal, and one with no time, a day after it. The third had no time either, and came within
// what's now the minute of doubt.
const old_rows: List<Sql> = [
  "insert into account (name, role) values ('Ann', 'speaker')",
  "insert into tape (title, length_ms) values ('At the mill', 60000)",
  "insert into line (tape_id, speaker_id, start_ms, end_ms) values (1, 2, 10000, 14000)",
  "insert into clip (tape_id, start_ms, end_ms) values (1, 0, 30000)",
  "insert into episode (title) values ('The mill')",
  "insert into draft (episode_id) values (1)",
  "insert into draft_item (draft_id, position, clip_id) values (1, 0, 1)",
  """
    insert into withdrawal (id, tape_id, speaker_id, start_ms, end_ms, withdrawn_at)
    values (1, 1, 2, 10000, 14000, '2027-02-22T09:00:00Z')
    """,
  """
    insert into airing (draft_id, aired_at, last_withdrawal_id)
    values (1, '2027-02-21T09:00:00Z', 0), (1, '2027-02-23T09:00:00Z', 1),
      (1, '2027-02-22T09:00:01Z', 1)
    """,
]

test "airings that were recorded with no export are listed and reported as they were" {
  test_db.run(main.main, Migrations.steps[..19], inserts: old_rows, () => {
    expect becomes_true(1m, () => producer().get("/healthz").end is :status(200))
    expect producer().get("/withdrawals/1/airings").json_at("items")
      == `[{"episode":{"id":1,"title":"The mill"},"draft_id":1,"airing_id":1,`
        + `"aired_at":"2027-02-21T09:00:00.000Z","clip_ids":[1]}]`

    list = producer().get("/airings")
    expect list.int_at("items.size") == 3 and not list.contains("exported_at")
  })
}
