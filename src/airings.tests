import keys
import tasks
import server/scenarios { move_clock, set_peer, wait }
import ./interview { day_ms, with_interview, with_one_line }
import ./replies { airing_ids, cut_list_of, items_at, reported_airings, when_withdrawn }
import ./studio {
  add_episode, add_person, add_tape, air, arrange, log_clip, log_line, now, play, post_airing,
  producer, test_keys, with_server,
}

with scenarios
with Keys, keys.KeyChecks = test_keys()

const day = 24h

// Draft 1 is clip 1, which has Ann's line. The scene runs a week after she withdraws that, and is
// given the time when she did.
fn a_week_after_withdrawal(scene: fn(Moment)) {
  with_server(() => {
    (ann, tape) = (add_person("Ann"), add_tape())
    log_line(tape, ann, 10_000, 14_000, "I never liked him.")
    _ = arrange(add_episode(), [play(log_clip(tape, 0, 30_000))])
    withdrawn_at = when_withdrawn(ann.withdraw(tape, 10_000, 14_000))
    move_clock(day * 7)
    scene(withdrawn_at)
  })
}

// This isn't the server's own type, so it also holds its JSON to the names in README.md.
data Listed is Json { id: Int, exported_at: Moment, aired_at: Moment }

fn listed() -> List<Listed> { items_at<Listed>("/airings") }

// ## Which withdrawals an export missed

test "a broadcast that was exported before a withdrawal is reported, though it went out after" {
  a_week_after_withdrawal(withdrawn_at => {
    (exported_at, aired_at) = (withdrawn_at - day * 2, withdrawn_at + day * 2)
    expect post_airing(1, exported_at, aired_at).status() == 201
    expect reported_airings("/withdrawals/1")
        .map(each => (each.airing_id, each.exported_at, each.aired_at, each.clip_ids))
      == [(1, exported_at, aired_at, [1])]
    expect listed() == [Listed { id: 1, exported_at, aired_at }]
  })
}

test "a broadcast that was exported a day after a withdrawal isn't reported" {
  a_week_after_withdrawal(withdrawn_at => {
    expect post_airing(1, withdrawn_at + day, withdrawn_at + day * 2).status() == 201
    expect reported_airings("/withdrawals/1").is_empty()
  })
}

test "the minute of doubt counts back from the export" {
  aired_after = each(1h, day * 2)
  a_week_after_withdrawal(withdrawn_at => {
    for later in [60s, 60s + 1ms] {
      expect post_airing(1, withdrawn_at + later, withdrawn_at + aired_after).status() == 201
    }

    expect airing_ids(reported_airings("/withdrawals/1")) == [1]
  })
}

test "the minute of doubt applies to all of a retraction's passages" {
  with_interview((ann, _) => {
    withdrawn_at = when_withdrawn(ann.retract(1, 0, day_ms))
    move_clock(1h)
    for later in [1m, 1m + 1ms] { _ = air(1, withdrawn_at + later) }
    expect reported_airings("/retractions/1").map(each => (each.airing_id, each.clip_ids))
      == [(2, [1, 2]), (1, [1, 2])]
  })
}

test "a broadcast that's recorded after a withdrawal is reported if it came first" {
  with_server(() => {
    (ann, tape) = (add_person("Ann"), add_tape())
    log_line(tape, ann, 0, 60_000, "a long answer")
    withdrawn_at = when_withdrawn(ann.withdraw(tape, 0, 5000))
    draft = arrange(add_episode(), [play(log_clip(tape, 0, 30_000))])
    long_ago = now() - 24h * 365
    last_year = post_airing(draft, long_ago, long_ago).int_at("id")
    tied = post_airing(draft, withdrawn_at, withdrawn_at).int_at("id")
    _ = air(draft)
    expect airing_ids(reported_airings("/withdrawals/1")) == [tied, last_year]

    expect post_airing(draft, now(), aired_at: now() + 24h).text_at("code") == "in_future"
    expect producer().get("/airings").int_at("items.size") == 3
  })
}

test "each broadcast of one export is reported" {
  a_week_after_withdrawal(withdrawn_at => {
    for aired_at in [withdrawn_at - day, withdrawn_at + day * 3] {
      expect post_airing(1, withdrawn_at - day * 2, aired_at).status() == 201
    }

    expect airing_ids(reported_airings("/withdrawals/1")) == [2, 1]
  })
}

test "a mix is reported if its cut list was read before the withdrawal, and not if well after" {
  with_one_line((ann, _) => {
    first = cut_list_of(1)
    withdrawn_at = when_withdrawn(ann.withdraw(1, 10_000, 14_000))
    expect first.exported_at <= withdrawn_at

    move_clock(2m)
    second = cut_list_of(1)
    expect second.cuts.size == 2
    for list in [first, second] {
      expect post_airing(1, list.exported_at, now()).status() == 201
    }

    expect airing_ids(reported_airings("/withdrawals/1")) == [1]
  })
}

// ## Exports that race a withdrawal

// A request waits for the database many times, and fails if that takes 30 s in all.
type DelayMs = Int where 1 <= it <= 1500
type Waits = Int where 0 <= it <= 15

// The database takes delay_ms over each answer, and each side starts after so many such waits.
data Race { delay_ms: DelayMs, withdrawn_after: Waits, exported_after: Waits }

// Returns what was exported.
fn Race.run<T: Owned>(self, withdraw: concurrent fn(), export: concurrent fn() -> T) -> T {
  delay = Duration.from_ms(@delay_ms)
  set_peer("sql", :slow(delay))
  (_, exported) = tasks.all(
    () => {
      wait(delay * @withdrawn_after)
      withdraw()
    },
    () => {
      wait(delay * @exported_after)
      export()
    },
  )

  set_peer("sql", :ok)
  exported
}

// The producer exports from the draft itself, and dates that by her own clock. Returns whether the
// export had the passage, and whether its broadcast is reported.
fn export_during_withdrawal(delay_ms: DelayMs, exported_after: Waits) -> (Bool, Bool) {
  (ann, tape) = (add_person("Ann"), add_tape())
  log_line(tape, ann, 0, 60_000, "a long answer")
  draft = arrange(add_episode(), [play(log_clip(tape, 0, 30_000))])
  (exported_at, running_ms) = Race { delay_ms, withdrawn_after: 0, exported_after }.run(
    () => { expect ann.withdraw(tape, 0, 5000).int_at("id") == 1 },
    () => (now(), producer().get("/drafts/{draft}").int_at("running_ms")),
  )

  airing = air(draft, exported_at)
  (running_ms == 30_000, airing_ids(reported_airings("/withdrawals/1")) == [airing])
}

test "a broadcast is reported if it was exported while the withdrawal was being saved" {
  with_server(() => {
    expect export_during_withdrawal(delay_ms: 1000, exported_after: 4) == (true, true)
  })
}

test "an export that has the passage is reported, however slow the withdrawal" (
  delay_ms: DelayMs,
  exported_after: Waits,
) {
  set_time_limit(5m)
  with_server(() => {
    (has_passage, is_reported) = export_during_withdrawal(delay_ms, exported_after)
    expect is_reported or not has_passage
  })
}

type Cause = withdrawal | retraction | late_line

// A late line's batch waits over 20 times, so the longest delays would use up its 30 s.
type QuickerRace = Race where it.delay_ms <= 1000

test "a mix that has a passage is reported, whenever its cut list was read" (
  cause: Cause,
  race: QuickerRace,
) {
  set_time_limit(5m)
  with_one_line((ann, _) => {
    _ = ann.retract(1, 0, 30_000)
    log_line(1, ann, 40_000, 44_000, "Nor did she.")
    move_clock(1h)

    list = race.run(
      () => match cause {
        :withdrawal => expect ann.withdraw(1, 40_000, 44_000).status() == 200
        :retraction => expect ann.retract(1, 30_000, 60_000).status() == 200
        :late_line => log_line(1, ann, 25_000, 29_000, "Nobody did.")
      },
      () => cut_list_of(1),
    )

    move_clock(day)
    expect post_airing(1, list.exported_at, now()).status() == 201
    has_passage = list.cuts != cut_list_of(1).cuts
    is_reported = reported_airings("/withdrawals/2").size == 1
    expect is_reported or not has_passage
  })
}

// ## Refusals

// Each body, and a field that it lacks. The clock starts on 2027-03-01.
const incomplete: List<(Text, Text)> = [
  (`{}`, "exported_at"),
  (`{"aired_at":"2027-03-03T18:00:00Z"}`, "exported_at"),
  (`{"exported_at":"2027-03-03T18:00:00Z"}`, "aired_at"),
  (`{"exported_at":null,"aired_at":"2027-03-03T18:00:00Z"}`, "exported_at"),
  (`{"exported_at":"2027-03-03T18:00:00Z","aired_at":null}`, "aired_at"),
]

test "an airing that lacks either time is refused, and told which" {
  a_week_after_withdrawal(_ => {
    for (body, missing) in incomplete {
      reply = producer().post("/drafts/1/airings", body)
      expect reply.status() == 400 and reply.text_at("error").contains(missing)
    }

    expect listed().is_empty()
  })
}

fn refusal(exported_at: Moment, aired_at: Moment) -> Text {
  reply = post_airing(1, exported_at, aired_at)
  expect reply.status() == 400
  reply.text_at("code")
}

test "an airing can't be in the future, or come before its export" {
  a_week_after_withdrawal(_ => {
    (yesterday, tomorrow) = (now() - day, now() + day)
    expect refusal(exported_at: yesterday + 1ms, aired_at: yesterday) == "exported_after_airing"
    expect refusal(exported_at: tomorrow, aired_at: yesterday) == "exported_after_airing"
    expect refusal(exported_at: tomorrow + day, aired_at: tomorrow) == "in_future"
    expect post_airing(1, yesterday, yesterday).status() == 201
    expect listed() == [Listed { id: 1, exported_at: yesterday, aired_at: yesterday }]
  })
}
