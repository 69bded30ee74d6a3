import keys
import server/scenarios { checkpoint }
import ./interview { day_ms, with_interview }
import ./replies {
  ReportedAiring, ReportedDraft, SentEpisode, airing_ids, reported_airings, reported_drafts,
}
import ./studio {
  add_episode, add_person, add_tape, air, arrange, log_clip, log_line, narrate, play, producer,
  test_keys, with_server,
}

with scenarios
with Keys, keys.KeyChecks = test_keys()

test "a report has each draft's new running time, and the narration that lost its clip" {
  with_server(() => {
    (ann, tape, episode) = (add_person("Ann"), add_tape(), add_episode())
    log_line(tape, ann, 0, 60_000, "a long answer")
    (long, short) = (log_clip(tape, 0, 30_000), log_clip(tape, 12_000, 20_500))
    (untouched, gone_already) = (log_clip(tape, 20_000, 25_000), log_clip(tape, 50_000, 55_000))
    clips = [long, short, untouched, gone_already]
    draft = arrange(episode, clips.map(play) + clips.map(clip => narrate(1000, clip)))
    _ = arrange(episode, [play(untouched)])

    _ = ann.withdraw(tape, 50_000, 55_000)
    expect ann.withdraw(tape, 10_000, 20_000).int_at("id") == 2

    // Neither a later draft nor a later withdrawal changes the report.
    _ = arrange(episode, [play(long)])
    _ = ann.withdraw(tape, 0, 60_000)
    expect reported_drafts("/withdrawals/2") == [
      ReportedDraft {
        episode: SentEpisode { id: episode, title: "The mill" },
        draft_id: draft,
        clip_ids: [long, short],
        before_ms: 47_500,
        after_ms: 29_000,
        orphaned_narration: [5],
        narration_to_review: [4],
      },
    ]
    expect producer().get("/withdrawals/4/drafts").status() == 404
  })
}

test "a report passes over drafts that had already lost the passage" {
  with_server(() => {
    (ann, tape, episode) = (add_person("Ann"), add_tape(), add_episode())
    log_line(tape, ann, 0, 60_000, "a long answer")
    (whole, opening) = (log_clip(tape, 0, 60_000), log_clip(tape, 0, 5000))
    for clip in [whole, opening, opening, whole] { _ = arrange(episode, [play(clip)]) }
    _ = ann.withdraw(tape, 0, 4500)
    _ = ann.withdraw(tape, 4500, 9000)

    first = producer().get("/withdrawals/2/drafts?limit=1")
    second = producer().get("/withdrawals/2/drafts?limit=1&after={first.text_at("next")}")
    expect first.int_at("items.size") == 1 and first.int_at("items.0.draft_id") == 4
    expect second.int_at("items.size") == 1 and second.int_at("items.0.draft_id") == 1
    expect not second.contains(`"next"`)
  })
}

test "a report has the broadcasts in which the passage was heard, and no others" {
  with_server(() => {
    (ann, tape, episode) = (add_person("Ann"), add_tape(), add_episode())
    log_line(tape, ann, 0, 60_000, "a long answer")
    draft = arrange(episode, [play(log_clip(tape, 0, 30_000))])
    first = air(draft)
    _ = air(arrange(episode, [play(log_clip(tape, 30_000, 40_000))]))
    _ = ann.withdraw(tape, 500, 10_000)
    repeat = air(draft)

    // The opening half second is in no draft by now, but it did go out the first time.
    _ = ann.withdraw(tape, 0, 500)
    _ = ann.withdraw(tape, 29_999, 30_000)
    expect [1, 2, 3].map(id => airing_ids(reported_airings("/withdrawals/{id}")))
      == [[first], [first], [repeat, first]]
    expect reported_drafts("/withdrawals/2").is_empty()
    expect producer().get("/withdrawals/1/airings").text_at("items.0.episode.title") == "The mill"
    expect producer().get("/drafts/{draft}").int_at("running_ms") == 19_999
  })
}

test "reports count the withdrawals from all of a draft's tapes, and name only the passage's clips" {
  with_server(() => {
    (ann, tapes) = (add_person("Ann"), [add_tape(), add_tape()])
    for tape in tapes { log_line(tape, ann, 0, 60_000, "a long answer") }
    clips = tapes.map(tape => log_clip(tape, 0, 10_000))
    draft = arrange(add_episode(), clips.map(play) + clips.map(clip => narrate(1000, clip)))
    first = air(draft)
    _ = ann.withdraw(tapes[1], 0, 4000)
    repeat = air(draft)
    _ = ann.withdraw(tapes[0], 0, 3000)
    _ = ann.withdraw(tapes[1], 3000, 9500)

    reports = [1, 2, 3].flat_map(id => reported_drafts("/withdrawals/{id}"))
    expect reports.map(each => (each.before_ms, each.after_ms))
      == [(22_000, 18_000), (18_000, 15_000), (15_000, 9000)]
    expect reports.map(each => each.clip_ids) == [[clips[1]], [clips[0]], [clips[1]]]
    expect reports.map(each => each.narration_to_review) == [[3], [2], []]
    expect reports.map(each => each.orphaned_narration) == [[], [], [3]]
    expect [1, 2, 3].map(id => airing_ids(reported_airings("/withdrawals/{id}")))
      == [[first], [repeat, first], [repeat, first]]
  })
}

// Returns how many requests the database gets for both of a withdrawal's reports.
fn cost_of_reports(subject: Str) -> Int {
  _ = (reported_drafts(subject), reported_airings(subject))  // This prepares the statements.
  before = checkpoint().requests
  _ = (reported_drafts(subject), reported_airings(subject))
  checkpoint().requests - before
}

type Later = repeat | new_draft | other_withdrawal
type LaterSteps = List<Later> where it.size <= 30

fn expect_no_more_work_after(steps: [Later]) {
  with_server(() => {
    (ann, tape, episode) = (add_person("Ann"), add_tape(), add_episode())
    log_line(tape, ann, 0, 60_000, "a long answer")
    items = [play(log_clip(tape, 0, 30_000))]
    var draft = arrange(episode, items)
    _ = air(draft)
    _ = ann.withdraw(tape, 0, 5000)

    cost = cost_of_reports("/withdrawals/1")
    for at, step in steps {
      match step {
        :repeat => _ = air(draft)
        :new_draft => draft = arrange(episode, items)
        :other_withdrawal => _ = ann.withdraw(tape, 0, 5001 + at)
      }
    }

    expect cost_of_reports("/withdrawals/1") == cost
  })
}

test "a report doesn't read the draft again for each later repeat" {
  expect_no_more_work_after(List.filled(30, Later.repeat))
}

test "nothing that's done after a withdrawal makes its reports send more statements" (
  steps: LaterSteps,
) {
  set_time_limit(5m)
  expect_no_more_work_after(steps)
}

// ## Retractions

fn as_line(entry: ReportedDraft) -> Text {
  "draft {entry.draft_id}: {entry.before_ms} to {entry.after_ms}, clips {entry.clip_ids}, "
    + "orphaned {entry.orphaned_narration}, review {entry.narration_to_review}"
}

fn id_and_clips(entry: ReportedAiring) -> (Int, List<Int>) { (entry.airing_id, entry.clip_ids) }

const after_everything: Text = "draft 1: 35000 to 18000, clips [1, 2], orphaned [0], review [2]"

test "a retraction's reports have each draft and broadcast once, and each passage has its own" {
  with_interview((ann, bo) => {
    _ = ann.retract(1, 0, day_ms)
    expect reported_drafts("/retractions/1").map(as_line) == [after_everything]
    expect reported_airings("/retractions/1").map(id_and_clips) == [(1, [1, 2])]

    expect reported_drafts("/withdrawals/2").map(as_line)
      == ["draft 1: 24000 to 18000, clips [2], orphaned [], review [2]"]
    expect [1, 2, 3, 4].map(id => airing_ids(reported_airings("/withdrawals/{id}")))
      == [[1], [1], [], []]

    editor = add_person("Eve", "editor")
    for report in ["drafts", "airings"] {
      expect editor.client.get("/retractions/1/{report}").status() == 200
      expect editor.client.get("/retractions/2/{report}").status() == 404
      expect bo.client.get("/retractions/1/{report}").status() == 403
      expect ann.client.get("/retractions/1/{report}").status() == 403
    }
  })
}

test "a retraction of part of two clips leaves their narration for review" {
  with_interview((ann, _) => {
    _ = ann.retract(1, 12_000, 32_000)
    expect reported_drafts("/retractions/1").map(as_line)
      == ["draft 1: 35000 to 24500, clips [1, 2], orphaned [], review [0, 2]"]
  })
}

test "a retraction's reports leave out what had been withdrawn, and may be empty" {
  with_interview((ann, _) => {
    _ = ann.withdraw(1, 10_000, 14_000)
    _ = ann.withdraw(1, 30_000, 36_000)
    expect ann.retract(1, 30_000, 40_000).int_at("passage_count") == 0
    for report in ["drafts", "airings"] {
      expect producer().get("/retractions/1/{report}").body == `{"items":[]}`
    }

    _ = ann.retract(1, 0, day_ms)
    expect reported_drafts("/retractions/2").map(as_line)
      == ["draft 1: 24500 to 18000, clips [1], orphaned [0], review []"]
    expect reported_airings("/retractions/2").map(id_and_clips) == [(1, [1])]
  })
}

test "narration that one passage shortens and the next orphans is only orphaned" {
  with_interview((ann, _) => {
    clip = log_clip(1, 64_000, 78_000)
    _ = arrange(1, [narrate(1000, clip), play(clip)])
    _ = ann.withdraw(1, 53_999, 64_001)
    log_line(1, ann, 70_000, 71_000, "in between")
    _ = ann.withdraw(1, 65_999, 76_002)
    expect producer().delete("/lines/9").status() == 204

    _ = ann.retract(1, 60_000, day_ms)
    expect reported_drafts("/withdrawals/3").map(as_line)
      == ["draft 2: 4996 to 2998, clips [3], orphaned [], review [0]"]
    expect reported_drafts("/retractions/1").map(as_line)
      == ["draft 2: 4996 to 1000, clips [3], orphaned [0], review []"]
  })
}

test "lines that are logged later have their own reports, and leave the retraction's alone" {
  with_interview((ann, _) => {
    _ = ann.retract(1, 0, 100_000)
    log_line(1, ann, 38_500, 39_500, "late")
    expect reported_drafts("/retractions/1").map(as_line) == [after_everything]
    expect reported_airings("/retractions/1").map(id_and_clips) == [(1, [1, 2])]
    expect reported_drafts("/withdrawals/5").map(as_line)
      == ["draft 1: 18000 to 16500, clips [2], orphaned [], review [2]"]
    expect reported_airings("/withdrawals/5").map(id_and_clips) == [(1, [2])]
  })
}

test "a retraction's reports are paged newest first, and pass over clips between its passages" {
  with_interview((ann, _) => {
    (between, last) = (log_clip(1, 20_000, 30_000), log_clip(1, 77_999, 80_000))
    for clip in [last, between, last, between] { _ = air(arrange(1, [play(clip)])) }
    _ = ann.retract(1, 0, day_ms)
    _ = air(arrange(1, [play(last)]))

    for (report, id) in [("drafts", "draft_id"), ("airings", "airing_id")] {
      first = producer().get("/retractions/1/{report}?limit=2")
      second = producer().get("/retractions/1/{report}?limit=2&after={first.text_at("next")}")
      expect first.int_at("items.0.{id}") == 4 and first.int_at("items.1.{id}") == 2
      expect second.int_at("items.0.{id}") == 1 and second.int_at("items.size") == 1
      expect not second.contains(`"next"`)
    }
  })
}
