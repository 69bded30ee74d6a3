import keys
import tasks
import server/scenarios { anonymous }
import ./interview { with_one_line }
import ./replies { SentCutList, cut_list_of, range, reported_airings, reported_drafts }
import ./studio {
  Person, add_episode, add_person, add_tape, arrange, log_clip, log_line, narrate, now, play,
  post_airing, producer, test_keys, with_server,
}

with scenarios
with Keys, keys.KeyChecks = test_keys()

// Tape 1 lasts 60 s, and tape 2 lasts 30 s. Draft 1 is narration, and then clips 1, 2 and 1.
fn with_draft(scene: fn(Person)) {
  with_server(() => {
    ann = add_person("Ann")
    expect add_tape() == 1 and add_tape(30_000) == 2
    log_line(1, ann, 22_000, 25_000, "I never liked him")
    log_line(2, ann, 10_000, 14_000, "Nor did she")
    expect log_clip(1, 20_000, 30_000) == 1 and log_clip(2, 10_000, 14_000) == 2
    expect arrange(add_episode(), [narrate(3000), play(1), play(2), play(1)]) == 1
    scene(ann)
  })
}

fn SentCutList.pulls(self) -> List<Text> { @cuts.map(cut => range(cut.pull)) }

fn SentCutList.rows(self) -> List<Text> {
  @cuts.map(cut => {
    source = "clip {cut.clip_id} of tape {cut.tape_id}"
    "item {cut.item} at {cut.at_ms}: {source}, {range(cut.span)} in {range(cut.pull)}"
  })
}

test "a cut list has each piece in playing order, with handles of two seconds" {
  with_draft(_ => {
    sent = cut_list_of(1, client: add_person("Eve", "editor").client)
    expect sent.running_ms == 27_000
    expect sent.rows() == [
      "item 1 at 3000: clip 1 of tape 1, 20000-30000 in 18000-32000",
      "item 2 at 13000: clip 2 of tape 2, 10000-14000 in 8000-16000",
      "item 3 at 17000: clip 1 of tape 1, 20000-30000 in 18000-32000",
    ]
  })
}

test "a handle stops at its own tape's start or end" {
  with_draft(_ => {
    items = [play(log_clip(1, 500, 4000)), play(log_clip(1, 55_000, 59_000))]
    sent = cut_list_of(arrange(1, items), "?handle_ms=10000")
    expect sent.pulls() == ["0-14000", "45000-60000"]
    expect sent.cuts.map(cut => cut.at_ms) == [0, 3500] and sent.running_ms == 7500

    endings = [2, 1].map(tape => play(log_clip(tape, 28_000, 29_000)))
    expect cut_list_of(arrange(1, endings)).pulls() == ["26000-30000", "26000-31000"]
  })
}

test "pulls that overlap aren't merged" {
  with_draft(_ => {
    items = [play(log_clip(1, 40_000, 45_000)), play(log_clip(1, 45_000, 50_000))]
    expect cut_list_of(arrange(1, items)).pulls() == ["38000-47000", "43000-52000"]
  })
}

test "a clip that's divided has a cut for each piece, and no handle enters the gap" {
  with_draft(ann => {
    expect ann.withdraw(1, 22_000, 25_000).status() == 200
    sent = cut_list_of(1, "?handle_ms=0")
    expect sent.running_ms == 21_000
    expect sent.rows() == [
      "item 1 at 3000: clip 1 of tape 1, 20000-22000 in 20000-22000",
      "item 1 at 5000: clip 1 of tape 1, 25000-30000 in 25000-30000",
      "item 2 at 10000: clip 2 of tape 2, 10000-14000 in 10000-14000",
      "item 3 at 14000: clip 1 of tape 1, 20000-22000 in 20000-22000",
      "item 3 at 16000: clip 1 of tape 1, 25000-30000 in 25000-30000",
    ]
    expect cut_list_of(1).pulls()
      == ["18000-22000", "25000-32000", "8000-16000", "18000-22000", "25000-32000"]
  })
}

test "a clip with nothing left has no cut" {
  with_draft(ann => {
    expect ann.retract(2, 0, 30_000).status() == 200
    sent = cut_list_of(1, "?handle_ms=500")
    expect sent.running_ms == 23_000
    expect sent.rows() == [
      "item 1 at 3000: clip 1 of tape 1, 20000-30000 in 19500-30500",
      "item 3 at 13000: clip 1 of tape 1, 20000-30000 in 19500-30500",
    ]
  })
}

test "a handle passes over anyone's lines, until they're withdrawn or retracted" {
  with_draft(ann => {
    bo = add_person("Bo")
    log_line(1, bo, 18_500, 19_500, "Go on")
    expect cut_list_of(1).pulls()[0] == "18000-32000"

    // That's outside the clip, so the draft itself loses nothing.
    expect bo.withdraw(1, 18_500, 19_500).status() == 200
    expect cut_list_of(1).pulls()[0] == "19500-32000" and cut_list_of(1).running_ms == 27_000

    // Her retraction takes nothing from the handle until a line of hers is logged there.
    log_line(1, ann, 40_000, 41_000, "One more thing")
    expect ann.retract(1, 30_000, 60_000).status() == 200
    expect cut_list_of(1).pulls()[0] == "19500-32000"
    log_line(1, ann, 30_700, 31_000, "Well")
    expect cut_list_of(1).pulls()[0] == "19500-30700"
  })
}

test "a passage that was only in a handle is in no report, and leaves the next cut list" {
  with_one_line((ann, _) => {
    draft = arrange(1, [play(log_clip(1, 15_000, 25_000))])
    list = cut_list_of(draft)
    expect list.pulls() == ["13000-27000"]
    expect post_airing(draft, list.exported_at, now()).status() == 201

    _ = ann.withdraw(1, 10_000, 14_000)
    expect reported_drafts("/withdrawals/1").map(each => each.draft_id) == [1]
    expect reported_airings("/withdrawals/1").is_empty()
    expect cut_list_of(draft).pulls() == ["14000-27000"]
  })
}

test "a cut list that's read during a withdrawal has all of its effect or none" {
  with_draft(ann => {
    before = cut_list_of(1)
    (withdrawal, during) = simulate(
      only: [],
      () => tasks.all(() => ann.withdraw(1, 22_000, 25_000), () => cut_list_of(1)),
    )
    after = cut_list_of(1)
    expect withdrawal.status() == 200 and after.cuts != before.cuts
    expect [before, after].any(
      list => during == SentCutList { ..list, exported_at: during.exported_at }
    )
  })
}

test "a draft of narration alone has no cuts" {
  with_draft(_ => {
    reply = producer().get("/drafts/{arrange(1, [narrate(4000)])}/cuts")
    at = reply.json_at("exported_at")
    expect reply.body == `{"draft_id":2,"exported_at":` + at + `,"running_ms":4000,"cuts":[]}`
  })
}

test "a cut list is refused for a bad handle, caller or draft" {
  with_draft(ann => {
    for value in ["-1", "10001", "1.5", "abc", "", "1e3", "99999999999999999999"] {
      expect producer().get("/drafts/1/cuts?handle_ms={value}").status() == 400
    }

    expect ann.client.get("/drafts/1/cuts").status() == 403
    expect anonymous().get("/drafts/1/cuts").status() == 401
    expect producer().get("/drafts/99/cuts").status() == 404
  })
}

test "a day-long draft's 500 cuts come in one reply" {
  set_time_limit(2m)
  with_draft(_ => {
    tape = add_tape(86_400_000)
    items = List.filled_by(500, n => play(log_clip(tape, n * 172_800, (n + 1) * 172_800)))
    pulls = cut_list_of(arrange(1, items)).pulls()
    expect pulls.size == 500 and pulls[0] == "0-174800" and pulls[499] == "86225200-86400000"
  })
}
