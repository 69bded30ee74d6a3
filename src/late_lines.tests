import keys
import tasks
import server/scenarios { checkpoint }
import ./interview { day_ms, pieces, running_ms, tape, with_interview, with_one_line, words_of }
import ./replies { withdrawn }
import ./studio { add_tape, log_line, log_lines, producer, said, test_keys }

with scenarios
with Keys, keys.KeyChecks = test_keys()

test "lines that are logged over a retraction are withdrawn, and their words never stored" {
  with_interview((ann, _) => {
    retraction = ann.retract(tape, 0, 100_000)
    since = checkpoint()
    reply = log_lines(tape, [
      said(ann, 38_500, 39_500, "wholly retracted"),
      said(ann, 99_000, 103_000, "partly retracted"),
      said(ann, 110_000, 112_000, "kept"),
    ])

    expect reply.status() == 201 and reply.int_at("lines_on_tape") == 11
    expect words_of(ann) == "- - - - - - - - kept"
    expect since.places_reached("ly retracted").is_empty()
    expect withdrawn()[4..] == ["38500-39500", "99000-100000"]
    expect running_ms() == 16_500
    expect ann.client.get("/my/retractions").json_at("items.0") == retraction.body
    expect log_lines(tape, [said(ann, 14_500, 15_500, "in a pause")]).status() == 201
  })
}

test "a line over an earlier withdrawal refuses its batch, though someone else has retracted there" {
  with_interview((ann, bo) => {
    _ = bo.withdraw(tape, 21_000, 29_000)
    _ = ann.retract(tape, 0, 100_000)
    fine = said(ann, 90_000, 91_000, "late")
    reply = log_lines(tape, [fine, said(bo, 28_999, 30_000, "again")])
    expect reply.status() == 409
    expect reply.body == `{"error":"A line is in a passage that its speaker has withdrawn."}`
    expect withdrawn().size == 5 and words_of(ann) == "- - - - - -" and words_of(bo) == "- b2"

    // Neither line is over a withdrawal of its own speaker's.
    _ = log_lines(tape, [said(ann, 22_000, 23_000, "over Bo"), said(bo, 10_000, 11_000, "b0")])
    expect withdrawn()[5..] == ["22000-23000"] and words_of(bo) == "b0 - b2"
  })
}

test "a retracted line that's corrected to a longer one is withdrawn, and its batch is saved" {
  with_one_line((ann, bo) => {
    _ = ann.retract(tape, 0, day_ms)
    expect producer().delete("/lines/1").status() == 204
    since = checkpoint()
    reply = log_lines(tape, [
      said(ann, 10_000, 18_000, "a longer secret"),
      said(bo, 30_000, 34_000, "b1"),
      said(ann, 40_000, 44_000, "another secret"),
    ])

    expect reply.status() == 201
    expect words_of(ann) == "- -" and words_of(bo) == "b1"
    expect since.places_reached("er secret").is_empty()
    expect withdrawn() == ["10000-14000 of 1", "10000-18000", "40000-44000"]
    expect pieces() == ["0-10000", "18000-40000", "44000-60000"]

    report = producer().get("/retractions/1/drafts")
    expect report.int_at("items.0.before_ms") == 60_000
    expect report.int_at("items.0.after_ms") == 56_000
  })
}

test "a line in a pause that a retraction took is saved, and withdraws nothing more" {
  with_one_line((ann, _) => {
    log_line(tape, ann, 20_000, 24_000, "a2")
    _ = ann.retract(tape, 0, day_ms)
    log_line(tape, ann, 15_000, 19_000, "in the pause")
    expect words_of(ann) == "- - -" and withdrawn() == ["10000-24000 of 1"]
    expect running_ms() == 46_000
  })
}

test "a line over a single withdrawal is only saved if that same line meets a retraction" {
  with_one_line((ann, _) => {
    log_line(tape, ann, 20_000, 24_000, "a2")
    _ = ann.withdraw(tape, 10_000, 14_000)
    _ = ann.retract(tape, 16_000, 30_000)
    batch = [said(ann, 12_000, 16_000, "only touches it"), said(ann, 26_000, 28_000, "inside it")]
    expect log_lines(tape, batch).status() == 409
    expect words_of(ann) == "- -" and withdrawn() == ["10000-14000", "20000-24000 of 1"]

    log_line(tape, ann, 12_000, 18_000, "runs into it")
    expect words_of(ann) == "- - -" and withdrawn()[2..] == ["16000-24000"]
    expect pieces() == ["0-10000", "14000-16000", "24000-60000"]
  })
}

test "a late line joins its neighbours, unless its batch has someone else between them" {
  with_interview((ann, bo) => {
    _ = ann.retract(tape, 0, day_ms)
    log_line(tape, ann, 70_000, 71_000, "joins two")
    _ = log_lines(tape, [said(ann, 80_000, 81_000, "an answer"), said(bo, 78_500, 79_500, "Why?")])
    expect withdrawn()[4..] == ["50000-78000", "80000-81000"]
    expect words_of(bo) == "b1 b2 Why?"
  })
}

test "a pause that a late line took stays cut when someone else is logged in it" {
  with_one_line((ann, bo) => {
    _ = ann.retract(tape, 0, day_ms)
    log_line(tape, ann, 22_000, 26_000, "a2")
    log_line(tape, bo, 15_000, 21_000, "b1")
    expect words_of(ann) == "- -" and words_of(bo) == "b1"
    expect withdrawn() == ["10000-14000 of 1", "10000-26000"]
    expect pieces() == ["0-10000", "26000-60000"]
  })
}

test "a batch takes the retractions that it meets oldest first, and no others" {
  with_interview((ann, bo) => {
    _ = ann.retract(tape, 0, 35_000)  // No line of the batch meets this one.
    _ = ann.retract(tape, 70_000, 91_000)
    _ = bo.retract(tape, 37_000, day_ms)
    _ = ann.retract(tape, 75_000, 95_000)
    _ = ann.retract(tape, 74_000, 92_000)
    expect producer().delete("/lines/7").status() == 204  // Bo's line had divided her first.

    before = withdrawn().size
    _ = log_lines(tape, [said(bo, 110_000, 111_000, "b3"), said(ann, 90_000, 100_000, "a7")])
    expect withdrawn()[before..] == ["90000-91000", "110000-111000", "90000-95000"]
    expect withdrawn(bo.client, "/my/withdrawals") == ["37000-38000 of 3", "110000-111000"]
  })
}

test "a line keeps its words if it only touches the stretch, or is another tape's or speaker's" {
  with_interview((ann, bo) => {
    _ = ann.retract(tape, 5000, 100_000)
    _ = log_lines(tape, [
      said(ann, 4000, 5000, "before"),
      said(ann, 100_000, 101_000, "after"),
      said(bo, 90_000, 91_000, "b3"),
    ])
    log_line(add_tape(), ann, 40_000, 41_000, "elsewhere")
    expect words_of(ann) == "before - - - - - - after elsewhere" and words_of(bo) == "b1 b2 b3"
    expect withdrawn().size == 4
  })
}

test "a batch and its withdrawals are saved together, whatever fails" {
  set_time_limit(5m)
  with_interview((ann, _) => {
    _ = ann.retract(tape, 0, 100_000)
    late = [said(ann, 38_500, 39_500, "late"), said(ann, 110_000, 112_000, "kept")]
    reply = simulate(() => log_lines(tape, late))
    is_saved = withdrawn().size == 5
    expect words_of(ann) == if is_saved { "- - - - - - - kept" } else { "- - - - - -" }
    expect running_ms() == if is_saved { 16_500 } else { 18_000 }
    if reply.end is :status(201) { expect is_saved }
  })
}

test "a line that's logged as its speaker retracts is withdrawn, whichever comes first" {
  set_time_limit(5m)
  with_interview((ann, _) => {
    (retraction, batch) = simulate(
      only: [],
      () => tasks.all(
        () => ann.retract(tape, 0, day_ms),
        () => log_lines(tape, [said(ann, 38_500, 39_500, "late")]),
      ),
    )

    expect retraction.status() == 200 and batch.status() == 201
    expect words_of(ann) == "- - - - - - -" and withdrawn().size == 5 and running_ms() == 16_500
  })
}
