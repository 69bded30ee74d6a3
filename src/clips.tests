import keys
import server/scenarios
import ./studio {
  add_person, add_tape, log_clip, log_line, log_lines, producer, said, test_keys, with_server,
  words_at,
}

with scenarios
with Keys, keys.KeyChecks = test_keys()

fn pieces_of(clip: CutClip) -> List<(Int, Int)> {
  clip.pieces.map(piece => (Int(piece.start_ms), Int(piece.end_ms)))
}

fn shown(id: Int) -> CutClip { json.decode<CutClip>(producer().get("/clips/{id}").body) }

test "a withdrawal trims, divides and empties the clips of its own tape" {
  with_server(() => {
    (ann, tape, other_tape) = (add_person("Ann"), add_tape(), add_tape())
    log_line(tape, ann, 0, 60_000, "a long answer")
    for (start_ms, end_ms) in [(0, 10_001), (5000, 30_000), (9001, 20_999), (20_000, 25_000)] {
      _ = log_clip(tape, start_ms, end_ms)
    }

    elsewhere = log_clip(other_tape, 5000, 30_000)

    _ = ann.withdraw(tape, 10_000, 20_000)
    clips = json.decode<Page<CutClip>>(producer().get("/tapes/{tape}/clips").body).items
    expect clips.map(pieces_of)
      == [[(0, 10_000)], [(5000, 10_000), (20_000, 30_000)], [], [(20_000, 25_000)]]
    expect clips.map(clip => clip.length_ms) == [10_000, 15_000, 0, 5000]
    expect pieces_of(shown(elsewhere)) == [(5000, 30_000)]
  })
}

test "a clip that's logged after a withdrawal is cut too" {
  with_server(() => {
    (ann, tape) = (add_person("Ann"), add_tape())
    log_line(tape, ann, 10_000, 20_000, "an answer")
    _ = ann.withdraw(tape, 10_000, 20_000)
    expect pieces_of(shown(log_clip(tape, 0, 60_000))) == [(0, 10_000), (20_000, 60_000)]
  })
}

test "a clip fits its tape, and lasts at least a second" {
  with_server(() => {
    path = "/tapes/{add_tape()}/clips"
    expect producer().post(path, `{"span":{"start_ms":59000,"end_ms":60000}}`).status() == 201
    expect producer().post(path, `{"span":{"start_ms":59001,"end_ms":60000}}`).status() == 400
    expect producer().post(path, `{"span":{"start_ms":59000,"end_ms":60001}}`).status() == 400
    expect producer().get("/clips/99").status() == 404
  })
}

test "a clip's transcript has its lines, without the words that were withdrawn" {
  with_server(() => {
    (ann, tape) = (add_person("Ann"), add_tape())
    _ = log_lines(tape, [0, 1, 2, 3].map(n => said(ann, n * 5000, (n + 1) * 5000, "line {n}")))
    log_line(add_tape(), ann, 0, 60_000, "elsewhere")
    clip = log_clip(tape, 5000, 15_000)
    _ = ann.withdraw(tape, 5000, 10_000)
    expect words_at(producer(), "/clips/{clip}/lines") == ["-", "line 2"]
  })
}
