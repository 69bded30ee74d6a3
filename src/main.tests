// Compares the whole server with a plain model, in which a tape is a row of half seconds. The model
// is written from SPEC.md and NOTES.md. It edits clips in place, where the server cuts on each
// read.
import json
import server/scenarios { kill, move_clock, start }
import ./studio {
  add_episode, add_person, add_tape, arrange, log_clip, log_lines, narrate, play, producer, said,
  test_keys, with_server, words_at,
}

with scenarios
with Keys, keys.KeyChecks = test_keys()

const tick_ms = 500
const narration_ms = 700

type Tick = Int where 0 <= it < 16
data Stretch { from: Tick, to: Tick }
fn Stretch.first(self) -> Int { min(@from, @to) }
fn Stretch.end(self) -> Int { max(@from, @to) + 1 }

// Ann and Bo talk over each other at ticks 8 and 9. Ann pauses at tick 4, and tick 15 is silent.
data ModelLine { speaker: Int, first: Int, end: Int, words: Text }

const transcript: List<ModelLine> = [
  ModelLine { speaker: 0, first: 0, end: 4, words: "one" },
  ModelLine { speaker: 0, first: 5, end: 10, words: "two" },
  ModelLine { speaker: 1, first: 8, end: 15, words: "three" },
]

fn speaks(speaker: Int, tick: Int) -> Bool {
  transcript.any(line => line.speaker == speaker and line.first <= tick < line.end)
}

fn may_withdraw(speaker: Int, passage: Stretch) -> Bool {
  for tick in passage.first()..passage.end() {
    if speaks(1 - speaker, tick) and not speaks(speaker, tick) { return false }
  }

  speaks(speaker, passage.first()) and speaks(speaker, passage.end() - 1)
}

// A draft is some clips, each introduced by narration. A clip is the ticks that it still plays.
data ModelDraft { clips: List<List<Int>> }

fn ModelDraft.running_ms(self) -> Int { @clips.sum(ticks => narration_ms + ticks.size * tick_ms) }

fn ModelDraft.plays(self, passage: Stretch) -> Bool {
  @clips.any(ticks => ticks.any(tick => passage.first() <= tick < passage.end()))
}

fn ModelDraft.remove(edit self, passage: Stretch) {
  for edit ticks in @clips {
    left = ticks.filter(tick => tick < passage.first() or tick >= passage.end())
    ticks = left.filter(tick => left.has(tick - 1) or left.has(tick + 1))
  }
}

fn expect_draft(id: Int, model: ModelDraft) {
  shown = json.parse(producer().get("/drafts/{id}").body)
  expect shown.at("running_ms").int() == model.running_ms()
  for at, ticks in model.clips {
    var played = List<Int>()
    for piece in shown.at("items").item(2 * at + 1).at("content").at("pieces").items() {
      for ms in piece.at("start_ms").int()..piece.at("end_ms").int() by tick_ms {
        played.push(ms / tick_ms)
      }
    }

    standing = shown.at("items").item(2 * at).at("content").at("standing").text()
    expect played == ticks and (standing == "orphaned") == ticks.is_empty()
  }
}

// Returns some fields of each item in a report, from the oldest item on.
fn reported(path: Str, fields: [Str]) -> List<List<Int>> {
  var items = List<List<Int>>()
  page = json.parse(producer().get(path).body)
  for item in page.at("items").items() { items.push(fields.map(field => item.at(field).int())) }
  items.reversed()
}

type Cut = Stretch where it.from != it.to
type Action = arrange(Cut, Cut) | withdraw(Bool, Stretch) | air_latest | crash
type Actions = List<Action> where it.size <= 12

fn compare(actions: [Action]) {
  with_server(() => {
    (speakers, tape, episode) = ([add_person("Ann"), add_person("Bo")], add_tape(), add_episode())
    _ = log_lines(tape, transcript.map(line => {
      said(speakers[line.speaker], line.first * tick_ms, line.end * tick_ms, line.words)
    }))

    var words = transcript.map(line => copy line.words), withdrawn = List<(Int, Stretch)>()
    var drafts = List<ModelDraft>(), aired = List<ModelDraft>()
    for action in actions {
      move_clock(1s)
      match action {
        :arrange(one, other) => {
          cuts = [one, other]
          clips = cuts.map(cut => log_clip(tape, cut.first() * tick_ms, cut.end() * tick_ms))
          _ = arrange(episode, clips.flat_map(clip => [narrate(narration_ms, clip), play(clip)]))
          var draft = ModelDraft {
            clips: cuts.map(cut => List.filled_by(cut.end() - cut.first(), i => cut.first() + i)),
          }

          for (_, passage) in withdrawn { draft.remove(passage) }
          drafts.push(draft)
        }
        :air_latest => if drafts.last() is some(draft) {
          expect producer().post("/drafts/{drafts.size}/airings", `{}`).status() == 201
          aired.push(draft)
        }
        :withdraw(is_bo, passage) => {
          speaker = if is_bo { 1 } else { 0 }
          reply =
            speakers[speaker].withdraw(tape, passage.first() * tick_ms, passage.end() * tick_ms)
          earlier = withdrawn.find_where(((owner, covered)) => {
            owner == speaker
              and covered.first() <= passage.first()
              and passage.end() <= covered.end()
          })

          if earlier is some(at) {
            expect reply.status() == 200 and reply.int_at("id") == at + 1
          } else if not may_withdraw(speaker, passage) {
            expect reply.status() == 403
          } else {
            withdrawn.push((speaker, passage))
            expect reply.status() == 200 and reply.int_at("id") == withdrawn.size
            expect_reports(withdrawn.size, passage, drafts, aired)
            for edit draft in drafts { draft.remove(passage) }
            for at, line in transcript {
              is_touched = line.first < passage.end() and passage.first() < line.end
              if line.speaker == speaker and is_touched { words[at] = "-" }
            }
          }
        }
        :crash => {
          kill()
          start([])
        }
      }

      expect words_at(producer(), "/tapes/{tape}/lines") == words
      for at, draft in drafts { expect_draft(at + 1, draft) }
    }
  })
}

// The model's drafts are as they were before the withdrawal.
fn expect_reports(id: Int, passage: Stretch, drafts: [ModelDraft], aired: [ModelDraft]) {
  var changed = List<List<Int>>(), heard = List<List<Int>>()
  for at, before in drafts {
    var after = copy before
    after.remove(passage)
    if after != before {
      changed.push([at + 1, before.running_ms(), after.running_ms()])
    }
  }

  for at, broadcast in aired {
    if broadcast.plays(passage) { heard.push([at + 1]) }
  }

  expect reported("/withdrawals/{id}/drafts", ["draft_id", "before_ms", "after_ms"]) == changed
  expect reported("/withdrawals/{id}/airings", ["airing_id"]) == heard
}

// Generated actions seldom begin with a draft on air, so every run is given one.
test "the server agrees with a plain model" (actions: Actions) {
  set_time_limit(5m)
  opening: List<Action> = [
    :arrange(Stretch { from: 0, to: 15 }, Stretch { from: 6, to: 9 }),
    :air_latest,
  ]
  compare(opening + actions)
}

test "a passage that's already withdrawn isn't refused for ending in a pause" {
  compare([
    :withdraw(false, Stretch { from: 0, to: 5 }),
    :withdraw(false, Stretch { from: 0, to: 4 }),
  ])
}
