// The interviews that many scenes begin with.
import json
import ./replies { range }
import ./studio {
  Person, Times, add_episode, add_person, add_tape, arrange, log_clip, log_line, log_lines, narrate,
  now, play, post_airing, producer, said, with_server, words_at,
}

// The tape, the draft and its airing each have the id 1.
pub const tape = 1
pub const day_ms = 86_400_000

// Ann has lines 1 to 6, and Bo has two. The draft is clips 1 and 2, each introduced by narration.
// It lasts 35 s, and went out last week.
pub fn with_interview(scene: fn(Person, Person)) {
  with_server(() => {
    (ann, bo) = (add_person("Ann"), add_person("Bo"))
    _ = add_tape(120_000)
    _ = log_lines(tape, [
      said(ann, 10_000, 14_000, "a1"),
      said(ann, 16_000, 20_000, "a2"),
      said(ann, 30_000, 36_000, "a3"),
      said(ann, 50_000, 54_000, "a4"),
      said(ann, 64_000, 66_000, "a5"),
      said(ann, 76_001, 78_000, "a6"),
      said(bo, 21_000, 29_000, "b1"),
      said(bo, 35_000, 38_000, "b2"),
    ])

    (one, two) = (log_clip(tape, 9500, 20_500), log_clip(tape, 21_000, 40_000))
    draft = arrange(add_episode(), [narrate(2000, one), play(one), narrate(3000, two), play(two)])
    last_week = now() - 24h * 7
    expect post_airing(draft, last_week, last_week).status() == 201
    expect running_ms() == 35_000
    scene(ann, bo)
  })
}

// The tape lasts a minute, and its only line is Ann's. The draft is one clip of all of it.
pub fn with_one_line(scene: fn(Person, Person)) {
  with_server(() => {
    (ann, bo) = (add_person("Ann"), add_person("Bo"))
    log_line(add_tape(), ann, 10_000, 14_000, "a1")
    _ = arrange(add_episode(), [play(log_clip(tape, 0, 60_000))])
    scene(ann, bo)
  })
}

// Returns the words of the speaker's lines in tape order, with "-" for a line that has none.
pub fn words_of(speaker: Person) -> Text { words_at(speaker.client, "/my/lines").join(" ") }

pub fn running_ms() -> Int { producer().get("/drafts/1").int_at("running_ms") }

// Returns what the draft's first clip plays.
pub fn pieces() -> List<Text> {
  shown = producer().get("/drafts/1").json_at("items.0.content.pieces")
  json.decode<List<Times>>(shown).map(range)
}

pub fn retraction_count() -> Int { producer().get("/retractions").int_at("items.size") }
