import keys
import server/access_test { Customer }
import server/request_search
import server/scenarios
import ./studio {
  add_episode, add_person, add_tape, arrange, log_clip, log_line, narrate, play, producer,
  test_keys, with_server,
}

with scenarios
with Keys, keys.KeyChecks = test_keys()

// A speaker who has been recorded and broadcast, and has withdrawn two passages.
fn set_up_speaker(name: Str) -> Customer {
  (speaker, editor, tape) = (add_person(name), add_person("Editor", "editor"), add_tape())
  for n in 0..4 {
    log_line(tape, speaker, n * 5000, (n + 1) * 5000, "{name} says line {n}")
  }

  clip = log_clip(tape, 0, 20_000)
  draft = arrange(add_episode(), [narrate(1000, clip), play(clip)])
  _ = producer().post("/drafts/{draft}/airings", `{}`)
  for n in 0..2 { _ = speaker.withdraw(tape, n * 5000, n * 5000 + 2000) }
  for path in ["/my/lines", "/my/withdrawals"] {
    _ = speaker.client.get("{path}?after={speaker.client.get("{path}?limit=1").text_at("next")}")
  }

  Customer {
    people: [speaker.client],
    staff: [producer(), editor.client],
    staff_only: [
      "/accounts/*", "/airings", "/clips/*", "/drafts/*", "/episodes/*", "/lines/*", "/tapes/*",
      "/withdrawals/*",
    ],
    refused: [(editor.client, "POST PUT PATCH DELETE /* except /my/withdrawals")],
  }
}

// This finds each route by itself, including any that's added later.
test "each route keeps speakers apart, and editors only read" {
  set_time_limit(5m)
  access_test.run(with_server, set_up_speaker)
}

test "no request panics or breaks a rule of the database" (seed: request_search.Seed) {
  set_time_limit(5m)
  request_search.run(with_server, seed, set_up_speaker)
}
