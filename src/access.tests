import keys
import server/access_test { Customer }
import server/request_search
import server/scenarios { anonymous }
import server/two_worlds
import ./interview { day_ms, pieces, with_one_line, words_of }
import ./studio {
  log_lines, said, add_episode, add_person, add_tape, arrange, log_clip, log_line, narrate, play,
  now, post_airing, producer, test_keys, with_server,
}

with scenarios
with Keys, keys.KeyChecks = test_keys()

// A speaker who has been recorded and broadcast, and has made two withdrawals and two retractions.
fn set_up_speaker(name: Str) -> Customer {
  (speaker, editor, tape) = (add_person(name), add_person("Editor", "editor"), add_tape())
  for n in 0..4 {
    log_line(tape, speaker, n * 5000, (n + 1) * 5000, "{name} says line {n}")
  }

  clip = log_clip(tape, 0, 20_000)
  episode = add_episode()
  _ = arrange(episode, [narrate(1000)])  // so that narration is tried with and without its clip
  draft = arrange(episode, [narrate(1000, clip), play(clip)])
  expect post_airing(draft, now(), now()).status() == 201
  for n in 0..2 { _ = speaker.withdraw(tape, n * 5000, n * 5000 + 2000) }
  _ = speaker.preview(tape, 0, 60_000)
  for n in 0..2 {
    _ = speaker.retract(tape, 10_000 + n * 2000, 11_000 + n * 2000)
  }

  for path in ["/my/lines", "/my/withdrawals", "/my/retractions"] {
    _ = speaker.client.get("{path}?after={speaker.client.get("{path}?limit=1").text_at("next")}")
  }

  Customer {
    people: [speaker.client],
    staff: [producer(), editor.client],
    staff_only: [
      "/accounts/*", "/airings", "/clips/*", "/drafts/*", "/episodes/*", "/lines/*", "/tapes/*",
      "/withdrawals/*", "/retractions/*",
    ],
    refused: [(editor.client, "POST PUT PATCH DELETE /* except /my/withdrawals /my/retractions/*")],
  }
}

// This finds each route by itself, including any that's added later.
test "each route keeps speakers apart, and editors only read" {
  set_time_limit(5m)
  access_test.run(with_server, set_up_speaker)
}

test "no request panics or breaks a rule of the database" (seed: request_search.Seed) {
  set_time_limit(5m)
  request_search.run(with_server, seed, set_up_speaker)
}

test "an editor who speaks takes back her own words, and nobody else's" {
  with_one_line((_, _) => {
    eve = add_person("Eve", "editor")
    log_line(1, eve, 30_000, 34_000, "e1")
    expect words_of(eve) == "e1"
    expect eve.withdraw(1, 10_000, 14_000).status() == 403
    expect eve.retract(1, 0, day_ms).int_at("passage_count") == 1
    expect pieces() == ["0-30000", "34000-60000"]
  })
}

// Ann's words differ between the two worlds, in their length too. Bo talks before, over and after
// her, so his requests reach her lines.
test "a speaker is sent the same replies and refusals, whatever words someone else said" {
  set_time_limit(5m)
  does_ann_withdraw = each(false, true)
  two_worlds.run(with_server, worlds => {
    (ann, bo, cy, tape) = (add_person("Ann"), add_person("Bo"), add_person("Cy"), add_tape())
    _ = log_lines(tape, [said(bo, 0, 5000, "Who took it?"), said(bo, 9000, 15_000, "I see")])
    _ = worlds.secretly_either(
      owner: ann.client,
      outsiders: [bo.client, cy.client, anonymous()],
      () => log_lines(tape, [said(ann, 4000, 10_000, "No"), said(ann, 20_000, 25_000, "No")]),
      () => log_lines(tape, [
        said(ann, 4000, 10_000, "I took the money from the mill"),
        said(ann, 20_000, 25_000, "Who took it?"),
      ]),
    )

    draft = arrange(add_episode(), [play(log_clip(tape, 0, 30_000))])
    expect post_airing(draft, now(), now()).status() == 201
    if does_ann_withdraw { expect ann.withdraw(tape, 6000, 7000).status() == 200 }

    // A passage's tape and times have to agree, so the made-up writes wouldn't find these.
    for (start_ms, end_ms) in [(6000, 7000), (0, 15_000), (4000, 5001), (20_000, 25_000)] {
      expect bo.withdraw(tape, start_ms, end_ms).status() == 403
      expect cy.withdraw(tape, start_ms, end_ms).status() == 403
    }

    for (start_ms, end_ms) in [(4000, 5000), (4500, 5000), (9000, 15_000)] {
      expect bo.withdraw(tape, start_ms, end_ms).status() == 200
    }

    expect bo.preview(tape, 0, 60_000).status() == 200
    expect cy.preview(tape, 0, 60_000).status() == 403
    expect bo.retract(tape, 20_000, 25_000).status() == 403
    expect cy.retract(tape, 0, 60_000).status() == 403
    for end_ms in [7000, 60_000] { expect bo.retract(tape, 0, end_ms).status() == 200 }

    for path in ["/my/lines", "/my/withdrawals", "/my/retractions"] {
      _ = bo.client.get("{path}?after={bo.client.get("{path}?limit=1").text_at("next")}")
    }
  })
}
