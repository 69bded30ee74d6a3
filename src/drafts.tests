import keys
import server/scenarios
import ./studio {
  add_episode, add_tape, log_clip, narrate, play, post_draft, producer, test_keys, with_server,
}

with scenarios
with Keys, keys.KeyChecks = test_keys()

test "a draft that can't be played is refused" {
  with_server(() => {
    (episode, clip) = (add_episode(), log_clip(add_tape(), 0, 1000))
    expect post_draft(episode, []).status() == 400
    expect post_draft(episode, [play(99)]).text_at("code") == "unknown_clip"
    expect post_draft(episode, [narrate(1000, clip)]).text_at("code") == "stray_narration"
    expect post_draft(episode, [play(clip), narrate(86_399_001)]).text_at("code") == "too_long"
    expect post_draft(99, [play(clip)]).status() == 404
    expect post_draft(episode, [play(clip), narrate(86_399_000)]).int_at("id") == 1
  })
}

test "a draft that's sent again with its key is saved once" {
  with_server(() => {
    (episode, body) =
      (add_episode(), `{"items":[{"type":"narration","script":"Hi","length_ms":9}]}`)
    retrying = producer().with_header("idempotency-key", "k")
    _ = simulate(only: [:lost_reply], () => retrying.post("/episodes/{episode}/drafts", body))
    expect retrying.post("/episodes/{episode}/drafts", body).status() == 201
    expect producer().get("/episodes/{episode}/drafts").int_at("items.size") == 1
  })
}

test "a draft has up to 500 items" {
  with_server(() => {
    for (count, status) in [(500, 201), (501, 400)] {
      expect post_draft(add_episode(), List.filled(count, narrate(1000))).status() == status
    }
  })
}
