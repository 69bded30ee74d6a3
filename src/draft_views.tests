import keys
import server/scenarios
import ./studio {
  add_episode, add_person, add_tape, arrange, log_clip, log_line, narrate, play, producer,
  test_keys, with_server,
}

with scenarios
with Keys, keys.KeyChecks = test_keys()

test "a withdrawal reaches every edit of an episode" {
  with_server(() => {
    (ann, eve, tape) = (add_person("Ann"), add_person("Eve", "editor"), add_tape())
    log_line(tape, ann, 0, 60_000, "a long answer")
    (long, short) = (log_clip(tape, 0, 30_000), log_clip(tape, 12_000, 20_500))
    episode = add_episode()
    first = arrange(episode, [narrate(2000, short), play(short), play(long), narrate(1000)])
    _ = arrange(episode, [play(long), narrate(500, long), play(long)])
    expect eve.client.get("/drafts/{first}").int_at("running_ms") == 41_500

    _ = ann.withdraw(tape, 10_000, 20_000)
    shown = eve.client.get("/drafts/{first}")
    expect shown.int_at("running_ms") == 23_000 and shown.json_at("orphaned_narration") == "[0]"
    expect shown.text_at("items.0.content.standing") == "orphaned"
    expect shown.json_at("items.1.content.pieces") == "[]"
    expect shown.json_at("items.2.content.pieces")
      == `[{"start_ms":0,"end_ms":10000},{"start_ms":20000,"end_ms":30000}]`
    expect shown.int_at("items.3.at_ms") == 22_000

    listed = eve.client.get("/episodes/{episode}/drafts")
    expect listed.int_at("items.0.running_ms") == 40_500
    expect listed.int_at("items.1.running_ms") == 23_000
    expect eve.client.get("/episodes/{add_episode()}/drafts").int_at("items.size") == 0
  })
}

test "each clip of a draft is cut by the withdrawals from its own tape" {
  with_server(() => {
    (ann, bo, episode) = (add_person("Ann"), add_person("Bo"), add_episode())
    tapes = [add_tape(), add_tape(), add_tape(), add_tape()]
    for at, tape in tapes {
      log_line(tape, [ann, bo][at % 2], 0, 60_000, "a long answer")
    }

    // The clips have the same times, and are played in another order than they were logged in.
    clips = tapes.map(tape => log_clip(tape, 0, 10_000))
    draft = arrange(episode, [2, 0, 3, 1].map(at => play(clips[at])) + [narrate(500, clips[1])])
    _ = ann.withdraw(tapes[0], 0, 1000)
    _ = bo.withdraw(tapes[1], 0, 10_000)
    _ = ann.withdraw(tapes[2], 4000, 7000)

    shown = producer().get("/drafts/{draft}")
    expect [0, 1, 2, 3].map(at => shown.json_at("items.{at}.content.pieces")) == [
      `[{"start_ms":0,"end_ms":4000},{"start_ms":7000,"end_ms":10000}]`,
      `[{"start_ms":1000,"end_ms":10000}]`,
      `[{"start_ms":0,"end_ms":10000}]`,
      `[]`,
    ]
    expect shown.int_at("running_ms") == 26_500 and shown.json_at("orphaned_narration") == "[4]"
    expect producer().get("/episodes/{episode}/drafts").int_at("items.0.running_ms") == 26_500
  })
}
