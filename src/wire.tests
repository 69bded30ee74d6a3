import keys
import server/scenarios
import ./interview { tape, with_one_line }
import ./studio { log_lines, post_draft, producer, said, test_keys }

with scenarios
with Keys, keys.KeyChecks = test_keys()

test "a name or a title has up to 200 characters, however many bytes they take" {
  with_one_line((_, _) => {
    for (count, status) in [(200, 201), (201, 400)] {
      name = "é".repeat(count)
      for (path, body) in [
        ("/accounts", json.object().put("name", name).put("role", "speaker").finish()),
        ("/tapes", json.object().put("title", name).put("length_ms", 60_000).finish()),
        ("/episodes", json.object().put("title", name).finish()),
      ] {
        expect producer().post(path, body).status() == status
      }
    }
  })
}

test "a line or a script has up to 5,000 characters, however many bytes they take" {
  with_one_line((ann, _) => {
    for (count, status) in [(5000, 201), (5001, 400)] {
      words = "é".repeat(count)
      expect log_lines(tape, [said(ann, 0, 1000, words)]).status() == status
      item = json.object().put("type", "narration").put("script", words).put("length_ms", 1000)
      expect post_draft(1, [item.finish()]).status() == status
    }
  })
}

test "routes that take no words back ignore a query parameter that they don't know" {
  with_one_line((ann, _) => {
    _ = ann.withdraw(tape, 10_000, 14_000)
    for (client, path) in [(producer(), "/drafts/1"), (ann.client, "/my/withdrawals")] {
      reply = client.get("{path}?preview=true")
      expect reply.status() == 200 and reply.body == client.get(path).body
    }

    expect producer().post("/episodes?preview=true", `{"title":"More"}`).status() == 201
  })
}
