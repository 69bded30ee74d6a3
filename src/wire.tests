import keys
import server/scenarios { anonymous }
import ./interview { retraction_count, tape, with_one_line, words_of }
import ./replies { withdrawn }
import ./stored { rows_in_all_tables, stored_words }
import ./studio {
  add_person, add_tape, log_lines, post_draft, producer, said, span_on, test_keys, with_server,
}

with scenarios
with Keys, keys.KeyChecks = test_keys()

// ## Lengths of text

test "a name or a title has up to 200 characters, however many bytes they take" {
  with_one_line((_, _) => {
    for (count, status) in [(200, 201), (201, 400)] {
      name = "é".repeat(count)
      for (path, body) in [
        ("/accounts", json.object().put("name", name).put("role", "speaker").finish()),
        ("/tapes", json.object().put("title", name).put("length_ms", 60_000).finish()),
        ("/episodes", json.object().put("title", name).finish()),
      ] {
        expect producer().post(path, body).status() == status
      }
    }
  })
}

test "a line or a script has up to 5,000 characters, however many bytes they take" {
  with_one_line((ann, _) => {
    for (count, status) in [(5000, 201), (5001, 400)] {
      words = "é".repeat(count)
      expect log_lines(tape, [said(ann, 0, 1000, words)]).status() == status
      item = json.object().put("type", "narration").put("script", words).put("length_ms", 1000)
      expect post_draft(1, [item.finish()]).status() == status
    }
  })
}

// ## Query parameters

test "a withdrawal or a retraction that's mistaken for a preview is refused" {
  with_one_line((ann, _) => {
    her_line = span_on(tape, 10_000, 14_000)
    for target in [
      "/my/withdrawals?preview=true",
      "/my/retractions?preview=true",
      "/my/retractions/preview?limit=1",
    ] {
      expect ann.client.post(target, her_line).status() == 400
      expect anonymous().post(target, her_line).status() == 401
    }

    expect words_of(ann) == "a1" and withdrawn().is_empty() and retraction_count() == 0
    expect ann.client.post("/my/retractions", her_line).status() == 200
    expect ann.client.post("/my/retractions?dry_run=1", her_line).status() == 400

    // A question mark alone isn't a parameter.
    expect ann.client.post("/my/retractions?", her_line).status() == 200
  })
}

type ShortText = Text where it.size <= 40
data Parameter { name: ShortText, value: ShortText? } where not name.is_empty() or value is not none
type Parameters = List<Parameter> where 1 <= it.size <= 3

fn Parameter.encoded(self) -> Text {
  name = @name.percent_encode()
  if @value is some(value) { "{name}={value.percent_encode()}" } else { name }
}

test "a speaker's request with any query parameter is refused, and changes nothing" (
  parameters: Parameters,
) {
  set_time_limit(5m)
  with_server(() => {
    (ann, bo) = (add_person("Ann"), add_person("Bo"))
    _ = log_lines(add_tape(), [
      said(ann, 0, 1000, "gone already"),
      said(ann, 1000, 2000, "hers"),
      said(bo, 2000, 3000, "not hers"),
    ])
    _ = ann.retract(tape, 0, 1000)
    rows = rows_in_all_tables()

    query = parameters.map(parameter => parameter.encoded()).join("&")
    for path in ["/my/withdrawals", "/my/retractions", "/my/retractions/preview"] {
      for ms in [0, 1000, 2000] {
        expect ann.client.post("{path}?{query}", span_on(tape, ms, ms + 1000)).status() == 400
      }
    }

    expect rows_in_all_tables() == rows and stored_words() == ["hers", "not hers"]
  })
}

test "routes that take no words back ignore a query parameter that they don't know" {
  with_one_line((ann, _) => {
    _ = ann.withdraw(tape, 10_000, 14_000)
    for (client, path) in [(producer(), "/drafts/1"), (ann.client, "/my/withdrawals")] {
      reply = client.get("{path}?preview=true")
      expect reply.status() == 200 and reply.body == client.get(path).body
    }

    expect producer().post("/episodes?preview=true", `{"title":"More"}`).status() == 201
  })
}
