// Helpers for the scenes, which run the real server beside an empty database.
import json { Json }
import keys { FakeKeys }
import server/db { Schema }
import server/scenarios { Reply, TestClient, as_user, checkpoint, move_clock }
import server/test_db
import ./database
import ./main

const admin_token: Str = "the admin's token for tests"

// The test database accepts any client, so its password is empty.
pub fn test_keys() -> FakeKeys {
  FakeKeys.with_keys([("DATABASE_URL", "".bytes), ("ADMIN_TOKEN", admin_token.bytes)])
}

pub fn with_server(scene: fn()) { test_db.run(main.main, database.Migrations.steps, scene) }

fn with_token(name: Str, token: Str) -> TestClient {
  as_user(name).with_header("authorization", "Bearer {token}")
}

pub fn producer() -> TestClient { with_token("producer", admin_token) }

pub fn with_new_token(name: Str, account: Int) -> TestClient {
  with_token(name, producer().post("/accounts/{account}/token", "").text_at("token"))
}

pub data Person { id: Int, client: TestClient }

pub fn add_person(name: Str, role: Str = "speaker") -> Person {
  body = json.object().put("name", name).put("role", role).finish()
  id = producer().post("/accounts", body).int_at("id")
  Person { id, client: with_new_token(name, id) }
}

pub fn Person.with_key(self, key: Str) -> Person {
  Person { id: @id, client: @client.with_header("idempotency-key", key) }
}

pub fn add_tape(length_ms: Int = 60_000) -> Int {
  body = json.object().put("title", "At the mill").put("length_ms", length_ms).finish()
  producer().post("/tapes", body).int_at("id")
}

// Unlike the server's Span, it can hold times that the server has to refuse.
pub data Times { start_ms: Int, end_ms: Int }
pub Times is Json

pub data Said { speaker_id: Int, span: Times, words: Text }
Said is Json

pub fn said(speaker: Person, start_ms: Int, end_ms: Int, words: Str) -> Said {
  Said { speaker_id: speaker.id, span: Times { start_ms, end_ms }, words }
}

pub fn log_lines(tape: Int, lines: List<Said>, client: TestClient = producer()) -> Reply {
  client.post("/tapes/{tape}/lines", json.object().put("lines", lines).finish())
}

pub fn log_line(tape: Int, speaker: Person, start_ms: Int, end_ms: Int, words: Str) {
  expect log_lines(tape, [said(speaker, start_ms, end_ms, words)]).status() == 201
}

// Returns the words of each line in a list, with "-" for those that are erased.
pub fn words_at(client: TestClient, path: Str) -> List<Text> {
  var words = List<Text>()
  page = json.parse(client.get(path).body)
  for line in page.at("items").items() { words.push(line.at("words").opt_text() else "-") }
  words
}

pub fn span_on(tape: Int, start_ms: Int, end_ms: Int) -> Text {
  json.object().put("tape_id", tape).put("span", Times { start_ms, end_ms }).finish()
}

pub fn Person.withdraw(self, tape: Int, start_ms: Int, end_ms: Int) -> Reply {
  @client.post("/my/withdrawals", span_on(tape, start_ms, end_ms))
}

pub fn Person.retract(self, tape: Int, start_ms: Int, end_ms: Int) -> Reply {
  @client.post("/my/retractions", span_on(tape, start_ms, end_ms))
}

pub fn Person.preview(self, tape: Int, start_ms: Int, end_ms: Int) -> Reply {
  @client.post("/my/retractions/preview", span_on(tape, start_ms, end_ms))
}

pub const nothing_logged: Text =
  "No line of yours is logged in that stretch, so nothing was retracted. "
    + "If you spoke there, ask again once it has been logged."

pub fn log_clip(tape: Int, start_ms: Int, end_ms: Int) -> Int {
  body = json.object().put("span", Times { start_ms, end_ms }).finish()
  producer().post("/tapes/{tape}/clips", body).int_at("id")
}

pub fn add_episode() -> Int {
  producer().post("/episodes", `{"title":"The mill"}`).int_at("id")
}

// This and `narrate` return a draft's item, as JSON.
pub fn play(clip: Int) -> Text {
  json.object().put("type", "clip").put("clip_id", clip).finish()
}

pub fn narrate(length_ms: Int, about: Int? = none) -> Text {
  json.object()
    .put("type", "narration")
    .put("script", "She went on.")
    .put("length_ms", length_ms)
    .put("about_clip_id", about)
    .finish()
}

pub fn post_draft(episode: Int, items: [Text]) -> Reply {
  producer().post("/episodes/{episode}/drafts", `{"items":[` + items.join(",") + "]}")
}

pub fn arrange(episode: Int, items: [Text]) -> Int { post_draft(episode, items).int_at("id") }

// The scene's clock, which the database's follows.
pub fn now() -> Moment { Moment.from_ms(checkpoint().at) }

pub fn post_airing(draft: Int, exported_at: Moment, aired_at: Moment) -> Reply {
  body = json.object().put("exported_at", exported_at).put("aired_at", aired_at).finish()
  producer().post("/drafts/{draft}/airings", body)
}

// Broadcasts the draft once every withdrawal so far is surely over. It's exported then too, unless
// a time is given.
pub fn air(draft: Int, exported_at: Moment? = none) -> Int {
  move_clock(2m)
  post_airing(draft, exported_at else now(), aired_at: now()).int_at("id")
}

// A generated request for some of a tape's first six seconds, perhaps under an idempotency key.
pub data Attempt { from: Second, to: Second, key: Second? }
pub type Second = Int where 0 <= it < 6
pub type Attempts = List<Attempt> where it.size <= 12
