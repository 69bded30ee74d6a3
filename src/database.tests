// Each of these upgrades a database that an earlier version of the server wrote.
import keys
import sql
import server/scenarios { becomes_true, start }
import server/test_db
import ./main
import ./stored { places_holding }
import ./studio { producer, test_keys, words_at }

with scenarios
with Keys, keys.KeyChecks = test_keys()

// Returns the position of the migration that has this SQL in it.
fn step_with(change: Str) -> Int {
  Migrations.steps.find_where(step => {
    step.statement().text_if_constant() is some(text) and text.contains(change)
  }) else panic("a migration is never edited or removed")
}

test "an upgrade discards the words that Postgres had already sampled" {
  inserts: List<Sql> = [
    "insert into tape (title, length_ms) values ('Old', 9000)",
    """
      insert into line (tape_id, speaker_id, start_ms, end_ms, words)
      values (1, 1, 0, 4000, 'I took the money'), (1, 1, 4000, 9000, 'and went home')
      """,
    "analyze line",
    "update line set words = null where id = 1",
  ]

  // The last version that let Postgres sample words ended with this migration.
  steps = Migrations.steps[..step_with("create table airing") + 1]
  test_db.run(main.main, steps, autostart: false, inserts: inserts, () => {
    expect places_holding("I took the money") == ["pg_stats"]
    start([])
    expect becomes_true(1m, () => producer().get("/healthz").end is :status(200))
    expect words_at(producer(), "/tapes/1/lines") == ["-", "and went home"]
    expect places_holding("I took the money").is_empty()
  })
}

// Three airings, as they were stored before they had an `exported_at`. The first went out the day
// before Ann's withdrawal, and the second a day after it. The third came within what's now the
// minute of doubt.
const rows_before_exported_at: List<Sql> = [
  "insert into account (name, role) values ('Ann', 'speaker')",
  "insert into tape (title, length_ms) values ('At the mill', 60000)",
  "insert into line (tape_id, speaker_id, start_ms, end_ms) values (1, 2, 10000, 14000)",
  "insert into clip (tape_id, start_ms, end_ms) values (1, 0, 30000)",
  "insert into episode (title) values ('The mill')",
  "insert into draft (episode_id) values (1)",
  "insert into draft_item (draft_id, position, clip_id) values (1, 0, 1)",
  """
    insert into withdrawal (id, tape_id, speaker_id, start_ms, end_ms, withdrawn_at)
    values (1, 1, 2, 10000, 14000, '2027-02-22T09:00:00Z')
    """,
  """
    insert into airing (draft_id, aired_at, last_withdrawal_id)
    values (1, '2027-02-21T09:00:00Z', 0), (1, '2027-02-23T09:00:00Z', 1),
      (1, '2027-02-22T09:00:01Z', 1)
    """,
]

test "airings that were recorded with no export are listed and reported as they were" {
  steps = Migrations.steps[..step_with("alter table airing add exported_at")]
  test_db.run(main.main, steps, inserts: rows_before_exported_at, () => {
    expect becomes_true(1m, () => producer().get("/healthz").end is :status(200))
    expect producer().get("/withdrawals/1/airings").json_at("items")
      == `[{"episode":{"id":1,"title":"The mill"},"draft_id":1,"airing_id":1,`
        + `"aired_at":"2027-02-21T09:00:00.000Z","clip_ids":[1]}]`

    list = producer().get("/airings")
    expect list.int_at("items.size") == 3 and not list.contains("exported_at")
  })
}
