// The tables. Every statement in the program is checked against them.
import server/db
import server/idempotency_sql

pub type Migrations {}

// At startup the server runs any of these that it hasn't run before. To change a table, add a step
// at the end, and never edit one that has run.
pub Migrations is db.Schema {
  steps = [
    // Another app has another id, so neither starts on the other's database.
    db.app_id("e92ab709c7f334c2"),
    idempotency_sql.create_table,
    db.step(
      "create_account",
      """
        create table account (
          id bigserial primary key,
          name text not null,
          role text not null check (role in ('speaker', 'editor', 'producer')),
          token_hash bytea unique);
        insert into account (name, role) values ('admin', 'producer')
        """,
    ),
    db.step(
      "create_tape_and_line",
      """
        create table tape (
          id bigserial primary key,
          title text not null,
          length_ms bigint not null check (length_ms > 0));
        create table line (
          id bigserial primary key,
          tape_id bigint not null references tape,
          speaker_id bigint not null references account,
          start_ms bigint not null,
          end_ms bigint not null,
          words text,
          check (0 <= start_ms and start_ms < end_ms));
        create index line_by_tape on line (tape_id, start_ms, id);
        create index line_by_speaker on line (speaker_id, tape_id, start_ms, id)
        """,
    ),
  ]
}
