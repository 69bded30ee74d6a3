// The migrations that build the database, oldest first. Every statement in the program is checked
// against them. To see which rules the database enforces today, read rules_in_force.stet.
import server/db
import server/db_rules
import server/idempotency_sql
import ./dropped_rules
import ./rules_in_force

pub type Migrations {}

// At startup the server runs any of these that it hasn't run before. To change a table, add a step
// at the end, and never edit one that has run.
pub Migrations is db.Schema {
  steps = [
    // Another app has another id, so neither starts on the other's database.
    db.app_id("e92ab709c7f334c2"),
    idempotency_sql.create_table,
    db.step(
      "create_account",
      """
        create table account (
          id bigserial primary key,
          name text not null,
          role text not null check (role in ('speaker', 'editor', 'producer')),
          token_hash bytea unique);
        insert into account (name, role) values ('admin', 'producer')
        """,
    ),
    db.step(
      "create_tape_and_line",
      """
        create table tape (
          id bigserial primary key,
          title text not null,
          length_ms bigint not null check (length_ms > 0));
        create table line (
          id bigserial primary key,
          tape_id bigint not null references tape,
          speaker_id bigint not null references account,
          start_ms bigint not null,
          end_ms bigint not null,
          words text,
          check (0 <= start_ms and start_ms < end_ms));
        create index line_by_tape on line (tape_id, start_ms, id);
        create index line_by_speaker on line (speaker_id, tape_id, start_ms, id)
        """,
    ),
    db.step(
      "create_withdrawal",
      """
        create table withdrawal (
          id bigint primary key,
          tape_id bigint not null references tape,
          speaker_id bigint not null references account,
          start_ms bigint not null,
          end_ms bigint not null,
          withdrawn_at timestamptz not null default now(),
          check (0 <= start_ms and start_ms < end_ms));
        create index withdrawal_by_tape on withdrawal (tape_id, speaker_id, start_ms);
        create index withdrawal_by_speaker on withdrawal (speaker_id, id)
        """,
    ),
    rules_in_force.withdrawal_never_changes,
    rules_in_force.withdrawal_is_final,
    dropped_rules.line_is_only_erased,
    dropped_rules.withdrawal_erases_its_words,
    dropped_rules.withdrawn_words_stay_out,
    db.step(
      "create_clip",
      """
        create table clip (
          id bigserial primary key,
          tape_id bigint not null references tape,
          start_ms bigint not null,
          end_ms bigint not null,
          check (0 <= start_ms and start_ms < end_ms));
        create index clip_by_tape on clip (tape_id, id)
        """,
    ),
    db.step(
      "create_episode_and_draft",
      """
        create table episode (id bigserial primary key, title text not null);
        create table draft (
          id bigserial primary key,
          episode_id bigint not null references episode,
          created_at timestamptz not null default now());
        create index draft_by_episode on draft (episode_id, id);
        create table draft_item (
          draft_id bigint not null references draft,
          position bigint not null,
          clip_id bigint references clip,
          script text,
          length_ms bigint check (length_ms > 0),
          primary key (draft_id, position),
          check (clip_id is not null or script is not null),
          check ((script is null) = (length_ms is null)));
        create index draft_item_by_clip on draft_item (clip_id, draft_id)
        """,
    ),
    db.step(
      "date_drafts_by_withdrawal",
      "alter table draft add last_withdrawal_id bigint not null default 0",
    ),
    db.step(
      "create_airing",
      """
        create table airing (
          id bigserial primary key,
          draft_id bigint not null references draft,
          aired_at timestamptz not null,
          last_withdrawal_id bigint not null);
        create index airing_by_draft on airing (draft_id)
        """,
    ),

    // Postgres keeps a sample of each column in pg_stats, where erased words would live on. Giving
    // the column its type again discards that, but can't be done while a rule reads it.
    db_rules.drop("line_is_only_erased"),
    db_rules.drop("withdrawal_erases_its_words"),
    db.step(
      "keep_words_out_of_statistics",
      "alter table line alter words type text; alter table line alter words set statistics 0",
    ),
    rules_in_force.line_can_only_be_erased,
    dropped_rules.withdrawal_leaves_no_words,

    // It's null for the airings that were recorded before this step.
    db.step(
      "date_airings_by_export",
      "alter table airing add exported_at timestamptz check (exported_at <= aired_at)",
    ),
    db.step(
      "create_retraction",
      """
        create table retraction (
          id bigserial primary key,
          tape_id bigint not null references tape,
          speaker_id bigint not null references account,
          start_ms bigint not null,
          end_ms bigint not null,
          withdrawn_at timestamptz not null default now(),
          passage_count bigint not null check (passage_count >= 0),
          unique (speaker_id, id),
          check (0 <= start_ms and start_ms < end_ms));
        create index retraction_by_tape on retraction (tape_id, speaker_id);
        alter table withdrawal add retraction_id bigint,
          add foreign key (speaker_id, retraction_id) references retraction (speaker_id, id);
        create index withdrawal_by_retraction on withdrawal (retraction_id, id)
          where retraction_id is not null
        """,
    ),
    rules_in_force.retraction_never_changes,
    rules_in_force.retraction_is_final,
    rules_in_force.retraction_leaves_no_words,
    rules_in_force.retracted_words_stay_out,

    rules_in_force.withdrawal_has_no_words,
    db_rules.drop("withdrawal_leaves_no_words"),

    rules_in_force.no_words_over_a_withdrawal,
    db_rules.drop("withdrawn_words_stay_out"),
  ]
}
