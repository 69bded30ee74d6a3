// The tables. Every statement in the program is checked against them.
import server/db
import server/db_rules
import server/idempotency_sql

pub type Migrations {}

// At startup the server runs any of these that it hasn't run before. To change a table, add a step
// at the end, and never edit one that has run.
pub Migrations is db.Schema {
  steps = [
    // Another app has another id, so neither starts on the other's database.
    db.app_id("e92ab709c7f334c2"),
    idempotency_sql.create_table,
    db.step(
      "create_account",
      """
        create table account (
          id bigserial primary key,
          name text not null,
          role text not null check (role in ('speaker', 'editor', 'producer')),
          token_hash bytea unique);
        insert into account (name, role) values ('admin', 'producer')
        """,
    ),
    db.step(
      "create_tape_and_line",
      """
        create table tape (
          id bigserial primary key,
          title text not null,
          length_ms bigint not null check (length_ms > 0));
        create table line (
          id bigserial primary key,
          tape_id bigint not null references tape,
          speaker_id bigint not null references account,
          start_ms bigint not null,
          end_ms bigint not null,
          words text,
          check (0 <= start_ms and start_ms < end_ms));
        create index line_by_tape on line (tape_id, start_ms, id);
        create index line_by_speaker on line (speaker_id, tape_id, start_ms, id)
        """,
    ),
    db.step(
      "create_withdrawal",
      """
        create table withdrawal (
          id bigint primary key,
          tape_id bigint not null references tape,
          speaker_id bigint not null references account,
          start_ms bigint not null,
          end_ms bigint not null,
          withdrawn_at timestamptz not null default now(),
          check (0 <= start_ms and start_ms < end_ms));
        create index withdrawal_by_tape on withdrawal (tape_id, speaker_id, start_ms);
        create index withdrawal_by_speaker on withdrawal (speaker_id, id)
        """,
    ),
    db_rules.on_update("withdrawal_never_changes", "withdrawal", "false"),
    db_rules.on_delete("withdrawal_is_final", "withdrawal", "false"),

    // Between them, these three keep a speaker's words out of the passages that they've withdrawn.
    // Each is dropped below, and added again under another name.
    db_rules.on_update("line_is_only_erased", "line", "new.words is null"),
    db_rules.on_insert(
      "withdrawal_erases_its_words",
      "withdrawal",
      """
        not exists (
          select 1 from line
          where tape_id = new.tape_id and speaker_id = new.speaker_id
            and start_ms < new.end_ms and new.start_ms < end_ms and words is not null)
        """,
    ),
    db_rules.on_insert(
      "withdrawn_words_stay_out",
      "line",
      """
        not exists (
          select 1 from withdrawal
          where tape_id = new.tape_id and speaker_id = new.speaker_id
            and start_ms < new.end_ms and new.start_ms < end_ms)
        """,
      message: "A line is in a passage that its speaker has withdrawn.",
    ),
    db.step(
      "create_clip",
      """
        create table clip (
          id bigserial primary key,
          tape_id bigint not null references tape,
          start_ms bigint not null,
          end_ms bigint not null,
          check (0 <= start_ms and start_ms < end_ms));
        create index clip_by_tape on clip (tape_id, id)
        """,
    ),
    db.step(
      "create_episode_and_draft",
      """
        create table episode (id bigserial primary key, title text not null);
        create table draft (
          id bigserial primary key,
          episode_id bigint not null references episode,
          created_at timestamptz not null default now());
        create index draft_by_episode on draft (episode_id, id);
        create table draft_item (
          draft_id bigint not null references draft,
          position bigint not null,
          clip_id bigint references clip,
          script text,
          length_ms bigint check (length_ms > 0),
          primary key (draft_id, position),
          check (clip_id is not null or script is not null),
          check ((script is null) = (length_ms is null)));
        create index draft_item_by_clip on draft_item (clip_id, draft_id)
        """,
    ),
    db.step(
      "date_drafts_by_withdrawal",
      "alter table draft add last_withdrawal_id bigint not null default 0",
    ),
    db.step(
      "create_airing",
      """
        create table airing (
          id bigserial primary key,
          draft_id bigint not null references draft,
          aired_at timestamptz not null,
          last_withdrawal_id bigint not null);
        create index airing_by_draft on airing (draft_id)
        """,
    ),

    // Postgres keeps a sample of each column in pg_stats, where erased words would live on. Giving
    // the column its type again discards that, but can't be done while a rule reads it.
    db_rules.drop("line_is_only_erased"),
    db_rules.drop("withdrawal_erases_its_words"),
    db.step(
      "keep_words_out_of_statistics",
      "alter table line alter words type text; alter table line alter words set statistics 0",
    ),
    db_rules.on_update("line_can_only_be_erased", "line", "new.words is null"),
    db_rules.on_insert(
      "withdrawal_leaves_no_words",
      "withdrawal",
      """
        not exists (
          select 1 from line
          where tape_id = new.tape_id and speaker_id = new.speaker_id
            and start_ms < new.end_ms and new.start_ms < end_ms and words is not null)
        """,
    ),

    // It's null for the airings that were recorded before this step.
    db.step(
      "date_airings_by_export",
      "alter table airing add exported_at timestamptz check (exported_at <= aired_at)",
    ),
    db.step(
      "create_retraction",
      """
        create table retraction (
          id bigserial primary key,
          tape_id bigint not null references tape,
          speaker_id bigint not null references account,
          start_ms bigint not null,
          end_ms bigint not null,
          withdrawn_at timestamptz not null default now(),
          passage_count bigint not null check (passage_count >= 0),
          unique (speaker_id, id),
          check (0 <= start_ms and start_ms < end_ms));
        create index retraction_by_tape on retraction (tape_id, speaker_id);
        alter table withdrawal add retraction_id bigint,
          add foreign key (speaker_id, retraction_id) references retraction (speaker_id, id);
        create index withdrawal_by_retraction on withdrawal (retraction_id, id)
          where retraction_id is not null
        """,
    ),
    db_rules.on_update("retraction_never_changes", "retraction", "false"),
    db_rules.on_delete("retraction_is_final", "retraction", "false"),

    // With line_can_only_be_erased, these keep a speaker's words out of what they've retracted.
    db_rules.on_insert(
      "retraction_leaves_no_words",
      "retraction",
      """
        not exists (
          select 1 from line
          where tape_id = new.tape_id and speaker_id = new.speaker_id
            and start_ms < new.end_ms and new.start_ms < end_ms and words is not null)
        """,
    ),
    db_rules.on_insert(
      "retracted_words_stay_out",
      "line",
      """
        new.words is null or not exists (
          select 1 from retraction
          where tape_id = new.tape_id and speaker_id = new.speaker_id
            and start_ms < new.end_ms and new.start_ms < end_ms)
        """,
      message: "A line is in a stretch that its speaker has retracted.",
    ),

    // The rules above leave no words in a retraction, so a withdrawal inside one needs no search of
    // the lines. With a search for each of 10,000 passages, the commit took half a minute.
    db_rules.on_insert(
      "withdrawal_has_no_words",
      "withdrawal",
      """
        exists (
          select 1 from retraction
          where tape_id = new.tape_id and speaker_id = new.speaker_id
            and start_ms <= new.start_ms and new.end_ms <= end_ms)
        or not exists (
          select 1 from line
          where tape_id = new.tape_id and speaker_id = new.speaker_id
            and start_ms < new.end_ms and new.start_ms < end_ms and words is not null)
        """,
    ),
    db_rules.drop("withdrawal_leaves_no_words"),

    // A line that's logged over a retraction has no words, and is withdrawn in the same commit.
    db_rules.on_insert(
      "no_words_over_a_withdrawal",
      "line",
      """
        new.words is null or not exists (
          select 1 from withdrawal
          where tape_id = new.tape_id and speaker_id = new.speaker_id
            and start_ms < new.end_ms and new.start_ms < end_ms)
        """,
      message: "A line is in a passage that its speaker has withdrawn.",
    ),
    db_rules.drop("withdrawn_words_stay_out"),
  ]
}
