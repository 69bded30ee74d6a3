// The rules that the database checks at every commit, besides its tables' own constraints.
//
// Each is a migration in database.stet, so never edit one. To change a rule, add another, drop the
// old one, and move it to dropped_rules.stet.
import server/db_rules

// ## Nothing that was taken back can be restored

pub const withdrawal_never_changes =
  db_rules.on_update("withdrawal_never_changes", "withdrawal", "false")

pub const withdrawal_is_final = db_rules.on_delete("withdrawal_is_final", "withdrawal", "false")

pub const retraction_never_changes =
  db_rules.on_update("retraction_never_changes", "retraction", "false")

pub const retraction_is_final = db_rules.on_delete("retraction_is_final", "retraction", "false")

pub const line_can_only_be_erased =
  db_rules.on_update("line_can_only_be_erased", "line", "new.words is null")

// ## No line has words over a withdrawal of its speaker's

// The rules below leave no words in a retraction, so a withdrawal inside one needs no search of the
// lines.
pub const withdrawal_has_no_words = db_rules.on_insert(
  "withdrawal_has_no_words",
  "withdrawal",
  """
    exists (
      select 1 from retraction
      where tape_id = new.tape_id and speaker_id = new.speaker_id
        and start_ms <= new.start_ms and new.end_ms <= end_ms)
    or not exists (
      select 1 from line
      where tape_id = new.tape_id and speaker_id = new.speaker_id
        and start_ms < new.end_ms and new.start_ms < end_ms and words is not null)
    """,
)

// A line that's logged over a retraction has no words, and is withdrawn in the same commit.
pub const no_words_over_a_withdrawal = db_rules.on_insert(
  "no_words_over_a_withdrawal",
  "line",
  """
    new.words is null or not exists (
      select 1 from withdrawal
      where tape_id = new.tape_id and speaker_id = new.speaker_id
        and start_ms < new.end_ms and new.start_ms < end_ms)
    """,
  message: "A line is in a passage that its speaker has withdrawn.",
)

// ## No line has words over a retraction of its speaker's

pub const retraction_leaves_no_words = db_rules.on_insert(
  "retraction_leaves_no_words",
  "retraction",
  """
    not exists (
      select 1 from line
      where tape_id = new.tape_id and speaker_id = new.speaker_id
        and start_ms < new.end_ms and new.start_ms < end_ms and words is not null)
    """,
)

pub const retracted_words_stay_out = db_rules.on_insert(
  "retracted_words_stay_out",
  "line",
  """
    new.words is null or not exists (
      select 1 from retraction
      where tape_id = new.tape_id and speaker_id = new.speaker_id
        and start_ms < new.end_ms and new.start_ms < end_ms)
    """,
  message: "A line is in a stretch that its speaker has retracted.",
)
