// None of these rules is in force. The migrations in database.stet add each and later drop it, and
// a migration that has run can't be edited or removed.
import server/db_rules

// These two were dropped so that the words column could be given its type again. They came back as
// line_can_only_be_erased and withdrawal_leaves_no_words.
pub const line_is_only_erased =
  db_rules.on_update("line_is_only_erased", "line", "new.words is null")

pub const withdrawal_erases_its_words = db_rules.on_insert(
  "withdrawal_erases_its_words",
  "withdrawal",
  """
    not exists (
      select 1 from line
      where tape_id = new.tape_id and speaker_id = new.speaker_id
        and start_ms < new.end_ms and new.start_ms < end_ms and words is not null)
    """,
)

// withdrawal_has_no_words replaced this. With a search of the lines for each of a retraction's
// 10,000 passages, the commit took half a minute.
pub const withdrawal_leaves_no_words = db_rules.on_insert(
  "withdrawal_leaves_no_words",
  "withdrawal",
  """
    not exists (
      select 1 from line
      where tape_id = new.tape_id and speaker_id = new.speaker_id
        and start_ms < new.end_ms and new.start_ms < end_ms and words is not null)
    """,
)

// no_words_over_a_withdrawal replaced this, which refused even a line that had no words.
pub const withdrawn_words_stay_out = db_rules.on_insert(
  "withdrawn_words_stay_out",
  "line",
  """
    not exists (
      select 1 from withdrawal
      where tape_id = new.tape_id and speaker_id = new.speaker_id
        and start_ms < new.end_ms and new.start_ms < end_ms)
    """,
  message: "A line is in a passage that its speaker has withdrawn.",
)
