import keys
import server/scenarios
import ./interview { tape, with_interview }
import ./stored { run_sql }
import ./studio { Person, add_person, add_tape, log_lines, said, test_keys, with_server }

with scenarios
with Keys, keys.KeyChecks = test_keys()

test "the database refuses to undo a withdrawal" {
  with_server(() => {
    ann = add_person("Ann")
    _ = log_lines(add_tape(), [said(ann, 0, 4000, "gone"), said(ann, 4000, 9000, "kept")])
    _ = ann.withdraw(tape, 0, 4000)
    expect run_sql("delete from withdrawal") fails
    expect run_sql("update withdrawal set end_ms = 1") fails
    expect run_sql("update line set words = 'back' where id = 1") fails
    expect run_sql("""
      insert into withdrawal (id, tape_id, speaker_id, start_ms, end_ms)
      values (2, {tape}, {ann.id}, 4000, 5000)
      """) fails
    run_sql("update line set words = null")
  })
}

fn retract_up_to(speaker: Person, end_ms: Int) {
  run_sql("""
    insert into retraction (tape_id, speaker_id, start_ms, end_ms, passage_count)
    values (1, {speaker.id}, 0, {end_ms}, 0)
    """)
}

test "the database refuses to undo a retraction, or to leave words in one" {
  with_interview((ann, _) => {
    _ = ann.withdraw(tape, 10_000, 14_000)
    expect ann.retract(tape, 0, 15_000).int_at("passage_count") == 0
    expect run_sql("delete from retraction") fails
    expect run_sql("update retraction set end_ms = 1") fails
    expect run_sql("""
      insert into line (tape_id, speaker_id, start_ms, end_ms, words)
      values (1, {ann.id}, 14999, 15500, 'back')
      """) fails

    retract_up_to(ann, 16_000)
    expect retract_up_to(ann, 16_001) fails
  })
}

test "the database refuses a withdrawal that leaves words, just outside a retraction" {
  with_interview((ann, bo) => {
    _ = ann.retract(tape, 14_000, 50_000)
    for (speaker, start_ms, end_ms) in [
      (ann.id, 13_999, 20_000),
      (ann.id, 30_000, 50_001),
      (bo.id, 21_000, 29_000),
    ] {
      expect run_sql("""
        insert into withdrawal (id, tape_id, speaker_id, start_ms, end_ms)
        values (3, 1, {speaker}, {start_ms}, {end_ms})
        """) fails
    }
  })
}
