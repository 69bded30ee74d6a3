// A retraction stands, so a line that's logged over it afterward is withdrawn with its batch.
import server/db { Tx }
import server/http { Staff }
import ./access { Producer }
import ./ownership { Talk, Turn }
import ./retractions { Retraction }
import ./spans
import ./withdrawals { Passage }

// Returns the retractions that these lines are logged over, oldest first.
pub fn retractions_met(
  edit tx: Tx,
  staff: Staff<Text>,
  tape_id: Int,
  batch: [Turn],
) -> List<Retraction> {
  standing = tx.all<Retraction>("""
    select * from {access.retractions(staff)}
    where tape_id = {tape_id} and speaker_id = any({batch.map(line => line.speaker_id)}) order by id
    """)
  standing.filter(retraction => batch.any(line => retraction.meets(line)))
}

// Call this once the batch's lines are stored, since passages are found from all of the tape's.
pub fn withdraw(edit tx: Tx, producer: Producer, tape_id: Int, met: [Retraction]) {
  earlier = tx.all<Passage>("""
    select * from {access.withdrawals(producer.staff)}
    where tape_id = {tape_id} and speaker_id = any({met.map(each => each.speaker_id)})
    """)

  turns = access.turns_during(edit tx, tape_id, spans.whole_tape)
  save(edit tx, producer, tape_id, passages_to_add(met, turns, earlier))
}

spec fn is_retracted(passage: Passage, met: [Retraction]) -> Bool {
  any each in met {
    each.speaker_id == passage.speaker_id and passage.span.is_inside(each.span)
  }
}

spec fn takes(passages: [Passage], speaker_id: Int, ms: Int) -> Bool {
  any passage in passages { passage.speaker_id == speaker_id and passage.span.has(ms) }
}

// Each millisecond that its speaker says in its stretch is withdrawn.
spec fn is_carried_out(
  retraction: Retraction,
  turns: [Turn],
  added: [Passage],
  earlier: [Passage],
) -> Bool {
  every ms: Int {
    if retraction.span.has(ms) and ownership.speaks_at(retraction.speaker_id, ms, turns) {
      takes(added, retraction.speaker_id, ms) or takes(earlier, retraction.speaker_id, ms)
    }
  }
}

// What one retraction withdraws counts as earlier for the next.
fn passages_to_add(met: [Retraction], turns: [Turn], earlier: [Passage]) -> List<Passage> {
  // Only a speaker's own passages are taken, from stretches that they retracted.
  claim every passage in result {
    ownership.belongs_to(passage.speaker_id, passage.span, turns) and is_retracted(passage, met)
  }

  claim every retraction in met { is_carried_out(retraction, turns, result, earlier) }

  talk = Talk(turns)
  var withdrawn = earlier.group_by(passage => passage.speaker_id), added = List<Passage>()
  for at, retraction in met {
    invariant every speaker_id, own in withdrawn {
      every passage in own {
        passage.speaker_id == speaker_id and (earlier.has(passage) or added.has(passage))
      }
    }

    invariant every i in 0..at { is_carried_out(met[i], turns, added, earlier) }

    speaker_id = retraction.speaker_id
    edit own = withdrawn.get_or_insert(speaker_id, [])
    passages = retractions.new_passages(
      talk,
      speaker_id,
      retraction.span,
      own.map(passage => passage.span),
    ).map(span => Passage { speaker_id, span })
    own.extend(passages)
    added.extend(passages)
  }

  added
}

// The claims in main.stet say when this may be called. These rows name no retraction, so they leave
// its count and its reports as they were.
fn save(edit tx: Tx, producer: Producer, tape_id: Int, passages: [Passage]) {
  withdrawals.add_all(edit tx, producer.withdrawals(), tape_id, passages)
}
