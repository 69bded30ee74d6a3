// Decides whether a passage of a tape is a speaker's own, and so is theirs to withdraw.
import sql { Row }
import ./spans { Span }

// Who speaks in a line and when, without its words.
pub data Turn { speaker_id: Int, span: Span }
pub Turn is Row

// A longer gap may be speech that hasn't been logged yet, which could be anyone's.
const longest_pause_ms = 10_000

spec fn speaks_at(speaker_id: Int, ms: Int, turns: [Turn]) -> Bool {
  any turn in turns { turn.speaker_id == speaker_id and turn.span.has(ms) }
}

// A passage begins and ends in the speaker's own lines. It may take in their short pauses, and
// anyone who talks over them, but nothing that someone else says alone.
pub fn is_own_passage(speaker_id: Int, passage: Span, turns: [Turn]) -> Bool {
  // Nobody is kept from taking back their words, whoever else is talking.
  claim every turn in turns {
    if turn.speaker_id == speaker_id and passage.is_inside(turn.span) { result }
  }

  // Nobody loses a millisecond that they had to themselves.
  claim every turn in turns {
    every ms: Int {
      if result and passage.has(ms) and turn.span.has(ms) { speaks_at(speaker_id, ms, turns) }
    }
  }

  claim if result { speaks_at(speaker_id, passage.start_ms, turns) }
  claim if result { speaks_at(speaker_id, passage.end_ms - 1, turns) }

  own = turns.filter(turn => turn.speaker_id == speaker_id).map(turn => turn.span)

  // The two lists differ if anyone else speaks in a gap.
  gaps = passage.without(own)
  silences = passage.without(turns.map(turn => turn.span))
  gaps == silences and gaps.all(gap => is_pause(gap, passage))
}

fn is_pause(gap: Span, passage: Span) -> Bool {
  passage.start_ms < gap.start_ms
    and gap.end_ms < passage.end_ms
    and gap.length_ms() <= longest_pause_ms
}
