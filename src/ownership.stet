// Decides whether a passage of a tape is a speaker's own, and so is theirs to withdraw.
import sql { Row }
import ./spans { Span }

// Who speaks in a line and when, without its words.
pub data Turn { speaker_id: Int, span: Span }
pub Turn is Row

// A longer gap may be speech that hasn't been logged yet, which could be anyone's.
const longest_pause_ms = 10_000

spec fn speaks_at(speaker_id: Int, ms: Int, turns: [Turn]) -> Bool {
  any turn in turns { turn.speaker_id == speaker_id and turn.span.has(ms) }
}

spec fn speaks_during(speaker_id: Int, stretch: Span, turns: [Turn]) -> Bool {
  any turn in turns {
    turn.speaker_id == speaker_id
      and turn.span.start_ms < stretch.end_ms
      and stretch.start_ms < turn.span.end_ms
  }
}

// A passage begins and ends in the speaker's own lines. It may take in their short pauses, and
// anyone who talks over them, but nothing that someone else says alone.
pub spec fn belongs_to(speaker_id: Int, passage: Span, turns: [Turn]) -> Bool {
  speaks_at(speaker_id, passage.start_ms, turns)
    and speaks_at(speaker_id, passage.end_ms - 1, turns)
    and every turn in turns {
      every ms: Int {
        if passage.has(ms) and turn.span.has(ms) { speaks_at(speaker_id, ms, turns) }
      }
    }
    and every stretch: Span {
      if stretch.is_inside(passage) and stretch.end_ms - stretch.start_ms > 10_000 {
        speaks_during(speaker_id, stretch, turns)
      }
    }
}

pub fn is_own_passage(speaker_id: Int, passage: Span, turns: [Turn]) -> Bool {
  claim result == belongs_to(speaker_id, passage, turns)

  // Nobody is kept from taking back their words, whoever else is talking.
  claim every turn in turns {
    if turn.speaker_id == speaker_id and passage.is_inside(turn.span) { result }
  }

  // Nobody loses a millisecond that they had to themselves.
  claim every turn in turns {
    every ms: Int {
      if result and passage.has(ms) and turn.span.has(ms) { speaks_at(speaker_id, ms, turns) }
    }
  }

  claim if result { speaks_at(speaker_id, passage.start_ms, turns) }
  claim if result { speaks_at(speaker_id, passage.end_ms - 1, turns) }

  own = turns.filter(turn => turn.speaker_id == speaker_id).map(turn => turn.span)
  everyones = turns.map(turn => turn.span)

  // The two lists differ if anyone else speaks in a gap.
  gaps = passage.without(own)
  silences = passage.without(everyones)
  prove every gap in gaps { not speaks_during(speaker_id, gap, turns) }
  prove if belongs_to(speaker_id, passage, turns) { gaps == silences } by {
    prove every gap in gaps { gap.avoids(everyones) } by {
      is_silent(gap, speaker_id, passage, turns)
    }

    spans.are_the_same(gaps, silences)
  }

  prove every stretch: Span {
    if not speaks_during(speaker_id, stretch, turns) { stretch.avoids(own) }
  }

  gaps == silences and gaps.all(gap => is_pause(gap, passage))
}

fn is_pause(gap: Span, passage: Span) -> Bool {
  passage.start_ms < gap.start_ms
    and gap.end_ms < passage.end_ms
    and gap.length_ms() <= longest_pause_ms
}

// Nobody else speaks in a gap of a speaker's own passage.
proof fn is_silent(gap: Span, speaker_id: Int, passage: Span, turns: [Turn]) {
  require belongs_to(speaker_id, passage, turns), gap.is_inside(passage)
  require not speaks_during(speaker_id, gap, turns)
  claim every turn in turns { gap.avoids([turn.span]) } by {
    spec first = max(gap.start_ms, turn.span.start_ms)
    prove not (gap.has(first) and turn.span.has(first))
  }
}
