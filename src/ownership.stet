// Decides whether a passage of a tape is a speaker's own, and so is theirs to withdraw. It also
// finds such passages in a stretch that they retract.
import sql { Row }
import ./span_index { SpanIndex }
import ./spans { Span }

// Who speaks in a line and when, without its words.
pub data Turn { speaker_id: Int, span: Span }
pub Turn is Row

// A longer gap may be speech that hasn't been logged yet, which could be anyone's.
const longest_pause_ms = 10_000

pub spec fn speaks_at(speaker_id: Int, ms: Int, turns: [Turn]) -> Bool {
  any turn in turns { turn.speaker_id == speaker_id and turn.span.has(ms) }
}

spec fn speaks_during(speaker_id: Int, stretch: Span, turns: [Turn]) -> Bool {
  any turn in turns {
    turn.speaker_id == speaker_id
      and turn.span.start_ms < stretch.end_ms
      and stretch.start_ms < turn.span.end_ms
  }
}

// A passage begins and ends in the speaker's own lines. It may take in their short pauses, and
// anyone who talks over them, but nothing that someone else says alone.
pub spec fn belongs_to(speaker_id: Int, passage: Span, turns: [Turn]) -> Bool {
  speaks_at(speaker_id, passage.start_ms, turns)
    and speaks_at(speaker_id, passage.end_ms - 1, turns)
    and every turn in turns {
      every ms: Int {
        if passage.has(ms) and turn.span.has(ms) { speaks_at(speaker_id, ms, turns) }
      }
    }
    and every stretch: Span {
      if stretch.is_inside(passage) and stretch.end_ms - stretch.start_ms > 10_000 {
        speaks_during(speaker_id, stretch, turns)
      }
    }
}

pub fn is_own_passage(speaker_id: Int, passage: Span, turns: [Turn]) -> Bool {
  claim result == belongs_to(speaker_id, passage, turns)

  // Nobody is kept from taking back their words, whoever else is talking.
  claim every turn in turns {
    if turn.speaker_id == speaker_id and passage.is_inside(turn.span) { result }
  }

  // Nobody loses a millisecond that they had to themselves.
  claim every turn in turns {
    every ms: Int {
      if result and passage.has(ms) and turn.span.has(ms) { speaks_at(speaker_id, ms, turns) }
    }
  }

  claim if result { speaks_at(speaker_id, passage.start_ms, turns) }
  claim if result { speaks_at(speaker_id, passage.end_ms - 1, turns) }

  own = turns.filter(turn => turn.speaker_id == speaker_id).map(turn => turn.span)
  everyones = turns.map(turn => turn.span)

  // The two lists differ if anyone else speaks in a gap.
  gaps = passage.without(own)
  silences = passage.without(everyones)
  prove every gap in gaps { not speaks_during(speaker_id, gap, turns) }
  prove if belongs_to(speaker_id, passage, turns) { gaps == silences } by {
    prove every gap in gaps { gap.avoids(everyones) } by {
      is_silent(gap, speaker_id, passage, turns)
    }

    spans.are_the_same(gaps, silences)
  }

  prove every stretch: Span {
    if not speaks_during(speaker_id, stretch, turns) { stretch.avoids(own) }
  }

  gaps == silences and gaps.all(gap => is_pause(gap, passage))
}

fn is_pause(gap: Span, passage: Span) -> Bool {
  passage.start_ms < gap.start_ms
    and gap.end_ms < passage.end_ms
    and gap.length_ms() <= longest_pause_ms
}

// Nobody else speaks in a gap of a speaker's own passage.
proof fn is_silent(gap: Span, speaker_id: Int, passage: Span, turns: [Turn]) {
  require belongs_to(speaker_id, passage, turns), gap.is_inside(passage)
  require not speaks_during(speaker_id, gap, turns)
  claim every turn in turns { gap.avoids([turn.span]) } by {
    spec first = max(gap.start_ms, turn.span.start_ms)
    prove not (gap.has(first) and turn.span.has(first))
  }
}

// Who speaks when. It's worked out once for a batch of lines, which may meet many retractions.
pub type Talk { pub readonly turns: [Turn], by_speaker: Map<Int, List<Turn>>, anyone: SpanIndex }
  claim every turn in @turns {
    @by_speaker.get(turn.speaker_id) is some(own) and own.has(turn)
  }
  claim every speaker_id, own in @by_speaker {
    every turn in own { turn.speaker_id == speaker_id and @turns.has(turn) }
  }

  claim @anyone.spans == @turns.map(turn => turn.span)

pub fn Talk.new(turns: [Turn]) -> Talk {
  claim result.turns == turns

  by_speaker = turns.group_by(turn => turn.speaker_id)
  Talk { turns, by_speaker, anyone: SpanIndex(turns.map(turn => turn.span)) }
}

fn Talk.spans_of(self, speaker_id: Int) -> List<Span> {
  claim every span: Span {
    span.avoids(result) == not speaks_during(speaker_id, span, @turns)
  }

  claim every ms: Int {
    spans.covers(result, ms) == speaks_at(speaker_id, ms, @turns)
  }

  own = @by_speaker.get(speaker_id) else return []
  own.map(turn => turn.span)
}

// Returns the longest passages inside the stretch that are the speaker's own.
pub fn Talk.own_passages(self, speaker_id: Int, stretch: Span) -> List<Span> {
  claim spans.are_in_order(result)
  claim every passage in result {
    passage.is_inside(stretch) and belongs_to(speaker_id, passage, @turns)
  }

  claim every other: Span {
    if other.is_inside(stretch) and belongs_to(speaker_id, other, @turns) {
      any passage in result { other.is_inside(passage) }
    }
  }

  // Nothing that the speaker says in the stretch is left behind.
  claim every ms: Int {
    if stretch.has(ms) and speaks_at(speaker_id, ms, @turns) { spans.covers(result, ms) }
  }

  // Nobody loses a millisecond that they had to themselves.
  claim every turn in @turns {
    every ms: Int {
      if spans.covers(result, ms) and turn.span.has(ms) { speaks_at(speaker_id, ms, @turns) }
    }
  }

  gaps = stretch.without(@spans_of(speaker_id))
  breaks = gaps.filter(gap => not is_pause(gap, stretch) or @anyone.overlaps(gap))
  passages = stretch.without(breaks)
  prove are_gaps(gaps, speaker_id, stretch, @turns)
  prove are_breaks(breaks, gaps, stretch, @turns)
  prove every passage in passages { belongs_to(speaker_id, passage, @turns) } by {
    spans.are_apart(passages)
    prove not stretch.has(passage.start_ms - 1) or spans.covers(breaks, passage.start_ms - 1)
    prove not stretch.has(passage.end_ms) or spans.covers(breaks, passage.end_ms)
    is_own_between_breaks(passage, speaker_id, stretch, @turns, gaps, breaks)
  }

  prove every other: Span {
    if other.is_inside(stretch) and belongs_to(speaker_id, other, @turns) { other.avoids(breaks) }
  } by {
    has_no_break(other, speaker_id, stretch, @turns, gaps, breaks)
  }

  prove every ms: Int {
    not (spans.covers(breaks, ms) and speaks_at(speaker_id, ms, @turns))
  }

  passages
}

// These are all the parts of the stretch in which the speaker says nothing.
spec fn are_gaps(gaps: [Span], speaker_id: Int, stretch: Span, turns: [Turn]) -> Bool {
  spans.are_in_order(gaps)
    and every gap in gaps { not speaks_during(speaker_id, gap, turns) }
    and every ms: Int {
      if stretch.has(ms) { spans.covers(gaps, ms) or speaks_at(speaker_id, ms, turns) }
    }
    and every quiet: Span {
      if quiet.is_inside(stretch) and not speaks_during(speaker_id, quiet, turns) {
        any gap in gaps { quiet.is_inside(gap) }
      }
    }
}

// These are the gaps that no passage may cross.
spec fn are_breaks(breaks: [Span], gaps: [Span], stretch: Span, turns: [Turn]) -> Bool {
  every gap in breaks { gaps.has(gap) } and every gap in gaps {
    breaks.has(gap)
      == not (is_pause(gap, stretch) and every turn in turns { gap.avoids([turn.span]) })
  }
}

proof fn is_own_between_breaks(
  passage: Span,
  speaker_id: Int,
  stretch: Span,
  turns: [Turn],
  gaps: [Span],
  breaks: [Span],
) {
  require are_gaps(gaps, speaker_id, stretch, turns), are_breaks(breaks, gaps, stretch, turns)
  require passage.is_inside(stretch), passage.avoids(breaks)
  require not stretch.has(passage.start_ms - 1) or spans.covers(breaks, passage.start_ms - 1)
  require not stretch.has(passage.end_ms) or spans.covers(breaks, passage.end_ms)
  claim belongs_to(speaker_id, passage, turns)

  spans.are_apart(gaps)
}

proof fn has_no_break(
  passage: Span,
  speaker_id: Int,
  stretch: Span,
  turns: [Turn],
  gaps: [Span],
  breaks: [Span],
) {
  require are_gaps(gaps, speaker_id, stretch, turns), are_breaks(breaks, gaps, stretch, turns)
  require passage.is_inside(stretch), belongs_to(speaker_id, passage, turns)
  claim passage.avoids(breaks)

  prove every gap in gaps {
    if not passage.avoids([gap]) { not breaks.has(gap) }
  } by {
    is_silent(gap, speaker_id, passage, turns)
  }
}
