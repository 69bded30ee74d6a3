// Stretches of time on a tape, and what's left of one when others are taken out of it.
import json { Json }
import sql { Row }

pub const day_ms = 86_400_000

// A place on a tape, in milliseconds from its start. A tape lasts a day at most.
pub type Ms = Int where 0 <= it <= day_ms

// It includes the millisecond at start_ms, and not the one at end_ms.
pub data Span { start_ms: Ms, end_ms: Ms } where start_ms < end_ms
pub Span is Json
pub Span is Row

pub const whole_tape = Span { start_ms: 0, end_ms: day_ms }

pub fn Span.length_ms(self) -> Ms { @end_ms - @start_ms }

pub fn Span.overlaps(self, other: Span) -> Bool {
  // Two spans overlap if they share a millisecond, so those that only touch don't.
  claim result == any ms: Int { @has(ms) and other.has(ms) }

  spec first = max(@start_ms, other.start_ms)
  prove if first < min(@end_ms, other.end_ms) { @has(first) and other.has(first) }

  @start_ms < other.end_ms and other.start_ms < @end_ms
}

pub fn Span.contains(self, other: Span) -> Bool {
  @start_ms <= other.start_ms and other.end_ms <= @end_ms
}

pub spec fn Span.has(self, ms: Int) -> Bool { @start_ms <= ms < @end_ms }

pub spec fn Span.is_inside(self, outer: Span) -> Bool {
  outer.start_ms <= @start_ms and @end_ms <= outer.end_ms
}

pub spec fn Span.avoids(self, holes: [Span]) -> Bool {
  every hole in holes { hole.end_ms <= @start_ms or @end_ms <= hole.start_ms }
}

pub spec fn covers(spans: [Span], ms: Int) -> Bool {
  any span in spans { span.has(ms) }
}

// Each comes before the next, with something left out between them.
pub spec fn are_in_order(spans: [Span]) -> Bool {
  every i in 1..spans.size { spans[i - 1].end_ms < spans[i].start_ms }
}

pub spec fn fit_in(parts: [Span], wholes: [Span]) -> Bool {
  every part in parts {
    any whole in wholes { part.is_inside(whole) }
  }
}

// There's only one way to list the same stretches of tape in order.
pub proof fn are_the_same(a: [Span], b: [Span]) {
  require are_in_order(a), are_in_order(b), fit_in(a, b), fit_in(b, a)
  claim a == b

  prove every i in 0..a.size {
    every j in i + 1..a.size { a[i].end_ms < a[j].start_ms }
  }

  prove every i in 0..b.size {
    every j in i + 1..b.size { b[i].end_ms < b[j].start_ms }
  }

  if a.size > 0 and b.size > 0 { are_the_same(a[..a.size - 1], b[..b.size - 1]) }
}

// No two stretches in such a list overlap or touch.
pub proof fn are_apart(spans: [Span]) {
  require are_in_order(spans)
  claim every a in spans {
    every b in spans { a == b or a.end_ms < b.start_ms or b.end_ms < a.start_ms }
  }
}

// Returns the parts of this span that no hole covers. The holes may overlap, and be in any order.
pub fn Span.without(self, holes: [Span]) -> List<Span> {
  claim every part in result { part.is_inside(self) and part.avoids(holes) }
  claim are_in_order(result)

  // Nothing else is lost, and nothing is divided where there's no hole.
  claim every clear: Span {
    if clear.is_inside(self) and clear.avoids(holes) {
      any part in result { clear.is_inside(part) }
    }
  }

  claim every ms: Int {
    if @has(ms) { covers(result, ms) or covers(holes, ms) }
  }

  var inside = holes.filter(hole => hole.overlaps(self))
  inside.sort_by_int(hole => hole.start_ms)

  var parts = List<Span>(), from = @start_ms
  for at, hole in inside {
    invariant @start_ms <= from
    invariant every i in 0..at { inside[i].end_ms <= from }
    invariant every part in parts {
      part.is_inside(self) and part.avoids(inside) and part.end_ms < from
    }

    invariant every ms: Int {
      if @start_ms <= ms < from { covers(parts, ms) or covers(inside, ms) }
    }

    invariant every clear: Span {
      if clear.is_inside(self) and clear.avoids(inside) and clear.start_ms < from {
        any part in parts { clear.is_inside(part) }
      }
    }

    if from < hole.start_ms { parts.push(Span { start_ms: from, end_ms: hole.start_ms }) }
    from = max(from, hole.end_ms)
  }

  if from < @end_ms { parts.push(Span { start_ms: from, end_ms: @end_ms }) }
  parts
}

// A fragment that's shorter than this is too short to use.
pub const shortest_piece_ms = 1000

// Returns what can still be played of a clip, once these passages of its tape are withdrawn.
pub fn surviving_pieces(clip: Span, withdrawn: [Span]) -> List<Span> {
  claim every piece in result { piece.is_inside(clip) and piece.avoids(withdrawn) }
  claim every piece in result { piece.end_ms - piece.start_ms >= 1000 }
  claim are_in_order(result)
  claim keeps_what_is_usable(result, clip, withdrawn)

  clip.without(withdrawn).filter(part => part.length_ms() >= shortest_piece_ms)
}

// Any stretch of the clip that lasts a second, and that nobody withdrew, is whole in some piece.
pub spec fn keeps_what_is_usable(pieces: [Span], clip: Span, withdrawn: [Span]) -> Bool {
  every clear: Span {
    if clear.is_inside(clip) and clear.avoids(withdrawn) and clear.end_ms - clear.start_ms >= 1000 {
      any piece in pieces { clear.is_inside(piece) }
    }
  }
}

// Returns the part that two spans have in common, unless it's too short to use.
pub fn Span.usable_overlap(self, other: Span) -> Span? {
  (start_ms, end_ms) = (max(@start_ms, other.start_ms), min(@end_ms, other.end_ms))
  if end_ms - start_ms >= shortest_piece_ms { Span { start_ms, end_ms } } else { none }
}

// Returns what can be played of a clip, when only these stretches of its tape may be used.
pub fn pieces_within(clip: Span, stretches: [Span]) -> List<Span> {
  claim every piece in result {
    piece.is_inside(clip) and piece.end_ms - piece.start_ms >= 1000
  }

  claim fit_in(result, stretches)
  claim if are_in_order(stretches) { are_in_order(result) }
  claim every usable: Span {
    if usable.is_inside(clip)
        and usable.end_ms - usable.start_ms >= 1000
        and any stretch in stretches { usable.is_inside(stretch) } {
      any piece in result { usable.is_inside(piece) }
    }
  }

  stretches.filter_map(stretch => stretch.usable_overlap(clip))
}
