// Compares a span with many others by binary search. A retraction can have 20,000 passages, which
// is too many to compare with each line, piece or withdrawal in turn.
import ./spans { Ms, Span }

// Some span starts at or before start_ms, and ends at or after end_ms.
spec fn reaches(spans: [Span], start_ms: Int, end_ms: Int) -> Bool {
  any span in spans { span.start_ms <= start_ms and end_ms <= span.end_ms }
}

// It keeps the spans that reach further than any before them, so their ends are in order too.
pub type SpanIndex { pub readonly spans: ProofOnly<List<Span>>, outer: List<Span> }
  claim every span in @outer { @spans.has(span) }
  claim every span in @spans { reaches(@outer, span.start_ms, span.end_ms) }
  claim every i in 0..@outer.size {
    every j in i..@outer.size {
      @outer[i].start_ms <= @outer[j].start_ms and @outer[i].end_ms <= @outer[j].end_ms
    }
  }

// The spans may overlap, and be in any order.
pub fn SpanIndex.new(spans: [Span]) -> SpanIndex {
  claim result.spans == spans

  var sorted = copy spans
  sorted.sort_by_int(span => span.start_ms)

  var outer = List<Span>()
  for at, span in sorted {
    invariant every i in 0..at { reaches(outer, sorted[i].start_ms, sorted[i].end_ms) }
    invariant every kept in outer { sorted[..at].has(kept) }

    if outer.last() is some(last) and span.end_ms <= last.end_ms { continue }
    outer.push(span)
  }

  SpanIndex { spans: proof_only(spans), outer }
}

// Returns the latest end of the spans that have started by this millisecond, or 0 if none has.
fn SpanIndex.furthest_end(self, ms: Int) -> Ms {
  claim result == 0 or reaches(@spans, ms, result)
  claim every span in @spans {
    if span.start_ms <= ms { span.end_ms <= result }
  }

  started = @outer.partition_point(span => span.start_ms <= ms)
  if started == 0 { 0 } else { @outer[started - 1].end_ms }
}

// It has to be inside a single span, so two that cover it between them don't count.
pub fn SpanIndex.contains(self, part: Span) -> Bool {
  claim result == any span in @spans { part.is_inside(span) }

  part.end_ms <= @furthest_end(part.start_ms)
}

pub fn SpanIndex.overlaps(self, other: Span) -> Bool {
  claim result == not other.avoids(@spans)

  other.start_ms < @furthest_end(other.end_ms - 1)
}
