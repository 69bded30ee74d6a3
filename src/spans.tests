import ./samples { span }

const clip = span(10_000, 20_000)

test "a withdrawal trims, divides or removes a clip" {
  expect surviving_pieces(clip, [span(0, 12_000)]) == [span(12_000, 20_000)]
  expect surviving_pieces(clip, [span(19_999, 30_000)]) == [span(10_000, 19_999)]
  expect surviving_pieces(clip, [span(15_000, 15_001)])
    == [span(10_000, 15_000), span(15_001, 20_000)]
  expect surviving_pieces(clip, [clip]).is_empty()
}

test "a passage that only touches a clip leaves it whole" {
  expect surviving_pieces(clip, [span(0, 10_000), span(20_000, day_ms)]) == [clip]
}

test "a fragment of a second is kept, and a shorter one is dropped" {
  expect surviving_pieces(clip, [span(11_000, 19_001)]) == [span(10_000, 11_000)]
}

test "passages may be unsorted, nested and repeated" {
  withdrawn = [
    span(16_000, 17_000),
    span(12_000, 13_000),
    span(11_500, 15_500),
    span(16_000, 17_000),
  ]
  expect surviving_pieces(clip, withdrawn) == [span(10_000, 11_500), span(17_000, 20_000)]
}

// The model's tape is a row of quarter seconds, each of which is played or isn't.
type Quarter = Int where 0 <= it <= 30
data Stretch { first: Quarter, last: Quarter }

fn Stretch.has(self, quarter: Int) -> Bool { min(@first, @last) <= quarter <= max(@first, @last) }

fn Stretch.span(self) -> Span {
  span(min(@first, @last) * 250, (max(@first, @last) + 1) * 250)
}

test "the pieces are those found by walking along the tape" (
  logged: Stretch,
  withdrawn: List<Stretch>,
) {
  var expected = List<Span>(), run = 0
  for quarter in 0..=31 {
    if logged.has(quarter) and not withdrawn.any(passage => passage.has(quarter)) {
      run += 1
    } else {
      if run >= 4 { expected.push(span((quarter - run) * 250, quarter * 250)) }
      run = 0
    }
  }

  expect surviving_pieces(logged.span(), withdrawn.map(passage => passage.span())) == expected
}
