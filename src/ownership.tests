import ./spans { Ms }

const ann = 1
const bo = 2

fn turn(speaker_id: Int, start_ms: Ms, end_ms: Ms) -> Turn {
  Turn { speaker_id, span: Span { start_ms, end_ms } }
}

// Bo talks over the end of Ann's second line. She then pauses for 10 s, and again for 1 ms more.
const talk: List<Turn> = [
  turn(ann, 1000, 4000),
  turn(ann, 5000, 9000),
  turn(bo, 8000, 12_000),
  turn(ann, 12_000, 15_000),
  turn(ann, 25_000, 26_000),
  turn(ann, 36_001, 37_000),
]

fn owns(speaker_id: Int, start_ms: Ms, end_ms: Ms) -> Bool {
  is_own_passage(speaker_id, Span { start_ms, end_ms }, talk)
}

test "a passage may be part of a line, or cross a short pause" {
  expect owns(ann, 2000, 2001) and owns(ann, 1000, 6000) and owns(ann, 14_000, 26_000)
  expect not owns(ann, 25_000, 37_000)
}

test "a passage begins and ends in the speaker's own lines" {
  expect not owns(ann, 999, 4000) and not owns(ann, 1000, 4001) and not owns(ann, 4000, 5000)
  expect not owns(bo, 1000, 4000)
  expect not is_own_passage(ann, Span { start_ms: 0, end_ms: 1 }, [])
}

test "crosstalk belongs to both speakers, and what one says alone to them only" {
  expect owns(ann, 5000, 9000) and owns(bo, 8000, 12_000)
  expect not owns(ann, 5000, 9001) and not owns(ann, 5000, 15_000) and not owns(bo, 7999, 12_000)
}

fn passages(speaker_id: Int, start_ms: Ms, end_ms: Ms) -> List<(Int, Int)> {
  Talk(talk)
    .own_passages(speaker_id, Span { start_ms, end_ms })
    .map(passage => (Int(passage.start_ms), Int(passage.end_ms)))
}

test "a stretch is divided where someone else speaks alone, and at a long pause" {
  expect passages(ann, 0, spans.day_ms) == [(1000, 9000), (12_000, 26_000), (36_001, 37_000)]
  expect passages(bo, 0, spans.day_ms) == [(8000, 12_000)]
}

test "a stretch may begin or end in a line, and loses a pause at either end" {
  expect passages(ann, 2000, 13_000) == [(2000, 9000), (12_000, 13_000)]
  expect passages(ann, 4500, 25_000) == [(5000, 9000), (12_000, 15_000)]
  expect passages(ann, 4000, 5000).is_empty() and passages(3, 0, spans.day_ms).is_empty()
}

// A step is 5 s, so a pause of two steps is crossed, and one of three isn't.
const step_ms = 5000
type Step = Int where 0 <= it < 12
type Extra = Int where 0 <= it < 3
data Said { is_anns: Bool, first: Step, extra: Extra }

fn steps(first: Int, last: Int) -> Span {
  Span { start_ms: first * step_ms, end_ms: (last + 1) * step_ms }
}

test "a stretch's passages are the longest that could be withdrawn singly" (
  lines: List<Said>,
  from: Step,
  to: Step,
) {
  turns = lines.map(line => Turn {
    speaker_id: if line.is_anns { ann } else { bo },
    span: steps(line.first, line.first + line.extra),
  })

  var own = List<Span>()
  for first in min(from, to)..=max(from, to) {
    for last in first..=max(from, to) {
      if is_own_passage(ann, steps(first, last), turns) { own.push(steps(first, last)) }
    }
  }

  longest = own.filter(passage => own.count(other => other.contains(passage)) == 1)
  expect Talk(turns).own_passages(ann, steps(min(from, to), max(from, to))) == longest
}
