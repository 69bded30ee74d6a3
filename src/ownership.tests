import ./spans { Ms }

const ann = 1
const bo = 2

fn turn(speaker_id: Int, start_ms: Ms, end_ms: Ms) -> Turn {
  Turn { speaker_id, span: Span { start_ms, end_ms } }
}

// Bo talks over the end of Ann's second line. She then pauses for 10 s, and again for 1 ms more.
const talk: List<Turn> = [
  turn(ann, 1000, 4000),
  turn(ann, 5000, 9000),
  turn(bo, 8000, 12_000),
  turn(ann, 12_000, 15_000),
  turn(ann, 25_000, 26_000),
  turn(ann, 36_001, 37_000),
]

fn owns(speaker_id: Int, start_ms: Ms, end_ms: Ms) -> Bool {
  is_own_passage(speaker_id, Span { start_ms, end_ms }, talk)
}

test "a passage may be part of a line, or cross a short pause" {
  expect owns(ann, 2000, 2001) and owns(ann, 1000, 6000) and owns(ann, 14_000, 26_000)
  expect not owns(ann, 25_000, 37_000)
}

test "a passage begins and ends in the speaker's own lines" {
  expect not owns(ann, 999, 4000) and not owns(ann, 1000, 4001) and not owns(ann, 4000, 5000)
  expect not owns(bo, 1000, 4000)
  expect not is_own_passage(ann, Span { start_ms: 0, end_ms: 1 }, [])
}

test "crosstalk belongs to both speakers, and what one says alone to them only" {
  expect owns(ann, 5000, 9000) and owns(bo, 8000, 12_000)
  expect not owns(ann, 5000, 9001) and not owns(ann, 5000, 15_000) and not owns(bo, 7999, 12_000)
}
