import ./samples { withdrawal }
import ./spans { Ms }

fn clip(id: Int, tape_id: Int, start_ms: Ms, end_ms: Ms) -> Clip {
  Clip { id, tape_id, span: Span { start_ms, end_ms } }
}

fn link(about: Clip?) -> Item {
  :narration(Narration { script: "Next", length_ms: 500, about })
}

const late = clip(1, 1, 20_000, 30_000)
const early = clip(2, 1, 0, 10_000)
const other_tape = clip(3, 2, 0, 10_000)

test "items keep the producer's order, and close up after a withdrawal" {
  items: List<Item> = [:clip(late), link(early), :clip(early), :clip(other_tape), :clip(late)]
  expect lay_out(items, []).running_ms == 40_500

  order = lay_out(items, [withdrawal(1, 999, 22_000)])
  expect order.slots.map(slot => slot.at_ms) == [0, 8000, 8500, 8500, 18_500]
  expect order.running_ms == 26_500
}

test "narration stands or falls with the clip that it's about" {
  items = [link(none), link(early), link(late), link(other_tape)]
  order = lay_out(items, [withdrawal(1, 999, 22_000)])
  expect order.narration_that_is(:intact) == [0, 3]
  expect order.narration_that_is(:orphaned) == [1]
  expect order.narration_that_is(:clip_shortened) == [2]
}

test "a clip that loses a millisecond is shortened, and one that's only touched is intact" {
  touching = [withdrawal(1, 19_000, 20_000), withdrawal(1, 30_000, 31_000)]
  expect standing(late, cutting.remains_after(touching)) == :intact
  for start_ms in [20_000, 25_000, 29_999] {
    inside = [withdrawal(1, start_ms, start_ms + 1)]
    expect standing(late, cutting.remains_after(inside)) == :clip_shortened
  }
}

expect lay_out([], [withdrawal(1, 0, 1)]).running_ms == 0

test "a clip is named once if it plays any of the passages, on its own tape" {
  order = lay_out([:clip(late), :clip(other_tape), :clip(early), :clip(late)], [])
  around = [
    withdrawal(1, 10_000, 20_000),
    withdrawal(1, 30_000, 31_000),
    withdrawal(2, 20_000, 30_000),
  ]
  expect order.clips_that_play(around).is_empty()

  inside = [
    withdrawal(1, 9999, 10_000),
    withdrawal(1, 21_000, 22_000),
    withdrawal(1, 23_000, 24_000),
  ]
  expect order.clips_that_play(around[..] + inside) == [late.id, early.id]
}
