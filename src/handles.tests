import ./samples { span, withdrawal }

// The piece is from tape 1, which lasts a minute.
fn pulled(piece: Span, handle_ms: HandleMs, withdrawals: [Withdrawal] = []) -> Span {
  tape = Tape { id: 1, title: "At the mill", length_ms: 60_000 }
  pull(piece, tape, cutting.remains_after(withdrawals), handle_ms)
}

const middle = span(20_000, 30_000)

test "a handle is as long as was asked for, until its tape runs out" {
  expect pulled(middle, 0) == middle
  expect pulled(middle, 2000) == span(18_000, 32_000)
  expect pulled(span(500, 59_000), 2000) == span(0, 60_000)
  expect pulled(span(0, 60_000), 10_000) == span(0, 60_000)
}

test "a handle has no length where its piece touches a withdrawn passage" {
  expect pulled(middle, 2000, [withdrawal(1, 19_999, 20_000)]) == span(20_000, 32_000)
  expect pulled(middle, 2000, [withdrawal(1, 30_000, 30_001)]) == span(18_000, 30_000)
}

test "a handle stops at the nearest withdrawn passage on its own tape" {
  withdrawals = [
    withdrawal(1, 31_500, 31_600),
    withdrawal(1, 15_000, 18_001),
    withdrawal(2, 0, 60_000),
    withdrawal(1, 30_400, 30_401),
    withdrawal(1, 16_000, 17_000),
  ]
  expect pulled(middle, 2000, withdrawals) == span(18_001, 30_400)
}
