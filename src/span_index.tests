import ./samples { span }

test "a span that's covered by two between them isn't contained" {
  index = SpanIndex([span(20, 30), span(10, 20), span(12, 14)])
  expect index.contains(span(13, 20)) and not index.contains(span(13, 21))
  expect index.overlaps(span(29, 40)) and not index.overlaps(span(30, 40))
  expect index.overlaps(span(0, 11)) and not index.overlaps(span(0, 10))
}

// These are short, so that many of them touch, nest or are equal.
type Small = Int where 0 <= it < 8
data Short { start_ms: Small, extra_ms: Small }
fn Short.span(self) -> Span { span(@start_ms, @start_ms + @extra_ms + 1) }

test "an index answers as a search of every span does" (shorts: List<Short>, asked: Short) {
  all = shorts.map(short => short.span())
  expect SpanIndex(all).contains(asked.span()) == all.any(each => each.contains(asked.span()))
  expect SpanIndex(all).overlaps(asked.span()) == all.any(each => each.overlaps(asked.span()))
}
