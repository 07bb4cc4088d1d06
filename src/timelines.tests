type Tick = Int where 0 <= it <= 12

fn span_of(start: Tick, extra: Tick) -> Span { Span { start, end: start + extra + 1 } }

test "a timeline lists each span that overlaps, once" (
  spans: List<(Tick, Tick)>,
  asked: (Tick, Tick),
) {
  all = List.filled_by(spans.size, index => Stretch {
    span: span_of(spans[index].0, spans[index].1),
    index,
  })

  span = span_of(asked.0, asked.1)
  expect Timeline(all).overlapping(span).sorted_by(it => it.index)
    == all.filter(it => it.span.overlaps(span))
}
