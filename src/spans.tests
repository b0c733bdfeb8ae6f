type Place = Size where it <= 12

fn spans_of(drawn: [(Place, Place)]) -> List<Span> {
  drawn.map(((a, b)) => Span { start: min(a, b), end: max(a, b) + 1 })
}

fn places_in(spans: [Span]) -> List<Int> {
  spans.flat_map(span => List.filled_by(span.end - span.start, at => span.start + at))
}

test "taking spans away leaves each other place once, in order" (
  wanted: List<(Place, Place)>,
  taken: List<(Place, Place)>,
) {
  left = Set.of(places_in(spans_of(wanted))).difference(Set.of(places_in(spans_of(taken))))
  found = without(spans_of(wanted), spans_of(taken))
  expect places_in(found) == left.keys().sorted() and found.all(span => span.start < span.end)
}
