// Stretches of a text. Those of a document leave its line and page breaks out of the count, so they
// mean the same in its text as on its pages.

// The bytes from `start` up to, but not including, `end`.
pub data Span { start: Size, end: Size }

pub spec fn covers(spans: [Span], at: Int) -> Bool {
  any span in spans { span.start <= at < span.end }
}

// Returns whether the spans cover each of a text's bytes.
pub fn coverage(spans: [Span], size: Size) -> List<Bool> {
  claim result.size == size and every at in 0..size { result[at] == covers(spans, at) }

  var covered = List.filled(size, false)
  for span in spans {
    for at in span.start..min(span.end, size) { covered[at] = true }
  }

  covered
}

// Puts spans in order, and joins those that overlap or touch.
pub fn merged(spans: [Span]) -> List<Span> {
  var joined = List<Span>()
  for span in spans.sorted_by(span => span.start) {
    if joined.size > 0 and span.start <= joined[joined.size - 1].end {
      edit last = joined[joined.size - 1]
      last.end = max(last.end, span.end)
    } else {
      joined.push(span)
    }
  }

  joined
}
