// Stretches of a text. Those of a document leave its line and page breaks out of the count, so they
// mean the same in its text as on its pages.

// The bytes from `start` up to, but not including, `end`.
pub data Span { start: Size, end: Size }

pub spec fn covers(spans: [Span], at: Int) -> Bool {
  any span in spans { span.start <= at < span.end }
}

// Returns whether the spans cover each of a text's bytes.
pub fn coverage(spans: [Span], size: Size) -> List<Bool> {
  claim result.size == size and every at in 0..size { result[at] == covers(spans, at) }

  var covered = List.filled(size, false)
  for span in spans {
    for at in span.start..min(span.end, size) { covered[at] = true }
  }

  covered
}

// Puts spans in order, and joins those that overlap or touch.
pub fn merged(spans: [Span]) -> List<Span> {
  var joined = List<Span>()
  for span in spans.sorted_by(span => span.start) { join(edit joined, span) }
  joined
}

// Returns the parts of the spans that `taken` doesn't cover.
pub fn without(spans: [Span], taken: [Span]) -> List<Span> {
  wanted = merged(spans)
  last = wanted.last() else return []
  is_taken = coverage(taken, last.end)
  var left = List<Span>()
  for span in wanted {
    for at in span.start..span.end {
      if not is_taken[at] { join(edit left, Span { start: at, end: at + 1 }) }
    }
  }

  left
}

fn join(edit spans: List<Span>, next: Span) {
  if spans.size > 0 and next.start <= spans[spans.size - 1].end {
    edit last = spans[spans.size - 1]
    last.end = max(last.end, next.end)
  } else {
    spans.push(next)
  }
}
