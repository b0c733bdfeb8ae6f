// Puts a # in place of each hidden character of a page.
import ./pages { form_feed }
import ./spans { Span }

// `start` is the page's place in its document. A hidden character leaves one # for all its bytes.
pub spec fn blacked_out(page: [u8], start: Int, hidden: [Span]) -> [u8] {
  // The page doesn't grow, and it has the same number of rows and characters.
  claim result.size <= page.size
  claim result.count(byte => byte == '\n') == page.count(byte => byte == '\n')
  claim result.count(byte => starts_char(byte)) == page.count(byte => starts_char(byte))
  claim page.has(form_feed) or not result.has(form_feed)
  claim if hidden.size == 0 { result == page }

  byte = page.last() else return []
  before = page[..page.size - 1]
  shown = blacked_out(before, start, hidden)
  if byte == '\n' or not spans.covers(hidden, start + pages.width(before)) { return shown + [byte] }
  if starts_char(byte) { shown + ['#'] } else { shown }
}

spec fn starts_char(byte: u8) -> Bool { byte < 0x80 or byte >= 0xc0 }

pub proof fn hiding_more_never_grows(page: [u8], start: Int, was: [Span], now: [Span]) {
  require was.is_prefix_of(now)
  claim blacked_out(page, start, now).size <= blacked_out(page, start, was).size

  if page.size > 0 {
    hiding_more_never_grows(page[..page.size - 1], start, was, now)
  }
}

// What's shown would be the same whichever characters had been hidden in those places.
pub proof fn hidden_text_leaves_no_trace(page: [u8], other: [u8], start: Int, hidden: [Span]) {
  require page.size == other.size
  require every at, byte in page {
    other[at] == byte
      or (spans.covers(hidden, start + pages.width(page[..at]))
        and byte != '\n'
        and other[at] != '\n'
        and starts_char(other[at]) == starts_char(byte))
  }

  claim blacked_out(page, start, hidden) == blacked_out(other, start, hidden)
  claim pages.width(page) == pages.width(other)

  if page.size > 0 {
    hidden_text_leaves_no_trace(page[..page.size - 1], other[..page.size - 1], start, hidden)
  }
}

// Returns none if a span begins or ends inside a character, so that what's left isn't text.
pub fn apply(bodies: [Text], hidden: [Span]) -> List<Text>? {
  claim if result is some(shown) {
    shown.size == bodies.size and every at, body in bodies {
      shown[at] == blacked_out(body, pages.start_of(bodies, at), hidden)
    }
  }

  if hidden.is_empty() { return copy bodies }
  starts = pages.starts(bodies)
  is_hidden = spans.coverage(hidden, starts[bodies.size])
  var shown = List<Text>()
  for at, body in bodies {
    invariant shown.size == at and every done in 0..at {
      shown[done] == blacked_out(bodies[done], pages.start_of(bodies, done), hidden)
    }

    shown.push(try black_out(body, starts[at], is_hidden, proof_only(hidden)).into_text())
  }

  shown
}

fn black_out(page: [u8], start: Int, is_hidden: [Bool], hidden: ProofOnly<List<Span>>) -> List<u8> {
  proved require every at, is_covered in is_hidden { is_covered == spans.covers(hidden, at) }
  claim result == blacked_out(page, start, hidden)

  var shown = List<u8>(), place = start
  for at, byte in page {
    // Each step is one of `blacked_out`'s, on the bytes so far.
    invariant place == start + pages.width(page[..at])
    invariant shown == blacked_out(page[..at], start, hidden)

    if byte == '\n' or not is_hidden[place] {
      shown.push(byte)
    } else if byte is not 0x80..=0xbf {
      shown.push('#')
    }

    if byte != '\n' { place += 1 }
  }

  shown
}
