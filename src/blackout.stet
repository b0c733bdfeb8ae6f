// Puts a # in place of each hidden character of a page.
import ./pages { form_feed }
import ./spans { Span }

// `start` is the page's place in its document. A hidden character leaves one # for all its bytes.
pub spec fn blacked_out(page: [u8], start: Int, hidden: [Span]) -> [u8] {
  // The page doesn't grow, and it has the same number of rows and characters.
  claim result.size <= page.size
  claim result.count(byte => byte == '\n') == page.count(byte => byte == '\n')
  claim result.count(byte => starts_char(byte)) == page.count(byte => starts_char(byte))
  claim page.has(form_feed) or not result.has(form_feed)
  claim if hidden.size == 0 { result == page }

  byte = page.last() else return []
  before = page[..page.size - 1]
  shown = blacked_out(before, start, hidden)
  if byte == '\n' or not spans.covers(hidden, start + pages.width(before)) { return shown + [byte] }
  if starts_char(byte) { shown + ['#'] } else { shown }
}

spec fn starts_char(byte: u8) -> Bool { byte < 0x80 or byte >= 0xc0 }

// Returns none if a span begins or ends inside a character, so that what's left isn't text.
pub fn apply(bodies: [Text], hidden: [Span]) -> List<Text>? {
  claim if result is some(shown) {
    shown.size == bodies.size and every at, body in bodies {
      shown[at] == blacked_out(body, pages.start_of(bodies, at), hidden)
    }
  }

  if hidden.is_empty() { return copy bodies }
  starts = pages.starts(bodies)
  is_hidden = spans.coverage(hidden, starts[bodies.size])
  var shown = List<Text>()
  for at, body in bodies {
    shown.push(try black_out(body, starts[at], is_hidden).into_text())
  }

  shown
}

fn black_out(page: [u8], start: Int, is_hidden: [Bool]) -> List<u8> {
  var shown = List<u8>(), place = start
  for byte in page {
    if byte == '\n' or not is_hidden[place] {
      shown.push(byte)
    } else if byte is not 0x80..=0xbf {
      shown.push('#')
    }

    if byte != '\n' { place += 1 }
  }

  shown
}
