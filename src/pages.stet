// Splits a document's text into pages. A volume is laid out again for each retraction, so a change
// to these rules would move text between pages that already have their numbers.

const lines_per_page = 56
pub const columns = 80
pub const form_feed = '\u{c}'

// Returns the text of each page, with a line feed after every line. A form feed ends a page early.
pub fn split(text: Str) -> List<Text> {
  // Even an empty document gets a page, and so a number.
  claim result.size >= 1

  // In a volume, a form feed only ever ends a sheet.
  claim every page in result { not page.bytes.has(form_feed) }

  var pages = List<Text>()
  sections = text.split(form_feed).list()
  for at, section in sections {
    // A form feed at the very end starts no new page.
    if at == sections.size - 1 and section is "" | "\n" | "\r\n" { break }

    // `lines` would drop a U+FEFF at the start.
    lines = section.trim_suffix("\n").split('\n').list()
    rows = lines.flat_map(line => wrap(line.trim_suffix("\r")))
    prove every row in rows { not row.bytes.has(form_feed) }
    for page in rows.chunks(lines_per_page) { pages.push(page.join("\n") + "\n") }
  }

  if pages.is_empty() { pages.push("") }
  pages
}

// A place in a document is the number of bytes before it, apart from line and page breaks.
pub spec fn width(text: [u8]) -> Int { text.count(byte => byte != '\n') }

pub spec fn start_of(pages: [Text], at: Int) -> Int { pages[..at].sum(page => width(page)) }

// Returns the place where each page starts, and then where the last one ends.
pub fn starts(pages: [Text]) -> List<Int> {
  claim result.size == pages.size + 1 and every at, start in result { start == start_of(pages, at) }

  var places: List<Int> = [0]
  for at, page in pages {
    places.push(places[at] + page.bytes.count(byte => byte != '\n'))
  }

  places
}

// Returns the text with a line feed for each line or page break. Its other bytes are its pages'.
pub fn with_plain_breaks(text: Str) -> Text {
  text.replace("\u{c}", "\n").trim_suffix("\r").replace("\r\n", "\n")
}

// Returns false only if every row of the text's pages ends at a space or at the end of a line.
pub fn may_cut_a_word(text: Str) -> Bool {
  var run = 0
  for byte in text.bytes {
    run = if byte is ' ' | '\n' { 0 } else { run + 1 }
    if run > columns { return true }
  }

  false
}

// Breaks a long line after a space where it can, and keeps every character.
fn wrap(line: Str) -> List<Str> {
  claim line.bytes.has(form_feed) or every row in result { not row.bytes.has(form_feed) }

  var rows = List<Str>(), rest = line
  loop {
    end = row_end(rest)
    rows.push(rest[..end])
    rest = rest[end..]
    if rest.is_empty() { return rows }
  }
}

// Returns how many of the line's bytes go on its first row.
fn row_end(line: Str) -> Int {
  if line.size <= columns { return line.size }
  var end = 0, width = 0
  for char in line.chars {
    if width == columns {
      return line[..end].find_last(' ').map(space => space + 1) else end
    }

    end += char.utf8_size()
    width += 1
  }

  end
}
