// Reads a copy of this program's sheets without their headings and stamps, whatever their prefix.
import ./ledger { Prefix }
import ./pages { form_feed }

// A heading has up to seven words, and with a long prefix each may be wrapped onto its own row.
const max_heading_rows = 7

const padding = ascii_set(" \t\r>")

data PageName { prefix: Prefix, number: Int }
data Heading { prefix: Prefix, first_page: Int, last_page: Int }

type Kind = heading(Heading) | page_name(PageName) | other
data Line { text: Text, kind: Kind }

pub fn removed_from(text: Str) -> List<Text> { without_margins(text, _ => none) }

// Leaves spaces for the headings and stamps, so that the rest of the text keeps its place.
pub fn blanked_in(text: Str) -> List<Text> { without_margins(text, line => blank(line)) }

fn blank(line: Str) -> Text {
  var spaces = ""
  for byte in line.bytes {
    spaces.push(if byte is '\r' | '\n' { byte } else { ' ' })
  }

  spaces
}

// Returns nothing unless the text has a heading. A document may itself have a line like a stamp, as
// in a list of pages to read, so there can be several answers. `erase` gives what's left of a line.
fn without_margins(text: Str, erase: fn(Str) -> Text?) -> List<Text> {
  if not text.contains("Document") { return [] }
  sheets = text.split(form_feed).map(sheet => lines_of(sheet))
  headings = sheets.flat_map(lines => lines.filter_map(line => line.heading()))
  if headings.is_empty() { return [] }

  prefixes = Set.of(headings.map(heading => heading.prefix))
  var readings: List<Text> = [sheets.flat_map(lines => without_outermost(lines, erase)).join("\n")]
  readings.push_unique(without_all(sheets, erase, (name, _) => prefixes.has(name.prefix)))

  // A page that's only cited has no heading, while a stamp's is close above it.
  readings.push_unique(without_all(sheets, erase, (name, above) => {
    prefixes.has(name.prefix) and above.find_last_where(heading => heading.covers(name)) is not none
  }))

  readings
}

// Undoes one printing of a sheet, whatever its body says.
fn without_outermost(lines: [Line], erase: fn(Str) -> Text?) -> List<Text> {
  top = lines.find_where(line => line.kind is :heading(_)) else return lines.map(line => line.text)
  foot = lines[top..].find_last_where(line => {
    line.kind is :page_name(name) and lines[top].heading()?.prefix == name.prefix
  })

  var kept = List<Text>()
  for at, line in lines {
    if at != top and foot != at - top {
      kept.push(line.text)
    } else if erase(line.text) is some(left) {
      kept.push(left)
    }
  }

  kept
}

// This also reads a copy of a copy, and one that has lost its form feeds. `is_stamp` is given the
// headings above the line.
fn without_all(
  sheets: [List<Line>],
  erase: fn(Str) -> Text?,
  is_stamp: fn(PageName, [Heading]) -> Bool,
) -> Text {
  var kept = List<Text>(), above = List<Heading>()
  for lines in sheets {
    for line in lines {
      match line.kind {
        :heading(heading) => above.push(heading)
        :page_name(name) if is_stamp(name, above) => {}
        else => {
          kept.push(line.text)
          continue
        }
      }

      if erase(line.text) is some(left) { kept.push(left) }
    }
  }

  kept.join("\n")
}

fn Line.heading(self) -> Heading? {
  if @kind is :heading(heading) { heading } else { none }
}

fn Heading.covers(self, name: PageName) -> Bool {
  @first_page <= name.number <= @last_page and name.prefix == @prefix
}

fn lines_of(sheet: Str) -> List<Line> {
  rows = sheet.split('\n').list()
  var lines = List<Line>(), at = 0
  while at < rows.size {
    (kind, row_count) = first_line(rows[at..])
    lines.push(Line { text: rows[at..at + row_count].join("\n"), kind })
    at += row_count
  }

  lines
}

// Returns what the rows start with, and how many of them that takes.
fn first_line(rows: [Str]) -> (Kind, Size) {
  first = rows[0].trim_chars(padding)
  if parse_page_name(first) is some(name) { return (:page_name(name), 1) }
  if not first.starts_with("Document") { return (:other, 1) }
  var words = List<Str>()
  for at, row in rows.first_items(max_heading_rows) {
    if row.is_blank() { break }
    words.extend(row.trim_chars(padding).words().list())
    if parse_heading(words) is some(heading) { return (:heading(heading), at + 1) }
  }

  (:other, 1)
}

fn parse_heading(words: [Str]) -> Heading? {
  match words {
    ["Document", first, "to", last] => parse_range(first, last)
    ["Document", first, "to", last, "attached", "to", parent] => {
      heading = try parse_range(first, try last.strip_suffix(","))
      if parse_page_name(parent)?.prefix == heading.prefix { heading } else { none }
    }
    else => none
  }
}

fn parse_range(first_name: Str, last_name: Str) -> Heading? {
  first = try parse_page_name(first_name)
  last = try parse_page_name(last_name)
  if first.prefix != last.prefix { return none }
  Heading { prefix: first.prefix, first_page: first.number, last_page: last.number }
}

fn parse_page_name(text: Str) -> PageName? {
  (prefix, some(digits)) = text.cut_last('-') else return none
  if digits.size != 8 { return none }
  PageName { number: try digits.parse_digits(10), prefix: try Prefix.of("{prefix}") }
}
