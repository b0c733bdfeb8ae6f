// Reads a copy of this program's sheets without their headings, legends and stamps, whatever their
// prefix.
import unicode
import ./ledger { Prefix }
import ./legends { Legend }
import ./pages { form_feed }

// A heading or a legend has up to seven words, and each may be wrapped onto its own row.
const max_wrapped_rows = 7

const padding = ascii_set(" \t\r\n>")

const legend_letters: List<Text> = Legend.all.map(legend => letters_of(legend.words))

data PageName { prefix: Prefix, number: Int }
data Heading { prefix: Prefix, first_page: Int, last_page: Int }

// An exact legend has just the punctuation that this program prints.
type Kind = heading(Heading) | page_name(PageName) | legend(is_exact: Bool) | blank | other
data Line { text: Text, kind: Kind }

// One way to read a text. If it keeps some printed legends, `bare` is the same without them.
pub data Version { text: Text, bare: Text? = none }

pub fn has_heading(text: Str) -> Bool {
  text.split(form_feed).any(sheet => lines_of(sheet).any(line => line.kind is :heading(_)))
}

pub fn removed_from(text: Str) -> List<Version> { without_margins(text, _ => none) }

// Leaves spaces for the margins, so that the rest of the text keeps its place.
pub fn blanked_in(text: Str) -> List<Text> {
  without_margins(text, line => blank(line)).map(version => version.text)
}

fn blank(line: Str) -> Text {
  var spaces = ""
  for byte in line.bytes {
    spaces.push(if byte is '\r' | '\n' { byte } else { ' ' })
  }

  spaces
}

// Returns nothing unless the text has a heading. A document may itself have a line like a stamp or
// a legend, as in a list of pages to read, so there can be several answers. `erase` gives what's
// left of a line.
fn without_margins(text: Str, erase: fn(Str) -> Text?) -> List<Version> {
  if not text.contains("Document") { return [] }
  sheets = text.split(form_feed).map(sheet => lines_of(sheet))
  headings = sheets.flat_map(sheet => sheet.filter_map(line => line.heading()))
  if headings.is_empty() { return [] }

  // Each choice says which of the lines are headings and stamps.
  prefixes = Set.of(headings.map(heading => heading.prefix))
  var choices: List<List<Bool>> = [sheets.flat_map(sheet => outermost_margins(sheet))]
  lines = sheets.flat_map(sheet => sheet)
  choices.push_unique(all_margins(lines, (name, _) => prefixes.has(name.prefix)))

  // A page that's only cited has no heading, while a stamp's is close above it.
  choices.push_unique(all_margins(lines, (name, above) => {
    prefixes.has(name.prefix) and above.find_last_where(heading => heading.covers(name)) is not none
  }))

  is_spread = is_double_spaced(text)
  var versions = List<Version>()
  for is_margin in choices {
    with_all = with_legends(lines, is_margin, is_spread)
    bare = erased(lines, with_all, erase)

    // A line such as [CONFIDENTIAL] may be the document's own, in a copy that has printed ones too.
    with_exact =
      List.filled_by(lines.size, at => with_all[at] and lines[at].kind is not :legend(false))
    for is_erased in [is_margin, with_exact] {
      if is_erased == with_all { continue }
      versions.push_unique(Version { text: erased(lines, is_erased, erase), bare })
    }

    versions.push_unique(Version { text: bare })
  }

  versions
}

// Its line feeds come in pairs, and there are two pairs below a heading.
fn is_double_spaced(text: Str) -> Bool {
  plain = text.replace("\r", "")
  plain.contains("\n\n\n\n") and plain.count("\n") == 2 * plain.count("\n\n")
}

fn erased(lines: [Line], is_margin: [Bool], erase: fn(Str) -> Text?) -> Text {
  var kept = List<Text>()
  for at, line in lines {
    if not is_margin[at] {
      kept.push(line.text)
    } else if erase(line.text) is some(left) {
      kept.push(left)
    }
  }

  kept.join("\n")
}

// Finds what one printing added to a sheet, whatever its body says.
fn outermost_margins(lines: [Line]) -> List<Bool> {
  top = lines.find_where(line => line.kind is :heading(_))
    else return List.filled(lines.size, false)
  foot = lines[top..].find_last_where(line => {
    line.kind is :page_name(name) and lines[top].heading()?.prefix == name.prefix
  })

  List.filled_by(lines.size, at => at == top or foot == at - top)
}

// This also reads a copy of a copy, and one that has lost its form feeds. `is_stamp` is given the
// headings above the line.
fn all_margins(lines: [Line], is_stamp: fn(PageName, [Heading]) -> Bool) -> List<Bool> {
  var is_margin = List<Bool>(), above = List<Heading>()
  for line in lines {
    if line.heading() is some(heading) { above.push(heading) }
    is_margin.push(
      line.kind is :heading(_) or (line.kind is :page_name(name) and is_stamp(name, above))
    )
  }

  is_margin
}

// Adds the legend above each of the stamps. In a copy of a copy, one sheet's foot and the next
// one's heading may come between the two, each with its blank line.
fn with_legends(lines: [Line], is_margin: [Bool], is_spread: Bool) -> List<Bool> {
  var extended = copy is_margin, body = List<Size>(), open_sheets = 0
  for at, line in lines {
    if not is_margin[at] {
      beside = lines[max(at - 1, 0)..min(at + 2, lines.size)]
      if line.kind is not :blank or beside.all(other => other.kind is not :heading(_)) {
        body.push(at)
      }
    } else if line.kind is :heading(_) {
      if open_sheets == 0 { body.clear() }
      open_sheets += 1
    } else {
      // A stamp that was wrapped leaves its spaces behind, as a blank line.
      has_gap = is_spread or line.text.size < pages.columns
      if take_foot(lines, has_gap, edit body) is some(legend) { extended[legend] = true }
      if open_sheets > 0 { open_sheets -= 1 }
    }
  }

  extended
}

// `body` lists the lines above a stamp. Takes any gap, its legend and its blank line off the end,
// and returns the legend.
fn take_foot(lines: [Line], has_gap: Bool, edit body: List<Size>) -> Size? {
  if has_gap {
    while body.last() is some(at) and lines[at].kind is :blank { _ = body.pop() }
  }

  legend = if body.last() is some(at) and lines[at].kind is :legend(_) { body.pop() } else { none }
  if body.last() is some(at) and lines[at].kind is :blank { _ = body.pop() }
  legend
}

fn Line.heading(self) -> Heading? {
  if @kind is :heading(heading) { heading } else { none }
}

fn Heading.covers(self, name: PageName) -> Bool {
  @first_page <= name.number <= @last_page and name.prefix == @prefix
}

fn lines_of(sheet: Str) -> List<Line> {
  rows = sheet.split('\n').list()
  var lines = List<Line>(), at = 0
  while at < rows.size {
    (kind, row_count) = first_line(rows[at..])
    lines.push(Line { text: rows[at..at + row_count].join("\n"), kind })
    at += row_count
  }

  lines
}

// Returns what the rows start with, and how many of them that takes.
fn first_line(rows: [Str]) -> (Kind, Size) {
  first = rows[0].trim_chars(padding)
  if parse_page_name(first) is some(name) { return (:page_name(name), 1) }
  if first.is_empty() { return (:blank, 1) }
  if not first.starts_with("Document") and not may_start_legend(first) { return (:other, 1) }

  var words = List<Str>()
  for at, row in rows.first_items(max_wrapped_rows) {
    if row.is_blank() { break }
    words.extend(row.trim_chars(padding).words().list())
    if parse_heading(words) is some(heading) { return (:heading(heading), at + 1) }
    written = words.join(" ")
    if legend_letters.has(letters_of(written)) {
      return (:legend(Legend.all.any(legend => legend.words == written)), at + 1)
    }
  }

  (:other, 1)
}

fn may_start_legend(row: Str) -> Bool {
  (_, rest) = unicode.split_prefix_where(row, char => not is_letter_or_digit(char))
  (opening, _) = unicode.split_prefix_where(rest, is_letter_or_digit)
  not opening.is_empty() and legend_letters.any(letters => letters.starts_with(opening))
}

fn letters_of(text: Str) -> Text {
  unicode.split_where(text, char => not is_letter_or_digit(char)).join("")
}

// Unicode calls some apostrophes modifier letters.
fn is_letter_or_digit(char: Char) -> Bool {
  unicode.is_digit(char)
    or (unicode.is_letter(char) and unicode.category(char) is not :modifier_letter)
}

fn parse_heading(words: [Str]) -> Heading? {
  match words {
    ["Document", first, "to", last] => parse_range(first, last)
    ["Document", first, "to", last, "attached", "to", parent] => {
      heading = try parse_range(first, try last.strip_suffix(","))
      if parse_page_name(parent)?.prefix == heading.prefix { heading } else { none }
    }
    else => none
  }
}

fn parse_range(first_name: Str, last_name: Str) -> Heading? {
  first = try parse_page_name(first_name)
  last = try parse_page_name(last_name)
  if first.prefix != last.prefix { return none }
  Heading { prefix: first.prefix, first_page: first.number, last_page: last.number }
}

fn parse_page_name(text: Str) -> PageName? {
  (prefix, some(digits)) = text.cut_last('-') else return none
  if digits.size != 8 { return none }
  PageName { number: try digits.parse_digits(10), prefix: try Prefix.of("{prefix}") }
}
