// Reads a copy of this program's sheets without their headings, legends and stamps, whatever their
// prefix.
import unicode
import ./ledger { Prefix }
import ./legends { Legend }
import ./pages { form_feed }

// A heading or a legend has up to seven words, and each may be wrapped onto its own row.
const max_wrapped_rows = 7

const padding = ascii_set(" \t\r\n>")

const legend_letters: List<Text> = Legend.all.map(legend => letters_of(legend.words))

data PageName { prefix: Prefix, number: Int }
data Heading { prefix: Prefix, first_page: Int, last_page: Int }

// An exact legend has just the punctuation that this program prints, and an altered one only has
// its letters.
type Punctuation = exact | altered

type Kind = heading(Heading) | page_name(PageName) | legend(Punctuation) | blank | other
data Line { text: Text, kind: Kind }

// What one reading of a copy takes a line for. A legend counts as one only if it's above a stamp.
type Role = own_text | heading_or_stamp | exact_legend | altered_legend

// One way to read a text. If it keeps some printed legends, `bare` is the same without them.
pub data Version { text: Text, bare: Text? = none }

pub fn has_heading(text: Str) -> Bool {
  text.split(form_feed).any(sheet => lines_of(sheet).any(line => line.kind is :heading(_)))
}

pub fn removed_from(text: Str) -> List<Version> { without_margins(text, _ => none) }

// Leaves spaces for the margins, so that the rest of the text keeps its place.
pub fn blanked_in(text: Str) -> List<Text> {
  without_margins(text, line => blank(line)).map(version => version.text)
}

fn blank(line: Str) -> Text {
  var spaces = ""
  for byte in line.bytes {
    spaces.push(if byte is '\r' | '\n' { byte } else { ' ' })
  }

  spaces
}

// Returns nothing unless the text has a heading. A document may itself have a line like a stamp or
// a legend, so there can be several answers. `erase` gives what's left of a line.
fn without_margins(text: Str, erase: fn(Str) -> Text?) -> List<Version> {
  if not text.contains("Document") { return [] }
  sheets = text.split(form_feed).map(sheet => lines_of(sheet))
  if not sheets.any(sheet => sheet.any(line => line.kind is :heading(_))) { return [] }

  lines = sheets.flat_map(sheet => sheet)
  is_double_spaced = has_double_spacing(text)
  var versions = List<Version>()
  for is_margin in guesses_at_margins(sheets, lines) {
    roles = roles_of(lines, is_margin, is_double_spaced)
    for version in take versions_by_legend(lines, roles, erase) { versions.push_unique(version) }
  }

  versions
}

// Reads a copy without its headings and stamps, and with all, some and none of its legends.
fn versions_by_legend(lines: [Line], roles: [Role], erase: fn(Str) -> Text?) -> List<Version> {
  bare = keeping([:own_text], lines, roles, erase)
  var versions = List<Version>()

  // This is for a document that had its legends typed into it.
  if roles.has(:exact_legend) {
    text = keeping([:own_text, :exact_legend, :altered_legend], lines, roles, erase)
    versions.push(Version { text, bare })
  }

  // This is for one with a typed line such as [CONFIDENTIAL], whatever legends were printed on it.
  if roles.has(:altered_legend) {
    text = keeping([:own_text, :altered_legend], lines, roles, erase)
    versions.push(Version { text, bare })
  }

  // This is for one whose legends were all printed, even if their punctuation has changed since.
  versions.push(Version { text: bare })
  versions
}

// Returns the text with each line erased unless it has one of the `kept` roles.
fn keeping(kept: [Role], lines: [Line], roles: [Role], erase: fn(Str) -> Text?) -> Text {
  var left = List<Text>()
  for at, line in lines {
    if kept.has(roles[at]) {
      left.push(line.text)
    } else if erase(line.text) is some(erased) {
      left.push(erased)
    }
  }

  left.join("\n")
}

// ## Headings and stamps

// Each guess says which of the lines are headings and stamps. Most copies give the same for all.
fn guesses_at_margins(sheets: [List<Line>], lines: [Line]) -> List<List<Bool>> {
  prefixes = Set.of(lines.filter_map(line => line.heading()?.prefix))

  // This is for a copy that still has its form feeds, even if its pages show other sheets.
  var guesses: List<List<Bool>> = [sheets.flat_map(sheet => outermost_margins(sheet))]

  // This is for a copy of a copy, or one that has lost its form feeds.
  guesses.push_unique(all_margins(lines, (name, _) => prefixes.has(name.prefix)))

  // This is for such a copy that also cites pages, since no heading above covers a cited page.
  guesses.push_unique(all_margins(lines, (name, above) => {
    prefixes.has(name.prefix) and above.find_last_where(heading => heading.covers(name)) is not none
  }))

  guesses
}

// Finds what one printing added to a sheet, whatever its body says.
fn outermost_margins(lines: [Line]) -> List<Bool> {
  top = lines.find_where(line => line.kind is :heading(_))
    else return List.filled(lines.size, false)
  foot = lines[top..].find_last_where(line => {
    line.kind is :page_name(name) and lines[top].heading()?.prefix == name.prefix
  })

  List.filled_by(lines.size, at => at == top or foot == at - top)
}

// Finds every heading, and each page name that `is_stamp` accepts, given the headings above it.
fn all_margins(lines: [Line], is_stamp: fn(PageName, [Heading]) -> Bool) -> List<Bool> {
  var is_margin = List<Bool>(), above = List<Heading>()
  for line in lines {
    if line.heading() is some(heading) { above.push(heading) }
    is_margin.push(
      line.kind is :heading(_) or (line.kind is :page_name(name) and is_stamp(name, above))
    )
  }

  is_margin
}

// ## Legends

// Its line feeds come in pairs, and there are two pairs below a heading.
fn has_double_spacing(text: Str) -> Bool {
  plain = text.replace("\r", "")
  plain.contains("\n\n\n\n") and plain.count("\n") == 2 * plain.count("\n\n")
}

// Finds the legend above each stamp. In a copy of a copy, an outer sheet's foot and the next one's
// heading may come between the two. So the lines that aren't margins wait on a stack, and each
// stamp takes its own foot off the top.
fn roles_of(lines: [Line], is_margin: [Bool], is_double_spaced: Bool) -> List<Role> {
  var roles =
    is_margin.map(is_found => if is_found { Role.heading_or_stamp } else { Role.own_text })
  var waiting = List<Size>()
  var depth = 0  // how many sheets have had their heading, and not yet their stamp
  for at, line in lines {
    if not is_margin[at] {
      if not is_blank_beside_heading(lines, at) { waiting.push(at) }
    } else if line.kind is :heading(_) {
      // Unless this sheet is inside another, no later stamp's legend can be above it.
      if depth == 0 { waiting.clear() }
      depth += 1
    } else {
      // A stamp that was wrapped leaves its spaces behind, as a blank line.
      has_gap = is_double_spaced or line.text.size < pages.columns
      if take_foot(lines, has_gap, edit waiting) is some(legend) {
        roles[legend] = if lines[legend].kind is :legend(:exact) {
          :exact_legend
        } else {
          :altered_legend
        }
      }

      if depth > 0 { depth -= 1 }
    }
  }

  roles
}

fn is_blank_beside_heading(lines: [Line], at: Size) -> Bool {
  beside = lines[max(at - 1, 0)..min(at + 2, lines.size)]
  lines[at].kind is :blank and beside.any(other => other.kind is :heading(_))
}

// `waiting` has the places of the lines above a stamp. Takes any gap, the legend and the blank line
// above that off its end, and returns the legend's place.
fn take_foot(lines: [Line], has_gap: Bool, edit waiting: List<Size>) -> Size? {
  if has_gap {
    while waiting.last() is some(at) and lines[at].kind is :blank { _ = waiting.pop() }
  }

  has_legend = waiting.last() is some(at) and lines[at].kind is :legend(_)
  legend = if has_legend { waiting.pop() } else { none }
  if waiting.last() is some(at) and lines[at].kind is :blank { _ = waiting.pop() }
  legend
}

// ## Lines

fn Line.heading(self) -> Heading? {
  if @kind is :heading(heading) { heading } else { none }
}

fn Heading.covers(self, name: PageName) -> Bool {
  @first_page <= name.number <= @last_page and name.prefix == @prefix
}

fn lines_of(sheet: Str) -> List<Line> {
  rows = sheet.split('\n').list()
  var lines = List<Line>(), at = 0
  while at < rows.size {
    (kind, row_count) = first_line(rows[at..])
    lines.push(Line { text: rows[at..at + row_count].join("\n"), kind })
    at += row_count
  }

  lines
}

// Returns what the rows start with, and how many of them that takes.
fn first_line(rows: [Str]) -> (Kind, Size) {
  first = rows[0].trim_chars(padding)
  if parse_page_name(first) is some(name) { return (:page_name(name), 1) }
  if first.is_empty() { return (:blank, 1) }
  if not first.starts_with("Document") and not may_start_legend(first) { return (:other, 1) }

  var words = List<Str>()
  for at, row in rows.first_items(max_wrapped_rows) {
    if row.is_blank() { break }
    words.extend(row.trim_chars(padding).words().list())
    if parse_heading(words) is some(heading) { return (:heading(heading), at + 1) }
    written = words.join(" ")
    if legend_letters.has(letters_of(written)) {
      is_exact = Legend.all.any(legend => legend.words == written)
      return (:legend(if is_exact { :exact } else { :altered }), at + 1)
    }
  }

  (:other, 1)
}

fn may_start_legend(row: Str) -> Bool {
  (_, rest) = unicode.split_prefix_where(row, char => not is_letter_or_digit(char))
  (opening, _) = unicode.split_prefix_where(rest, is_letter_or_digit)
  not opening.is_empty() and legend_letters.any(letters => letters.starts_with(opening))
}

fn letters_of(text: Str) -> Text {
  unicode.split_where(text, char => not is_letter_or_digit(char)).join("")
}

// Unicode calls some apostrophes modifier letters.
fn is_letter_or_digit(char: Char) -> Bool {
  unicode.is_digit(char)
    or (unicode.is_letter(char) and unicode.category(char) is not :modifier_letter)
}

fn parse_heading(words: [Str]) -> Heading? {
  match words {
    ["Document", first, "to", last] => parse_range(first, last)
    ["Document", first, "to", last, "attached", "to", parent] => {
      heading = try parse_range(first, try last.strip_suffix(","))
      if parse_page_name(parent)?.prefix == heading.prefix { heading } else { none }
    }
    else => none
  }
}

fn parse_range(first_name: Str, last_name: Str) -> Heading? {
  first = try parse_page_name(first_name)
  last = try parse_page_name(last_name)
  if first.prefix != last.prefix { return none }
  Heading { prefix: first.prefix, first_page: first.number, last_page: last.number }
}

fn parse_page_name(text: Str) -> PageName? {
  (prefix, some(digits)) = text.cut_last('-') else return none
  if digits.size != 8 { return none }
  PageName { number: try digits.parse_digits(10), prefix: try Prefix.of("{prefix}") }
}
