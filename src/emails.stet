// Finds where an email's headers end and its body begins.
import ./margins

// An email's headers are one of its first two paragraphs, since a banner may come above them.
const opening_paragraphs = 2

// Returns what follows the headers, which are the first paragraph to have a From line.
pub fn body_of(text: Str) -> Text? {
  lines = text.lines()
  var rest = lines[..]
  for _ in 0..opening_paragraphs {
    rest = rest[(try rest.find_where(line => not line.is_blank()))..]
    paragraph = rest[..try rest.find_where(line => line.is_blank())]
    rest = rest[paragraph.size..]
    if paragraph.any(is_from_line) { return rest.join("\n") }

    // A sheet's heading isn't a banner. A copy's body is found once its margins are removed.
    if margins.has_heading(paragraph.join("\n")) { break }
  }

  none
}

fn is_from_line(line: Str) -> Bool {
  line.lower_ascii().cut_text("from:") is (indent, some(_)) and indent.is_blank()
}

// Returns the text with each lone CR as a line end, if it has any. Read the text both ways, since
// the CR may only be a stray, as in CR CR LF, and would then end the headers early.
pub fn with_returns_as_line_ends(text: Str) -> Text? {
  if text.count("\r") == text.count("\r\n") { return none }

  // A sheet may end a row just after a CR and an indent, which doesn't make a blank line.
  rows = text.split('\n').map(row => row.trim_end_chars(" ").trim_suffix("\r"))
  rows.join("\n").replace("\r", "\n")
}
