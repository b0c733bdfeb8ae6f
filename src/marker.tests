// A slow, plain model of finding and hiding a passage. It follows README.md, shares no code
// with the program, and only knows ASCII, é and the sheets of a matter called OLD.

// `place` counts the characters before it, apart from line and page breaks.
data Letter { char: Char, place: Int, starts_word: Bool }

fn is_break(char: Char) -> Bool { char is '\r' | '\n' | '\u{c}' }

fn letters_of(text: Str, skips_margins: Bool) -> List<Letter> {
  var letters = List<Letter>(), place = 0
  lines = text.split_in(ascii_set("\r\n\u{c}")).list()
  for at, line in lines {
    is_legend =
      line == "CONFIDENTIAL" and lines.get(at + 1) is some(next) and next.trim().starts_with("OLD-")
    var starts_word = true
    for char in line.lower_ascii().chars {
      is_letter = char is 'a'..='z' | '0'..='9' | 'é'
      if is_letter and not (skips_margins and (is_legend or line.contains("OLD-"))) {
        letters.push(Letter { char, place, starts_word })
      }

      starts_word = not is_letter
      place += 1
    }
  }

  letters
}

// It matters where a short text's words are divided, unless it has seven digits or more.
fn is_word_for_word(letters: [Letter]) -> Bool {
  letters.size < 16 and letters.count(letter => letter.char is '0'..='9') < 7
}

// Texts with the same key are the same passage. It's empty if there's no letter or digit.
pub fn key_of(passage: Str) -> Text {
  letters = letters_of(passage, skips_margins: false)
  gap = if is_word_for_word(letters) { " " } else { "" }
  letters.map(letter => "{if letter.starts_word { gap } else { "" }}{letter.char}").join("")
}

fn starts_with(text: [Letter], wanted: [Letter]) -> Bool {
  if wanted.is_empty() or text.size < wanted.size { return false }
  for at, letter in wanted {
    if text[at].char != letter.char { return false }
    if text[at].starts_word != letter.starts_word and is_word_for_word(wanted) { return false }
  }

  ends_word = text.size == wanted.size or text[wanted.size].starts_word
  wanted.size >= 16 or (text[0].starts_word and ends_word)
}

// A sheet cuts a run with no space after each 80 characters.
fn cut_into_rows(text: Str) -> Text {
  var rows = "", run = 0
  for char in text.chars {
    run = if char == ' ' or is_break(char) { 0 } else { run + 1 }
    rows.push_char(char)
    if run > 0 and run % 80 == 0 { rows.push('\n') }
  }

  rows
}

// A document as it's written, and as its pages show it.
pub data Original { text: Text, printed: Text }

// Returns the places of each occurrence's letters.
pub fn Original.occurrences(self, passage: Str) -> List<List<Int>> {
  var found = List<List<Int>>()
  cut = cut_into_rows(passage)
  for wanted in [letters_of(passage, false), letters_of(passage, true), letters_of(cut, false)] {
    for text in [letters_of(@text, false), letters_of(@text, true), letters_of(@printed, false)] {
      for at in 0..text.size {
        if starts_with(text[at..], wanted) {
          found.push(text[at..at + wanted.size].map(letter => letter.place))
        }
      }
    }
  }

  found
}

fn Original.hidden(self, passages: [Text]) -> Set<Int> {
  var hidden = Set<Int>()
  for places in passages.flat_map(passage => @occurrences(passage)) {
    for place in places[0]..=places[places.size - 1] { hidden.add(place) }
  }

  hidden
}

pub fn Original.shows(self, quoted: Str, passages: [Text]) -> Bool {
  hidden = @hidden(passages)
  @occurrences(quoted).any(places => places.any(place => not hidden.has(place)))
}

// Returns the pages with these passages hidden.
pub fn Original.marked(self, passages: [Text]) -> Text {
  hidden = @hidden(passages)
  var shown = "", place = 0
  for char in @printed.chars {
    shown.push_char(if not is_break(char) and hidden.has(place) { '#' } else { char })
    if not is_break(char) { place += 1 }
  }

  shown
}
