// Reduces a text to the letters and digits that searches compare, and traces them back to it.
import unicode
import ./pages
import ./spans { Span }

// All but `literal` normalize the text, which spells out a sign such as ™ unless that's taken out.
type Form = normal | sign_as_space | sign_as_nothing | literal

// `lines` is the text that was read, with a line feed for each break.
pub type Reading { pub readonly words: Text, lines: Text, form: Form }

// Returns the readings of a text that's sought. The first is the normal one, which a saved passage
// is known by. Writers often leave a sign out, so the text is read without those too.
pub fn of(text: Str) -> List<Reading> {
  var readings = in_form(text, :normal)
  if text.is_ascii() or not text.chars.any(is_sign) { return readings }
  for reading in in_form(text, :sign_as_space) + in_form(text, :sign_as_nothing) {
    if readings.all(other => other.words != reading.words) { readings.push(reading) }
  }

  readings
}

// Reads a text as it's written, and then as its sheets show it if that's different. A row that ends
// inside a word makes two words of it.
fn in_form(text: Str, form: Form) -> List<Reading> {
  var readings: List<Reading> = [Reading(pages.with_plain_breaks(text), form)]
  if pages.may_cut_a_word(text) {
    shown = Reading(pages.split(text).join(""), form)
    if shown.words != readings[0].words { readings.push(shown) }
  }

  readings
}

// Returns every reading of a text that's to be searched.
pub fn to_search(text: Str) -> List<Reading> {
  var readings = of(text)

  // Normalizing would make a footnote mark part of the word beside it.
  if not is_normal(text) {
    readings.push(Reading(pages.with_plain_breaks(text), :literal))
  }

  readings
}

fn Reading.new(take lines: Text, form: Form) -> Reading {
  Reading { words: form.words_of(lines), lines, form }
}

pub fn run_together(words: Str) -> Text { words.replace(" ", "") }

fn Form.words_of(self, text: Str) -> Text {
  match self {
    :normal => normal_words_of(text)
    :sign_as_space => normal_words_of(replace_signs(text, ' '))
    // A word joiner is ignored, but keeps its neighbors from combining, which tracing relies on.
    :sign_as_nothing => normal_words_of(replace_signs(text, '\u{2060}'))
    :literal => literal_words_of(text)
  }
}

// A sign is a symbol that normalizing spells out. A Chinese radical isn't one, since text
// extractors put those in place of letters.
fn is_sign(char: Char) -> Bool {
  unicode.category(char) is :other_symbol | :currency_symbol
    and unicode.script(char) is not :han
    and not normal_words_of("{char}").is_blank()
}

fn replace_signs(text: Str, substitute: Char) -> Text {
  var replaced = ""
  for char in text.chars {
    replaced.push_char(if is_sign(char) { substitute } else { char })
  }

  replaced
}

// Compatible characters, such as a ligature and its letters, give the same words.
fn normal_words_of(text: Str) -> Text {
  if text.is_ascii() { literal_words_of(text) } else { literal_words_of(unicode.nfkc(text)) }
}

// Returns the words in lower case, with a space on both sides of each. A letter that has no case is
// a word by itself, since many such scripts have no spaces.
fn literal_words_of(text: Str) -> Text {
  folded = if text.is_ascii() { text.lower_ascii() } else { unicode.fold_full(text) }
  var words = " "
  for char in folded.chars {
    if char is 'a'..='z' | '0'..='9' or unicode.category(char) is :lowercase_letter {
      words.push_char(char)
    } else if not unicode.is_default_ignorable(char) {
      end_word(edit words)
      if unicode.is_letter(char) or unicode.is_digit(char) { words.add("{char} ") }
    }
  }

  end_word(edit words)
  words
}

fn end_word(edit words: Text) {
  if not words.ends_with(" ") { words.push(' ') }
}

// Where a letter is in the text, and how many of those that were traced show before and with it.
data Letter { place: Span, shown_before: Int, shown_through: Int }

// `haystack` is this reading's words, with or without their spaces, and each match in it runs from
// a letter or digit to another. Returns where each is in the text, or none if all of its letters
// and digits are hidden.
pub fn Reading.locate(self, haystack: Str, matches: [Span], hidden: [Span]) -> List<Span?> {
  if matches.is_empty() { return [] }
  var edges = matches.map(span => span.start) + matches.map(span => Size(span.end - 1))
  edges.sort()
  edges.dedup()

  is_hidden = spans.coverage(hidden, @lines.size)
  var letters = List<Letter>(), shown = 0
  @trace(haystack, spans.merged(matches), (at, place) => {
    shown_before = shown
    if not is_hidden[place.start] { shown += 1 }
    if edges.get(letters.size) == at {
      letters.push(Letter { place, shown_before, shown_through: shown })
    }
  })

  matches.map(span => {
    first = letters[edges.partition_point(at => at < span.start)]
    last = letters[edges.partition_point(at => at < span.end - 1)]
    if last.shown_through == first.shown_before { return none }
    Span { start: first.place.start, end: last.place.end }
  })
}

// Calls `visit` with each byte of the letters in `haystack`, and its place in the text. That's
// slow, so it passes over the lines that have nothing `wanted`.
fn Reading.trace(self, haystack: Str, wanted: [Span], visit: fn(Size, Span)) {
  var ahead = wanted, at = 0, place = 0
  for line in @lines.split('\n') {
    ahead = ahead[ahead.partition_point(span => span.end <= at)..]
    next = ahead.first() else return
    end = skip_letters(haystack, at, @letter_bytes(line))
    if end <= next.start {
      at = end
      place += line.size
      continue
    }

    @each_unit(line, unit => {
      for _ in 0..@letter_bytes(unit) {
        at = skip_letters(haystack, at, 1)
        visit(at - 1, Span { start: place, end: place + unit.size })
      }

      place += unit.size
    })
  }
}

fn skip_letters(haystack: [u8], from: Int, byte_count: Int) -> Int {
  var at = from, left = byte_count
  while left > 0 {
    if haystack[at] != ' ' { left -= 1 }
    at += 1
  }

  at
}

fn Reading.letter_bytes(self, part: Str) -> Int {
  if part.is_ascii() {
    return part.bytes.count(byte => byte.is_letter() or byte.is_digit())
  }

  @form.words_of(part).bytes.count(byte => byte != ' ')
}

// A unit is one character, or several that normalizing changes together, as it does an e and its
// accent. So a line's letters are just those of its units.
fn Reading.each_unit(self, line: Str, visit: fn(Str)) {
  if @form is :literal or is_normal(line) { return each_char(line, visit) }
  var rest = line
  while not rest.is_empty() {
    cluster = first_cluster(rest)
    if is_normal(cluster) { each_char(cluster, visit) } else { visit(cluster) }
    rest = rest[cluster.size..]
  }
}

fn is_normal(text: Str) -> Bool { text.is_ascii() or unicode.nfkc(text) == text }

fn each_char(text: Str, visit: fn(Str)) {
  for (at, char) in unicode.char_indices(text) { visit(text[at..at + char.utf8_size()]) }
}

// Returns the first character, with all those that may combine with it.
fn first_cluster(text: Str) -> Str {
  for (at, char) in unicode.char_indices(text) {
    if at > 0 and not may_combine(text[..at], char) { return text[..at] }
  }

  text
}

fn may_combine(cluster: Str, char: Char) -> Bool {
  if char.utf8_size() == 1 { return false }
  next = unicode.nfkd("{char}").char_list()[0]
  unicode.category(next) is :nonspacing_mark | :spacing_mark
    or (unicode.nfkc(cluster).char_list().last() is some(last)
      and unicode.compose_chars(last, next) is not none)
}
