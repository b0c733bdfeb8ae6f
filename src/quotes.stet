// Finds one document's text inside another. Only letters and digits count, so a quotation is found
// whatever its case, punctuation, line breaks and > marks.
import unicode
import ./automaton { Automaton }
import ./margins
import ./pages

// A shorter body, such as "Please see attached", turns up in other emails by chance.
const min_body_words = 4

// A text with this many letters and digits is found wherever its words begin and end. A shorter
// one, such as "No", turns up inside other words by chance, so it has to be there as whole words.
const min_long_letters = 16

// A reply usually quotes an email's body without its headers.
pub type Scope = whole_texts | email_bodies_too

// What to look for, and the document that it comes from.
pub type Passage { id: Text, needles: List<Text> }

pub fn passage_of(id: Str, text: Str, scope: Scope) -> Passage? {
  var needles = needles_of(text, scope)
  for bare in margins.removed_from(text) { needles += needles_of(bare, scope) }
  if needles.is_empty() { none } else { Passage { id, needles } }
}

fn needles_of(text: Str, scope: Scope) -> List<Text> {
  var needles = List<Text>()
  if scope is :email_bodies_too and email_body(text) is some(body) {
    readings = readings_of(body)
    if readings[0].words().count() >= min_body_words {
      needles = needles_for(readings)

      // Whatever quotes the whole email has the letters of its body.
      if is_long(readings[0]) { return needles }
    }
  }

  readings = readings_of(text)
  if readings[0].is_blank() { return [] }
  needles + needles_for(readings)
}

fn needles_for(readings: [Text]) -> List<Text> {
  readings.map(words => if is_long(words) { run_together(words) } else { words })
}

fn is_long(words: Str) -> Bool { run_together(words).char_count() >= min_long_letters }

fn run_together(words: Str) -> Text { words.replace(" ", "") }

// Returns a text's words as they're written, and then as its sheets show them if that's different.
// A row that ends inside a word makes two words of it.
fn readings_of(text: Str) -> List<Text> {
  var readings: List<Text> = [words_of(text)]
  if pages.may_cut_a_word(text) { readings.push_unique(words_of(pages.split(text).join(""))) }
  readings
}

// An email starts with a block of headers that has a From line, and ends at a blank line.
fn email_body(text: Str) -> Text? {
  lines = text.trim_start().lines()
  end = try lines.find_where(line => line.is_blank())
  if not lines[..end].any(line => line.lower_ascii().starts_with("from:")) { return none }
  lines[end..].join("\n")
}

// Compatible characters, such as a ligature and its letters, give the same words.
fn words_of(text: Str) -> Text {
  if text.is_ascii() { literal_words_of(text) } else { literal_words_of(unicode.nfkc(text)) }
}

// Returns the words in lower case, with a space on both sides of each. A letter that has no case is
// a word by itself, since many such scripts have no spaces.
fn literal_words_of(text: Str) -> Text {
  folded = if text.is_ascii() { text.lower_ascii() } else { unicode.fold_full(text) }
  var words = " "
  for char in folded.chars {
    if char is 'a'..='z' | '0'..='9' or unicode.category(char) is :lowercase_letter {
      words.push_char(char)
    } else if not unicode.is_default_ignorable(char) {
      end_word(edit words)
      if unicode.is_letter(char) or unicode.is_digit(char) { words.add("{char} ") }
    }
  }

  end_word(edit words)
  words
}

fn end_word(edit words: Text) {
  if not words.ends_with(" ") { words.push(' ') }
}

pub type Finder { ids: List<Text>, automaton: Automaton, wanted: ProofOnly<List<Passage>> }

// Proofs stop at these two: they say what a finder was given and what it answered. That the answer
// is right is only tested.
pub spec fn Finder.looks_for(self, id: Str, text: Str, scope: Scope) -> Bool {
  passage_of(id, text, scope) returns _
    and if passage_of(id, text, scope) is some(passage) { @wanted.has(passage) } else { true }
}

pub spec fn Finder.finds_nothing_in(self, text: Str) -> Bool {
  @quoted_by(text) returns _ and @quoted_by(text) is none
}

pub fn Finder.new(wanted: [Passage]) -> Finder {
  var ids = List<Text>(), needles = List<[u8]>()
  for passage in wanted {
    for needle in passage.needles {
      ids.push(passage.id)
      needles.push(needle.bytes)
    }
  }

  Finder { ids, automaton: Automaton(needles), wanted: proof_only(wanted) }
}

// Returns the id of a document that this text quotes, with or without any headings and stamps.
pub fn Finder.quoted_by(self, text: Str) -> Text? {
  if @quoted_in(text) is some(id) { return id }
  for bare in margins.removed_from(text) {
    if @quoted_in(bare) is some(id) { return id }
  }

  none
}

// Searches the text as it's written, and as its sheets show it.
fn Finder.quoted_in(self, text: Str) -> Text? {
  var readings = readings_of(text)

  // Normalizing would make a footnote mark or a ™ part of the word beside it.
  if not text.is_ascii() and unicode.nfkc(text) != text { readings.push(literal_words_of(text)) }
  for words in readings {
    if (@find_in(words) else @find_in(run_together(words))) is some(id) { return id }
  }

  none
}

fn Finder.find_in(self, haystack: Str) -> Text? {
  first = try @automaton.longest_matches(haystack).min_by(found => (found.start, -found.end))
  @ids[@automaton.needles_of(first)[0]]
}
