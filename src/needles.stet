// Turns a withheld or redacted text into needles, which are what a search looks for.
import unicode
import ./emails
import ./margins { Version }
import ./readings { run_together }

// A shorter body, such as "Please see attached", turns up in other emails by chance.
const min_body_words = 4

// A text with this many letters and digits is found wherever its words begin and end. A shorter
// one, such as "No", turns up inside other words by chance, so it has to be there as whole words.
const min_long_letters = 16

// With fewer, 1,250.00 would match 125000.
const min_number_digits = 7

pub type Kind =
  | long    // found by its letters and digits alone, even inside other words
  | number  // short, but with many digits: found as whole words, however they're divided
  | phrase  // any other short text: found word for word

// A long needle's text has no spaces. Any other's has one on both sides of each word.
pub type Needle { pub readonly text: Text, pub readonly kind: Kind }

fn Needle.new(words: Str) -> Needle {
  letters = run_together(words)
  if letters.char_count() < min_long_letters { return short_needle(words) }
  Needle { text: letters, kind: :long }
}

fn short_needle(words: Str) -> Needle {
  digits = words.chars.filter(char => unicode.is_digit(char)).size
  Needle { text: words, kind: if digits >= min_number_digits { :number } else { :phrase } }
}

// A ledger saves only each needle's text.
pub fn to_saved(needles: [Needle]) -> List<Text> { needles.map(needle => needle.text) }

// The kind isn't saved, but only a short needle's text starts with a space.
pub fn from_saved(text: Str) -> Needle {
  if text.starts_with(" ") { short_needle(text) } else { Needle { text, kind: :long } }
}

// Returns one needle for all the spellings of a number, and any other needle as it is.
pub fn Needle.undivided(self) -> Needle {
  if @kind is :number { Needle { ..self, text: " {run_together(@text)} " } } else { self }
}

// Which parts of a text to look for. A reply usually quotes an email's body without its headers.
pub table Scope | has_whole: Bool | has_body: Bool {
  whole_text    | true            | false
  email_body    | false           | true
  whole_or_body | true            | true
}

// Returns a needle for each way to read the text, or nothing if it has no words that count. A
// redaction is saved with these, and is recorded afresh if they ever come in another order.
pub fn of(text: Str, scope: Scope) -> List<Needle> {
  var needles = of_version(Version { text }, scope)
  for version in margins.removed_from(text) { needles += of_version(version, scope) }
  if scope.has_body and emails.with_returns_as_line_ends(text) is some(relined) {
    needles += of(relined, :email_body)
  }

  needles.dedup()
  needles
}

fn of_version(version: Version, scope: Scope) -> List<Needle> {
  body: List<Text> = if scope.has_body { body_wordings(version) } else { [] }
  var needles = body.map(words => Needle(words))

  // Whatever quotes a whole email has the letters of its body, so a long body can stand for it.
  has_long_body = not needles.is_empty() and needles.all(needle => needle.kind is :long)
  if scope.has_whole and not has_long_body {
    needles += counted_wordings(version, min_words: 1).map(words => Needle(words))
  }

  needles
}

fn body_wordings(version: Version) -> List<Text> {
  text = emails.body_of(version.text) else return []
  bare = version.bare.map(whole => emails.body_of(whole) else "")
  counted_wordings(Version { text, bare }, min_body_words)
}

// Returns nothing if the text has too few words. A printed legend's don't count, since unrelated
// documents share those, and no reading may be left with only them.
fn counted_wordings(version: Version, min_words: Int) -> List<Text> {
  if version.bare is some(bare) {
    own = readings.of(bare).map(reading => reading.words.words().count())
    if own[0] < min_words or own.has(0) { return [] }
  }

  wordings = readings.of(version.text).map(reading => reading.words)
  if wordings[0].words().count() < min_words { return [] }

  // Nothing is left of a text that's all signs, once they're taken out.
  wordings.filter(words => not words.is_blank())
}
