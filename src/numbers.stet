// Finds a short text that has many digits, such as a phone or account number. Every source divides
// these its own way, so any whole words that run together to its letters and digits are a match.
import ./automaton { Automaton }
import ./needles { Needle }
import ./readings { run_together }
import ./spans { Span }

// A match, from its first letter or digit to its last, and the places of its needles in the list
// that was given.
pub data Hit { span: Span, needles: [Size] }

// There's no automaton if there's no number, so that other searches don't pay for one.
pub type NumberFinder { automaton: Automaton? }

// It only looks for the needles that are numbers.
pub fn NumberFinder.new(needles: [read Needle]) -> NumberFinder {
  if not needles.any(needle => needle.kind is :number) { return NumberFinder { automaton: none } }
  letters =
    needles.map(needle => if needle.kind is :number { run_together(needle.text) } else { "" })
  NumberFinder { automaton: Automaton(letters.map(needle => needle.bytes)) }
}

// Returns every match in a reading's words.
pub fn NumberFinder.hits(self, words: Str) -> List<Hit> {
  automaton = @automaton else return []

  // The longest match may begin inside a word, where a shorter one doesn't.
  matches = automaton.all_matches(run_together(words))
  if matches.is_empty() { return [] }
  spaces = spaces_in(words)
  var hits = List<Hit>()
  for found in matches {
    before = space_after(spaces, found.start) else continue
    after = space_after(spaces, found.end) else continue
    hits.push(Hit {
      span: Span { start: before + 1, end: after },
      needles: automaton.needles_of(found),
    })
  }

  hits
}

// Returns how many bytes of letters and digits come before each space.
fn spaces_in(words: Str) -> List<Int> {
  var spaces = List<Int>()
  for at, byte in words.bytes {
    if byte == ' ' { spaces.push(at - spaces.size) }
  }

  spaces
}

// Returns the place of the space that follows so many bytes of letters and digits, if one does.
fn space_after(spaces: [Int], letter_bytes: Int) -> Int? {
  earlier = spaces.partition_point(before => before < letter_bytes)
  if spaces.get(earlier) == letter_bytes { letter_bytes + earlier } else { none }
}
