// Finds one document's text inside another. Only letters and digits count, so a quotation is found
// whatever its case, punctuation, line breaks and > marks.
import ./automaton { Automaton, Match }
import ./margins
import ./needles { Needle, Scope }
import ./numbers { Hit, NumberFinder }
import ./readings { Reading, run_together }
import ./spans { Span }

// Looks for several texts at once. Each is given as its needles, and is known by its place in that
// list.
pub type Finder {
  owners: List<Size>,    // which text each needle is from
  automaton: Automaton,  // for the needles that aren't numbers
  numbers: NumberFinder,
  wanted: ProofOnly<List<List<Needle>>>,
}

// Proofs stop at these: they say what a finder was given and what it answered. That the answer
// is right is only tested.
pub spec fn Finder.looks_for(self, at: Int, text: Str, scope: Scope) -> Bool {
  needles.of(text, scope) returns _ and @has_needles(at, needles.of(text, scope))
}

pub spec fn Finder.has_needles(self, at: Int, sought: [Needle]) -> Bool {
  @wanted.get(at) is some(given) and given == sought
}

pub spec fn Finder.finds_nothing_in(self, text: Str, hidden: [Span]) -> Bool {
  @quoted_by(text, hidden) returns _ and @quoted_by(text, hidden) is none
}

pub fn Finder.new(wanted: [List<Needle>]) -> Finder {
  var owners = List<Size>(), all = List<Needle>()
  for at, sought in wanted {
    for needle in sought {
      owners.push(at)
      all.push(needle)
    }
  }

  others = all.map(needle => if needle.kind is :number { "".bytes } else { needle.text.bytes })
  Finder {
    owners,
    automaton: Automaton(others),
    numbers: NumberFinder(all),
    wanted: proof_only(wanted),
  }
}

// Returns the place of a wanted text that this one quotes, with or without any sheets' margins. A
// quotation doesn't count if all its letters and digits are `hidden`.
pub fn Finder.quoted_by(self, text: Str, hidden: [Span] = []) -> Size? {
  for version in versions_of(text) {
    for reading in readings.to_search(version) {
      for haystack in [reading.words, run_together(reading.words)] {
        hits = @with_numbers(@automaton.longest_matches(haystack), haystack)
        shown = showing(hits, reading, haystack, hidden)
        first = shown.min_by(hit => (hit.span.start, -hit.span.end)) else continue
        return @owners[first.needles[0]]
      }
    }
  }

  none
}

// Returns the parts of the text that each wanted one covers, by its place. These are all the
// occurrences that `quoted_by` chooses from.
pub fn Finder.occurrences(self, text: Str, hidden: [Span] = []) -> Map<Size, List<Span>> {
  var places = Map<Size, List<Span>>()
  for version in versions_of(text) {
    for reading in readings.to_search(version) {
      for haystack in [reading.words, run_together(reading.words)] {
        hits = @with_numbers(@automaton.all_matches(haystack), haystack)
        for at, located in reading.locate(haystack, hits.map(hit => hit.span), hidden) {
          place = located else continue
          for needle in hits[at].needles { places.get_or_insert(@owners[needle], []).push(place) }
        }
      }
    }
  }

  Map.of_pairs(places.map((owner, found) => (owner, spans.merged(found))))
}

// Returns the automaton's matches in a haystack, and then the numbers in it.
fn Finder.with_numbers(self, matches: [Match], haystack: Str) -> List<Hit> {
  var hits = matches.map(found => Hit {
    span: Span { start: found.start, end: found.end },
    needles: @automaton.needles_of(found),
  })

  if haystack.starts_with(" ") { hits.append(@numbers.hits(haystack)) }
  hits
}

fn showing(take hits: List<Hit>, reading: Reading, haystack: Str, hidden: [Span]) -> List<Hit> {
  if hidden.is_empty() { return hits }
  var left = List<Hit>()
  for at, place in reading.locate(haystack, hits.map(hit => hit.span), hidden) {
    if place is not none { left.push(hits[at]) }
  }

  left
}

fn versions_of(text: Str) -> List<Text> { ["{text}"] + margins.blanked_in(text) }
