// Finds one document's text inside another. Only letters and digits count, so a quotation is found
// whatever its case, punctuation, line breaks and > marks.
import ./automaton { Automaton, Match }
import ./margins
import ./needles { Kind, Needle, Scope }
import ./numbers { Hit, NumberFinder }
import ./readings { Reading, run_together }
import ./spans { Span }

// Looks for several texts at once. Each is given as its needles, and is known by its place in that
// list.
pub type Finder {
  owners: List<Size>,    // which text each needle is from
  kinds: List<Kind>,     // each needle's
  automaton: Automaton,  // for the needles that aren't numbers
  numbers: NumberFinder,
  wanted: ProofOnly<List<List<Needle>>>,
}

// Proofs stop at these: they say what a finder was given and what it answered. That the answer
// is right is only tested.
pub spec fn Finder.looks_for(self, at: Int, text: Str, scope: Scope) -> Bool {
  needles.of(text, scope) returns _ and @has_needles(at, needles.of(text, scope))
}

pub spec fn Finder.has_needles(self, at: Int, sought: [Needle]) -> Bool {
  @wanted.get(at) is some(given) and given == sought
}

pub spec fn Finder.finds_nothing_in(self, text: Str, hidden: [Span]) -> Bool {
  @quoted_by(text, hidden) returns _ and @quoted_by(text, hidden) is none
}

pub fn Finder.new(wanted: [List<Needle>]) -> Finder {
  var owners = List<Size>(), all = List<read Needle>()
  for at, sought in wanted {
    for needle in sought {
      owners.push(at)
      all.push(needle)
    }
  }

  others = all.map(needle => if needle.kind is :number { "".bytes } else { needle.text.bytes })
  Finder {
    owners,
    kinds: all.map(needle => needle.kind),
    automaton: Automaton(others),
    numbers: NumberFinder(all),
    wanted: proof_only(wanted),
  }
}

// Returns the place of a wanted text that this one quotes, with or without any sheets' margins. A
// quotation doesn't count if all its letters and digits are `hidden`.
pub fn Finder.quoted_by(self, text: Str, hidden: [Span] = []) -> Size? {
  var quoted: Size? = none
  each_haystack(text, haystack => {
    hits = @hits_in(haystack, @automaton.longest_matches(haystack.letters))
    shown = haystack.showing(hits, hidden)
    first = shown.min_by(hit => (hit.span.start, -hit.span.end)) else return :go_on
    quoted = @owners[first.needles[0]]
    :stop
  })

  quoted
}

// Returns the parts of the text that each wanted one covers, by its place. These are all the
// occurrences that `quoted_by` chooses from.
pub fn Finder.occurrences(self, text: Str, hidden: [Span] = []) -> Map<Size, List<Span>> {
  var places = Map<Size, List<Span>>()
  each_haystack(text, haystack => {
    hits = @hits_in(haystack, @automaton.all_matches(haystack.letters))
    for at, located in haystack.locate(hits, hidden) {
      place = located else continue
      for needle in hits[at].needles { places.get_or_insert(@owners[needle], []).push(place) }
    }

    :go_on
  })

  Map.of_pairs(places.map((owner, found) => (owner, spans.merged(found))))
}

// Returns the automaton's matches in a haystack, and then the numbers in it.
fn Finder.hits_in(self, haystack: Haystack, matches: [Match]) -> List<Hit> {
  var hits = matches.map(found => @hit_of(found))
  if haystack.has_spaces { hits.append(@numbers.hits(haystack.letters)) }
  hits
}

fn Finder.hit_of(self, found: Match) -> Hit {
  matched = @automaton.needles_of(found)

  // A phrase is matched along with the space on each side of it.
  space = if @kinds[matched[0]] is :phrase { 1 } else { 0 }
  Hit { span: Span { start: found.start + space, end: found.end - space }, needles: matched }
}

// A reading's letters and digits, either with spaces around its words or run together.
data Haystack { reading: read Reading, letters: Str, has_spaces: Bool }

type Next = go_on | stop

// Makes one haystack at a time, since a text may be long and a search may end early.
fn each_haystack(text: Str, search: fn(Haystack) -> Next) {
  versions: List<Text> = ["{text}"] + margins.blanked_in(text)
  for version in versions {
    for reading in readings.to_search(version) {
      spaced = Haystack { reading, letters: reading.words, has_spaces: true }
      if search(spaced) is :stop { return }
      letters = run_together(reading.words)
      if search(Haystack { reading, letters, has_spaces: false }) is :stop { return }
    }
  }
}

fn Haystack.locate(self, hits: [Hit], hidden: [Span]) -> List<Span?> {
  @reading.locate(@letters, hits.map(hit => hit.span), hidden)
}

// Leaves out the hits that are wholly hidden.
fn Haystack.showing(self, take hits: List<Hit>, hidden: [Span]) -> List<Hit> {
  if hidden.is_empty() { return hits }
  var left = List<Hit>()
  for at, place in @locate(hits, hidden) {
    if place is not none { left.push(hits[at]) }
  }

  left
}
