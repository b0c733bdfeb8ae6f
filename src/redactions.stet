// The part of the ledger that says which passages are redacted, and what that hides of each text.
import json { Json }
import time
import ./needles { Needle }
import ./spans { Span }

// `needles` are what's searched for, in their saved form.
pub data Redaction { needles: List<Text>, reason: Text, date: time.Date }

pub fn Redaction.sought(self) -> List<Needle> { @needles.map(text => needles.from_saved(text)) }

// Says which passage this is. That goes by the first needle, which has any signs spelled out. The
// others depend on which signs it had and where rows cut its words, and a number's on how it was
// divided. So a passage that's given in two ways may be recorded twice, with one key.
pub fn Redaction.key(self) -> List<Text> {
  @needles.first_items(1).map(text => needles.from_saved(text).undivided().text)
}

// The first and last of a text's pages that have a passage. All three count from 0.
pub data Sighting { passage: Size, first_page: Size, last_page: Size }

// The maps go by a text's digest. A span is only added for what wasn't hidden yet, so a text has
// more spans just when more of it is hidden.
pub type Redactions {
  pub readonly passages: List<Redaction>,
  pub readonly hidden: Map<Text, List<Span>>,
  sightings: Map<Text, List<Sighting>>,
}
  claim every _, sightings in @sightings {
    every sighting in sightings { sighting.passage < @passages.size }
  }
  claim every method { @follows(old self) }

pub Redactions is Json

pub fn Redactions.new() -> Redactions {
  Redactions { passages: [], hidden: Map(), sightings: Map() }
}

// No passage is lifted or given another date, and nothing that was hidden is shown again.
pub spec fn Redactions.follows(self, was: Redactions) -> Bool {
  was.passages.size <= @passages.size
    and every at, passage in was.passages {
      @passages[at].needles == passage.needles and @passages[at].date == passage.date
    }
    and every digest, hidden in was.hidden {
      @hidden.get(digest) is some(kept) and hidden.is_prefix_of(kept)
    }
}

pub fn Redactions.has_all_of(self, was: Redactions) -> Bool {
  claim result == @follows(was)

  if was.passages.size > @passages.size { return false }
  for at, passage in was.passages {
    if @passages[at].needles != passage.needles or @passages[at].date != passage.date {
      return false
    }
  }

  was.hidden.all((digest, hidden) => {
    @hidden.get(digest) is some(kept) and kept.first_items(hidden.size) == hidden
  })
}

pub fn Redactions.hidden_in(self, digest: Str) -> [Span] { @hidden.get(digest) else [] }

// Returns each passage's place in the list. Giving one again only changes its reason.
pub fn Redactions.add(edit self, given: [Redaction]) -> List<Size> {
  claim identical(@hidden, old @hidden) and are_places(result, given, @passages)

  var dates = Map<List<Text>, time.Date>()
  for passage in @passages {
    edit earliest = dates.get_or_insert(passage.key(), passage.date)
    earliest = min(earliest, passage.date)
  }

  places = @add_new(given.map(passage => Redaction {
    ..passage,
    date: dates.get(passage.key()) else passage.date,
  }))

  reasons = Map.of(given, passage => (passage.key(), passage.reason))
  @passages = @passages.map(passage => Redaction {
    ..passage,
    reason: reasons.get(passage.key()) else passage.reason,
  })

  places
}

fn Redactions.add_new(edit self, given: [Redaction]) -> List<Size> {
  claim identical(@hidden, old @hidden) and are_places(result, given, @passages)

  var known = Map<List<Text>, Size>(), places = List<Size>()
  for at, passage in @passages { known[passage.needles] = at }

  for at, passage in given {
    invariant is_index(known, @passages) and are_places(places, given[..at], @passages)

    place = known.get(passage.needles) else @passages.size
    if place == @passages.size { @passages.push(passage) }
    known[passage.needles] = place
    places.push(place)
  }

  places
}

pub spec fn are_places(places: [Size], given: [Redaction], passages: [Redaction]) -> Bool {
  places.size == given.size and every at, place in places {
    place < passages.size and passages[place].needles == given[at].needles
  }
}

spec fn is_index(known: Map<List<Text>, Size>, passages: [Redaction]) -> Bool {
  every needles, place in known { place < passages.size and passages[place].needles == needles }
}

// Records the passages that were found in a text, and the spans that they newly hide. One that's
// found on more pages than an earlier version found it on gets a second sighting.
pub fn Redactions.hide(edit self, digest: Str, found: [Sighting], added: [Span]) {
  require found.all(sighting => sighting.passage < @passages.size)

  @hidden.get_or_insert(digest, []).extend(added)
  edit sightings = @sightings.get_or_insert(digest, [])
  known = Set.of(sightings)
  sightings.extend(found.filter(sighting => not known.has(sighting)))
}

// A text's pages from the first that's hidden for a reason to the last, and the earliest date.
pub data Ground { reason: Text, first_page: Size, last_page: Size, date: time.Date }

// Returns one for each of a text's distinct reasons, in byte order.
pub fn Redactions.grounds(self, digest: Str) -> List<Ground> {
  sightings = @sightings.get(digest) else return []
  var by_reason = Map<Text, Ground>()
  for Sighting { passage, first_page, last_page } in sightings {
    Redaction { reason, date, .. } = @passages[passage]
    edit ground = by_reason.get_or_insert(reason, Ground { reason, first_page, last_page, date })
    ground.first_page = min(ground.first_page, first_page)
    ground.last_page = max(ground.last_page, last_page)
    ground.date = min(ground.date, date)
  }

  by_reason.values().sorted_by(ground => ground.reason[..])
}
