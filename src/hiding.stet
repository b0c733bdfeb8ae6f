// Finds redacted passages in a matter's documents, and records what they hide.
import time
import ./ledger { Ledger }
import ./matter { Matter }
import ./needles { Needle }
import ./packing { Entry }
import ./pages
import ./passage_list { PassageList }
import ./quotes { Finder }
import ./redactions { Redaction, Redactions, Sighting }
import ./spans { Span }

// Which passages to look for in the numbered documents. They've been searched for the old ones
// already, so packing a batch again needn't read the whole matter. But an earlier version missed a
// number's other spellings, and those that `--quotes redact` saved aren't on any list.
pub type Sweep = new_only | listed_and_numbers

// Hides the list's passages in the numbered documents, and every passage in the `incoming` ones,
// which aren't in the ledger yet.
pub fn redact_listed(
  matter: Matter,
  edit ledger: Ledger,
  list: PassageList,
  sweep: Sweep,
  incoming: [Entry] = [],
) {
  claim only_redacts(old ledger, ledger)
  claim if succeeds { are_redacted(ledger, list) }

  date = time.date(Clock.now())
  given = list.rows.map(row => Redaction { needles: row.needles, reason: row.reason, date })
  known = ledger.redactions.passages.size
  var redactions = copy ledger.redactions
  listed = redactions.add(given)
  all = List.filled_by(redactions.passages.size, at => Size(at))
  sought = match sweep {
    :new_only => listed.filter(at => at >= known)
    :listed_and_numbers => listed
      + all.filter(at => redactions.passages[at].sought().any(needle => needle.kind is :number))
  }

  var found = hide(matter, edit redactions, Set.of(sought).keys(), ledger.entries())
  found.add_all(hide(matter, edit redactions, all, incoming))

  old_keys = Set.of(ledger.redactions.passages.map(passage => passage.key()))
  for at, row in list.rows {
    if not old_keys.has(given[at].key()) and not found.has(listed[at]) {
      fail passage_list.problem(list.file, row.number, "the passage is in no document")
    }
  }

  ledger.redact(redactions)
}

// What to hide, and why.
pub data Passage { needles: List<Needle>, reason: Text }

// Hides the passages in the numbered documents and in the `incoming` ones.
pub fn redact_everywhere(
  matter: Matter,
  edit ledger: Ledger,
  passages: [Passage],
  incoming: [Entry],
) {
  claim only_redacts(old ledger, ledger)

  date = time.date(Clock.now())
  given = passages.map(passage => Redaction {
    needles: needles.to_saved(passage.needles),
    reason: passage.reason,
    date,
  })

  var redactions = copy ledger.redactions
  added = redactions.add(given)
  _ = hide(matter, edit redactions, added, ledger.entries() + incoming)
  ledger.redact(redactions)
}

pub spec fn are_redacted(ledger: Ledger, list: PassageList) -> Bool {
  every row in list.rows {
    any passage in ledger.redactions.passages { passage.needles == row.needles }
  }
}

pub proof fn stay_redacted(was: Ledger, list: PassageList) {
  require are_redacted(was, list)
  claim every now: Ledger {
    if now.redactions.follows(was.redactions) { are_redacted(now, list) }
  }
}

// No page number, volume or mark has changed, and no redaction has been lifted.
pub spec fn only_redacts(was: Ledger, now: Ledger) -> Bool {
  identical(now.volumes, was.volumes) and identical(now.marks, was.marks) and now.follows(was)
}

// Hides the `sought` passages in these documents, and returns those that it found.
fn hide(
  matter: Matter,
  edit redactions: Redactions,
  sought: [Size],
  entries: [Entry],
) -> Set<Size> {
  claim redactions.follows(old redactions)

  var found = Set<Size>()
  if sought.is_empty() or entries.is_empty() { return found }
  finder = finder_for(sought.map(at => redactions.passages[at]))
  for entry in entries {
    text = matter.read_text(entry.id, entry.digest)
    occurrences = finder.occurrences(text)
    if occurrences.is_empty() { continue }
    starts = pages.starts(pages.split(text))
    sightings = occurrences.map((at, places) => sighting(sought[at], places, starts))
    covered = occurrences.values().flat_map(places => places)
    added = spans.without(covered, redactions.hidden_in(entry.digest))

    // allow(slow-guard): it checks each sighting once, as recording them does.
    redactions.hide(entry.digest, sightings, added)
    found.extend(sightings.map(seen => seen.passage))
  }

  found
}

pub fn finder_for(passages: [Redaction]) -> Finder {
  Finder(passages.map(passage => passage.sought()))
}

fn sighting(passage: Size, places: [Span], page_starts: [Int]) -> Sighting {
  Sighting {
    passage,
    first_page: page_starts.partition_point(start => start <= places[0].start) - 1,
    last_page: page_starts.partition_point(start => start < places[places.size - 1].end) - 1,
  }
}
