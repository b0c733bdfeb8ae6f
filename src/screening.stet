// Keeps withheld text from going out inside another document.
import error
import system
import time
import ./hiding { Passage }
import ./ledger { Ledger, Mark, Volume }
import ./matter { Matter }
import ./needles { Needle, Scope }
import ./packing { Entry }
import ./quotes { Finder }
import ./texts

// What to do with a document that quotes a withheld one. Even `keep` refuses one that has the whole
// text: it only lets through those that share an email's body. `redact` hides what's quoted.
pub type Policy = refuse | withhold | keep | redact

pub data Quote { entry: Entry, source: Mark }

// Some marks, made ready to be searched for.
pub type Screen { pub readonly marks: List<Mark>, scope: Scope, finder: Finder }
  claim every at, mark in @marks {
    any source: Text {
      texts.is_named(source, mark.digest) and @finder.looks_for(at, source, @scope)
    }
  }

// The screen has every one of the ledger's marks.
pub spec fn Screen.is_for(self, ledger: Ledger) -> Bool {
  every _, marks in ledger.marks {
    every mark in marks { @marks.has(mark) }
  }
}

// The text of each document that's produced has been searched, and nothing was found showing.
pub spec fn Screen.passes(self, ledger: Ledger, volume: Volume) -> Bool {
  @is_for(ledger) and every document in volume.documents { @passes_entry(ledger, document.entry) }
}

spec fn Screen.passes_entry(self, ledger: Ledger, entry: Entry) -> Bool {
  ledger.marks.has(entry.fingerprint) or any source: Text {
    texts.is_named(source, entry.digest)
      and @finder.finds_nothing_in(source, ledger.hidden_in(entry))
  }
}

pub fn Screen.new(matter: Matter, take marks: List<Mark>, scope: Scope) -> Screen {
  claim if succeeds { result.marks == marks }

  wanted = marks.map(mark => needles.of(matter.read_text(mark.id, mark.digest), scope))
  Screen { marks, scope, finder: Finder(wanted) }
}

// Returns those of the documents that are produced, and quote one of the marked texts.
fn Screen.search(self, matter: Matter, ledger: Ledger, entries: [Entry]) -> List<Quote> {
  claim if succeeds and result.is_empty() {
    every entry in entries { @passes_entry(ledger, entry) }
  }

  entries.filter_map(entry => {
    if ledger.is_withheld(entry) { return none }
    at = try @finder.quoted_by(matter.read_text(entry.id, entry.digest), ledger.hidden_in(entry))

    // After a discard, an id may be withheld with a second text. Its first reason is the one given.
    source = @marks[..at].first_where(mark => mark.id == @marks[at].id) else @marks[at]
    Quote { entry, source }
  })
}

// The last check before a volume is sent.
pub fn Screen.check(self, matter: Matter, ledger: Ledger, volume: Volume) {
  proved require @is_for(ledger)
  claim if succeeds { @passes(ledger, volume) }

  refuse_any(@search(matter, ledger, volume.documents.map(document => document.entry)))
}

// Applies the policy to the quotations of what has been withheld since `was`, and to those in the
// `incoming` documents, which aren't in the ledger yet. Other quotations were settled before, and
// nobody has to keep one twice, unless they have `named` its source again, or a duplicate of that.
// Returns those it keeps.
pub fn settle_quotes(
  matter: Matter,
  was: Ledger,
  edit ledger: Ledger,
  policy: Policy,
  incoming: [Entry] = [],
  named: [Entry] = [],
) -> List<Quote> {
  claim ledger.volumes == old ledger.volumes and ledger.follows(old ledger)

  packed = ledger.entries()
  entries = packed + incoming
  var settled = withheld_texts(was, packed), withheld = withheld_texts(ledger, entries)
  for digest in with_duplicates(ledger, packed, named) { _ = settled.swap_remove(digest) }
  unsettled = added(settled, withheld)
  in_packed = all_quotes(matter, ledger, packed, unsettled)
  in_incoming = all_quotes(matter, ledger, incoming, withheld.values())
  var found = in_packed + in_incoming
  if policy is :refuse { refuse_any(found) }
  if policy is :keep {
    refuse_any(
      whole_quotes(matter, ledger, in_packed, unsettled)
        + whole_quotes(matter, ledger, in_incoming, withheld.values())
    )
    return found
  }

  if policy is :redact {
    quoted = quoted_parts(matter, ledger, in_packed, unsettled)
      + quoted_parts(matter, ledger, in_incoming, withheld.values())
    hiding.redact_quoted(matter, edit ledger, distinct(quoted), entries)
    return []
  }

  // A document that's withheld here may be quoted in its turn.
  while not found.is_empty() {
    for Quote { entry, source } in found {
      mark = Mark(entry, reason_for_quoting(source), time.date(Clock.now()))
      ledger.withhold(entry.fingerprint, mark)
    }

    settled = replace(edit withheld, withheld_texts(ledger, entries))
    found = all_quotes(matter, ledger, entries, added(settled, withheld))
  }

  []
}

// Returns the digests of the named documents and of all their duplicates. One that was discarded is
// only known by its mark.
fn with_duplicates(ledger: Ledger, packed: [Entry], named: [Entry]) -> List<Text> {
  fingerprints = Set.of(named.map(entry => entry.fingerprint))
  duplicates = packed.filter(entry => fingerprints.has(entry.fingerprint))
  var digests = duplicates.map(entry => entry.digest)
  for fingerprint, marks in ledger.marks {
    if fingerprints.has(fingerprint) { digests += marks.map(mark => mark.digest) }
  }

  digests
}

fn reason_for_quoting(source: Mark) -> Text { "{source.reason} (quotes {source.id})" }

// Returns each marked text and email body that shows in the documents that were found, under the
// reason for redacting it. A document may show several, though its Quote only names one.
fn quoted_parts(matter: Matter, ledger: Ledger, found: [Quote], marks: [Mark]) -> List<Passage> {
  if found.is_empty() { return [] }
  parts = distinct(marks.flat_map(mark => {
    text = matter.read_text(mark.id, mark.digest)
    [Scope.whole_text, Scope.email_body].map(scope => Passage {
      needles: needles.of(text, scope),
      reason: reason_for_quoting(mark),
    })
  }))

  finder = Finder(parts.map(part => part.needles))
  var shown = Set<Size>()
  for Quote { entry, .. } in found {
    text = matter.read_text(entry.id, entry.digest)
    shown.extend(finder.occurrences(text, ledger.hidden_in(entry)).keys())
  }

  shown.map(at => parts[at])
}

// Keeps the first of any that are the same passage, as that's the one that a refusal names.
fn distinct(take passages: List<Passage>) -> List<Passage> {
  var seen = Set<List<Needle>>(), firsts = List<Passage>()
  for passage in take passages {
    needles = passage.needles.map(needle => needle.undivided())
    if seen.has(needles) { continue }
    seen.add(needles)
    firsts.push(passage)
  }

  firsts
}

// Returns the ledger's marks, and one more for each withheld duplicate with other spacing.
pub fn all_sources(ledger: Ledger) -> List<Mark> {
  claim every _, marks in ledger.marks {
    every mark in marks { result.has(mark) }
  }

  duplicates = ledger.volumes.flat_map(volume => volume.documents.filter_map(document => {
    entry = document.entry
    mark = try ledger.mark_of(entry)
    if mark.digest == entry.digest { none } else { for_duplicate(mark, entry) }
  }))

  ledger.all_marks() + duplicates
}

fn for_duplicate(mark: Mark, entry: Entry) -> Mark {
  Mark { ..mark, id: entry.id, digest: entry.digest }
}

// Returns a mark for each different text that's withheld, by its digest. A duplicate gets its own,
// since its line breaks say where an email's body starts, and which words are headings and stamps.
fn withheld_texts(ledger: Ledger, entries: [Entry]) -> Map<Text, Mark> {
  var by_digest = Map<Text, Mark>()
  for mark in ledger.all_marks() {
    if not by_digest.has(mark.digest) { by_digest[mark.digest] = mark }
  }

  for entry in entries {
    if not by_digest.has(entry.digest) and ledger.mark_of(entry) is some(mark) {
      by_digest[entry.digest] = for_duplicate(mark, entry)
    }
  }

  by_digest
}

fn added(was: Map<Text, Mark>, now: Map<Text, Mark>) -> List<Mark> {
  now.values().filter(mark => not was.has(mark.digest))
}

fn find_quotes(
  matter: Matter,
  ledger: Ledger,
  entries: [Entry],
  marks: [Mark],
  scope: Scope,
) -> List<Quote> {
  if entries.is_empty() or marks.is_empty() { return [] }
  Screen(matter, marks, scope).search(matter, ledger, entries)
}

// Returns the documents that show a marked text or an email's body. The body usually stands for the
// whole email in the search, but it may be hidden while the headers show.
fn all_quotes(matter: Matter, ledger: Ledger, entries: [Entry], marks: [Mark]) -> List<Quote> {
  found = find_quotes(matter, ledger, entries, marks, :whole_or_body)
  var by_id = Map.of(found, quote => (quote.entry.id, quote))
  redacted = entries.filter(entry => ledger.is_redacted(entry) and not by_id.has(entry.id))
  for quote in find_quotes(matter, ledger, redacted, marks, :whole_text) {
    by_id[quote.entry.id] = quote
  }

  entries.filter_map(entry => by_id.get(entry.id))
}

// A document that was found to have one email's body may also have all of another text.
fn whole_quotes(matter: Matter, ledger: Ledger, found: [Quote], marks: [Mark]) -> List<Quote> {
  find_quotes(matter, ledger, found.map(quote => quote.entry), marks, :whole_text)
}

fn refuse_any(found: [Quote]) {
  if found.is_empty() { return }
  list =
    system.unquoted_line(found.map(quote => "{quote.entry.id} quotes {quote.source.id}").join(", "))
  fail error.other("stopped, because withheld text would go out: {list}. See --quotes")
}
