// Keeps withheld text from going out inside another document.
import error
import system
import time
import ./hiding { Passage }
import ./ledger { Ledger, Mark, Volume }
import ./matter { Matter }
import ./needles { Needle, Scope }
import ./packing { Entry }
import ./quotes { Finder }
import ./texts
import ./withheld_texts { WithheldText }

// What to do with a document that quotes a withheld one. Even `keep` refuses one that has the whole
// text: it only lets through those that share an email's body. `redact` hides what's quoted.
pub type Policy = refuse | withhold | keep | redact

pub data Quote { entry: Entry, source: WithheldText }

// Some withheld texts, made ready to be searched for.
pub type Screen { pub readonly sought: List<WithheldText>, scope: Scope, finder: Finder }
  claim every at, withheld in @sought {
    any source: Text {
      texts.is_named(source, withheld.digest) and @finder.looks_for(at, source, @scope)
    }
  }

// The screen has every one of the ledger's marks.
pub spec fn Screen.is_for(self, ledger: Ledger) -> Bool {
  withheld_texts.has_every_mark(@sought, ledger)
}

// The text of each document that's produced has been searched, and nothing was found showing.
pub spec fn Screen.passes(self, ledger: Ledger, volume: Volume) -> Bool {
  @is_for(ledger) and every document in volume.documents { @passes_entry(ledger, document.entry) }
}

spec fn Screen.passes_entry(self, ledger: Ledger, entry: Entry) -> Bool {
  ledger.marks.has(entry.fingerprint) or any source: Text {
    texts.is_named(source, entry.digest)
      and @finder.finds_nothing_in(source, ledger.hidden_in(entry))
  }
}

pub fn Screen.new(matter: Matter, take sought: List<WithheldText>, scope: Scope) -> Screen {
  claim if succeeds { result.sought == sought }

  wanted = sought.map(withheld => needles.of(matter.read_text(withheld.id, withheld.digest), scope))
  Screen { sought, scope, finder: Finder(wanted) }
}

// Returns those of the documents that are produced, and quote one of the marked texts.
fn Screen.search(self, matter: Matter, ledger: Ledger, entries: [Entry]) -> List<Quote> {
  claim if succeeds and result.is_empty() {
    every entry in entries { @passes_entry(ledger, entry) }
  }

  entries.filter_map(entry => {
    if ledger.is_withheld(entry) { return none }
    at = try @finder.quoted_by(matter.read_text(entry.id, entry.digest), ledger.hidden_in(entry))

    // After a discard, an id may be withheld with a second text. Its first reason is the one given.
    source = @sought[..at].first_where(withheld => withheld.id == @sought[at].id) else @sought[at]
    Quote { entry, source }
  })
}

// The last check before a volume is sent.
pub fn Screen.check(self, matter: Matter, ledger: Ledger, volume: Volume) {
  proved require @is_for(ledger)
  claim if succeeds { @passes(ledger, volume) }

  refuse_any(@search(matter, ledger, volume.documents.map(document => document.entry)))
}

// Applies the policy to the quotations of what has been withheld since `was`, and to those in the
// `incoming` documents, which aren't in the ledger yet. Other quotations were settled before, and
// nobody has to keep one twice, unless they have `named` its source again, or a duplicate of that.
// Returns those it keeps.
pub fn settle_quotes(
  matter: Matter,
  was: Ledger,
  edit ledger: Ledger,
  policy: Policy,
  incoming: [Entry] = [],
  named: [Entry] = [],
) -> List<Quote> {
  claim ledger.volumes == old ledger.volumes and ledger.follows(old ledger)

  packed = ledger.entries()
  entries = packed + incoming
  all = withheld_texts.of(ledger, incoming)
  unsettled = withheld_texts.distinct(all, except: settled_digests(was, all, named))
  var withheld = withheld_texts.distinct(all)
  in_packed = all_quotes(matter, ledger, packed, unsettled)
  in_incoming = all_quotes(matter, ledger, incoming, withheld)
  var found = in_packed + in_incoming
  if policy is :refuse { refuse_any(found) }
  if policy is :keep {
    refuse_any(
      whole_quotes(matter, ledger, in_packed, unsettled)
        + whole_quotes(matter, ledger, in_incoming, withheld)
    )
    return found
  }

  if policy is :redact {
    quoted = quoted_parts(matter, ledger, in_packed, unsettled)
      + quoted_parts(matter, ledger, in_incoming, withheld)
    hiding.redact_quoted(matter, edit ledger, distinct(quoted), entries)
    return []
  }

  // A document that's withheld here may be quoted in its turn.
  while not found.is_empty() {
    for Quote { entry, source } in found {
      mark = Mark(entry, reason_for_quoting(source), time.date(Clock.now()))
      ledger.withhold(entry.fingerprint, mark)
    }

    settled = withheld_texts.digests(withheld)
    withheld = withheld_texts.of(ledger, incoming)
    found = all_quotes(matter, ledger, entries, withheld_texts.distinct(withheld, except: settled))
  }

  []
}

// Returns the digests of the texts that `was` withheld, apart from those of the `named` documents
// and of all their duplicates.
fn settled_digests(was: Ledger, withheld: [WithheldText], named: [Entry]) -> Set<Text> {
  fingerprints = Set.of(named.map(entry => entry.fingerprint))
  reopened = withheld.filter(text => fingerprints.has(text.fingerprint))
  withheld_texts.digests(withheld_texts.of(was)).difference(withheld_texts.digests(reopened))
}

fn reason_for_quoting(source: WithheldText) -> Text { "{source.reason} (quotes {source.id})" }

// Returns each marked text and email body that shows in the documents that were found, under the
// reason for redacting it. A document may show several, though its Quote only names one.
fn quoted_parts(
  matter: Matter,
  ledger: Ledger,
  found: [Quote],
  sought: [WithheldText],
) -> List<Passage> {
  if found.is_empty() { return [] }
  parts = distinct(sought.flat_map(withheld => {
    text = matter.read_text(withheld.id, withheld.digest)
    [Scope.whole_text, Scope.email_body].map(scope => Passage {
      needles: needles.of(text, scope),
      reason: reason_for_quoting(withheld),
    })
  }))

  finder = Finder(parts.map(part => part.needles))
  var shown = Set<Size>()
  for Quote { entry, .. } in found {
    text = matter.read_text(entry.id, entry.digest)
    shown.extend(finder.occurrences(text, ledger.hidden_in(entry)).keys())
  }

  shown.map(at => parts[at])
}

// Keeps the first of any that are the same passage, as that's the one that a refusal names.
fn distinct(take passages: List<Passage>) -> List<Passage> {
  var seen = Set<List<Needle>>(), firsts = List<Passage>()
  for passage in take passages {
    needles = passage.needles.map(needle => needle.undivided())
    if seen.has(needles) { continue }
    seen.add(needles)
    firsts.push(passage)
  }

  firsts
}

fn find_quotes(
  matter: Matter,
  ledger: Ledger,
  entries: [Entry],
  sought: [WithheldText],
  scope: Scope,
) -> List<Quote> {
  if entries.is_empty() or sought.is_empty() { return [] }
  Screen(matter, sought, scope).search(matter, ledger, entries)
}

// Returns the documents that show a marked text or an email's body. The body usually stands for the
// whole email in the search, but it may be hidden while the headers show.
fn all_quotes(
  matter: Matter,
  ledger: Ledger,
  entries: [Entry],
  sought: [WithheldText],
) -> List<Quote> {
  found = find_quotes(matter, ledger, entries, sought, :whole_or_body)
  var by_id = Map.of(found, quote => (quote.entry.id, quote))
  redacted = entries.filter(entry => ledger.is_redacted(entry) and not by_id.has(entry.id))
  for quote in find_quotes(matter, ledger, redacted, sought, :whole_text) {
    by_id[quote.entry.id] = quote
  }

  entries.filter_map(entry => by_id.get(entry.id))
}

// A document that was found to have one email's body may also have all of another text.
fn whole_quotes(
  matter: Matter,
  ledger: Ledger,
  found: [Quote],
  sought: [WithheldText],
) -> List<Quote> {
  find_quotes(matter, ledger, found.map(quote => quote.entry), sought, :whole_text)
}

fn refuse_any(found: [Quote]) {
  if found.is_empty() { return }
  list =
    system.unquoted_line(found.map(quote => "{quote.entry.id} quotes {quote.source.id}").join(", "))
  fail error.other("stopped, because withheld text would go out: {list}. See --quotes")
}
