// The last check before a volume is sent, in two halves. A WithheldScreen keeps a withheld text
// from going out inside another document, and a RedactedScreen keeps a passage from showing.
import error
import system
import ./hiding
import ./ledger { Ledger, Volume }
import ./matter { Matter }
import ./needles { Scope }
import ./packing { Entry }
import ./quotes { Finder }
import ./redactions { Redaction }
import ./texts
import ./withheld_texts { WithheldText }

// ## Withheld texts

pub data Quote { entry: Entry, source: WithheldText }

// Some withheld texts, made ready to be searched for.
pub type WithheldScreen { pub readonly sought: List<WithheldText>, scope: Scope, finder: Finder }
  claim every at, withheld in @sought {
    any source: Text {
      texts.is_named(source, withheld.digest) and @finder.looks_for(at, source, @scope)
    }
  }

// The screen has every one of the ledger's marks.
pub spec fn WithheldScreen.is_for(self, ledger: Ledger) -> Bool {
  withheld_texts.has_every_mark(@sought, ledger)
}

// The text of each document that's produced has been searched, and nothing was found showing.
pub spec fn WithheldScreen.passes(self, ledger: Ledger, volume: Volume) -> Bool {
  @is_for(ledger) and every document in volume.documents { @passes_entry(ledger, document.entry) }
}

spec fn WithheldScreen.passes_entry(self, ledger: Ledger, entry: Entry) -> Bool {
  ledger.marks.has(entry.fingerprint) or any source: Text {
    texts.is_named(source, entry.digest)
      and @finder.finds_nothing_in(source, ledger.hidden_in(entry))
  }
}

pub fn WithheldScreen.new(
  matter: Matter,
  take sought: List<WithheldText>,
  scope: Scope,
) -> WithheldScreen {
  claim if succeeds { result.sought == sought }

  wanted = sought.map(withheld => needles.of(matter.read_text(withheld.id, withheld.digest), scope))
  WithheldScreen { sought, scope, finder: Finder(wanted) }
}

fn WithheldScreen.search(self, matter: Matter, ledger: Ledger, entries: [Entry]) -> List<Quote> {
  claim if succeeds and result.is_empty() {
    every entry in entries { @passes_entry(ledger, entry) }
  }

  entries.filter_map(entry => {
    if ledger.is_withheld(entry) { return none }
    at = try @finder.quoted_by(matter.read_text(entry.id, entry.digest), ledger.hidden_in(entry))

    // After a discard, an id may be withheld with a second text. Its first reason is the one given.
    source = @sought[..at].first_where(withheld => withheld.id == @sought[at].id) else @sought[at]
    Quote { entry, source }
  })
}

pub fn WithheldScreen.check(self, matter: Matter, ledger: Ledger, volume: Volume) {
  proved require @is_for(ledger)
  claim if succeeds { @passes(ledger, volume) }

  refuse_any(@search(matter, ledger, volume.documents.map(document => document.entry)))
}

// Returns those of the documents that are produced, and quote one of the texts.
pub fn find_quotes(
  matter: Matter,
  ledger: Ledger,
  entries: [Entry],
  sought: [WithheldText],
  scope: Scope,
) -> List<Quote> {
  if entries.is_empty() or sought.is_empty() { return [] }
  WithheldScreen(matter, sought, scope).search(matter, ledger, entries)
}

pub fn refuse_any(found: [Quote]) {
  if found.is_empty() { return }
  list =
    system.unquoted_line(found.map(quote => "{quote.entry.id} quotes {quote.source.id}").join(", "))
  fail error.other("stopped, because withheld text would go out: {list}. See --quotes")
}

// ## Redacted passages

// The redacted passages, made ready to be searched for again, so that the ledger's spans aren't
// taken on trust.
pub type RedactedScreen { pub readonly passages: List<Redaction>, finder: Finder }
  claim every at, passage in @passages { @finder.has_needles(at, passage.sought()) }

pub fn RedactedScreen.new(passages: [Redaction]) -> RedactedScreen {
  claim result.passages == passages

  RedactedScreen { passages, finder: hiding.finder_for(passages) }
}

// Each document that's produced has been searched for every passage, and none was found showing.
pub spec fn RedactedScreen.passes(self, ledger: Ledger, volume: Volume) -> Bool {
  @passages == ledger.redactions.passages
    and (@passages.size == 0
      or every document in volume.documents { @passes_entry(ledger, document.entry) })
}

spec fn RedactedScreen.passes_entry(self, ledger: Ledger, entry: Entry) -> Bool {
  ledger.marks.has(entry.fingerprint) or any source: Text {
    texts.is_named(source, entry.digest)
      and @finder.finds_nothing_in(source, ledger.hidden_in(entry))
  }
}

pub fn RedactedScreen.check(self, matter: Matter, ledger: Ledger, volume: Volume) {
  proved require @passages == ledger.redactions.passages
  claim if succeeds { @passes(ledger, volume) }

  if @passages.is_empty() { return }
  for document in volume.documents {
    entry = document.entry
    if ledger.is_withheld(entry) { continue }
    text = matter.read_text(entry.id, entry.digest)
    if @finder.quoted_by(text, ledger.hidden_in(entry)) is some(at) {
      reason = @passages[at].reason
      fail error.other(
        "document {entry.id} shows a passage that's redacted as {reason}: redact it again"
      )
    }
  }
}
