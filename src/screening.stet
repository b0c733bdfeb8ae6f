// Keeps withheld text from going out inside another document.
import error
import system
import ./ledger { Ledger, Volume }
import ./matter { Matter }
import ./needles { Scope }
import ./packing { Entry }
import ./quotes { Finder }
import ./texts
import ./withheld_texts { WithheldText }

pub data Quote { entry: Entry, source: WithheldText }

// Some withheld texts, made ready to be searched for.
pub type Screen { pub readonly sought: List<WithheldText>, scope: Scope, finder: Finder }
  claim every at, withheld in @sought {
    any source: Text {
      texts.is_named(source, withheld.digest) and @finder.looks_for(at, source, @scope)
    }
  }

// The screen has every one of the ledger's marks.
pub spec fn Screen.is_for(self, ledger: Ledger) -> Bool {
  withheld_texts.has_every_mark(@sought, ledger)
}

// The text of each document that's produced has been searched, and nothing was found showing.
pub spec fn Screen.passes(self, ledger: Ledger, volume: Volume) -> Bool {
  @is_for(ledger) and every document in volume.documents { @passes_entry(ledger, document.entry) }
}

spec fn Screen.passes_entry(self, ledger: Ledger, entry: Entry) -> Bool {
  ledger.marks.has(entry.fingerprint) or any source: Text {
    texts.is_named(source, entry.digest)
      and @finder.finds_nothing_in(source, ledger.hidden_in(entry))
  }
}

pub fn Screen.new(matter: Matter, take sought: List<WithheldText>, scope: Scope) -> Screen {
  claim if succeeds { result.sought == sought }

  wanted = sought.map(withheld => needles.of(matter.read_text(withheld.id, withheld.digest), scope))
  Screen { sought, scope, finder: Finder(wanted) }
}

fn Screen.search(self, matter: Matter, ledger: Ledger, entries: [Entry]) -> List<Quote> {
  claim if succeeds and result.is_empty() {
    every entry in entries { @passes_entry(ledger, entry) }
  }

  entries.filter_map(entry => {
    if ledger.is_withheld(entry) { return none }
    at = try @finder.quoted_by(matter.read_text(entry.id, entry.digest), ledger.hidden_in(entry))

    // After a discard, an id may be withheld with a second text. Its first reason is the one given.
    source = @sought[..at].first_where(withheld => withheld.id == @sought[at].id) else @sought[at]
    Quote { entry, source }
  })
}

// The last check before a volume is sent.
pub fn Screen.check(self, matter: Matter, ledger: Ledger, volume: Volume) {
  proved require @is_for(ledger)
  claim if succeeds { @passes(ledger, volume) }

  refuse_any(@search(matter, ledger, volume.documents.map(document => document.entry)))
}

// Returns those of the documents that are produced, and quote one of the texts.
pub fn find_quotes(
  matter: Matter,
  ledger: Ledger,
  entries: [Entry],
  sought: [WithheldText],
  scope: Scope,
) -> List<Quote> {
  if entries.is_empty() or sought.is_empty() { return [] }
  Screen(matter, sought, scope).search(matter, ledger, entries)
}

pub fn refuse_any(found: [Quote]) {
  if found.is_empty() { return }
  list =
    system.unquoted_line(found.map(quote => "{quote.entry.id} quotes {quote.source.id}").join(", "))
  fail error.other("stopped, because withheld text would go out: {list}. See --quotes")
}
