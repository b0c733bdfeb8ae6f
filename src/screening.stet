// Keeps withheld text from going out inside another document.
import error
import system
import ./ledger { Ledger, Mark, Volume }
import ./matter { Matter }
import ./packing { Entry }
import ./quotes { Finder, Scope }
import ./texts

// What to do with a document that quotes a withheld one. Even `keep` refuses one that has the whole
// text: it only lets through those that share an email's body.
pub table Policy | scope: Scope {
  refuse         | :email_bodies_too
  withhold       | :email_bodies_too
  keep           | :whole_texts
}

data Quote { entry: Entry, source: Mark }

// Some marks, made ready to be searched for.
pub type Screen { pub readonly marks: List<Mark>, scope: Scope, finder: Finder }
  claim every mark in @marks {
    any source: Text {
      texts.is_named(source, mark.digest) and @finder.looks_for(mark.id, source, @scope)
    }
  }

// The screen has every one of the ledger's marks.
pub spec fn Screen.is_for(self, ledger: Ledger) -> Bool {
  every _, marks in ledger.marks {
    every mark in marks { @marks.has(mark) }
  }
}

// The text of each document that's produced has been searched, and nothing was found.
pub spec fn Screen.passes(self, ledger: Ledger, volume: Volume) -> Bool {
  @is_for(ledger) and every document in volume.documents { @passes_entry(ledger, document.entry) }
}

spec fn Screen.passes_entry(self, ledger: Ledger, entry: Entry) -> Bool {
  ledger.marks.has(entry.fingerprint) or any source: Text {
    texts.is_named(source, entry.digest) and @finder.finds_nothing_in(source)
  }
}

pub fn Screen.new(matter: Matter, take marks: List<Mark>, scope: Scope) -> Screen {
  claim if succeeds { result.marks == marks }

  passages = marks.filter_map(mark => {
    quotes.passage_of(mark.id, matter.read_text(mark.id, mark.digest), scope)
  })

  Screen { marks, scope, finder: Finder(passages) }
}

// Returns those of the documents that are produced, and quote one of the marked texts.
fn Screen.search(self, matter: Matter, ledger: Ledger, entries: [Entry]) -> List<Quote> {
  claim if succeeds and result.is_empty() {
    every entry in entries { @passes_entry(ledger, entry) }
  }

  entries.filter_map(entry => {
    if ledger.is_withheld(entry) { return none }
    id = try @finder.quoted_by(matter.read_text(entry.id, entry.digest))
    source = @marks.first_where(mark => mark.id == id) else panic("each passage is a mark's")
    Quote { entry, source }
  })
}

// The last check before a volume is sent.
pub fn Screen.check(self, matter: Matter, ledger: Ledger, volume: Volume) {
  proved require @is_for(ledger)
  claim if succeeds { @passes(ledger, volume) }

  refuse_any(@search(matter, ledger, volume.documents.map(document => document.entry)))
}

// Applies the policy to the quotations that come of the marks made since `was`, or of the
// `incoming` documents, which aren't in the ledger yet.
pub fn settle_quotes(
  matter: Matter,
  was: Ledger,
  edit ledger: Ledger,
  policy: Policy,
  incoming: [Entry] = [],
) {
  claim ledger.volumes == old ledger.volumes and ledger.follows(old ledger)

  var found = quotes_of_new_marks(matter, was, ledger, policy.scope)
    + find_quotes(matter, ledger, incoming, ledger.all_marks(), policy.scope)
  if policy is not :withhold { return refuse_any(found) }

  // A document that's withheld here may be quoted in its turn.
  entries = ledger.entries() + incoming
  while not found.is_empty() {
    var added = List<Mark>()
    for Quote { entry, source } in found {
      mark = Mark(entry, "{source.reason} (quotes {source.id})", Clock.now())
      ledger.withhold(entry.fingerprint, mark)
      added.push(mark)
    }

    found = find_quotes(matter, ledger, entries, added, policy.scope)
  }
}

// Packed documents are searched only for new marks, so that nobody has to keep a quotation twice.
fn quotes_of_new_marks(matter: Matter, was: Ledger, now: Ledger, scope: Scope) -> List<Quote> {
  var new_marks = List<Mark>()
  for fingerprint, marks in now.marks {
    if not was.marks.has(fingerprint) { new_marks.extend(marks) }
  }

  find_quotes(matter, now, now.entries(), new_marks, scope)
}

fn find_quotes(
  matter: Matter,
  ledger: Ledger,
  entries: [Entry],
  marks: [Mark],
  scope: Scope,
) -> List<Quote> {
  if entries.is_empty() or marks.is_empty() { return [] }
  Screen(matter, marks, scope).search(matter, ledger, entries)
}

fn refuse_any(found: [Quote]) {
  if found.is_empty() { return }
  list =
    system.unquoted_line(found.map(quote => "{quote.entry.id} quotes {quote.source.id}").join(", "))
  fail error.other("stopped, because withheld text would go out: {list}. See --quotes")
}
