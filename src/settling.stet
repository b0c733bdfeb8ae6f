// Carries out --quotes: finds the quotations that nobody has decided on yet, and applies a policy.
import time
import ./hiding { Passage }
import ./ledger { Ledger, Mark }
import ./matter { Matter }
import ./needles { Needle, Scope }
import ./packing { Entry }
import ./quotes { Finder }
import ./screening { Quote, find_quotes, refuse_any }
import ./withheld_texts { WithheldText, digests }

// What to do with a document that quotes a withheld one. Even `keep` refuses one that has the whole
// text: it only lets through those that share an email's body. `redact` hides what's quoted.
pub type Policy = refuse | withhold | keep | redact

// The texts that some documents were searched for, and the quotations that were found.
data Finding { sought: List<WithheldText>, quotes: List<Quote> }

// `was` is the ledger from before this command, the `incoming` documents aren't in the ledger yet,
// and the `named` ones are being retracted. Returns the quotations that it keeps.
pub fn settle_quotes(
  matter: Matter,
  was: Ledger,
  edit ledger: Ledger,
  policy: Policy,
  incoming: [Entry] = [],
  named: [Entry] = [],
) -> List<Quote> {
  claim ledger.volumes == old ledger.volumes and ledger.follows(old ledger)

  findings = find_unsettled(matter, was, ledger, incoming, named)
  found = findings.flat_map(finding => finding.quotes)
  match policy {
    :refuse => refuse_any(found)
    :withhold => withhold_quoting(matter, edit ledger, found, incoming)
    :keep => refuse_any(findings.flat_map(finding => finding.whole_quotes(matter, ledger)))
    :redact => redact_quoted(matter, edit ledger, findings, incoming)
  }

  if policy is :keep { found } else { [] }
}

// ## What's unsettled

// An incoming document is searched for every withheld text. A numbered one is only searched for
// those that aren't settled, so that nobody has to keep a quotation twice.
fn find_unsettled(
  matter: Matter,
  was: Ledger,
  ledger: Ledger,
  incoming: [Entry],
  named: [Entry],
) -> List<Finding> {
  withheld = withheld_texts.of(ledger, incoming)
  unsettled = withheld_texts.distinct(withheld, except: settled_digests(was, withheld, named))
  [
    search(matter, ledger, ledger.entries(), unsettled),
    search(matter, ledger, incoming, withheld_texts.distinct(withheld)),
  ]
}

// Returns the digests of the texts that `was` withheld, apart from those of the `named` documents
// and of all their duplicates.
fn settled_digests(was: Ledger, withheld: [WithheldText], named: [Entry]) -> Set<Text> {
  fingerprints = Set.of(named.map(entry => entry.fingerprint))
  reopened = withheld.filter(text => fingerprints.has(text.fingerprint))
  digests(withheld_texts.of(was)).difference(digests(reopened))
}

// Finds the documents that show a withheld text or an email's body. The body usually stands for the
// whole email in the search, but it may be hidden while the headers show.
fn search(matter: Matter, ledger: Ledger, entries: [Entry], sought: [WithheldText]) -> Finding {
  found = find_quotes(matter, ledger, entries, sought, :whole_or_body)
  var by_id = Map.of(found, quote => (quote.entry.id, quote))
  redacted = entries.filter(entry => ledger.is_redacted(entry) and not by_id.has(entry.id))
  for quote in find_quotes(matter, ledger, redacted, sought, :whole_text) {
    by_id[quote.entry.id] = quote
  }

  Finding { sought, quotes: entries.filter_map(entry => by_id.get(entry.id)) }
}

// ## The policies

fn reason_for_quoting(source: WithheldText) -> Text { "{source.reason} (quotes {source.id})" }

// A document that's withheld here may be quoted in its turn.
fn withhold_quoting(matter: Matter, edit ledger: Ledger, found: [Quote], incoming: [Entry]) {
  claim ledger.volumes == old ledger.volumes and ledger.follows(old ledger)

  var waiting = copy found
  while not waiting.is_empty() {
    settled = digests(withheld_texts.of(ledger, incoming))
    for Quote { entry, source } in waiting {
      mark = Mark(entry, reason_for_quoting(source), time.date(Clock.now()))
      ledger.withhold(entry.fingerprint, mark)
    }

    added = withheld_texts.distinct(withheld_texts.of(ledger, incoming), except: settled)
    waiting = search(matter, ledger, ledger.entries() + incoming, added).quotes
  }
}

// A document that was found to have one email's body may also have all of another text.
fn Finding.whole_quotes(self, matter: Matter, ledger: Ledger) -> List<Quote> {
  find_quotes(matter, ledger, @quotes.map(quote => quote.entry), @sought, :whole_text)
}

fn redact_quoted(matter: Matter, edit ledger: Ledger, findings: [Finding], incoming: [Entry]) {
  claim hiding.only_redacts(old ledger, ledger)

  quoted = findings.flat_map(finding => finding.quoted_parts(matter, ledger))
  hiding.redact_everywhere(matter, edit ledger, distinct_passages(quoted), incoming)
}

// Returns each withheld text and email body that shows in the documents that were found. A document
// may show several, though its Quote only names one.
fn Finding.quoted_parts(self, matter: Matter, ledger: Ledger) -> List<Passage> {
  if @quotes.is_empty() { return [] }
  parts = distinct_passages(@sought.flat_map(withheld => parts_of(matter, withheld)))
  finder = Finder(parts.map(part => part.needles))
  var shown = Set<Size>()
  for Quote { entry, .. } in @quotes {
    text = matter.read_text(entry.id, entry.digest)
    shown.extend(finder.occurrences(text, ledger.hidden_in(entry)).keys())
  }

  shown.map(at => parts[at])
}

// Returns a passage for the whole text, and one for its body, which has no needles unless it
// counts.
fn parts_of(matter: Matter, withheld: WithheldText) -> List<Passage> {
  text = matter.read_text(withheld.id, withheld.digest)
  reason = reason_for_quoting(withheld)
  [Scope.whole_text, :email_body].map(scope => Passage { needles: needles.of(text, scope), reason })
}

// Keeps the first of any that are the same passage, as that's the one that a refusal names.
fn distinct_passages(take passages: List<Passage>) -> List<Passage> {
  var seen = Set<List<Needle>>(), firsts = List<Passage>()
  for passage in take passages {
    needles = passage.needles.map(needle => needle.undivided())
    if seen.has(needles) { continue }
    seen.add(needles)
    firsts.push(passage)
  }

  firsts
}
