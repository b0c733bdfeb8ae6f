// The texts that a matter withholds: each one that's marked, and each duplicate with other spacing.
import ./ledger { Ledger, Mark }
import ./packing { Entry }

// `id` is a document that has the text. A duplicate has the reason of the mark that withholds it.
pub data WithheldText { id: Text, digest: Text, fingerprint: Text, reason: Text }

fn of_mark(fingerprint: Str, mark: Mark) -> WithheldText {
  WithheldText { id: mark.id, digest: mark.digest, fingerprint, reason: mark.reason }
}

pub spec fn has_every_mark(withheld: [WithheldText], ledger: Ledger) -> Bool {
  every fingerprint, marks in ledger.marks {
    every mark in marks { withheld.has(of_mark(fingerprint, mark)) }
  }
}

// Returns one for each mark, and then one for each other text among their duplicates, whether those
// are numbered or `incoming`. A duplicate is sought by itself, since its line breaks say where an
// email's body starts, and which words are headings and stamps.
pub fn of(ledger: Ledger, incoming: [Entry] = []) -> List<WithheldText> {
  claim has_every_mark(result, ledger)

  var marked = List<WithheldText>()
  for fingerprint, marks in ledger.marks {
    marked.extend(marks.map(mark => of_mark(fingerprint, mark)))
  }

  marked + duplicates(ledger, incoming, digests(marked))
}

pub fn digests(withheld: [WithheldText]) -> Set<Text> { Set.of(withheld.map(text => text.digest)) }

// Returns each text once, however many marks it has, and leaves out those with these digests.
pub fn distinct(withheld: [WithheldText], take except: Set<Text> = Set()) -> List<WithheldText> {
  var firsts = List<WithheldText>()
  for text in withheld {
    if except.has(text.digest) { continue }
    except.add(text.digest)
    firsts.push(text)
  }

  firsts
}

fn duplicates(ledger: Ledger, incoming: [Entry], take seen: Set<Text>) -> List<WithheldText> {
  numbered = ledger.volumes.flat_map(volume => {
    volume.documents.filter_map(document => unseen_duplicate(ledger, document.entry, edit seen))
  })

  numbered + incoming.filter_map(entry => unseen_duplicate(ledger, entry, edit seen))
}

// Returns the entry's text if it's withheld, unless its digest has been `seen`.
fn unseen_duplicate(ledger: Ledger, entry: Entry, edit seen: Set<Text>) -> WithheldText? {
  if seen.has(entry.digest) { return none }
  mark = try ledger.mark_of(entry)
  seen.add(entry.digest)
  WithheldText { ..of_mark(entry.fingerprint, mark), id: entry.id, digest: entry.digest }
}
