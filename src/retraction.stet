// Withholds documents that already have their numbers.
import error
import ./ledger { Ledger, Mark }
import ./matter { Matter }
import ./packing { Entry }
import ./screening { Policy }

pub fn mark(matter: Matter, edit ledger: Ledger, names: [Text], reason: Str, policy: Policy) {
  was = copy ledger
  for name in names {
    entry = find(ledger, name)
    ledger.withhold(entry.fingerprint, Mark(entry, reason, Clock.now()))
  }

  screening.settle_quotes(matter, was, edit ledger, policy)
}

// A document goes by its id, or by any of its page numbers.
fn find(ledger: Ledger, name: Str) -> Entry {
  number = name.strip_prefix("{ledger.prefix}-")?.parse_digits(10)
  found = ledger.volumes.flat_map(volume => volume.documents.filter(document => {
    document.entry.id == name
      or (number is some(page) and document.first_page <= page <= document.last_page)
  }))

  match found {
    [document] => document.entry
    [] => fail error.other("no document has the id or page number {name}")
    else => fail error.other("the name {name} is one document's id and another's page number")
  }
}
