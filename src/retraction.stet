// Withholds documents that already have their numbers.
import error
import time
import ./ledger { Ledger, Mark }
import ./matter { Matter }
import ./packing { Entry }
import ./screening { Quote }
import ./settling { Policy }

// Returns the quotations that it keeps.
pub fn mark(
  matter: Matter,
  edit ledger: Ledger,
  names: [Text],
  reason: Str,
  policy: Policy,
) -> List<Quote> {
  claim if succeeds { are_withheld(ledger, names) }
  claim ledger.follows(old ledger)

  was = copy ledger
  var named = List<Entry>()
  for name in names {
    entry = find(ledger, name)
    date = ledger.marked_on(entry) else time.date(Clock.now())
    ledger.withhold(entry.fingerprint, Mark(entry, reason, date))
    named.push(entry)
  }

  settling.settle_quotes(matter, was, edit ledger, policy, named: named)
}

// Each name has been looked up, and that document's fingerprint, which its duplicates share, is
// marked.
pub spec fn are_withheld(ledger: Ledger, names: [Text]) -> Bool {
  every name in names {
    any find(_, asked) returned entry { asked == name and ledger.marks.has(entry.fingerprint) }
  }
}

// A document goes by its id, or by any of its page numbers.
fn find(ledger: Ledger, name: Str) -> Entry {
  claim if succeeds { ledger.numbered().has(result) }
  claim if succeeds {
    every entry in ledger.numbered() { entry.id != name or entry == result }
  }

  number = name.strip_prefix("{ledger.prefix}-")?.parse_digits(10)
  found = ledger.volumes.flat_map(volume => volume.documents.filter(document => {
    document.entry.id == name
      or (number is some(page) and document.first_page <= page <= document.last_page)
  }))

  prove every volume in ledger.volumes {
    every document in volume.documents { document.entry.id != name or found.has(document) }
  }

  prove every entry in ledger.numbered() {
    any volume in ledger.volumes {
      any document in volume.documents { document.entry == entry }
    }
  }

  match found {
    [document] => document.entry
    [] => fail error.other("no document has the id or page number {name}")
    else => fail error.other("the name {name} is one document's id and another's page number")
  }
}
