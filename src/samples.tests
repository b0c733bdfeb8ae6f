// Made-up documents for the tests of other modules.
import time
import ./ledger { Ledger, Mark }
import ./packing { Bundle, Entry, PageCount }
import ./spans { Span }

pub fn entry(id: Str, bytes: Size = 1000, page_count: PageCount = 1) -> Entry {
  Entry {
    id,
    parent: none,
    description: "",
    digest: id,
    fingerprint: id,
    is_placeholder: false,
    page_count,
    bytes,
  }
}

// An email of two pages, and attachments of one page each. Each document takes up 1,000 bytes.
pub fn family(id: Str, attachments: Int = 0) -> Bundle {
  var bundle = Bundle(entry(id, page_count: 2))
  for number in 1..=attachments {
    bundle.attach(Entry { ..entry("{id}.{number}"), parent: id })
  }

  bundle
}

pub fn mark(id: Str, reason: Str = "privileged") -> Mark {
  Mark { id, digest: id, reason, date: time.date(Moment.epoch()) }
}

// Has a and its attachment a.1 in one volume, and b in a second.
pub fn two_volumes() -> Ledger {
  var sample = Ledger("ACME")
  sample.add_volume(family("a", 1))
  sample.add_volume(family("b"))
  sample
}

// Hides one more span of the document with this id.
pub fn hide(edit sample: Ledger, id: Str, start: Size, end: Size) {
  var redactions = copy sample.redactions
  redactions.hide(id, [], [Span { start, end }])
  sample.redact(redactions)
}
