// Takes a batch of reviewed documents into a matter, and packs the new ones into volumes.
import error
import io
import ./ledger { Ledger, Mark }
import ./matter { Matter }
import ./packing { Bundle, Entry }
import ./review { Row }
import ./screening { Policy }
import ./sheets
import ./texts

// `batch` holds review.csv and the files that it names. Documents that were packed before keep
// their numbers, so a batch can safely be packed again.
pub fn take_batch(
  matter: Matter,
  edit ledger: Ledger,
  batch: io.Folder,
  limit: Int,
  policy: Policy,
) {
  was = copy ledger
  rows = review.families(batch.read_text("review.csv"))
  families = matter.store_texts(store => rows.map(family => family.map(row => {
    text = read_document(batch, row.file)
    store(text)
    entry = describe(was, row, text)
    if row.decision is :withhold {
      ledger.withhold(entry.fingerprint, Mark(entry, row.reason, Clock.now()))
    }

    entry
  })))

  // Every mark comes before any number, since a withheld document takes only one page.
  packed = Map.of(was.entries(), entry => (entry.id, entry))
  new_families = families.filter(family => is_new(family, packed))
  screening.settle_quotes(matter, was, edit ledger, policy, new_families.flat_map(family => family))

  volumes = packing.pack(new_families.map(family => bundle(ledger, family)), limit) catch e {
    fail error.other(
      "document {e.id} and its attachments need {e.bytes} bytes, over the limit of {limit}"
    )
  }

  for volume in volumes {
    ledger.add_volume(volume) catch _ {
      fail error.other("this matter has run out of page numbers")
    }
  }
}

fn read_document(batch: io.Folder, file: Str) -> Text {
  contents = batch.read_text(file)

  // UTF-16 can pass for UTF-8, and its duplicates would then go unnoticed.
  if contents.has(0) { fail error.other("the file {file} isn't UTF-8 text") }
  contents.trim_prefix("\u{feff}")
}

fn describe(ledger: Ledger, row: Row, text: Str) -> Entry {
  extent = sheets.measure(ledger, text, row.parent is not none)
  Entry {
    id: row.id,
    parent: row.parent,
    description: row.description,
    digest: texts.digest(text),
    fingerprint: texts.fingerprint(row.id, text),
    is_placeholder: false,
    page_count: extent.page_count,
    bytes: extent.bytes,
  }
}

// Fails unless the family is all new, or all packed already just as it is now.
fn is_new(family: [Entry], packed: Map<Text, Entry>) -> Bool {
  head = family[0].id
  for entry in family {
    if packed.get(entry.id) is some(earlier) {
      if earlier.digest != entry.digest or earlier.parent != entry.parent {
        fail error.other("document {entry.id} is already numbered, with another text or parent")
      }
    } else if packed.has(head) {
      fail error.other("document {entry.id} can't join {head}, whose volume is already numbered")
    }
  }

  not packed.has(head)
}

fn bundle(ledger: Ledger, family: [Entry]) -> Bundle {
  var whole = Bundle(or_placeholder(ledger, family[0]))

  // allow(slow-guard): the search for a parent usually stops at the first entry, the email.
  for attachment in family[1..] { whole.attach(or_placeholder(ledger, attachment)) }
  whole
}

fn or_placeholder(ledger: Ledger, entry: Entry) -> Entry {
  if not ledger.is_withheld(entry) { return entry }
  extent = sheets.measure(ledger, none, entry.parent is not none)
  Entry { ..entry, is_placeholder: true, page_count: extent.page_count, bytes: extent.bytes }
}
