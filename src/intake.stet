// Takes a batch of reviewed documents into a matter, and packs the new ones into volumes.
import error
import io
import time
import ./ledger { Ledger, Mark }
import ./matter { Matter }
import ./packing { Bundle, Entry }
import ./review { Row }
import ./sheets { Extent }
import ./texts

// What's kept in memory of a document once its text has been stored.
data Source { row: Row, digest: Text, fingerprint: Text, extent: Extent }

// `batch` holds review.csv and the files that it names. Documents that were packed before keep
// their numbers, so a batch can safely be packed again.
pub fn take_batch(
  matter: Matter,
  edit ledger: Ledger,
  batch: io.Folder,
  limit: Int,
  today: time.Date,
) {
  rows = review.families(batch.read_text("review.csv"))
  families = matter.store_texts(store => rows.map(family => family.map(row => {
    text = read_document(batch, row.file)
    store(text)
    describe(ledger, row, text)
  })))

  // Every mark comes first, since it also covers duplicates that are listed before it.
  for source in families.flat_map(family => family) {
    if source.row.decision is :withhold {
      mark = Mark {
        id: source.row.id,
        digest: source.digest,
        reason: source.row.reason,
        date: today,
      }

      ledger.withhold(source.fingerprint, mark)
    }
  }

  packed = Map.of(ledger.documents(), document => (document.entry.id, document.entry))
  var bundles = List<Bundle>()
  for family in families {
    if is_new(family, packed) { bundles.push(bundle(ledger, family)) }
  }

  volumes = packing.pack(bundles, limit) catch e {
    fail error.other(
      "document {e.id} and its attachments need {e.bytes} bytes, over the limit of {limit}"
    )
  }

  for volume in volumes {
    ledger.add_volume(volume) catch _ {
      fail error.other("this matter has run out of page numbers")
    }
  }
}

fn read_document(batch: io.Folder, file: Str) -> Text {
  contents = batch.read_text(file)

  // UTF-16 can pass for UTF-8, and its duplicates would then go unnoticed.
  if contents.has(0) { fail error.other("the file {file} isn't UTF-8 text") }
  contents.trim_prefix("\u{feff}")
}

fn describe(ledger: Ledger, row: Row, text: Str) -> Source {
  Source {
    row,
    digest: texts.digest(text),
    fingerprint: texts.fingerprint(row.id, text),
    extent: sheets.measure(ledger, text, row.parent is not none),
  }
}

// Fails unless the family is all new, or all packed already just as it is now.
fn is_new(family: [Source], packed: Map<Text, Entry>) -> Bool {
  head = family[0].row.id
  for source in family {
    id = source.row.id
    if packed.get(id) is some(entry) {
      if entry.digest != source.digest or entry.parent != source.row.parent {
        fail error.other("document {id} is already numbered, with another text or parent")
      }
    } else if packed.has(head) {
      fail error.other("document {id} can't join {head}, whose volume is already numbered")
    }
  }

  not packed.has(head)
}

fn bundle(ledger: Ledger, family: [Source]) -> Bundle {
  var whole = Bundle(entry_for(ledger, family[0]))
  for attachment in family[1..] { whole.attach(entry_for(ledger, attachment)) }
  whole
}

fn entry_for(ledger: Ledger, source: Source) -> Entry {
  row = source.row
  is_placeholder = ledger.marks.has(source.fingerprint)
  extent = if is_placeholder {
    sheets.measure(ledger, none, row.parent is not none)
  } else {
    source.extent
  }

  Entry {
    id: row.id,
    parent: row.parent,
    description: row.description,
    digest: source.digest,
    fingerprint: source.fingerprint,
    is_placeholder,
    page_count: extent.page_count,
    bytes: extent.bytes,
  }
}
