// Takes a batch of reviewed documents into a matter, and packs the new ones into volumes.
part proofs/intake

import error
import io
import system
import time
import ./hiding
import ./ledger { Ledger, Mark }
import ./matter { Batch, Matter, read_document }
import ./packing { Bundle, Entry }
import ./passage_list { PassageList }
import ./review { Row }
import ./screening { Quote }
import ./settling { Policy }
import ./sheets
import ./texts

// The folder at `path` holds review.csv, the files that it names and any redactions.csv. Documents
// that were packed before keep their numbers, so a batch can safely be packed again, to correct
// their reasons and descriptions. Returns the quotations that it keeps.
pub fn take_batch(
  matter: Matter,
  edit ledger: Ledger,
  path: Path,
  limit: Int,
  policy: Policy,
  is_preview: Bool,
) -> List<Quote> {
  // No row is lost, and nor is its parent or a decision to withhold it.
  claim if succeeds {
    any review.families(_) returned row_families {
      every family in row_families {
        every row in family { is_recorded(ledger, row) }
      }
    }
  }

  // A document that was ever marked is withheld, even if it was discarded and its text has changed.
  claim if succeeds {
    any read_entries(_, _, _) returned entry_families {
      every family in entry_families {
        every entry in family {
          ledger.is_withheld(entry) or not (old ledger).has_marked(entry.id)
        }
      }
    }
  }

  // A new id is numbered as often as it's listed, which is once, and nothing else is numbered.
  claim if succeeds {
    any review.families(_) returned row_families {
      every id: Text {
        ledger.times_numbered(id)
          == if (old ledger).times_numbered(id) > 0 {
            (old ledger).times_numbered(id)
          } else {
            review.times_listed(row_families, id)
          }
      }
    }
  }

  claim if succeeds {
    any review.families(_) returned row_families {
      has_legends_of(old ledger, ledger, row_families)
    }
  }

  // A numbered document keeps its legend, even if its volume is only packed.
  claim if succeeds {
    every entry in (old ledger).numbered() { has_legend(ledger, entry.id, entry.legend.cell) }
  }

  // Each new volume is within the limit.
  claim if succeeds {
    every at in (old ledger).volumes.size..ledger.volumes.size {
      ledger.volumes[at].room() <= limit
    }
  }

  claim ledger.follows(old ledger)
  claim if is_preview { Matter.store_texts never called }

  was = copy ledger
  folder = io.Folder.open_to_read(path)
  row_families = review.families(folder.read_text("review.csv"))
  passages = read_passages(folder)
  entry_families = read_entries(was, folder, row_families)
  batch = Batch { folder: path, files: files_by_digest(row_families, entry_families) }
  sources = matter.with_batch(batch)
  proof entries_are_as_listed(row_families, entry_families)

  // Every mark comes before any number, since a withheld document takes only one page.
  make_marks(edit ledger, row_families, entry_families)
  new_families = not_yet_numbered(was, entry_families)
  incoming = new_families.flat_map(family => family)
  hiding.redact_listed(sources, edit ledger, passages, :new_only, incoming)

  // Settling reads other batches' texts, and a damaged one mustn't stop these from being mended.
  if not is_preview { matter.store_texts(batch) }
  kept = settling.settle_quotes(sources, was, edit ledger, policy, incoming)
  add_volumes(edit ledger, new_families, limit)
  check_still_withheld(was, ledger, entry_families)
  prove every family in row_families {
    every row in family { is_recorded(ledger, row) }
  }

  prove every family in entry_families {
    every entry in family {
      if was.times_numbered(entry.id) == 0 or entry.legend is not :absent {
        has_legend(ledger, entry.id, entry.legend.cell)
      }
    }
  }

  prove has_legends_of(was, ledger, row_families)
  correct_descriptions(edit ledger, row_families)
  kept
}

// The row's document has its numbers and its parent, and is withheld if the row says so.
spec fn is_recorded(ledger: Ledger, row: Row) -> Bool {
  any entry in ledger.numbered() {
    entry.id == row.id
      and entry.parent == row.parent
      and (row.decision is :produce or ledger.marks.has(entry.fingerprint))
  }
}

// A new document has its own row's legend, and no row's legend is ever ignored.
spec fn has_legends_of(was: Ledger, now: Ledger, row_families: [List<Row>]) -> Bool {
  every family in row_families {
    every row in family {
      if was.times_numbered(row.id) == 0 or row.legend != "" { has_legend(now, row.id, row.legend) }
    }
  }
}

// The document is numbered, with the legend that review.csv writes as `cell`.
spec fn has_legend(ledger: Ledger, id: Str, cell: Str) -> Bool {
  any entry in ledger.numbered() { entry.id == id and entry.legend.cell == cell }
}

fn read_entries(ledger: Ledger, folder: io.Folder, row_families: [List<Row>]) -> List<List<Entry>> {
  claim if succeeds { are_entries_of(row_families, result) }

  row_families.map(
    family => family.map(row => entry_of(ledger, row, read_document(folder, row.file)))
  )
}

fn files_by_digest(row_families: [List<Row>], entry_families: [List<Entry>]) -> Map<Text, Text> {
  var files = Map<Text, Text>()
  for at, family in row_families {
    for place, row in family { files[entry_families[at][place].digest] = row.file }
  }

  files
}

fn read_passages(folder: io.Folder) -> PassageList {
  usual = "redactions.csv"
  files = folder.list_names().filter(name => name.equals_no_case_ascii(usual))
  if files.size > 1 {
    names = system.unquoted_line(files.join(", "))
    fail error.other("the batch has more than one list of passages: {names}")
  }

  file = files.first() else return PassageList { file: usual, rows: [] }
  passage_list.parse(file, folder.read_text(file))
}

fn make_marks(edit ledger: Ledger, row_families: [List<Row>], entry_families: [List<Entry>]) {
  proved require are_entries_of(row_families, entry_families)
  claim ledger.volumes == old ledger.volumes and ledger.follows(old ledger)
  claim every at, family in row_families {
    every place, row in family {
      row.decision is :produce or ledger.marks.has(entry_families[at][place].fingerprint)
    }
  }

  today = time.date(Clock.now())
  dates = Map.of(ledger.entries(), entry => (entry.id, ledger.marked_on(entry) else today))
  for at, family in row_families {
    for place, row in family {
      entry = entry_families[at][place]
      if row.decision is :withhold {
        ledger.withhold(entry.fingerprint, Mark(entry, row.reason, dates.get(entry.id) else today))
      }
    }
  }
}

fn correct_descriptions(edit ledger: Ledger, row_families: [List<Row>]) {
  claim ledger.is_rewording_of(old ledger) and identical(ledger.marks, old ledger.marks)
  claim every id: Text { ledger.times_numbered(id) == (old ledger).times_numbered(id) }
  claim every row: Row {
    if is_recorded(old ledger, row) { is_recorded(ledger, row) }
  }

  claim every entry in (old ledger).numbered() { has_legend(ledger, entry.id, entry.legend.cell) }

  described = row_families.flat_map(family => family.filter(row => not row.description.is_blank()))
  ledger.redescribe(Map.of(described, row => (row.id, row.description)))

  // Only descriptions have changed, and none of the claims about entries reads them.
  prove are_same_documents(ledger.numbered(), (old ledger).numbered())
}

fn not_yet_numbered(ledger: Ledger, entry_families: [List<Entry>]) -> List<List<Entry>> {
  claim if succeeds {
    every family in entry_families {
      result.has(family) or every entry in family {
        any earlier in ledger.numbered() { is_repeat(earlier, entry) }
      }
    }
  }

  claim if succeeds {
    every id: Text {
      times_in(result, id)
        == if ledger.times_numbered(id) > 0 { 0 } else { times_in(entry_families, id) }
    }
  }

  packed = Map.of(ledger.entries(), entry => (entry.id, entry))
  prove every id: Text { packed.has(id) == (ledger.times_numbered(id) > 0) }
  var new_families = List<List<Entry>>()
  for at, family in entry_families {
    invariant every id: Text {
      times_in(new_families, id)
        == if packed.has(id) { 0 } else { times_in(entry_families[..at], id) }
    }

    if is_new(family, packed) { new_families.push(family) }
  }

  new_families
}

fn add_volumes(edit ledger: Ledger, entry_families: [List<Entry>], limit: Int) {
  claim ledger.follows(old ledger) and (old ledger).volumes.is_prefix_of(ledger.volumes)
  claim if succeeds {
    every family in entry_families {
      every entry in family { has_entry(ledger, entry) }
    }
  }

  claim if succeeds {
    every id: Text {
      ledger.times_numbered(id) == (old ledger).times_numbered(id) + times_in(entry_families, id)
    }
  }

  claim if succeeds {
    every at in (old ledger).volumes.size..ledger.volumes.size {
      ledger.volumes[at].room() <= limit
    }
  }

  bundles = entry_families.map(family => bundle(ledger, family))
  volumes = packing.pack(bundles, limit) catch e {
    fail error.other(
      "document {e.id} and its attachments need {e.bytes} bytes, over the limit of {limit}"
    )
  }

  for at, volume in volumes {
    invariant ledger.numbered() == (old ledger).numbered() + packing.entries_of(volumes[..at])

    // Each volume that has been added takes just the room that its bundle did.
    invariant every added in (old ledger).volumes.size..ledger.volumes.size {
      ledger.volumes[added].room() <= limit
    }

    ledger.add_volume(volume) catch _ {
      fail error.other("this matter has run out of page numbers")
    }
  }

  prove ledger.numbered() == (old ledger).numbered() + packing.entries_of(bundles)
  proof bundles_hold(entry_families, bundles)
}

// A mark goes by the text, so it doesn't cover a document that was discarded and has changed since.
fn check_still_withheld(was: Ledger, now: Ledger, entry_families: [List<Entry>]) {
  claim fails == any family in entry_families {
    any entry in family { was.has_marked(entry.id) and not now.is_withheld(entry) }
  }

  marked = Set.of(was.all_marks().map(mark => mark.id))
  for family in entry_families {
    for entry in family {
      if marked.has(entry.id) and not now.is_withheld(entry) {
        fail error.other(
          "document {entry.id} was withheld, with another text: withhold it, or give it a new id"
        )
      }
    }
  }
}

fn entry_of(ledger: Ledger, row: Row, text: Str) -> Entry {
  legend = row.parse_legend()
  extent = sheets.measure(ledger, text, row.parent is not none, legend)
  Entry {
    id: row.id,
    parent: row.parent,
    description: row.description,
    digest: texts.digest(text),
    fingerprint: texts.fingerprint(row.id, text),
    is_placeholder: false,
    page_count: extent.page_count,
    bytes: extent.bytes,
    legend,
  }
}

// Fails unless the family is all new, or all packed already just as it is now.
fn is_new(family: [Entry], packed: Map<Text, Entry>) -> Bool {
  claim if succeeds {
    every entry in family {
      if packed.get(entry.id) is some(earlier) {
        not result and is_repeat(earlier, entry)
      } else {
        result
      }
    }
  }

  head = family[0].id
  for entry in family {
    if packed.get(entry.id) is some(earlier) {
      if not is_same_document(earlier, entry) or not packed.has(head) {
        fail error.other("document {entry.id} is already numbered, with another text or parent")
      }

      if entry.legend is not :absent and entry.legend != earlier.legend {
        fail error.other("document {entry.id} is already numbered, so its legend can't change")
      }
    } else if packed.has(head) {
      fail error.other("document {entry.id} can't join {head}, whose volume is already numbered")
    }
  }

  not packed.has(head)
}

fn is_same_document(a: Entry, b: Entry) -> Bool {
  a.id == b.id and a.parent == b.parent and a.digest == b.digest and a.fingerprint == b.fingerprint
}

fn bundle(ledger: Ledger, family: [Entry]) -> Bundle {
  claim are_same_documents(result.entries, family)

  var whole = Bundle(or_placeholder(ledger, family[0]))

  // allow(slow-guard): the search for a parent usually stops at the first entry, the email.
  for attachment in family[1..] { whole.attach(or_placeholder(ledger, attachment)) }
  whole
}

fn or_placeholder(ledger: Ledger, entry: Entry) -> Entry {
  if not ledger.is_withheld(entry) { return entry }
  extent = sheets.measure(ledger, none, entry.parent is not none)
  Entry { ..entry, is_placeholder: true, page_count: extent.page_count, bytes: extent.bytes }
}
