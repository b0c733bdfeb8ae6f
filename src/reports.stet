// What a ledger says, for people to read.
import csv
import error
import ./ledger { Document, Ledger, PageNumber }
import ./packing { Entry }
import ./redactions { Ground }
import ./screening { Quote }

pub fn volume_line(ledger: Ledger, at: Size) -> Text {
  volume = ledger.volumes[at]
  range = "{ledger.page_name(volume.first_page())} to {ledger.page_name(volume.last_page())}"
  withheld = ledger.withheld_count(volume)
  var contents = "{volume.documents.size.with_noun("document", "documents")}, {withheld} withheld"
  redacted = volume.documents.count(document => ledger.is_redacted(document.entry))
  if redacted > 0 { contents.add(", {redacted} redacted") }
  "{ledger.volume_name(at)}  {range}  {contents}  {ledger.state(volume).label}"
}

// Lists the documents that a command has withheld, redacted, corrected or kept, and the volumes
// that it has added or outdated.
pub fn changes(was: Ledger, now: Ledger, kept: [Quote]) -> List<Text> {
  sources = Map.of(kept, quote => (quote.entry.id, quote.source.id))
  var lines = List<Text>()
  for at, volume in now.volumes {
    was_numbered = at < was.volumes.size
    for place, document in volume.documents {
      entry = document.entry
      was_withheld = was_numbered and was.is_withheld(entry)
      had_hidden = if was_numbered { was.hidden_in(entry).size } else { 0 }
      if not was_withheld and now.mark_of(entry) is some(mark) {
        action = if entry.is_placeholder { "Withheld" } else { "Retracted" }
        why = if mark.id == entry.id { mark.reason } else { "a duplicate of {mark.id}" }
        lines.push("{action} {locate(now, document)}: {why}")
      } else if now.hidden_in(entry).size > had_hidden {
        reasons = now.grounds(entry).map(ground => ground.reason).join("; ")
        lines.push("Redacted {locate(now, document)}: {reasons}")
      } else if was_numbered and own_words(was, at, place) != own_words(now, at, place) {
        lines.push("Corrected {locate(now, document)}")
      }

      if sources.get(entry.id) is some(source) {
        lines.push("Kept {locate(now, document)}: quotes {source}")
      }
    }
  }

  for at, volume in now.volumes {
    if at >= was.volumes.size or now.state(volume) is :outdated | :unredacted {
      lines.push(volume_line(now, at))
    }
  }

  lines
}

// Returns a document's description, its reason unless that's a duplicate's, and why it's redacted.
fn own_words(ledger: Ledger, volume_at: Size, place: Size) -> (Text, Text?, List<Ground>) {
  entry = ledger.volumes[volume_at].documents[place].entry
  mark = ledger.mark_of(entry)
  (entry.description, if mark?.id == entry.id { mark?.reason } else { none }, ledger.grounds(entry))
}

fn locate(ledger: Ledger, document: Document) -> Text {
  "{document.entry.id} at {ledger.page_name(document.first_page)}"
}

// Lists every document, in the order of its page numbers.
pub fn index(ledger: Ledger) -> Text {
  var sheet = csv.Writer.for_people(',')
  sheet.write_row(document_columns)
  for at, volume in ledger.volumes {
    for document in volume.documents { sheet.write_row(document_cells(ledger, at, document)) }
  }

  finish(edit sheet)
}

// Lists every document that's withheld, retracted or redacted, and why. It has none of their text.
pub fn withholding_log(ledger: Ledger) -> Text {
  var sheet = csv.Writer.for_people(',')
  sheet.write_row(document_columns + ["reason", "marked_on", "duplicate_of"])
  for at, volume in ledger.volumes {
    for document in volume.documents {
      for ground in ledger.grounds(document.entry) {
        if not (ground.first_page <= ground.last_page < document.entry.page_count) {
          fail error.other("the ledger is damaged: a redaction is outside {document.entry.id}")
        }

        first = document.first_page + ground.first_page
        cells =
          range_cells(ledger, at, document.entry, first, document.first_page + ground.last_page)
        sheet.write_row(cells + [ground.reason, "{ground.date}", ""])
      }

      mark = ledger.mark_of(document.entry) else continue
      original = if mark.id == document.entry.id { "" } else { mark.id }
      sheet.write_row(document_cells(ledger, at, document) + [mark.reason, "{mark.date}", original])
    }
  }

  finish(edit sheet)
}

const document_columns: List<Text> = [
  "first_page", "last_page", "pages", "volume", "id", "parent", "treatment", "description",
]

fn document_cells(ledger: Ledger, volume_at: Size, document: Document) -> List<Text> {
  range_cells(ledger, volume_at, document.entry, document.first_page, document.last_page)
}

fn range_cells(
  ledger: Ledger,
  volume_at: Size,
  entry: Entry,
  first: PageNumber,
  last: PageNumber,
) -> List<Text> {
  [
    ledger.page_name(first),
    ledger.page_name(last),
    "{last - first + 1}",
    ledger.volume_name(volume_at),
    entry.id,
    entry.parent else "",
    treatment(ledger.is_withheld(entry), entry.is_placeholder, ledger.is_redacted(entry)),
    entry.description,
  ]
}

table treatment(is_withheld: Bool, is_placeholder: Bool, is_redacted: Bool) -> Str {
  false | _     | false => "produced"
  false | _     | true  => "redacted"
  true  | true  | _     => "withheld"
  true  | false | _     => "retracted"
}

// Excel needs the byte-order mark to read UTF-8.
fn finish(edit sheet: csv.Writer) -> Text { "\u{feff}{sheet.take_text()}" }
