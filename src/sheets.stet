// Lays out a volume as the other side sees it: numbered sheets, each ended by a form feed.
part printout, proofs/sheets

import error
import ./blackout
import ./ledger { Document, Ledger, PageNumber, Volume }
import ./legends { Legend }
import ./packing { Entry, PageCount }
import ./pages { form_feed }
import ./spans { Span }
import ./texts

const withheld_notice = "[This document has been withheld.]\n"
const retracted_notice = "[This page has been retracted.]\n"

data Sheet { heading: Text, body: Text, legend: Legend, page: PageNumber }

fn print(ledger: Ledger, sheet: Sheet) -> Text {
  claim result == printed(ledger, sheet) + [form_feed]

  number = ledger.page_name(sheet.page).pad_start(pages.columns)
  "{sheet.heading}\n\n{sheet.body}\n{sheet.legend.line()}{number}\n\u{c}"
}

fn heading(ledger: Ledger, first: PageNumber, last: PageNumber, parent: PageNumber?) -> Text {
  claim result == heading_text(ledger, first, last, parent)

  range = "Document {ledger.page_name(first)} to {ledger.page_name(last)}"
  if parent is some(page) { "{range}, attached to {ledger.page_name(page)}" } else { range }
}

pub data Extent { page_count: PageCount, bytes: Size }

// Measures a document, or its placeholder if there's no text. Each page gets room for the longer of
// a notice and its text with its legend, so that a retraction can't take a volume over its limit.
pub fn measure(
  ledger: Ledger,
  text: Str?,
  is_attachment: Bool,
  legend: Legend = :absent,
) -> Extent {
  // Every page number is as wide as page 1's.
  top = heading(ledger, 1, 1, if is_attachment { 1 } else { none })
  margins = print(ledger, Sheet { heading: top, body: "", legend: :absent, page: 1 }).size
  produced = text else return Extent { page_count: 1, bytes: margins + withheld_notice.size }
  bodies = pages.split(produced)
  legend_bytes = legend.line().size
  Extent {
    page_count: bodies.size,
    bytes: bodies.sum(body => margins + max(body.size + legend_bytes, retracted_notice.size)),
  }
}

spec fn are_named(sources: Map<Text, Text>) -> Bool {
  every digest, source in sources { texts.is_named(source, digest) }
}

// `sources` has the text of each document that isn't withheld, by its digest.
pub fn render(ledger: Ledger, volume: Volume, sources: Map<Text, Text>) -> Text {
  proved require are_named(sources)
  claim if succeeds {
    is_printout(result, ledger, volume) and result.size <= volume.room()
  }

  first_pages = Map.of(volume.documents, document => (document.entry.id, document.first_page))
  var output = ""
  for document in volume.documents {
    parent = document.entry.parent.map(
      id => first_pages.get(id) else fail damaged("an attachment has lost its email")
    )
    prove is_heading(
      heading_text(ledger, document.first_page, document.last_page, parent),
      ledger,
      volume,
      document,
    )
    for place, sheet in sheets_of(ledger, document, parent, sources) {
      invariant is_printed_before(output, ledger, volume, document.first_page + place)

      proof heading_has_no_form_feed(ledger, document.first_page, document.last_page, parent)
      proof sheet_has_no_form_feed(ledger, sheet)
      proof one_more_sheet(output, printed(ledger, sheet), ledger, volume, sheet.page)
      output.add(print(ledger, sheet))
    }
  }

  if output.size > volume.documents.sum(document => document.entry.bytes) {
    fail damaged("a volume is larger than it was measured to be")
  }

  output
}

fn sheets_of(
  ledger: Ledger,
  document: Document,
  parent: PageNumber?,
  sources: Map<Text, Text>,
) -> List<Sheet> {
  proved require are_named(sources)

  // Each of the document's numbers is on one sheet, whether or not it's withheld.
  claim if succeeds { result.size == document.entry.page_count }
  claim if succeeds {
    every at, sheet in result { sheet.page == document.first_page + at }
  }

  claim if ledger.marks.has(document.entry.fingerprint) {
    succeeds and every sheet in result {
      sheet.body == withheld_notice or sheet.body == retracted_notice
    }
  }

  claim if succeeds {
    every at, sheet in result {
      sheet.heading == heading_text(ledger, document.first_page, document.last_page, parent)
        and is_body(sheet.body, ledger, document.entry, at)
        and sheet.legend == legend_due(ledger, document.entry)
        and not sheet.body.bytes.has(form_feed)
    }
  }

  top = heading(ledger, document.first_page, document.last_page, parent)
  legend: Legend = if ledger.is_withheld(document.entry) { :absent } else { document.entry.legend }
  var sheets = List<Sheet>()
  for at, body in bodies_of(ledger, document.entry, sources) {
    sheets.push(Sheet { heading: top, body, legend, page: document.first_page + at })
  }

  sheets
}

fn bodies_of(ledger: Ledger, entry: Entry, sources: Map<Text, Text>) -> List<Text> {
  proved require are_named(sources)
  claim if succeeds {
    every at, body in result {
      is_body(body, ledger, entry, at) and not body.bytes.has(form_feed)
    }
  }

  if ledger.is_withheld(entry) {
    notice: Text = if entry.is_placeholder { withheld_notice } else { retracted_notice }
    return List.filled(entry.page_count, notice)
  }

  source = sources.get(entry.digest) else panic("the caller has read every produced text")
  bodies = pages.split(source)
  if bodies.size != entry.page_count {
    fail damaged("document {entry.id} has the wrong page count")
  }

  blackout.apply(bodies, ledger.redactions.hidden_in(entry.digest))
    else fail damaged("document {entry.id} has half a character hidden")
}

fn damaged(problem: LogLine) -> error.Error { error.other("the ledger is damaged: {problem}") }
