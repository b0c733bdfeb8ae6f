// What a volume's text has to be, for the claims on the code that prints and sends it.
part of sheets

// Cut at its form feeds, the text is one sheet for each of the volume's numbers, and nothing else.
pub spec fn is_printout(text: [u8], ledger: Ledger, volume: Volume) -> Bool {
  parts = text.parts(form_feed)
  count = volume.last_page() - volume.first_page() + 1
  parts.size == count + 1 and parts[count].size == 0 and every at in 0..count {
    is_sheet(parts[at], ledger, volume, volume.first_page() + at)
  }
}

spec fn is_sheet(text: [u8], ledger: Ledger, volume: Volume, page: Int) -> Bool {
  any sheet: Sheet {
    text == printed(ledger, sheet) and sheet.page == page and any document in volume.documents {
      document.first_page <= page <= document.last_page
        and is_heading(sheet.heading, ledger, volume, document)
        and is_body(sheet.body, ledger, document.entry, page - document.first_page)
        and sheet.legend == legend_due(ledger, document.entry)
    }
  }
}

spec fn printed(ledger: Ledger, sheet: Sheet) -> [u8] {
  sheet.heading.bytes
    + "\n\n"
    + sheet.body
    + "\n"
    + legend_text(sheet.legend)
    + stamp(ledger, sheet.page).pad_start(80, ' ')
    + "\n"
}

// The words are the protective order's.
spec fn legend_text(legend: Legend) -> Str {
  match legend {
    :absent => ""
    :confidential => "CONFIDENTIAL\n"
    :attorneys_only => "HIGHLY CONFIDENTIAL - ATTORNEYS' EYES ONLY\n"
  }
}

// A produced page has its own document's legend, whatever is hidden, and a notice has none.
spec fn legend_due(ledger: Ledger, entry: Entry) -> Legend {
  if ledger.marks.has(entry.fingerprint) { :absent } else { entry.legend }
}

spec fn stamp(ledger: Ledger, page: Int) -> [u8] {
  ledger.prefix.bytes + "-" + zero_padded(page, 8)
}

// A heading has only page numbers: the document's own, and an attachment's email's.
spec fn is_heading(text: [u8], ledger: Ledger, volume: Volume, document: Document) -> Bool {
  if document.entry.parent is none {
    return text == heading_text(ledger, document.first_page, document.last_page, none)
  }

  any email in volume.documents {
    document.entry.parent == email.entry.id
      and text == heading_text(ledger, document.first_page, document.last_page, email.first_page)
  }
}

spec fn heading_text(ledger: Ledger, first: Int, last: Int, parent: PageNumber?) -> [u8] {
  range = "Document ".bytes + stamp(ledger, first) + " to " + stamp(ledger, last)
  if parent is some(page) { range + ", attached to " + stamp(ledger, page) } else { range }
}

// A withheld document shows only a notice, and any other shows that page of its own text, without
// what's hidden.
spec fn is_body(body: Str, ledger: Ledger, entry: Entry, at: Int) -> Bool {
  if ledger.marks.has(entry.fingerprint) {
    return body == withheld_notice or body == retracted_notice
  }

  any source: Text {
    is_page_of(body, source, at, ledger.redactions.hidden_in(entry.digest))
      and texts.is_named(source, entry.digest)
  }
}

spec fn is_page_of(body: Str, source: Str, at: Int, hidden: [Span]) -> Bool {
  pages.split(source) returns _
    and pages.split(source).get(at) is some(page)
    and body == blackout.blacked_out(page, pages.start_of(pages.split(source), at), hidden)
}

// This is why two counts tell whether a released volume needs correcting. Unless one has changed,
// the text that went out still shows only a notice for every document that's withheld now, and
// hides all that's hidden now.
pub proof fn same_count_means_same_printout(text: [u8], was: Ledger, now: Ledger, volume: Volume) {
  require is_printout(text, was, volume), now.prefix == was.prefix, now.withholds_all_of(was)
  require now.marked_in(volume) == was.marked_in(volume)
  require now.redactions.follows(was.redactions), now.spans_in(volume) == was.spans_in(volume)
  claim is_printout(text, now, volume)

  same_counts_mean_same_spans(was, now, volume)
  parts = text.parts(form_feed)
  prove every at in 0..parts.size - 1 {
    is_sheet(parts[at], now, volume, volume.first_page() + at)
  } by {
    same_marks_mean_same_sheet(parts[at], was, now, volume, volume.first_page() + at)
  }
}

// After a correction, each volume has the same text and is no more due than it was.
pub proof fn rewording_changes_no_volume(text: [u8], was: Ledger, now: Ledger, at: Size) {
  require now.is_rewording_of(was), at < was.volumes.size, is_printout(text, was, was.volumes[at])
  claim is_printout(text, now, now.volumes[at])
  claim now.is_up_to_date(now.volumes[at]) == was.is_up_to_date(was.volumes[at])

  earlier = was.volumes[at]
  volume = now.volumes[at]
  prove now.spans_in(earlier) == was.spans_in(earlier)
  prove now.spans_in(volume) == was.spans_in(earlier)
  prove now.marked_in(volume) == was.marked_in(earlier)
  same_count_means_same_printout(text, was, now, earlier)
  parts = text.parts(form_feed)
  prove every place in 0..parts.size - 1 {
    is_sheet(parts[place], now, volume, earlier.first_page() + place)
  } by {
    same_documents_mean_same_sheet(parts[place], now, earlier, volume, earlier.first_page() + place)
  }
}
