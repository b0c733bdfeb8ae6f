// Terms and lemmas for the proof that `render` returns a printout.
part of sheets

// The text is the volume's sheets up to, but not including, this page.
spec fn is_printed_before(text: [u8], ledger: Ledger, volume: Volume, page: Int) -> Bool {
  parts = text.parts(form_feed)
  count = page - volume.first_page()
  count >= 0 and parts.size == count + 1 and parts[count].size == 0 and every at in 0..count {
    is_sheet(parts[at], ledger, volume, volume.first_page() + at)
  }
}

proof fn one_more_sheet(text: [u8], sheet: [u8], ledger: Ledger, volume: Volume, page: Int) {
  require is_printed_before(text, ledger, volume, page)
  require is_sheet(sheet, ledger, volume, page), not sheet.has(form_feed)
  claim is_printed_before(text + sheet + [form_feed], ledger, volume, page + 1)

  parts_extended(text, sheet, form_feed)
}

proof fn parts_extended(text: [u8], part: [u8], end: u8) {
  require not part.has(end), text.parts(end)[text.parts(end).size - 1].size == 0
  claim (text + part + [end]).parts(end) == text.parts(end)[..text.parts(end).size - 1] + [part, []]

  if text.size > 0 {
    cut = text.find_or_end(end)
    rest = text[cut + 1..]
    parts_extended(rest, part, end)
  }
}

proof fn heading_has_no_form_feed(ledger: Ledger, first: Int, last: Int, parent: PageNumber?) {
  claim not heading_text(ledger, first, last, parent).has(form_feed)
}

proof fn sheet_has_no_form_feed(ledger: Ledger, sheet: Sheet) {
  require not sheet.heading.bytes.has(form_feed), not sheet.body.bytes.has(form_feed)
  claim not printed(ledger, sheet).has(form_feed)

  prove not legend_text(sheet.legend).bytes.has(form_feed)
}

proof fn same_counts_mean_same_spans(was: Ledger, now: Ledger, volume: Volume) {
  require now.withholds_all_of(was), now.redactions.follows(was.redactions)
  require now.marked_in(volume) == was.marked_in(volume),
    now.spans_in(volume) == was.spans_in(volume)
  claim every document in volume.documents {
    now.marks.has(document.entry.fingerprint) == was.marks.has(document.entry.fingerprint)
      and now.hidden_in(document.entry) == was.hidden_in(document.entry)
  }

  prove every document in volume.documents {
    now.marks.has(document.entry.fingerprint) == was.marks.has(document.entry.fingerprint)
  }

  prove every document in volume.documents {
    was.hidden_in(document.entry).is_prefix_of(now.hidden_in(document.entry))
  }

  prove every document in volume.documents {
    was.hidden_in(document.entry).size == now.hidden_in(document.entry).size
  }
}

proof fn same_marks_mean_same_sheet(
  text: [u8],
  was: Ledger,
  now: Ledger,
  volume: Volume,
  page: Int,
) {
  require is_sheet(text, was, volume, page), now.prefix == was.prefix
  require every document in volume.documents {
    now.marks.has(document.entry.fingerprint) == was.marks.has(document.entry.fingerprint)
      and now.hidden_in(document.entry) == was.hidden_in(document.entry)
  }

  claim is_sheet(text, now, volume, page)

  prove every heading: Text {
    every document in volume.documents {
      if is_heading(heading, was, volume, document) { is_heading(heading, now, volume, document) }
    }
  }
}

proof fn same_documents_mean_same_sheet(
  text: [u8],
  ledger: Ledger,
  was: Volume,
  now: Volume,
  page: Int,
) {
  require is_sheet(text, ledger, was, page), now.has_documents_of(was)
  claim is_sheet(text, ledger, now, page)
}
