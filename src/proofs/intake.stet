// Terms and lemmas that link the stages of `take_batch`.
part of intake

// Each entry has the id, the parent and the legend of the row in the same place.
spec fn are_entries_of(row_families: [List<Row>], entry_families: [List<Entry>]) -> Bool {
  entry_families.size == row_families.size and every at, family in entry_families {
    family.size == row_families[at].size and every place, entry in family {
      entry.id == row_families[at][place].id
        and entry.parent == row_families[at][place].parent
        and entry.legend.cell == row_families[at][place].legend
    }
  }
}

spec fn times_in(entry_families: [List<Entry>], id: Str) -> Int {
  entry_families.sum(family => family.count(entry => entry.id == id))
}

// The ledger has this document, though it may have made a placeholder of it.
spec fn has_entry(ledger: Ledger, entry: Entry) -> Bool {
  any numbered in ledger.numbered() {
    is_same_document(numbered, entry) and numbered.legend == entry.legend
  }
}

// A document that's packed again may leave out its legend.
spec fn is_repeat(earlier: Entry, entry: Entry) -> Bool {
  is_same_document(earlier, entry) and (entry.legend is :absent or entry.legend == earlier.legend)
}

spec fn are_same_documents(a: [Entry], b: [Entry]) -> Bool {
  a.size == b.size and every at in 0..a.size {
    is_same_document(a[at], b[at]) and a[at].legend == b[at].legend
  }
}

proof fn entries_are_as_listed(row_families: [List<Row>], entry_families: [List<Entry>]) {
  require are_entries_of(row_families, entry_families)
  claim every id: Text {
    times_in(entry_families, id) == review.times_listed(row_families, id)
  }
}

proof fn bundles_hold(entry_families: [List<Entry>], bundles: [Bundle]) {
  require bundles.size == entry_families.size
  require every at, family in entry_families { are_same_documents(bundles[at].entries, family) }
  claim every id: Text {
    packing.entries_of(bundles).count(entry => entry.id == id) == times_in(entry_families, id)
  }

  claim every family in entry_families {
    every entry in family {
      any packed in packing.entries_of(bundles) { is_same_document(packed, entry) }
    }
  }
}
