// Terms and lemmas that link the stages of `take_batch`.
part of intake

// Each entry has the id, the parent and the legend of the row in the same place.
spec fn are_described(rows: [List<Row>], families: [List<Entry>]) -> Bool {
  families.size == rows.size and every at, family in families {
    family.size == rows[at].size and every place, entry in family {
      entry.id == rows[at][place].id
        and entry.parent == rows[at][place].parent
        and entry.legend.cell == rows[at][place].legend
    }
  }
}

spec fn times_in(families: [List<Entry>], id: Str) -> Int {
  families.sum(family => family.count(entry => entry.id == id))
}

// The ledger has this document, though it may have made a placeholder of it.
spec fn has_entry(ledger: Ledger, entry: Entry) -> Bool {
  any numbered in ledger.numbered() {
    is_same_document(numbered, entry) and numbered.legend == entry.legend
  }
}

// A document that's packed again may leave out its legend.
spec fn is_repeat(earlier: Entry, entry: Entry) -> Bool {
  is_same_document(earlier, entry) and (entry.legend is :absent or entry.legend == earlier.legend)
}

spec fn are_same_documents(a: [Entry], b: [Entry]) -> Bool {
  a.size == b.size and every at in 0..a.size {
    is_same_document(a[at], b[at]) and a[at].legend == b[at].legend
  }
}

proof fn described_as_listed(rows: [List<Row>], families: [List<Entry>]) {
  require are_described(rows, families)
  claim every id: Text { times_in(families, id) == review.times_listed(rows, id) }
}

proof fn bundles_hold(families: [List<Entry>], bundles: [Bundle]) {
  require bundles.size == families.size
  require every at, family in families { are_same_documents(bundles[at].entries, family) }
  claim every id: Text {
    packing.entries_of(bundles).count(entry => entry.id == id) == times_in(families, id)
  }

  claim every family in families {
    every entry in family {
      any packed in packing.entries_of(bundles) { is_same_document(packed, entry) }
    }
  }
}
