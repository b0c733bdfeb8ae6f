// Reads the reviewers' decisions from a CSV file, and groups its rows into families.
import csv
import error
import unicode
import ./legends { Legend }

const cell_padding = ascii_set(" \t")

pub type Decision = produce | withhold

pub data Row {
  id: Filled,
  file: Filled,
  parent: Text?,
  decision: Decision,
  reason: Text,
  description: Text = "",
  legend: Text = "",
}

Row is csv.Csv

pub type Filled = Text where not it.is_blank(), "can't be blank"

pub fn Row.parse_legend(self) -> Legend {
  claim if succeeds { result.cell == @legend }
  claim succeeds == (@legend is "" | "confidential" | "attorneys-only")

  Legend.all.first_where(legend => legend.cell == @legend) else fail error.other(
    "document {@id} has the legend {@legend}: give confidential, attorneys-only or an empty cell"
  )
}

// Returns each email followed by its attachments, in the order of the file.
pub fn families(text: Str) -> List<List<Row>> {
  // Each of the file's ids is in one family, once.
  claim if succeeds {
    any read_rows(_) returned rows {
      every id: Text { times_listed(result, id) == times_in(rows, id) <= 1 }
    }
  }

  rows = read_rows(text) catch e { fail error.other("review.csv: {e}") }
  check_rows(rows)
  group(rows)
}

pub spec fn times_listed(families: [List<Row>], id: Str) -> Int {
  families.sum(family => times_in(family, id))
}

spec fn times_in(rows: [Row], id: Str) -> Int { rows.count(row => row.id == id) }

spec fn heads_in(rows: [Row], id: Str) -> Int {
  rows.count(row => row.id == id and row.parent is none)
}

spec fn times_waiting(attachments: Map<Text, List<Row>>, id: Str) -> Int {
  attachments.values().sum(rows => times_in(rows, id))
}

fn read_rows(text: Str) -> List<Row> {
  // Ignoring such a column would leave pages unprotected.
  for name in csv.named_reader(text, ',').names {
    if unicode.lower(unicode.trim(name)) == "legend" and name.trim_chars(cell_padding) != "legend" {
      fail error.other("the column {name} has to be headed legend, in lower case")
    }
  }

  options = csv.RecordOptions { allow_missing: ["description", "legend"], trim_cells: true }
  csv.decode<Row>(text, ',', options)
}

fn check_rows(rows: [Row]) {
  claim if succeeds {
    every id: Text { rows.count(row => row.id == id) <= 1 }
  }

  var ids = Set<Text>()
  for at, row in rows {
    invariant every id: Text {
      rows[..at].count(other => other.id == id) == if ids.has(id) { 1 } else { 0 }
    }

    if ids.has(row.id) { fail error.other("document {row.id} is listed twice") }
    ids.add(row.id)
    if row.decision is :withhold and row.reason.is_blank() {
      fail error.other("document {row.id} is withheld, so it needs a reason")
    }

    // The decision may be the mistake, and producing can't be undone.
    if row.decision is :produce and not row.reason.is_blank() {
      fail error.other("document {row.id} is produced, but has a reason for withholding it")
    }
  }

  for row in rows {
    if row.parent is some(parent) and not ids.has(parent) {
      fail error.other("document {row.id} is attached to {parent}, which isn't listed")
    }
  }
}

fn group(rows: [Row]) -> List<List<Row>> {
  claim if succeeds {
    every id: Text { times_listed(result, id) == times_in(rows, id) }
  }

  var attachments = Map<Text, List<Row>>()
  for at, row in rows {
    invariant every id: Text {
      times_waiting(attachments, id) + heads_in(rows[..at], id) == times_in(rows[..at], id)
    }

    if row.parent is some(parent) { attachments.get_or_insert(parent, []).push(row) }
  }

  var grouped = List<List<Row>>()
  for at, row in rows {
    invariant every id: Text {
      times_listed(grouped, id) + times_waiting(attachments, id) + heads_in(rows, id)
        == times_in(rows, id) + heads_in(rows[..at], id)
    }

    if row.parent is none { grouped.push(take_family(row, edit attachments)) }
  }

  if attachments.keys().first() is some(id) {
    fail error.other("the parents of {id} go round in a circle")
  }

  grouped
}

// An attachment may be an email with attachments of its own, which come straight after it.
fn take_family(head: Row, edit attachments: Map<Text, List<Row>>) -> List<Row> {
  claim every id: Text {
    times_in(result, id) + times_waiting(attachments, id)
      == times_in([head], id) + times_waiting(old attachments, id)
  }

  var family = List<Row>(), waiting: List<Row> = [head]
  while waiting.pop() is some(row) {
    invariant every id: Text {
      times_in(family, id) + times_in(waiting, id) + times_waiting(attachments, id)
        == times_in([head], id) + times_waiting(old attachments, id)
    }

    if attachments.swap_remove(row.id) is some(own) { waiting.extend(own.reversed()) }
    family.push(row)
  }

  family
}
