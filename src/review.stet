// Reads the reviewers' decisions from a CSV file, and groups its rows into families.
import csv
import error

pub type Decision = produce | withhold

pub data Row {
  id: Filled,
  file: Filled,
  parent: Text?,
  decision: Decision,
  reason: Text,
  description: Text = "",
}

Row is csv.Csv

pub type Filled = Text where not it.is_blank(), "can't be blank"

// Returns each email followed by its attachments, in the order of the file.
pub fn families(text: Str) -> List<List<Row>> {
  rows = read_rows(text) catch e { fail error.other("review.csv: {e}") }
  check_rows(rows)
  group(rows)
}

fn read_rows(text: Str) -> List<Row> {
  csv.decode<Row>(text, ',', csv.RecordOptions { allow_missing: ["description"], trim_cells: true })
}

fn check_rows(rows: [Row]) {
  var ids = Set<Text>()
  for row in rows {
    if ids.has(row.id) { fail error.other("document {row.id} is listed twice") }
    ids.add(row.id)
    if row.decision is :withhold and row.reason.is_blank() {
      fail error.other("document {row.id} is withheld, so it needs a reason")
    }

    // The decision may be the mistake, and producing can't be undone.
    if row.decision is :produce and not row.reason.is_blank() {
      fail error.other("document {row.id} is produced, but has a reason for withholding it")
    }
  }

  for row in rows {
    if row.parent is some(parent) and not ids.has(parent) {
      fail error.other("document {row.id} is attached to {parent}, which isn't listed")
    }
  }
}

fn group(rows: [Row]) -> List<List<Row>> {
  var attachments = Map<Text, List<Row>>()
  for row in rows {
    if row.parent is some(parent) { attachments.get_or_insert(parent, []).push(row) }
  }

  var grouped = List<List<Row>>()
  for row in rows {
    if row.parent is none { grouped.push(take_family(row, edit attachments)) }
  }

  if attachments.keys().first() is some(id) {
    fail error.other("the parents of {id} go round in a circle")
  }

  grouped
}

// An attachment may be an email with attachments of its own, which come straight after it.
fn take_family(head: Row, edit attachments: Map<Text, List<Row>>) -> List<Row> {
  var family = List<Row>(), waiting: List<Row> = [head]
  while waiting.pop() is some(row) {
    if attachments.swap_remove(row.id) is some(own) { waiting.extend(own.reversed()) }
    family.push(row)
  }

  family
}
