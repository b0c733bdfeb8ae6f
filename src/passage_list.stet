// Reads a CSV file of passages to redact. Its messages never repeat the file's text.
import csv
import error
import ./needles

// `number` is the one that a spreadsheet shows beside the row. `needles` are in their saved form.
pub data Row { number: Size, needles: List<Text>, reason: Text }

pub data PassageList { file: Text, rows: List<Row> }

// `csv.decode` would name the columns that it found, which are a passage if there's no header.
pub fn parse(file: Str, contents: Str) -> PassageList {
  var reader = csv.named_reader(contents, ',') catch e {
    fail problem(file, 1, "{e.kind.message()}")
  }

  names = reader.names.map(name => name.trim())
  (some(text_column), some(reason_column)) = (names.find("text"), names.find("reason"))
    else fail problem(file, 1, "the header needs the columns text and reason")
  var rows = List<Row>()
  loop {
    has_row = reader.next() catch e { fail problem(file, reader.row_number, "{e.kind.message()}") }
    if not has_row { return PassageList { file, rows } }
    number = reader.row_number
    reason = reader.row[reason_column].trim()
    if reason.is_blank() { fail problem(file, number, "the passage needs a reason") }
    sought = needles.of(reader.row[text_column], :whole_text)
    if sought.is_empty() {
      fail problem(file, number, "the passage has no letter or digit")
    }

    rows.push(Row { number, needles: needles.to_saved(sought), reason })
  }
}

pub fn problem(file: Str, row: Size, message: LogLine) -> error.Error {
  error.other("{file}: row {row}: {message}")
}
