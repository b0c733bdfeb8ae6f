// Writes the stories' batches.
import server/scenarios { write_file }

// A row of review.csv, and the text of its file. One that has a reason is withheld.
pub data Item {
  id: Text,
  text: Text,
  reason: Text = "",
  parent: Text = "",
  description: Text = "",
  legend: Text = "",
}

// Each file is named by its document's id.
pub fn write_batch(folder: Str, items: [Item]) {
  var review = "id,file,parent,decision,reason,description,legend\n"
  for Item { id, text, reason, parent, description, legend } in items {
    decision = if reason.is_empty() { "produce" } else { "withhold" }
    review.add("{id},{id},{parent},{decision},{reason},{description},{legend}\n")
    write_file("{folder}/{id}", text)
  }

  write_file("{folder}/review.csv", review)
}

// Writes a batch of one document, in a folder that's named by its id.
pub fn write_single(id: Str, text: Str, reason: Str = "", legend: Str = "") {
  write_batch(id, [Item { id, text, reason, legend }])
}

pub fn write_passages(file: Str, rows: Str) { write_file(file, "text,reason\n{rows}") }
