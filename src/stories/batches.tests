// Writes batches, and has the documents that several files of stories share.
import server/scenarios { write_file }

// A row of review.csv, and the text of its file. One that has a reason is withheld.
pub data Item {
  id: Text,
  text: Text,
  reason: Text = "",
  parent: Text = "",
  description: Text = "",
  legend: Text = "",
}

// Each file is named by its document's id.
pub fn write_batch(folder: Str, items: [Item]) {
  var review = "id,file,parent,decision,reason,description,legend\n"
  for Item { id, text, reason, parent, description, legend } in items {
    decision = if reason.is_empty() { "produce" } else { "withhold" }
    review.add("{id},{id},{parent},{decision},{reason},{description},{legend}\n")
    write_file("{folder}/{id}", text)
  }

  write_file("{folder}/review.csv", review)
}

// Writes a batch of one document, in a folder that's named by its id.
pub fn write_single(id: Str, text: Str, reason: Str = "", legend: Str = "") {
  write_batch(id, [Item { id, text, reason, legend }])
}

pub fn write_passages(file: Str, rows: Str) { write_file(file, "text,reason\n{rows}") }

// ## Shared documents

pub const recall_mail = "From: Counsel\n\nDo not mention the recall to anyone.\n"
pub const recall_reply = "From: Sales\n\nAgreed.\n> Do not mention the recall to anyone.\n"

// A withheld email, and a reply that quotes its body.
pub const recall: List<Item> = [
  Item {
    id: "advice",
    text: recall_mail,
    reason: "trade secret",
    description: "Email about the recall",
  },
  Item { id: "reply", text: recall_reply, description: "Reply" },
]

pub const pack_recall = "pack m recall --limit 1M"

pub const memo_text = "Our counsel advises settling\n\u{c}for up to two million dollars.\n"

// Puts each of the text's pages on a sheet of another matter.
pub fn stamped(text: Str, heading: Str, prefix: Str, first_page: Int) -> Text {
  var printed = ""
  for at, body in text.split('\u{c}').list() {
    stamp = "{prefix}-{(first_page + at).zero_pad(8)}"
    printed.add("{heading}\n\n{body}\n{stamp.pad_start(80)}\n\u{c}")
  }

  printed
}
