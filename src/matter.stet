// A matter's folder, which holds its ledger and a copy of every text.
import error
import file_changes
import io
import json
import ./ledger { Ledger, Volume }
import ./sheets
import ./texts

pub type Matter { folder: Path, batch: Batch? = none }

// A batch that's being packed, and the file that has each of its texts, by digest.
pub data Batch { folder: Path, files: Map<Text, Text> }

pub fn Matter.new(take folder: Path) -> Matter { Matter { folder } }

// Returns the same matter, which reads the batch's texts from their own files. So they can be
// searched before anything is stored.
pub fn Matter.with_batch(self, take batch: Batch) -> Matter { Matter { ..self, batch } }

pub fn read_document(folder: io.Folder, file: Str) -> Text {
  contents = folder.read_text(file)

  // UTF-16 can pass for UTF-8, and its duplicates would then go unnoticed.
  if contents.has(0) { fail error.other("the file {file} isn't UTF-8 text") }
  contents.trim_prefix("\u{feff}")
}

fn Batch.read_again(self, file: Str, digest: Str) -> Text {
  claim if succeeds { texts.is_named(result, digest) }

  text = read_document(io.Folder.open_to_read(@folder), file)
  if texts.digest(text) != digest {
    fail error.other("the file {file} changed while it was being packed")
  }

  text
}

fn Matter.ledger_file(self) -> Path { "{@folder}/ledger.json" }

pub fn Matter.create(self, ledger: Ledger) {
  io.make_private_folders("{@folder}/texts")
  io.save_new(@ledger_file(), json.encode(ledger)) catch io.Error { reason: :exists, .. } {
    fail error.other("that folder already holds a matter")
  }
}

pub fn Matter.load(self) -> Ledger {
  saved = io.read(@ledger_file()) catch io.Error { reason: :missing, .. } {
    fail error.other("that folder holds no matter: start one with init")
  }

  json.decode_saved<Ledger>(saved) catch e { fail error.other("the ledger is damaged: {e}") }
}

// Every change goes through here. Other changes wait, and nothing is saved if `work` fails.
pub fn Matter.change<T: Owned, E>(self, work: fn(edit Ledger) -> T fails E) -> T {
  _lock = io.lock("{@folder}/")
  var ledger = @load()
  outcome = work(edit ledger)
  @save(ledger)
  outcome
}

fn Matter.save(self, ledger: Ledger) { io.save(@ledger_file(), json.encode(ledger)) }

// Deliveries take turns, and no volume is discarded during one. They have a lock of their own, so
// that they don't hold up a mark.
pub fn Matter.lock_deliveries(self) -> io.Lock { io.lock("{@folder}/delivery.lock") }

// Keeps a copy of each of the batch's texts under its digest. The copies share their syncs, and are
// all durable once this returns.
pub fn Matter.store_texts(self, batch: Batch) {
  folder = io.Folder.open_to_edit("{@folder}/texts")
  file_changes.save_many((edit saves) => {
    for digest, file in batch.files {
      text = batch.read_again(file, digest)
      saves.stage(folder, digest, file_changes.SaveOptions {}, add => add(text))
    }
  })
}

pub fn Matter.read_text(self, id: Str, digest: Str) -> Text {
  claim if succeeds { texts.is_named(result, digest) }

  if @batch is some(batch) and batch.files.get(digest) is some(file) {
    return batch.read_again(file, digest)
  }

  bytes = io.read("{@folder}/texts/{digest}")
  if texts.digest(bytes) != digest {
    fail error.other("the matter's copy of {id} is damaged: pack its batch again to mend it")
  }

  bytes.into_text() else panic("only UTF-8 is stored")
}

// Returns the volume as the other side is to see it.
pub fn Matter.render(self, ledger: Ledger, volume: Volume) -> Text {
  claim if succeeds {
    sheets.is_printout(result, ledger, volume) and result.size <= volume.room()
  }

  var produced = Map<Text, Text>()
  for document in volume.documents {
    entry = document.entry
    if not ledger.is_withheld(entry) { produced[entry.digest] = @read_text(entry.id, entry.digest) }
  }

  sheets.render(ledger, volume, produced)
}
