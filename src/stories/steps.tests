// What the stories share: running commands, and looking at the matter and the portal.
import csv
import json
import time
import server/scenarios { Peers, main_host, read_file, run_command, write_file }
import ../fake_portal { FakePortal }
import ../ledger { Ledger, Mark }

with Peers = FakePortal {}

// ## Commands

// Runs a command that has to succeed.
pub fn output(command: Str) -> Text {
  outcome = run_command(command)
  expect (outcome.exit_code, outcome.stderr) == (0, "")
  outcome.stdout
}

// Runs a command that has to fail, and returns its message.
pub fn refusal(command: Str) -> Text {
  outcome = run_command(command)
  expect outcome.exit_code == 1
  outcome.stderr
}

// Each command has to succeed.
pub fn run_all(commands: [Str]) {
  for command in commands { _ = output(command) }
}

pub fn pack_all(folders: [Str]) {
  for folder in folders { _ = output("pack m {folder} --limit 1M") }
}

// ## The matter's files

pub fn saved_ledger() -> Text { read_file("m/ledger.json") else panic("init wrote it") }

pub fn replace_ledger(contents: Str) { write_file("m/ledger.json", contents) }

// Withholds a document with no search for its quotations.
pub fn mark_by_hand(id: Str) {
  var edited = json.decode<Ledger>(saved_ledger())
  entry = edited.entries().first_where(other => other.id == id) else panic("it was packed")
  edited.withhold(entry.fingerprint, Mark(entry, "by hand", time.date(Clock.now())))
  replace_ledger(json.encode(edited))
}

pub fn all_files() -> Map<Text, List<u8>> {
  var files = Map<Text, List<u8>>()
  main_host().edit_disk(disk => { files = copy disk.files })
  files
}

// ## What people read

// All that the other side can read.
pub fn published() -> Text { Peers.released.values().map(volume => volume.text).join("") }

// Returns each sheet of some volumes, without its heading and stamp.
pub fn bodies(volumes: Str) -> List<Text> {
  volumes.trim_suffix("\u{c}").split('\u{c}').map(sheet => {
    lines = sheet.lines()
    lines[2..lines.size - 2].join("\n")
  })
}

// Returns the line above each sheet's number.
pub fn legends_of(volumes: Str) -> List<Text> {
  volumes.trim_suffix("\u{c}").split('\u{c}').map(sheet => "{sheet.lines().last_items(2)[0]}")
}

// Returns the first volume's pages, with form feeds between them.
pub fn shown_pages() -> Text { bodies(output("show m ACME-VOL001")).join("\u{c}") }

// Returns each logged document's id, description, reason, date and original.
pub fn logged() -> List<Text> {
  csv.rows(output("log m"), ',')[1..].map(row => "{row[4]}: {row[7..].join("|")}")
}
