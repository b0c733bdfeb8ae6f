// A matter's folder, which holds its ledger.
import error
import io
import json
import ./ledger { Ledger }

pub type Matter { folder: Path }

pub fn Matter.new(take folder: Path) -> Matter { Matter { folder } }

fn Matter.ledger_file(self) -> Path { "{@folder}/ledger.json" }

pub fn Matter.create(self, ledger: Ledger) {
  io.make_folders(@folder)
  io.save_new(@ledger_file(), json.encode(ledger)) catch io.Error { reason: :exists, .. } {
    fail error.other("that folder already holds a matter")
  }
}

pub fn Matter.load(self) -> Ledger {
  saved = io.read(@ledger_file()) catch io.Error { reason: :missing, .. } {
    fail error.other("that folder holds no matter: start one with init")
  }

  json.decode_saved<Ledger>(saved) catch e { fail error.other("the ledger is damaged: {e}") }
}
