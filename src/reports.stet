// What a ledger says, for people to read.
import ./ledger { Ledger }

pub fn volume_line(ledger: Ledger, at: Size) -> Text {
  volume = ledger.volumes[at]
  range = "{ledger.page_name(volume.first_page())} to {ledger.page_name(volume.last_page())}"
  withheld = volume.documents.count(document => ledger.is_withheld(document.entry))
  contents = "{volume.documents.size.with_noun("document", "documents")}, {withheld} withheld"
  "{ledger.volume_name(at)}  {range}  {contents}"
}
