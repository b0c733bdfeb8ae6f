// What a ledger says, for people to read.
import ./ledger { Ledger }

pub fn volume_line(ledger: Ledger, at: Size) -> Text {
  volume = ledger.volumes[at]
  range = "{ledger.page_name(volume.first_page())} to {ledger.page_name(volume.last_page())}"
  withheld = ledger.withheld_count(volume)
  contents = "{volume.documents.size.with_noun("document", "documents")}, {withheld} withheld"
  "{ledger.volume_name(at)}  {range}  {contents}  {ledger.state(volume).label}"
}

// Lists the documents that a command has withheld, and the volumes that it has added or outdated.
pub fn changes(was: Ledger, now: Ledger) -> List<Text> {
  var lines = List<Text>()
  for at, volume in now.volumes {
    for document in volume.documents {
      entry = document.entry
      mark = now.mark_of(entry) else continue
      if at < was.volumes.size and was.is_withheld(entry) { continue }
      action = if entry.is_placeholder { "Withheld" } else { "Retracted" }
      why = if mark.id == entry.id { mark.reason } else { "a duplicate of {mark.id}" }
      lines.push("{action} {entry.id} at {now.page_name(document.first_page)}: {why}")
    }
  }

  for at, volume in now.volumes {
    if at >= was.volumes.size or now.state(volume) is :outdated { lines.push(volume_line(now, at)) }
  }

  lines
}
