import ./packing { Bundle }
import ./samples

fn texts() -> Map<Text, Text> { Map.of_pairs([("a", "one\u{c}two"), ("a.1", "three")]) }

fn sheet(top: Str, body: Str, page: Int) -> Text {
  "{top}\n\n{body}\n\n{" ".repeat(67)}ACME-0000000{page}\n\u{c}"
}

const email = "Document ACME-00000001 to ACME-00000002"
const attachment = "Document ACME-00000003 to ACME-00000003, attached to ACME-00000001"

test "every sheet has its number, and an attachment names its email" {
  ledger = samples.two_volumes()
  expect render(ledger, ledger.volumes[0], texts())
    == sheet(email, "one", 1) + sheet(email, "two", 2) + sheet(attachment, "three", 3)
}

test "a retracted document keeps a sheet for each of its numbers" {
  var ledger = samples.two_volumes()
  ledger.withhold("a", samples.mark("a"))
  notice = "[This page has been retracted.]"
  expect render(ledger, ledger.volumes[0], texts())
    == sheet(email, notice, 1) + sheet(email, notice, 2) + sheet(attachment, "three", 3)
}

test "a document fits its room, before and after it's retracted" (
  parts: List<Text>,
  legend: Legend,
) {
  text = parts.join("\u{c}")
  var ledger = Ledger("ACME")
  extent = measure(ledger, text, is_attachment: false, legend: legend)
  ledger.add_volume(Bundle(Entry { ..samples.entry("a", extent.bytes, extent.page_count), legend }))
  expect render(ledger, ledger.volumes[0], Map.of_pairs([("a", text)])).size <= extent.bytes
  ledger.withhold("a", samples.mark("a"))
  expect render(ledger, ledger.volumes[0], Map()).size <= extent.bytes
}

test "a text that doesn't fill its numbered pages is refused" {
  ledger = samples.two_volumes()
  expect render(ledger, ledger.volumes[1], Map.of_pairs([("b", "one page")])) fails error.Error {
    ..,
  }
}

test "each hidden character becomes a #, and the breaks, headings and stamps stay" {
  var ledger = samples.two_volumes()
  samples.hide(edit ledger, "a", 1, 9)
  sources: Map<Text, Text> = Map.of_pairs([("a", "on é\r\n\r\n\t\u{c}会wo"), ("a.1", "three")])
  expect render(ledger, ledger.volumes[0], sources)
    == sheet(email, "o###\n\n#", 1) + sheet(email, "#wo", 2) + sheet(attachment, "three", 3)
}

test "a ledger that hides half a character is refused" {
  var ledger = samples.two_volumes()
  samples.hide(edit ledger, "b", 0, 1)
  expect render(ledger, ledger.volumes[1], Map.of_pairs([("b", "é\u{c}é")])) fails error.Error {
    ..,
  }
}

fn measured_and_rendered(text: Str, legend: Legend) -> (Extent, Text) {
  var ledger = Ledger("ACME")
  extent = measure(ledger, text, is_attachment: false, legend: legend)
  ledger.add_volume(Bundle(Entry { ..samples.entry("a", extent.bytes, extent.page_count), legend }))
  (extent, render(ledger, ledger.volumes[0], Map.of_pairs([("a", text)])))
}

test "a legend adds a line above each number, and changes nothing else" (parts: List<Text>) {
  (legend, words) = each(
    (Legend.confidential, "CONFIDENTIAL"),
    (Legend.attorneys_only, "HIGHLY CONFIDENTIAL - ATTORNEYS' EYES ONLY"),
  )
  text = "{"line\n".repeat(56)}{parts.join("\u{c}")}"
  number = "{" ".repeat(67)}ACME-"
  expect measured_and_rendered(text, legend).1
    == measured_and_rendered(text, :absent).1.replace(number, "{words}\n{number}")
}

test "a short page needs no room for both its legend and a notice" {
  (extent, shown) = measured_and_rendered("one\u{c}two", :attorneys_only)
  expect extent.bytes == shown.size
}
