import ./samples

test "numbers run on from one volume to the next" {
  ledger = samples.two_volumes()
  documents = ledger.volumes.flat_map(volume => volume.documents)
  expect documents.map(document => "{document.first_page}-{document.last_page}")
    == ["1-2", "3-3", "4-5"]
  expect ledger.page_name(4) == "ACME-00000004" and ledger.volume_name(1) == "ACME-VOL002"
}

test "numbers run out after eight digits" {
  var ledger = Ledger("A")
  ledger.add_volume(Bundle(samples.entry("huge", page_count: 99_999_998)))
  expect ledger.add_volume(Bundle(samples.entry("two", page_count: 2))) fails OutOfNumbers {}
  ledger.add_volume(Bundle(samples.entry("last")))
  expect ledger.add_volume(Bundle(samples.entry("more"))) fails OutOfNumbers {}
}

test "a mark covers duplicates, and each has its own latest reason" {
  var ledger = samples.two_volumes()
  duplicate = Entry { ..samples.entry("copy"), fingerprint: "a" }
  ledger.withhold("a", samples.mark("a"))
  expect ledger.mark_of(duplicate) == samples.mark("a")
  expect ledger.mark_of(samples.entry("b")) is none

  ledger.withhold("a", samples.mark("copy", "trade secret"))
  ledger.withhold("a", samples.mark("copy", "second thoughts"))
  expect ledger.mark_of(duplicate) == samples.mark("copy", "second thoughts")
  expect ledger.mark_of(samples.entry("a")) == samples.mark("a")
}

test "a saved ledger with a gap or an overlap can't be read" {
  saved = json.encode(samples.two_volumes())
  expect json.try_decode<Ledger>(saved) == samples.two_volumes()
  moved = each(`"first_page":5,"last_page":6`, `"first_page":3,"last_page":4`)
  expect json.try_decode<Ledger>(saved.replace(`"first_page":4,"last_page":5`, moved)) is none
}

test "a saved ledger with an attachment apart from its email can't be read" {
  saved = json.encode(samples.two_volumes())
  expect json.try_decode<Ledger>(saved.replace(`"parent":"a"`, `"parent":"b"`)) is none
}

test "a saved ledger that withholds a text with no mark to search for can't be read" {
  saved = json.encode(samples.two_volumes())
  expect json.try_decode<Ledger>(saved.replace(`"marks":{}`, `"marks":{"a":[]}`)) is none
}

test "a volume needs a new revision only when one of its own documents is withheld" {
  var ledger = samples.two_volumes()
  expect ledger.state(ledger.volumes[0]) == :packed
  expect ledger.offer(0, "first") == 1 and ledger.offer(0, "first") == 1
  expect ledger.state(ledger.volumes[0]) == :unconfirmed
  ledger.confirm(0)
  ledger.withhold("b", samples.mark("b"))
  expect ledger.state(ledger.volumes[0]) == :released

  ledger.withhold("a.1", samples.mark("a.1"))
  expect ledger.state(ledger.volumes[0]) == :outdated
  expect ledger.offer(0, "second") == 2
  expect ledger.state(ledger.volumes[0]) == :unconfirmed
}

test "a volume needs a new revision when more of it is hidden, unless that's withheld anyway" {
  var ledger = samples.two_volumes()
  _ = ledger.offer(0, "first")
  ledger.confirm(0)
  samples.hide(edit ledger, "b", 0, 1)
  expect ledger.state(ledger.volumes[0]) == :released
  samples.hide(edit ledger, "a", 0, 1)
  expect ledger.state(ledger.volumes[0]).label == "REDACTION NOT SENT"
  ledger.withhold("a", samples.mark("a"))
  expect ledger.state(ledger.volumes[0]).label == "RETRACTION NOT SENT"

  _ = ledger.offer(0, "second")
  ledger.confirm(0)
  samples.hide(edit ledger, "a", 1, 2)
  expect ledger.state(ledger.volumes[0]) == :released
}

test "a ledger from before redactions opens, with nothing due" {
  saved = `{"prefix":"P","marks":{},"volumes":[{"documents":[{"entry":{"id":"a","parent":null,`
    + `"description":"","digest":"a","fingerprint":"a","is_placeholder":false,"page_count":1,`
    + `"bytes":200},"first_page":1,"last_page":1}],`
    + `"revisions":[{"digest":"first","withheld_count":0}],"confirmed":1}]}`
  ledger = json.decode_saved<Ledger>(saved)
  expect ledger.state(ledger.volumes[0]) == :released
}
