// Numbers that are punctuated in several ways, and texts with or without a sign such as ™.
import tasks
import server/scenarios { Peers }
import ../fake_portal { FakePortal }
import ../main { with_matter }
import ../texts
import ./batches { Item, write_batch, write_passages, write_single }
import ./steps {
  bodies, logged, output, pack_all, published, refusal, replace_ledger, run_all, saved_ledger,
}

with scenarios
with Peers = FakePortal {}

// ## Numbers

const payroll: List<Item> = [
  Item {
    id: "form",
    text: "Asa Lee\nSSN: 123-45-6789\nPhone: (555) 867-5309\nAccount AB1234567, fee $1,250.00\n",
  },
  Item { id: "payroll", text: "Lee,123456789,5558675309\n" },
  Item { id: "invoice", text: "Paid as a bonus: 125000\nOrder 91234567890\nCall 2125550100\n" },
]

const payroll_passages = """
  123-45-6789,personal data
  5558675309,personal data
  Asa,name
  "1,250.00",price
  AB-1234567,account
  """

test "a number is hidden however it's punctuated, and its spellings are one passage" {
  with_matter(() => {
    write_batch("payroll", payroll)
    write_passages("payroll/redactions.csv", payroll_passages)
    expect output("pack m payroll --limit 1M").lines() == [
      "Redacted form at ACME-00000001: account; name; personal data; price",
      "Redacted payroll at ACME-00000002: personal data",
      "ACME-VOL001  ACME-00000001 to ACME-00000003  3 documents, 0 withheld, 2 redacted  packed",
    ]
    expect bodies(output("show m ACME-VOL001")) == [
      "### Lee\nSSN: ###########\nPhone: (#############\nAccount #########, fee $########",
      "Lee,#########,##########",
      "Paid as a bonus: 125000\nOrder 91234567890\nCall 2125550100",
    ]
    write_passages("more.csv", "212-555-0100,personal data")
    expect output("redact m more.csv --preview")
      == "Redacted invoice at ACME-00000003: personal data\nNothing was changed.\n"

    _ = tasks.sleep(24h)
    write_single("letter", "Ref 123.456.789 is on file.\n")
    write_passages("letter/redactions.csv", "123456789,SSN")
    expect output("pack m letter --limit 1M").lines() == [
      "Corrected form at ACME-00000001",
      "Corrected payroll at ACME-00000002",
      "Redacted letter at ACME-00000004: SSN",
      "ACME-VOL002  ACME-00000004 to ACME-00000004  1 document, 0 withheld, 1 redacted  packed",
    ]
    expect logged().last() == "letter: |SSN|2027-03-01|"
  })
}

test "a withheld number is a quotation however it's punctuated" {
  with_matter(() => {
    write_batch("account", [
      Item { id: "note", text: "Acct 12-34567\n", reason: "trade secret" },
      Item { id: "cover", text: "Use acct 1234567 today.\n" },
    ])
    expect refusal("pack m account --limit 1M").contains("cover quotes note")
    expect output("pack m account --limit 1M --quotes redact").lines() == [
      "Withheld note at ACME-00000001: trade secret",
      "Redacted cover at ACME-00000002: trade secret (quotes note)",
      "ACME-VOL001  ACME-00000001 to ACME-00000002  2 documents, 1 withheld, 1 redacted  packed",
    ]
    expect bodies(output("show m ACME-VOL001"))
      == ["[This document has been withheld.]", "Use ############ today."]
  })
}

test "a number that withheld documents spell in two ways is redacted for the first one's reason" {
  with_matter(() => {
    write_single("first", "Acct 12-34567", reason: "x")
    write_single("second", "Acct 1234567", reason: "y")
    pack_all(["first", "second"])
    write_single("cover", "Use acct 1234567 today.")
    expect refusal("pack m cover --limit 1M").contains("cover quotes first")
    expect output("pack m cover --limit 1M --quotes redact").lines()[0]
      == "Redacted cover at ACME-00000003: x (quotes first)"
  })
}

// ## Numbers that an earlier version saved

// Puts redactions in the ledger, as the JSON that a version that went word for word saved.
fn save_redactions(passages: Str, hidden: Str, sightings: Str) {
  saved = saved_ledger()
  fields = `"passages":[` + passages + `],"hidden":{` + hidden + `},"sightings":{` + sightings + "}"
  replace_ledger("{saved.cut_text(`"passages":`).0}{fields}}}")
}

// Packs and releases the batch `legacy` as that version did, and waits a day.
fn release_as_before(needle: Str, hidden: Str, sightings: Str) {
  _ = output("pack m legacy --limit 1M")

  // The passage comes after the delivery, which would refuse to show it.
  save_redactions("", hidden, "")
  _ = output("deliver m")
  passage = `{"needles":["` + needle + `"],"reason":"private","date":"2027-03-01"}`
  save_redactions(passage, hidden, sightings)
  expect output("status m").ends_with("  released\n")
  _ = tasks.sleep(24h)
}

// 123-45-6789 was redacted, and the volume was released with two other spellings showing.
fn with_missed_number(story: fn()) {
  form = "SSN: 123-45-6789\u{c}Again: 123 456 789"
  with_matter(() => {
    write_batch("legacy", [
      Item { id: "form", text: form },
      Item { id: "payroll", text: "Lee,123456789" },
    ])
    release_as_before(
      " 123 45 6789 ",
      hidden: "\"{texts.digest(form)}\":" + `[{"start":5,"end":16}]`,
      sightings: "\"{texts.digest(form)}\":" + `[{"passage":0,"first_page":0,"last_page":0}]`,
    )
    story()
  })
}

test "a saved number is hidden in later batches, and no volume is sent showing it" {
  with_missed_number(() => {
    write_single("letter", "Ref 123.456.789")
    run_all(["pack m letter --limit 1M", "deliver m"])
    expect bodies(published()).last() == "Ref ###########"

    released = copy Peers.released
    expect refusal("retract m payroll --reason x").contains("form shows a passage")
    expect Peers.released == released and Peers.uploads.is_empty()
  })
}

test "redact with the old list hides what was missed, and the log has all of its pages" {
  with_missed_number(() => {
    write_passages("old.csv", "123-45-6789,private")
    expect output("redact m old.csv").lines()[..2]
      == ["Redacted form at ACME-00000001: private", "Redacted payroll at ACME-00000003: private"]
    expect bodies(published()) == ["SSN: ###########", "Again: ###########", "Lee,#########"]
    expect output("log m").lines()[1..] == [
      "ACME-00000001,ACME-00000002,2,ACME-VOL001,form,,redacted,,private,2027-03-01,",
      "ACME-00000003,ACME-00000003,1,ACME-VOL001,payroll,,redacted,,private,2027-03-01,",
    ]
    expect output("redact m old.csv").starts_with("Nothing is new.")
  })
}

test "another spelling of a saved number hides what was missed, and keeps its date" {
  command = each("redact m legacy/redactions.csv", "pack m legacy --limit 1M")
  with_missed_number(() => {
    write_passages("legacy/redactions.csv", "123456789,SSN")
    run_all([command, "deliver m"])
    expect bodies(published()) == ["SSN: ###########", "Again: ###########", "Lee,#########"]
    expect logged() == ["form: |SSN|2027-03-01|", "payroll: |SSN|2027-03-01|"]
  })
}

test "redact doesn't succeed while a saved number shows, even if it isn't listed" {
  with_missed_number(() => {
    write_single("memo", "Ask Ann")
    write_passages("more.csv", "Ann,name")
    run_all(["pack m memo --limit 1M", "redact m more.csv"])
    expect bodies(published()) == ["SSN: ###########", "Again: ###########", "Lee,#########"]
  })
}

// A spelling of one number, by how many digits come before its dash.
type Dash = Int where 1 <= it <= 3
type DashedPages = List<Dash> where 1 <= it.size <= 4
type DashedDocuments = List<DashedPages> where 1 <= it.size <= 3

fn dashed(dash: Dash) -> Text { "{"1234567"[..dash]}-{"1234567"[dash..]}" }

// Each page has only the number, and it was hidden where it had the `saved` spelling.
fn release_dashed(documents: [DashedPages], saved: Dash) {
  var items = List<Item>(), hidden = Map<Text, Text>(), sightings = Map<Text, Text>()
  for at, dashes in documents {
    text = dashes.map(dash => dashed(dash)).join("\u{c}")
    items.push(Item { id: "d{at}", text })
    found = List.filled_by(dashes.size, page => page).filter(page => dashes[page] == saved)
    (some(first), some(last)) = (found.first(), found.last()) else continue
    digest = texts.digest(text)
    places = found.map(page => "\{\"start\":{page * 8},\"end\":{page * 8 + 8}}").join(",")
    hidden[digest] = "\"{digest}\":[{places}]"
    sightings[digest] =
      "\"{digest}\":[\{\"passage\":0,\"first_page\":{first},\"last_page\":{last}}]"
  }

  write_batch("legacy", items)
  needle = " {dashed(saved).replace("-", " ")} "
  release_as_before(needle, hidden.values().join(","), sightings.values().join(","))
}

test "whatever an earlier version missed, after redact it's as if it had missed nothing" (
  documents: DashedDocuments,
  saved: Dash,
  packed: Dash?,
  listed: Dash?,
) {
  set_time_limit(120s)
  with_matter(() => {
    release_dashed(documents, saved)
    if packed is some(dash) {
      write_passages("legacy/redactions.csv", "{dashed(dash)},private")
      _ = output("pack m legacy --limit 1M")
      expect logged().all(row => row.ends_with("|private|2027-03-01|"))
    }

    write_passages("more.csv", listed.map(dash => "{dashed(dash)},private") else "")
    _ = output("redact m more.csv")
    expect bodies(published()) == documents.flat_map(dashes => dashes.map(_ => "#".repeat(8)))
    expect output("log m").lines()[1..].map(row => "{row}")
      == output("index m").lines()[1..].map(row => "{row},private,2027-03-01,")
  })
}

// ## Signs such as ™

const zorvex_memo = "Zorvex™ is late. Zorvex uses cobalt."

test "a passage with ™ is hidden where it's written without one" {
  with_matter(() => {
    write_single("memo", zorvex_memo)
    write_passages("more.csv", "Zorvex™,private")
    run_all(["pack m memo --limit 1M", "deliver m", "redact m more.csv"])

    expect bodies(published()) == ["####### is late. ###### uses cobalt."]
  })
}

test "redact with the old list hides what an earlier version missed of a passage with ™" {
  with_matter(() => {
    write_single("legacy", zorvex_memo)
    digest = "\"{texts.digest(zorvex_memo)}\":"
    release_as_before(
      " zorvextm ",
      hidden: digest + `[{"start":0,"end":9}]`,
      sightings: digest + `[{"passage":0,"first_page":0,"last_page":0}]`,
    )
    write_passages("old.csv", "Zorvex™,secret")
    _ = output("redact m old.csv")
    expect bodies(published()) == ["####### is late. ###### uses cobalt."]
    expect logged() == ["legacy: |secret|2027-03-01|"]
    expect output("redact m old.csv").starts_with("Nothing is new.")
  })
}

test "a withheld text or body is found in a reply that leaves out its ™ or ℠" {
  advice = "{each("", "From: ann\n\n")}Zorvex{each("™", "℠")} infringes their patent."
  with_matter(() => {
    write_single("mail", advice, reason: "privileged")
    write_single("reply", "Agreed.\n> Zorvex infringes their patent.")
    _ = output("pack m mail --limit 1M")
    expect refusal("pack m reply --limit 1M").contains("reply quotes mail")
  })
}
