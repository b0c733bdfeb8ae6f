// Hiding the passages that a batch or the redact command lists.
import tasks
import server/scenarios { Peers, read_file, set_peer, write_file }
import ../fake_portal { FakePortal }
import ../main { pack_one, pack_two, redact_widgets, with_both_released, with_matter }
import ../texts
import ./batches { Item, recall_mail, write_batch, write_passages, write_single }
import ./steps {
  all_files, bodies, logged, output, published, refusal, replace_ledger, run_all, saved_ledger,
  shown_pages,
}

with scenarios
with Peers = FakePortal {}

const pack_minutes = "pack m minutes --limit 1M"

const minutes_text =
  "Annual meeting. ANN took notes.\nCounsel said: the valve defect\n\u{c}is reportable. Lunch."

fn write_minutes(passages: Str) {
  write_single("minutes", minutes_text)
  write_passages("minutes/redactions.csv", passages)
}

test "a batch's passages are hidden in it, and in earlier and later batches" {
  with_matter(() => {
    for name in ["earlier", "later"] { write_single(name, "Ask Ann {name}.") }
    run_all(["pack m earlier --limit 1M", "deliver m"])
    write_minutes("The valve defect is reportable.,privileged\nAnn,personal data")
    expect output(pack_minutes).lines() == [
      "Redacted earlier at ACME-00000001: personal data",
      "Redacted minutes at ACME-00000002: personal data; privileged",
      "ACME-VOL001  ACME-00000001 to ACME-00000001  1 document, 0 withheld, 1 redacted  REDACTION NOT SENT",
      "ACME-VOL002  ACME-00000002 to ACME-00000003  1 document, 0 withheld, 1 redacted  packed",
    ]
    run_all(["pack m later --limit 1M", "deliver m"])
    expect bodies(published()) == [
      "Ask ### earlier.",
      "Annual meeting. ### took notes.\nCounsel said: ################",
      "#############. Lunch.",
      "Ask ### later.",
    ]
    expect output(pack_minutes) == "Nothing is new.\n"
  })
}

table BadList  | contents: Str                               | message: Str {
  blank_reason | "text,reason\nAnn,x\nvalve defect, "        | "row 3: the passage needs a reason"
  no_letter    | "text,reason\n?!,x"                         | "row 2: the passage has no letter or digit"
  not_found    | "text,reason\n\"Ann\ntook\",x\nThe valve defect is reported.,x" | "row 3: the passage is in no document"
  no_header    | "valve defect,x"                            | "row 1: the header needs the columns text and reason"
  stray_comma  | "text,reason\nvalve, defect,x"              | "row 2: a row has a different number of cells than the header"
  open_quote   | "text,reason\n\"Ann\ntook\",x\n\n\"valve,x" | "row 4: a quote isn't closed"
}

test "a bad list of passages changes nothing, and its text isn't repeated" {
  bad = each(BadList.all)
  with_matter(() => {
    saved = saved_ledger()
    write_minutes("")
    write_file("minutes/redactions.csv", bad.contents)
    expect refusal(pack_minutes) == "handover: \"redactions.csv\": {bad.message}\n"
    expect saved_ledger() == saved
    expect read_file("m/texts/{texts.digest(minutes_text)}") is none
  })
}

test "a batch's Redactions.csv is read, and a second list is refused" {
  with_matter(() => {
    write_single("form", "Dana Whitlock, 123-45-6789\n")
    write_passages("form/Redactions.csv", "123-45-6789,personal data")
    _ = output("pack m form --limit 1M")
    expect shown_pages() == "Dana Whitlock, ###########"

    write_single("note", "Call Dana Whitlock.")
    write_passages("note/redactions.csv", "Dana Whitlock,personal data")
    write_passages("note/REDACTIONS.CSV", "123-45-6789,personal data")
    expect refusal("pack m note --limit 1M").contains("REDACTIONS.CSV")
  })
}

// Which of the characters of "redactions.csv" are capitals, in each of a batch's lists.
type ListNames = List<[Bool; 14]> where 1 <= it.size <= 3

fn list_name(is_capital: [Bool; 14]) -> Text {
  var name = ""
  for at, is_upper in is_capital {
    name.add((if is_upper { "REDACTIONS.CSV" } else { "redactions.csv" })[at..at + 1])
  }

  name
}

test "whatever its capitals, each list is either applied or named in a refusal" (drawn: ListNames) {
  set_time_limit(120s)
  names = Set.of(drawn.map(list_name)).keys()
  with_matter(() => {
    write_single("memo", "Ask Ann or Bob.")
    for name in names { write_passages("memo/{name}", "Ann,name") }
    for name in ["old-redactions.csv", "Redactions.csv.bak"] {
      write_passages("memo/{name}", "Bob,name")
    }

    files = all_files()
    if names.size == 1 {
      _ = output("pack m memo --limit 1M")
      expect shown_pages() == "Ask ### or Bob."
    } else {
      message = refusal("pack m memo --limit 1M")
      expect names.all(name => message.contains(name)) and all_files() == files
    }
  })
}

test "a new reason, or a passage inside a hidden one, is a correction and makes nothing due" {
  with_matter(() => {
    write_minutes("Ann took notes,private\ndefect,private\nis,private")
    run_all([pack_minutes, "deliver m"])
    released = copy Peers.released
    for row in ["ANN took -- notes!,name", "took,secret", "defect is,broken"] {
      write_minutes(row)
      expect output(pack_minutes) == "Corrected minutes at ACME-00000001\n"
    }

    write_minutes("notes,name")
    expect output(pack_minutes) == "Nothing is new.\n"
    expect output("deliver m") == "Every volume is released.\n" and Peers.released == released
  })
}

test "a passage is the same one even if a row would cut its word" {
  with_matter(() => {
    write_minutes("Ann,old\n{"-".repeat(78)}Ann,new")
    expect output(pack_minutes).lines()[0] == "Redacted minutes at ACME-00000001: new"

    // It isn't new, so it needn't be in a document.
    write_passages("more.csv", "{"-".repeat(79)}Ann,newer")
    run_all(["discard m", "redact m more.csv"])
  })
}

test "a redaction outlasts a discard, and covers a discarded document that comes back" {
  with_matter(() => {
    write_minutes("Ann,name")
    write_single("menu", "Lunch")
    write_passages("menu/redactions.csv", "lunch,secret\nann,Name")
    run_all([pack_minutes, "discard m", "pack m menu --limit 1M"])
    write_minutes("")
    expect output(pack_minutes).lines()[0] == "Redacted minutes at ACME-00000002: Name; secret"
    expect output("show m ACME-VOL002").count("#") == 8
  })
}

test "the log has a row for each of a redacted document's reasons, until it's retracted" {
  with_matter(() => {
    write_single("memo", "One\u{c}\u{c}Bob pays\u{c}Ann\u{c}\u{c}Six")
    for rows in ["Ann,old", "Bob,name\nann,name\npays,Secret"] {
      write_passages("memo/redactions.csv", rows)
      _ = output("pack m memo --limit 1M")
      _ = tasks.sleep(24h)
    }

    expect output("index m").lines()[1..]
      == ["ACME-00000001,ACME-00000006,6,ACME-VOL001,memo,,redacted,"]
    expect output("log m").lines()[1..] == [
      "ACME-00000003,ACME-00000003,1,ACME-VOL001,memo,,redacted,,Secret,2027-03-02,",
      "ACME-00000003,ACME-00000004,2,ACME-VOL001,memo,,redacted,,name,2027-03-01,",
    ]
    _ = output("retract m memo --reason x")
    expect logged() == ["memo: |x|2027-03-03|"] and not output("show m ACME-VOL001").has('#')
    expect not (output("status m") + output("index m")).contains("redacted")
    write_passages("memo/redactions.csv", "Ann,other\nSix,number")
    expect output("pack m memo --limit 1M") == "Nothing is new.\n"
  })
}

test "redact corrects the volumes that may be out, and releases no others" {
  with_matter(() => {
    run_all([pack_one, "deliver m", pack_two])
    volume = "ACME-VOL001  ACME-00000001 to ACME-00000004  3 documents, 1 withheld, 1 redacted"
    expect output(redact_widgets).lines() == [
      "Redacted prices at ACME-00000002: trade secret",
      "Redacted prices2 at ACME-00000006: trade secret",
      "{volume}  REDACTION NOT SENT",
      "{volume}  released",
      "No released volume shows the redacted text.",
    ]
    expect bodies(published())[1..3] == ["####### cost 7.", "Gadgets cost 9."]
    expect output(redact_widgets).starts_with("Nothing is new.")
    expect Peers.released.values().map(out => out.release.revision) == [2, 1]

    write_passages("more.csv", "Gadgets,x\nGizmos,x")
    expect refusal("redact m more.csv").contains(`"more.csv": row 3`)
    expect output("show m ACME-VOL001").contains("Gadgets")
  })
}

test "a redaction stands, but isn't reported as done, if the portal is down" {
  with_both_released(() => {
    set_peer("portal", :status(503))
    expect refusal(redact_widgets).contains("the redaction is saved")
    expect output("status m").count("REDACTION NOT SENT") == 2
    _ = refusal("retract m mail --reason x")
    expect output("status m").lines()[0].ends_with("2 withheld, 1 redacted  RETRACTION NOT SENT")
    set_peer("portal", :ok)
    _ = output("deliver m")
    expect not published().contains("Widgets")
  })
}

test "a passage that a damaged ledger shows isn't uploaded, and redacting again hides it" {
  with_matter(() => {
    run_all([pack_one, redact_widgets])
    saved = saved_ledger()
    replace_ledger(saved.replace(`"start":0,"end":7`, `"start":0,"end":6`))
    expect refusal("deliver m").contains("prices shows a passage") and Peers.uploads.is_empty()
    run_all([redact_widgets, "deliver m"])
    expect published().contains("####### cost")
  })
}

test "the log refuses a damaged ledger that has a redaction outside its document" {
  (first, last) = each((0, 2), (2, 0), (0, 99_999_999), (99_999_999, 0))
  with_matter(() => {
    run_all([pack_one, redact_widgets])
    saved = saved_ledger()
    damaged = "\"first_page\":{first},\"last_page\":{last}"
    replace_ledger(saved.replace(`"first_page":0,"last_page":0`, damaged))
    expect refusal("log m").contains("the ledger is damaged")
  })
}

const meeting: List<Item> = [
  Item { id: "advice", text: recall_mail, reason: "privileged" },
  Item {
    id: "reply",
    text: "From: Sales\n\nAgreed, and I told Ann.\n> Do not mention the\n> recall to anyone.\n",
  },
  Item {
    id: "minutes",
    text: "Annual meeting. ANN took notes.\nCounsel said: the valve defect\n\u{c}is reportable. Lunch followed.\n",
    parent: "reply",
  },
  Item { id: "memo", text: "Planning starts in May.\n" },
]

test "listed and quoted passages are hidden, corrected and reported over several batches" {
  with_matter(() => {
    write_batch("meeting", meeting)
    pack_first = "pack m meeting --limit 1M --quotes redact"
    write_passages(
      "meeting/redactions.csv",
      "Ann,personal data\nThe valve defect is reported.,privileged",
    )
    expect refusal(pack_first).contains("redactions.csv")
    write_passages(
      "meeting/redactions.csv",
      "Ann,personal data\nThe valve defect is reportable.,privileged",
    )
    expect output(pack_first).lines() == [
      "Withheld advice at ACME-00000001: privileged",
      "Redacted reply at ACME-00000002: personal data; privileged (quotes advice)",
      "Redacted minutes at ACME-00000003: personal data; privileged",
      "ACME-VOL001  ACME-00000001 to ACME-00000005  4 documents, 1 withheld, 2 redacted  packed",
    ]
    write_passages("more.csv", "starts in May,trade secret")
    expect output("redact m more.csv --preview")
      == "Redacted memo at ACME-00000005: trade secret\nNothing was changed.\n"
    expect bodies(output("show m ACME-VOL001")) == [
      "[This document has been withheld.]",
      "From: Sales\n\nAgreed, and I told ###.\n> ##################\n##################.",
      "Annual meeting. ### took notes.\nCounsel said: ################",
      "#############. Lunch followed.",
      "Planning starts in May.",
    ]

    write_single("forward", "From: Plant\n\nFYI: do not mention the recall to anyone!\n")
    write_passages("forward/redactions.csv", "ann,employee name")
    expect output("pack m forward --limit 1M").lines() == [
      "Corrected reply at ACME-00000002",
      "Corrected minutes at ACME-00000003",
      "Redacted forward at ACME-00000006: privileged (quotes advice)",
      "ACME-VOL002  ACME-00000006 to ACME-00000006  1 document, 0 withheld, 1 redacted  packed",
    ]

    write_batch("three", [
      Item { id: "note", text: "Pay Ann ninety thousand to settle.\n", reason: "privileged" },
      Item { id: "cover", text: "He wrote: pay Ann ninety thousand to settle.\n" },
    ])
    expect refusal("pack m three --limit 1M --quotes keep").contains("cover quotes note")
    expect output("index m").lines()[1..] == [
      "ACME-00000001,ACME-00000001,1,ACME-VOL001,advice,,withheld,",
      "ACME-00000002,ACME-00000002,1,ACME-VOL001,reply,,redacted,",
      "ACME-00000003,ACME-00000004,2,ACME-VOL001,minutes,reply,redacted,",
      "ACME-00000005,ACME-00000005,1,ACME-VOL001,memo,,produced,",
      "ACME-00000006,ACME-00000006,1,ACME-VOL002,forward,,redacted,",
    ]
  })
}
