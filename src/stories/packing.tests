// Numbering a batch and packing it into volumes, and discarding those.
import server/scenarios {
  Behavior, Peers, check_all_or_nothing, check_concurrent, run_command, set_peer, set_peer_behavior,
  write_file,
}
import ../fake_portal { FakePortal }
import ../main { first_review, header, pack_one, pack_two, with_matter }
import ../texts
import ./batches { Item, write_batch, write_single }
import ./steps { output, published, refusal, replace_ledger, run_all, saved_ledger }

with scenarios
with Peers = FakePortal {}

// ## Packing

test "batches are numbered in turn, with one placeholder for a withheld document or its duplicate" {
  with_matter(() => {
    expect output(pack_one).lines() == [
      "Withheld advice at ACME-00000004: privileged",
      "ACME-VOL001  ACME-00000001 to ACME-00000004  3 documents, 1 withheld  packed",
      "ACME-VOL002  ACME-00000005 to ACME-00000005  1 document, 0 withheld  packed",
    ]
    expect output(pack_two).lines() == [
      "Withheld advice2 at ACME-00000007: a duplicate of advice",
      "ACME-VOL003  ACME-00000006 to ACME-00000007  2 documents, 1 withheld  packed",
    ]
    for name in ["ACME-VOL001", "ACME-VOL003"] {
      volume = output("show m {name}")
      expect volume.contains("Widgets") and volume.contains("has been withheld")
      expect not volume.contains("Settle")
    }
  })
}

test "packing a batch again numbers nothing twice" {
  with_matter(() => {
    _ = output(pack_one)
    expect output(pack_one) == "Nothing is new.\n"
  })
}

table BadBatch    | file: Str         | contents: Str                               | message: Str {
  changed_text    | "one/minutes.txt" | "Other words."                              | "minutes is already numbered"
  new_parent      | "one/review.csv"  | "{header}prices,prices.txt,,produce,,"      | "prices is already numbered"
  late_attachment | "one/review.csv"  | "{first_review}\nx,mail.txt,mail,produce,," | "x can't join mail"
  missing_file    | "one/review.csv"  | "{header}x,gone.txt,,produce,,"             | "no such file"
  outside_file    | "one/review.csv"  | "{header}x,../m/ledger.json,,produce,,"     | "ledger.json"
  utf16           | "one/minutes.txt" | "h\u{0}i\u{0}"                              | "isn't UTF-8 text"
}

test "a bad batch changes nothing" {
  bad = each(BadBatch.all)
  with_matter(() => {
    _ = output(pack_one)
    saved = saved_ledger()
    write_file(bad.file, bad.contents)
    expect refusal(pack_one).contains(bad.message)
    expect saved_ledger() == saved
  })
}

test "a family that's over the limit is refused" {
  with_matter(() => {
    expect refusal("pack m one --limit 0.5K").contains("mail and its attachments need 709 bytes")
    expect run_command("pack m one --limit big").exit_code == 2
    expect output("status m") == "Nothing has been packed.\n"
  })
}

table LedgerDamage | good: Str         | bad: Str {
  size             | `"bytes":157`     | `"bytes":1`
  parent           | `"parent":"mail"` | `"parent":"nobody"`
}

test "a volume whose record is damaged isn't sent" {
  damage = each(LedgerDamage.all)
  with_matter(() => {
    _ = output(pack_one)
    saved = saved_ledger()
    replace_ledger(saved.replace(damage.good, damage.bad))
    expect refusal("deliver m").contains("the ledger is damaged")
    expect Peers.uploads.is_empty() and published() == ""
  })
}

test "a placeholder whose mark is missing from the ledger isn't replaced by its text" {
  with_matter(() => {
    write_single("memo", "Project Falcon", reason: "privileged")
    _ = output("pack m memo --limit 1M")
    saved = saved_ledger()
    replace_ledger(saved.cut_text(`"marks"`).0 + `"marks":{}}`)
    expect refusal("deliver m").contains("the ledger is damaged")
    expect Peers.uploads.is_empty() and published() == ""
  })
}

test "a damaged copy is noticed, and packing again mends it" {
  with_matter(() => {
    _ = output(pack_one)
    write_file("m/texts/{texts.digest("The board met.")}", "Settle at two million.")
    expect refusal("show m ACME-VOL002").contains("copy of minutes is damaged")
    _ = output(pack_one)
    expect output("show m ACME-VOL002").contains("The board met.")
  })
}

test "whatever fails, a batch is packed whole or not at all" {
  with_matter(() => check_all_or_nothing(pack_two, reads: ["status m", "show m ACME-VOL001"]))
}

test "two batches that are packed at once get different numbers" {
  set_time_limit(120s)
  with_matter(() => check_concurrent(pack_one, pack_two, reads: ["status m"]))
}

// An attachment of an attachment is listed before both of the emails above it.
const nested: List<Item> = [
  Item { id: "terms", text: "Net 30 days.\n\u{c}No refunds.\n", parent: "inner" },
  Item { id: "memo", text: "Lunch is at noon.\n" },
  Item { id: "mail", text: "From: ann\n\nSee below.\n" },
  Item { id: "inner", text: "From: bob\n\nTerms attached.\n", parent: "mail" },
  Item { id: "advice", text: "Settle before the trial begins.\n", reason: "privileged" },
]

// The batch is written, and the folder p has an empty matter whose prefix is P.
fn with_nested(story: fn()) {
  with_matter(() => {
    _ = output("init p --prefix P")
    write_batch("nested", nested)
    story()
  })
}

test "a family with a nested attachment fits a limit of just its size" {
  with_nested(() => {
    refused = run_command("pack p nested --limit 671")
    expect (refused.exit_code, refused.stdout) == (1, "") and refused.stderr.contains("672")
    expect output("pack p nested --limit 672").lines() == [
      "Withheld advice at P-00000006: privileged",
      "P-VOL001  P-00000001 to P-00000001  1 document, 0 withheld  packed",
      "P-VOL002  P-00000002 to P-00000005  3 documents, 0 withheld  packed",
      "P-VOL003  P-00000006 to P-00000006  1 document, 1 withheld  packed",
    ]
    expect output("retract p P-5 --reason 'trade secret' --preview")
      == "Retracted terms at P-00000004: trade secret\nNothing was changed.\n"
  })
}

// ## Discarding

test "discard leaves nothing packed, and a document stays withheld though its row has changed" {
  with_nested(() => {
    _ = output("pack p nested --limit 672")
    expect output("discard p") == "Discarded 3 volumes.\n"
    expect output("status p") == "Nothing has been packed.\n"

    write_batch("nested", nested.map(item => Item { ..item, reason: "" }))
    volume = "P-VOL001  P-00000001 to P-00000006  5 documents, 1 withheld  packed\n"
    expect output("pack p nested --limit 1K")
      == "Withheld advice at P-00000006: privileged\n{volume}"
    expect output("status p") == volume
  })
}

test "volumes that the portal finds too large can be packed again, and their marks stand" {
  with_matter(() => {
    run_all([pack_one, "deliver m", pack_two])
    write_single("memo", "Project Falcon")
    run_all(["pack m memo --limit 1M", "retract m memo --reason x"])
    too_large = Behavior { path: "/volumes/ACME-VOL003/uploads", response: :status(413) }
    set_peer_behavior("portal", too_large)
    expect refusal("deliver m").contains("413")
    expect output("discard m") == "Discarded 2 volumes.\n"

    set_peer("portal", :ok)
    run_all(["pack m memo --limit 1M", "pack m two --limit 200", "deliver m"])

    expect Peers.released.size == 5 and not published().contains("Falcon")
  })
}

test "a retracted document isn't produced after a discard and a small edit" {
  with_matter(() => {
    write_single("memo", "Project Falcon is teh plan")
    run_all(["pack m memo --limit 1M", "retract m memo --reason x", "discard m"])

    write_single("memo", "Project Falcon is the plan")
    expect refusal("pack m memo --limit 1M").contains("memo was withheld")
    write_single("memo", "Project Falcon is the plan", reason: "x")
    expect output("pack m memo --limit 1M").starts_with("Withheld memo")
  })
}

test "whatever fails, a volume that may have been released is never discarded" {
  with_matter(() => {
    write_single("long", "One\u{c}Two")
    write_single("short", "Three")
    _ = output("pack m long --limit 1M")
    _ = simulate(() => run_command("deliver m"))
    run_all(["discard m", "pack m short --limit 1M", "deliver m"])
    expect published().starts_with(output("show m ACME-VOL001")) and published().contains("Three")
  })
}
