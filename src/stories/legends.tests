// The confidentiality legend that a row gives its document's pages.
import server/scenarios { Peers, run_command, write_file }
import ../fake_portal { FakePortal }
import ../main { header, pack_one, with_matter }
import ./batches { Item, memo_text, write_batch, write_passages, write_single }
import ./steps {
  all_files, legends_of, output, pack_all, published, refusal, replace_ledger, run_all,
  saved_ledger,
}

with scenarios
with Peers = FakePortal {}

const eyes_only = "HIGHLY CONFIDENTIAL - ATTORNEYS' EYES ONLY"
const pack_sales = "pack m sales --limit 1M"

const price_list = "Valves cost 40.\n\u{c}Pumps cost 90.\n"

// Each parameter is that document's legend.
fn sales(
  prices: Str = "attorneys-only",
  flyer: Str = "",
  advice: Str = "confidential",
) -> List<Item> {
  [
    Item {
      id: "mail",
      text: "From: Sales\n\nPrices attached. Call 555-867-5309.\n",
      legend: "confidential",
    },
    Item { id: "prices", text: price_list, parent: "mail", legend: prices },
    Item { id: "flyer", text: "Open day in May.\n", parent: "mail", legend: flyer },
    Item {
      id: "advice",
      text: "Settle before the trial begins.\n",
      reason: "privileged",
      legend: advice,
    },
  ]
}

// The batch is written, and not yet packed.
fn with_sales(story: fn()) {
  with_matter(() => {
    write_batch("sales", sales())
    write_passages("sales/redactions.csv", "5558675309,personal data")
    story()
  })
}

test "each produced page has its own document's legend, above its number" {
  with_sales(() => {
    expect output(pack_sales).lines() == [
      "Redacted mail at ACME-00000001: personal data",
      "Withheld advice at ACME-00000005: privileged",
      "ACME-VOL001  ACME-00000001 to ACME-00000005  4 documents, 1 withheld, 1 redacted  packed",
    ]
    prices = "Document ACME-00000002 to ACME-00000003, attached to ACME-00000001"
    flyer = "Document ACME-00000004 to ACME-00000004, attached to ACME-00000001"
    mail = "From: Sales\n\nPrices attached. Call ############."
    stamp = "{" ".repeat(67)}ACME-0000000"
    expect output("show m ACME-VOL001")
      == [
        "Document ACME-00000001 to ACME-00000001\n\n{mail}\n\nCONFIDENTIAL\n{stamp}1\n\u{c}",
        "{prices}\n\nValves cost 40.\n\n{eyes_only}\n{stamp}2\n\u{c}",
        "{prices}\n\nPumps cost 90.\n\n{eyes_only}\n{stamp}3\n\u{c}",
        "{flyer}\n\nOpen day in May.\n\n{stamp}4\n\u{c}",
        "Document ACME-00000005 to ACME-00000005\n\n[This document has been withheld.]\n\n{stamp}5\n\u{c}",
      ].join("")
  })
}

test "packing again with the same legend, or an empty cell, leaves it alone" {
  with_sales(() => {
    _ = output(pack_sales)
    saved = saved_ledger()
    write_batch(
      "sales",
      sales(prices: each("", "attorneys-only"), advice: each("", "confidential")),
    )
    expect output(pack_sales) == "Nothing is new.\n" and saved_ledger() == saved
  })
}

test "a numbered document can't get another legend, or a first one, until it's discarded" {
  (id, prices, flyer, advice, shown) = each(
    ("prices", "confidential", "", "", "CONFIDENTIAL|CONFIDENTIAL|CONFIDENTIAL||"),
    ("flyer", "", "confidential", "", "CONFIDENTIAL|||CONFIDENTIAL|"),
    ("advice", "", "", "attorneys-only", "CONFIDENTIAL||||"),
  )
  with_sales(() => {
    _ = output(pack_sales)
    write_batch("sales", sales(prices, flyer, advice))
    files = all_files()
    expect refusal(pack_sales).contains("document {id} is already numbered, so its legend")
    expect all_files() == files
    run_all(["discard m", pack_sales])
    expect legends_of(output("show m ACME-VOL001")).join("|") == shown
  })
}

test "an unknown legend, or a column headed Legend, is named and changes nothing" {
  (column, cell, named) = each(
    ("legend", "secret", "budget"),
    ("legend", "Confidential", "budget"),
    ("legend", "attorneys_only", "budget"),
    ("Legend", "confidential", "Legend"),
  )
  row = "budget,text,,{each("produce,", "withhold,privileged")},,{cell}"
  with_matter(() => {
    write_file("budget/review.csv", "{header.trim()},{column}\n{row}")
    write_file("budget/text", "Spend less next year.\n")
    files = all_files()
    outcome = run_command("pack m budget --limit 1M")
    expect (outcome.exit_code, outcome.stdout) == (1, "") and outcome.stderr.contains(named)
    expect all_files() == files
  })
}

test "each release has the legends, but a duplicate or a retracted page doesn't" {
  with_sales(() => {
    write_single("copy", price_list)
    write_passages("more.csv", "pumps,trade secret")
    run_all([pack_sales, "pack m copy --limit 1M"])
    for command in ["deliver m", "redact m more.csv"] {
      _ = output(command)
      expect legends_of(published()) == ["CONFIDENTIAL", eyes_only, eyes_only, "", "", "", ""]
    }

    _ = output("retract m copy --reason secret")
    expect legends_of(published()) == ["CONFIDENTIAL", "", "", "", "", "", ""]
  })
}

test "a legend counts toward the limit" {
  with_matter(() => {
    write_single("memo", memo_text, legend: "attorneys-only")
    _ = output("pack m memo --limit 1M")
    size = output("show m ACME-VOL001").size
    _ = output("discard m")
    expect refusal("pack m memo --limit {size - 1}").contains("need {size} bytes")
    _ = output("pack m memo --limit {size}")
  })
}

test "a page keeps its legend when that word is redacted or withheld" {
  with_matter(() => {
    write_single("memo", "This is confidential.", legend: "confidential")
    write_passages("memo/redactions.csv", "confidential,private")
    write_single("cover", "CONFIDENTIAL", reason: "private")
    pack_all(["memo", "cover"])
    _ = output("deliver m")
    expect published().contains("This is ############.\n\nCONFIDENTIAL\n")
  })
}

test "a ledger from before legends opens, and its pages have none" {
  with_matter(() => {
    run_all([pack_one, "deliver m"])
    saved = saved_ledger()
    earlier = saved.replace(`,"legend":"absent"`, "")
    expect not earlier.contains("legend")
    replace_ledger(earlier)
    expect output("show m ACME-VOL001") + output("show m ACME-VOL002") == published()
    expect output(pack_one) == "Nothing is new.\n"
  })
}
