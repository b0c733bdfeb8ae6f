// Copies of this program's own sheets, which come back with their headings and stamps.
import server/scenarios { Peers }
import ../fake_portal { FakePortal }
import ../main { with_matter }
import ./batches { Item, memo_text, stamped, write_batch, write_passages, write_single }
import ./steps { legends_of, mark_by_hand, output, pack_all, published, refusal, run_all }

with scenarios
with Peers = FakePortal {}

test "a retraction finds what was shown of the document, packed as another" {
  with_matter(() => {
    write_single("memo", memo_text)
    run_all(["pack m memo --limit 1M", "deliver m"])
    write_single("copy", output("show m ACME-VOL001"))
    run_all(["pack m copy --limit 1M", "deliver m"])
    expect refusal("retract m memo --reason x").contains("copy quotes memo")
    _ = output("retract m memo --reason x --quotes withhold")
    expect not published().contains("counsel")
  })
}

const stamped_memo: Text = stamped(memo_text, "Document P-00000001 to P-00000002", "P", 1)

test "a stamped copy of a withheld document is a quotation, and not a duplicate" {
  with_matter(() => {
    write_batch("memo", [
      Item { id: "memo", text: memo_text, reason: "privileged" },
      Item { id: "copy", text: stamped_memo },
    ])
    expect refusal("pack m memo --limit 1M").contains("copy quotes memo")
    expect output("pack m memo --limit 1M --quotes withhold").lines() == [
      "Withheld memo at ACME-00000001: privileged",
      "Withheld copy at ACME-00000002: privileged (quotes memo)",
      "ACME-VOL001  ACME-00000001 to ACME-00000002  2 documents, 2 withheld  packed",
    ]
  })
}

test "the plain text of a withheld stamped copy can't be kept" {
  heading = "Document OLD-CASE-00000041 to OLD-CASE-00000042, attached to OLD-CASE-00000040"
  recipe = "The glaze is three parts silica\n\u{c}to one part wood ash.\n"
  with_matter(() => {
    write_single("old", stamped(recipe, heading, "OLD-CASE", 41), reason: "trade secret")
    write_single("plain", "The glaze is three parts silica to one part wood ash.\n")
    _ = output("pack m old --limit 1M")
    expect refusal("pack m plain --limit 1M --quotes keep").contains("plain quotes old")
  })
}

test "a stamped copy that got past packing is stopped before it's uploaded" {
  (withheld, produced) = each((memo_text, stamped_memo[..]), (stamped_memo[..], memo_text))
  with_matter(() => {
    write_single("secret", withheld)
    write_single("other", produced)
    pack_all(["other", "secret"])
    mark_by_hand("secret")
    expect refusal("deliver m").contains("other quotes secret")
    expect Peers.uploads.is_empty() and published() == ""
  })
}

test "a delivery searches for a stamped copy that's only withheld as a duplicate" {
  with_matter(() => {
    write_single("memo", memo_text)
    write_single("copy", stamped_memo)
    write_single("flat", stamped_memo.replace("\n", " "))
    pack_all(["memo", "copy", "flat"])
    mark_by_hand("flat")
    expect refusal("deliver m").contains("memo quotes copy")
  })
}

// ## Copies with legends

test "a copy that comes back with legends is redacted and retracted with its original" {
  with_matter(() => {
    write_single("memo", memo_text, legend: each("confidential", "attorneys-only"))
    _ = output("pack m memo --limit 1M")
    write_single("copy", output("show m ACME-VOL001"), legend: "confidential")
    run_all(["pack m copy --limit 1M", "deliver m"])
    legends = legends_of(published())
    write_passages("more.csv", "settling for up to,privileged")
    _ = output("redact m more.csv")
    expect not published().contains("settling") and legends_of(published()) == legends
    expect refusal("retract m memo --reason x").contains("copy quotes memo")
    expect refusal("retract m copy --reason x").contains("memo quotes copy")
  })
}

// Returns what `show` prints of a text in a matter of its own, which is called `prefix`.
fn shown_elsewhere(prefix: Str, legend: Str, text: Str) -> Text {
  write_single("elsewhere", text, legend: legend)
  run_all(["init {prefix} --prefix {prefix}", "pack {prefix} elsewhere --limit 1M"])

  output("show {prefix} {prefix}-VOL001")
}

test "a document that shares only a legend with a retracted copy stays out" {
  (legend, secret, innocent) = each(
    (
      "attorneys-only",
      "From: ann@example.com\nSubject: FW: draft settlement\n",
      "Widgets cost 12.00\n",
    ),
    ("confidential", "################\n", "Lunch is at noon.\n"),
    (
      "confidential",
      "From: ann@example.com\n\nPlease keep this\n",
      "So please keep this confidential.\n",
    ),
  )
  with_matter(() => {
    write_single("secret", shown_elsewhere("Q", legend, secret))
    write_single("innocent", shown_elsewhere("R", legend, innocent))
    pack_all(["secret", "innocent"])
    run_all(["deliver m", "retract m secret --reason x"])
    expect published().contains(innocent) and not published().contains(secret)
  })
}

test "a copy is stopped though its legend's apostrophe or hyphen has changed" {
  (plain, typeset) = each(("S' E", "S’ E"), (" - ", " – "), (" - ATTORNEYS'", " – ATTORNEYS’"))
  merger = "The merger price is to be set at\u{c}forty million dollars in the spring.\n"
  with_matter(() => {
    write_single("merger", merger, reason: "privileged")
    shown = shown_elsewhere("Q", "attorneys-only", merger)
    write_single("curly", shown.replace(plain, typeset))
    _ = output("pack m merger --limit 1M")
    expect refusal("pack m curly --limit 1M").contains("curly quotes merger")
  })
}
