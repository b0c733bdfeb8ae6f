// Retracting a document and its duplicates.
import server/scenarios { Behavior, Peers, run_command, set_peer, set_peer_behavior }
import ../fake_portal { FakePortal }
import ../main { pack_one, pack_two, retract_prices, with_both_released, with_matter }
import ./batches { write_single }
import ./steps { output, published, refusal, run_all, saved_ledger }

with scenarios
with Peers = FakePortal {}

test "a retraction takes back a document and its duplicates, and keeps their numbers" {
  name = each("prices", "ACME-00000003")
  with_both_released(() => {
    expect output("retract m {name} --reason 'trade secret'").lines() == [
      "Retracted prices at ACME-00000002: trade secret",
      "Retracted prices2 at ACME-00000006: a duplicate of prices",
      "ACME-VOL001  ACME-00000001 to ACME-00000004  3 documents, 2 withheld  RETRACTION NOT SENT",
      "ACME-VOL003  ACME-00000006 to ACME-00000007  2 documents, 2 withheld  RETRACTION NOT SENT",
      "ACME-VOL001  ACME-00000001 to ACME-00000004  3 documents, 2 withheld  released",
      "ACME-VOL003  ACME-00000006 to ACME-00000007  2 documents, 2 withheld  released",
      "No released volume has the retracted text.",
    ]
    expect not published().contains("cost") and published().contains("See attached.")
    expect published().count("has been retracted") == 3
    expect output(retract_prices).starts_with("Nothing is new.")
    expect Peers.released.values().map(volume => volume.release.revision) == [2, 1, 2]
  })
}

test "a retraction before delivery releases nothing, and outlasts packing the batch again" {
  with_matter(() => {
    run_all([pack_one, retract_prices, pack_one, pack_two])
    expect published() == ""
    _ = output("deliver m")
    expect Peers.released.size == 3 and not published().contains("cost")
  })
}

test "a retraction with a wrong name or no reason changes nothing" {
  with_both_released(() => {
    write_single("ACME-00000001", "A confusing id.")
    _ = output("pack m ACME-00000001 --limit 1M")
    saved = saved_ledger()
    expect refusal("retract m prices ACME-00000009 --reason x").contains("no document has")
    expect refusal("retract m ACME-00000001 --reason x").contains("another's page number")
    expect run_command("retract m prices --reason ' '").exit_code == 2
    expect saved_ledger() == saved
  })
}

test "a later decision to withhold a released text is sent by the next delivery" {
  with_both_released(() => {
    write_single("copy", "The board met.", reason: "privileged")
    expect output("pack m copy --limit 1M").contains("Retracted minutes at ACME-00000005")
    _ = output("deliver m")
    expect not published().contains("board")
  })
}

test "a correction that fails is reported, and doesn't hold up the others" {
  with_both_released(() => {
    set_peer_behavior("portal", Behavior { path: "/volumes/ACME-VOL001", response: :status(503) })
    expect refusal(retract_prices).contains("the text may be readable")
    expect output("status m").count("RETRACTION NOT SENT") == 1
    expect published().count("Widgets") == 1
  })
}

test "a retraction before delivery stands, but isn't reported as done, if the portal is down" {
  with_matter(() => {
    _ = output(pack_one)
    set_peer("portal", :status(503))
    expect refusal(retract_prices).contains("the retraction is saved")
    set_peer("portal", :ok)
    _ = output("deliver m")
    expect Peers.released.size == 2 and not published().contains("cost")
  })
}
