// Uploading, verifying and releasing volumes.
import tasks
import server/scenarios { Peers, run_command, set_peer }
import ../fake_portal { FakePortal }
import ../main { pack_one, pack_two, with_matter }
import ./batches { write_single }
import ./steps { mark_by_hand, output, published, refusal, run_all }

with scenarios
with Peers = FakePortal {}

test "volumes are released in order, just as they're shown, and only once" {
  with_matter(() => {
    _ = output(pack_one)
    expect output("deliver m").lines() == [
      "ACME-VOL001  ACME-00000001 to ACME-00000004  3 documents, 1 withheld  released",
      "ACME-VOL002  ACME-00000005 to ACME-00000005  1 document, 0 withheld  released",
      "Every volume is released.",
    ]
    expect published() == output("show m ACME-VOL001") + output("show m ACME-VOL002")
    expect output("deliver m") == "Every volume is released.\n"
  })
}

test "a volume that the portal garbles isn't released, and nor are those after it" {
  with_matter(() => {
    _ = output(pack_one)
    Peers.garbles_uploads = true
    expect refusal("deliver m").contains("ACME-VOL001: the portal's copy differs")
    expect published() == ""
  })
}

test "nothing goes to a portal that lacks the earlier volumes" {
  with_matter(() => {
    run_all([pack_one, "deliver m", pack_two])
    Peers.released = Map()
    expect refusal("deliver m").contains("disagree about ACME-VOL001")
    expect Peers.uploads.is_empty()
  })
}

test "a quotation that got past packing is stopped before it's uploaded" {
  with_matter(() => {
    write_single("extract", "Widgets cost 7")
    run_all([pack_one, "pack m extract --limit 1M"])
    mark_by_hand("extract")
    expect refusal("deliver m").contains("prices quotes extract")
    expect Peers.uploads.is_empty() and published() == ""
  })
}

test "whatever fails, delivering again finishes the job" {
  with_matter(() => {
    _ = output(pack_one)
    if simulate(() => run_command("deliver m")).exit_code == 0 { expect Peers.released.size == 2 }
    _ = output("deliver m")
    expect published() == output("show m ACME-VOL001") + output("show m ACME-VOL002")
  })
}

test "people can pack and deliver at once, to a portal that often fails" {
  with_matter(() => {
    _ = output(pack_one)
    set_peer("portal", :flaky(30))
    commands = ["deliver m", pack_two, "deliver m"]
    _ = simulate(only: [], () => tasks.map_index(3, at => run_command(commands[at])))
    set_peer("portal", :ok, optional: true)
    _ = output("deliver m")
    expect Peers.released.size == 3
  })
}
