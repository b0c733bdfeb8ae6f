// Retractions and redactions that overlap a delivery, or its late calls.
import tasks
import server/scenarios { Peers, run_command, set_peer }
import ../fake_portal { FakePortal }
import ../main { pack_one, pack_two, redact_widgets, retract_prices, with_matter }
import ./batches { write_single }
import ./steps { bodies, output, published }

with scenarios
with Peers = FakePortal {}

test "a retraction isn't alarmed by a release that's made while it asks the portal" {
  with_matter(() => {
    _ = output(pack_one)
    set_peer("portal", :slow(10s))
    _ = tasks.all(
      () => output(retract_prices),
      () => {
        _ = tasks.sleep(5s)
        set_peer("portal", :ok)
        output("deliver m")
      },
    )
    expect Peers.released.size == 2 and not published().contains("cost")
  })
}

test "a document that's retracted while its volume is uploading is never released" {
  with_matter(() => {
    _ = output(pack_one)
    Peers.upload_ms = 10_000
    Peers.secrets = ["Settle", "Widgets"]
    _ = tasks.all(
      () => output("deliver m"),
      () => {
        _ = tasks.sleep(5s)
        expect Peers.uploads.size == 1
        output(retract_prices)
      },
    )
    expect Peers.released.size == 2
  })
}

// The command takes the word Widgets out of a memo, and leaves `page`.
fn check_race_with_delivery(command: Str, page: Str) {
  with_matter(() => {
    write_single("memo", "Widgets sell.")
    _ = output("pack m memo --limit 1M")
    set_peer("portal", :slow(1s))

    // The delivery makes six calls, and the command starts before, during or after each.
    delay = 500ms * each(0..14)
    _ = simulate(
      only: [],
      () => tasks.all(
        () => output("deliver m"),
        () => {
          _ = tasks.sleep(delay)
          _ = output(command)
          expect not published().contains("Widgets")
          Peers.secrets = ["Widgets"]
        },
      ),
    )
    expect published() == output("show m ACME-VOL001") and bodies(published()) == [page]
  })
}

test "a retraction that races a delivery leaves no text from the moment that it's done" {
  check_race_with_delivery(
    "retract m memo --reason secret",
    page: "[This page has been retracted.]",
  )
}

test "a redaction that races a delivery leaves no text from the moment that it's done" {
  check_race_with_delivery(redact_widgets, page: "####### sell.")
}

// The command takes `secret` out of the one volume that's packed.
fn check_late_calls(command: Str, secret: Str) {
  Peers.secrets = []
  outcome = simulate(() => {
    _ = run_command("deliver m")
    run_command(command)
  })

  if outcome.exit_code != 0 { _ = output(command) }
  expect not published().contains(secret)
  Peers.secrets = [secret]
  _ = output("deliver m")
  expect published() == output("show m ACME-VOL001")
}

test "whatever fails during a delivery, a retraction leaves no text, even after late calls" {
  with_matter(() => {
    _ = output(pack_two)
    check_late_calls("retract m advice2 --reason privileged", secret: "Settle")
  })
}

test "whatever fails during a delivery, a redaction leaves no text, even after late calls" {
  with_matter(() => {
    write_single("memo", "Widgets sell.")
    _ = output("pack m memo --limit 1M")
    check_late_calls(redact_widgets, secret: "Widgets")
    expect bodies(published()) == ["####### sell."]
  })
}
