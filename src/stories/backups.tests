// What happens when the ledger or the portal goes back to an old backup.
import tasks
import server/scenarios { Behavior, Peers, run_command, set_peer, set_peer_behavior, write_file }
import ../fake_portal { FakePortal, ReleaseFate }
import ../main {
  first_review, pack_one, pack_two, redact_widgets, retract_prices, with_both_released, with_matter,
}
import ./batches { write_passages, write_single }
import ./steps { output, published, refusal, replace_ledger, run_all, saved_ledger }

with scenarios
with Peers = FakePortal {}

// ## Put back between commands

test "a ledger from an old backup can't reuse released numbers" {
  with_matter(() => {
    backup = saved_ledger()
    run_all([pack_one, "deliver m"])
    replace_ledger(backup)
    _ = output(pack_two)
    expect refusal("deliver m").contains("disagree about ACME-VOL001")
  })
}

test "a ledger from before a retraction can't bring the text back" {
  with_both_released(() => {
    backup = saved_ledger()
    _ = output(retract_prices)
    replace_ledger(backup)
    expect refusal("retract m mail --reason x").contains("disagree about ACME-VOL001")
    expect not published().contains("Widgets")
  })
}

test "a ledger from before a retraction can't release a duplicate of the text" {
  with_matter(() => {
    run_all([pack_one, "deliver m", pack_two])
    backup = saved_ledger()
    _ = output(retract_prices)
    replace_ledger(backup)
    expect refusal("deliver m").contains("disagree about ACME-VOL001")
    expect not published().contains("Widgets")
  })
}

test "a ledger from before a retraction can't finish the refused release of a duplicate" {
  with_matter(() => {
    run_all([pack_one, "deliver m", pack_two])
    Peers.release_fate = :refused
    _ = refusal("deliver m")
    Peers.release_fate = :answered
    backup = saved_ledger()
    set_peer_behavior("portal", Behavior { path: "/volumes/ACME-VOL003", response: :status(503) })
    _ = refusal(retract_prices)
    set_peer("portal", :ok)
    replace_ledger(backup)
    expect refusal("deliver m").contains("disagree about ACME-VOL001")
    expect not published().contains("Widgets")
  })
}

test "a ledger from before a release can't say that a retraction is done" {
  is_packed_in_backup = each(true, false)
  with_matter(() => {
    run_all([pack_one, "deliver m"])
    if is_packed_in_backup { _ = output(pack_two) }
    backup = saved_ledger()
    run_all([pack_two, "deliver m"])
    replace_ledger(backup)
    expect refusal(retract_prices).contains("disagree about ACME-VOL003")
    expect published().count("Widgets") == 1
  })
}

test "a ledger from before a release can't say that a delivery is done" {
  with_matter(() => {
    run_all([pack_one, "deliver m"])
    backup = saved_ledger()
    run_all([pack_two, "deliver m"])
    replace_ledger(backup)
    write_file("one/review.csv", first_review.replace("produce,,Price", "withhold,secret,Price"))
    _ = output(pack_one)
    expect refusal("deliver m").contains("disagree about ACME-VOL003")
    expect published().count("Widgets") == 1
  })
}

test "a command isn't reported as done if the portal has gone back to an older revision" {
  command = each(retract_prices, "deliver m")
  with_both_released(() => {
    earlier = copy Peers.released
    _ = output(retract_prices)
    Peers.released = earlier
    expect refusal(command).contains("disagree about ACME-VOL001")
  })
}

// ## Put back during a command

test "a volume isn't released if a backup without it is put back during its upload" {
  with_matter(() => {
    backup = saved_ledger()
    write_single("memo", "Project Falcon")
    _ = output("pack m memo --limit 1M")
    Peers.upload_ms = 10_000
    _ = tasks.all(
      () => output("deliver m"),
      () => {
        _ = tasks.sleep(5s)
        replace_ledger(backup)
      },
    )
    expect published() == ""
  })
}

fn check_undone_before_sent(command: Str) {
  with_both_released(() => {
    backup = saved_ledger()
    Peers.upload_ms = 10_000
    _ = tasks.all(
      () => { expect refusal(command).contains("the ledger was replaced") },
      () => {
        _ = tasks.sleep(5s)
        replace_ledger(backup)
      },
    )
    expect published().count("Widgets") == 2
  })
}

test "a retraction that a backup undoes before it's sent isn't reported as done" {
  check_undone_before_sent(retract_prices)
}

test "a redaction that a backup undoes before it's sent isn't reported as done" {
  check_undone_before_sent(redact_widgets)
}

// Packs a batch that withholds or hides the word Widgets, and then undoes that, in one delivery.
fn check_undone_during_delivery(write_and_pack: fn()) {
  with_matter(() => {
    run_all([pack_one, "deliver m", pack_two])
    backup = saved_ledger()
    Peers.upload_ms = 10_000

    // The delivery uploads VOL003, corrects VOL001, and is uploading VOL003 again after 25 s.
    _ = tasks.all(
      () => {
        expect refusal("deliver m").contains("disagree about ACME-VOL001")
      },
      () => {
        _ = tasks.sleep(5s)
        write_and_pack()
        _ = tasks.sleep(20s)
        expect not published().contains("Widgets")
        replace_ledger(backup)
      },
    )
    expect not published().contains("Widgets")
  })
}

test "a backup that's put back during a delivery can't release a retracted text's duplicate" {
  check_undone_during_delivery(() => {
    write_single("copy", "Widgets cost 7. Gadgets cost 9.", reason: "secret")
    _ = output("pack m copy --limit 1M")
  })
}

test "a backup that's put back during a delivery can't release a passage that was hidden" {
  check_undone_during_delivery(() => {
    write_passages("two/redactions.csv", "Widgets,x")
    _ = output(pack_two)
  })
}

// ## Every backup of one story

// A story with a release that fails, and a retraction that only reaches one of its volumes.
type Event =
  | first_batch
  | first_delivery
  | second_batch
  | failed_delivery
  | partial_retraction
  | last_delivery

fn Event.happen(self, failure: ReleaseFate) {
  if self is :failed_delivery { Peers.release_fate = failure }
  if self is :partial_retraction {
    set_peer_behavior("portal", Behavior { path: "/volumes/ACME-VOL003", response: :status(503) })
  }

  _ = match self {
    :first_batch => output(pack_one)
    :second_batch => output(pack_two)
    :first_delivery | :last_delivery => output("deliver m")
    :failed_delivery => refusal("deliver m")
    :partial_retraction => refusal(retract_prices)
  }

  Peers.release_fate = :answered
  set_peer("portal", :ok, optional: true)
}

// Stops the story after each event, puts back each earlier ledger, and then runs `sequel`.
fn with_each_backup(sequel: fn()) {
  backed_up_before = each(0..Event.all.size)
  restored_after = each(backed_up_before..Event.all.size)
  failure = each(ReleaseFate.refused, ReleaseFate.reply_lost)
  with_matter(() => {
    var backups = List<Text>()
    for event in Event.all[..restored_after + 1] {
      backups.push(saved_ledger())
      event.happen(failure)
    }

    replace_ledger(backups[backed_up_before])
    sequel()
  })
}

test "whichever backup is put back, no release has a text that the portal shows as retracted" {
  with_each_backup(() => {
    if published().contains("retracted") { Peers.secrets = ["Settle", "Widgets"] }
    for command in ["deliver m", pack_one, pack_two, "deliver m", retract_prices, "deliver m"] {
      _ = run_command(command)
    }
  })
}
