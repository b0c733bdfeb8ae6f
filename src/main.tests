// Runs the real main on a simulated machine. Most of the tests that do are in stories/, by subject.
import server/scenarios { Peers, peer_address, run_command, set_peer }
import ./fake_portal { FakePortal }
import ./stories/batches { pack_recall, recall, write_batch, write_passages }
import ./stories/steps { all_files, output, refusal, replace_ledger, run_all, saved_ledger }

with scenarios
with Peers = FakePortal {}

pub const header = "id,file,parent,decision,reason,description\n"

pub const first_review = header + """
  mail,mail.txt,,produce,,Cover email
  prices,prices.txt,mail,produce,,Price list
  advice,advice.txt,mail,withhold,privileged,"Advice, from counsel"
  minutes,minutes.txt,,produce,,
  """

const second_review = header + """
  prices2,prices.txt,,produce,,
  advice2,advice.txt,,produce,,
  """

// Two batches. The second has duplicates of the first one's attachments. Both have the passage.
const given_files: [(Str, [u8])] = [
  ("one/review.csv", first_review),
  ("one/mail.txt", "From: ann\nTo: bob\n\nSee attached."),
  ("one/prices.txt", "Widgets cost 7.\u{c}Gadgets cost 9."),
  ("one/advice.txt", "Settle at two million.\u{c}We would lose at trial."),
  ("one/minutes.txt", "The board met."),
  ("two/review.csv", second_review),
  ("two/prices.txt", "\u{feff}Widgets cost 7.\r\nGadgets  cost 9.\r\n"),
  ("two/advice.txt", "Settle at two million. We would lose at trial."),
  ("widgets.csv", "text,reason\nwidgets,trade secret"),
]

pub const pack_one = "pack m one --limit 800"
pub const pack_two = "pack m two --limit 1M"
pub const retract_prices = "retract m prices --reason 'trade secret'"
pub const redact_widgets = "redact m widgets.csv"

// Runs a story on a machine that has an empty matter in the folder m.
pub fn with_matter(story: fn()) {
  variables: [Str] = ["PORTAL_URL={peer_address("portal")}", "PORTAL_TOKEN=test-token"]
  scenarios.run(main, autostart: false, settings: variables, files: given_files, () => {
    _ = output("init m --prefix ACME")
    story()
  })
}

pub fn with_both_released(story: fn()) {
  with_matter(() => {
    run_all([pack_one, pack_two, "deliver m"])
    story()
  })
}

// ## Starting a matter

test "a matter is started once, with a prefix that's safe in a name" {
  with_matter(() => {
    expect output("status m") == "Nothing has been packed.\n"
    expect refusal("init m --prefix OTHER").contains("already holds a matter")
    expect run_command("init n --prefix ../x").exit_code == 2
    expect refusal("status n").contains("holds no matter")
  })
}

test "a damaged ledger is reported, and never replaced" {
  with_matter(() => {
    replace_ledger("[")
    expect refusal("status m").contains("the ledger is damaged")
    _ = refusal("init m --prefix ACME")
    expect saved_ledger() == "["
  })
}

// ## Previews

test "a preview says what the command would, with no portal, and changes no file" {
  command = each(
    pack_recall,
    "{pack_recall} --quotes keep",
    "{pack_recall} --quotes redact",
    "pack m recall --limit 10 --quotes withhold",
    pack_one,
    retract_prices,
    "retract m nothing --reason x",
    redact_widgets,
    "redact m one/review.csv",
  )
  with_both_released(() => {
    write_batch("recall", recall)
    write_passages("recall/redactions.csv", "Agreed,x\nboard,y")
    files = all_files()
    set_peer("portal", :status(503), optional: true)
    preview = run_command("{command} --preview")
    expect all_files() == files

    set_peer("portal", :ok, optional: true)
    real = run_command(command)
    expect (preview.exit_code, preview.stderr) == (real.exit_code, real.stderr)
    offline = real.stdout.lines().filter(line => not line.contains(" released"))
    expect preview.stdout.lines()
      == if real.exit_code == 0 { offline + ["Nothing was changed."] } else { [] }
  })
}
