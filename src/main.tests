// These tests run the real main on a simulated machine.
import server/scenarios { read_file, run_command, write_file }

with scenarios

// Runs a story on a machine that has an empty matter in the folder m.
fn with_matter(story: fn()) {
  scenarios.run(main, autostart: false, () => {
    _ = output("init m --prefix ACME")
    story()
  })
}

// Runs a command that has to succeed.
fn output(command: Str) -> Text {
  outcome = run_command(command)
  expect (outcome.exit_code, outcome.stderr) == (0, "")
  outcome.stdout
}

// Runs a command that has to fail, and returns its message.
fn refusal(command: Str) -> Text {
  outcome = run_command(command)
  expect outcome.exit_code == 1
  outcome.stderr
}

// ## Starting a matter

test "a matter is started once, with a prefix that's safe in a name" {
  with_matter(() => {
    expect output("status m") == "Nothing has been packed.\n"
    expect refusal("init m --prefix OTHER").contains("already holds a matter")
    expect run_command("init n --prefix ../x").exit_code == 2
    expect refusal("status n").contains("holds no matter")
  })
}

test "a damaged ledger is reported, and never replaced" {
  with_matter(() => {
    write_file("m/ledger.json", "[")
    expect refusal("status m").contains("the ledger is damaged")
    _ = refusal("init m --prefix ACME")
    expect read_file("m/ledger.json") == "["
  })
}
