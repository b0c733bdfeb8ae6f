// These tests run the real main on a simulated machine.
import tasks
import server/scenarios { Peers, peer_address, run_command, set_peer }
import ./fake_portal { FakePortal, ReleaseFate }
import ./model { Model, OnQuotes, Paper, Phrase, Protection, Sample }
import ./texts
import ./stories/batches { Item, pack_recall, recall, write_batch, write_passages, write_single }
import ./stories/steps {
  all_files, bodies, logged, output, pack_all, published, refusal, replace_ledger, run_all,
  saved_ledger,
}

with scenarios
with Peers = FakePortal {}

pub const header = "id,file,parent,decision,reason,description\n"

pub const first_review = header + """
  mail,mail.txt,,produce,,Cover email
  prices,prices.txt,mail,produce,,Price list
  advice,advice.txt,mail,withhold,privileged,"Advice, from counsel"
  minutes,minutes.txt,,produce,,
  """

const second_review = header + """
  prices2,prices.txt,,produce,,
  advice2,advice.txt,,produce,,
  """

// Two batches. The second has duplicates of the first one's attachments. Both have the passage.
const given_files: [(Str, [u8])] = [
  ("one/review.csv", first_review),
  ("one/mail.txt", "From: ann\nTo: bob\n\nSee attached."),
  ("one/prices.txt", "Widgets cost 7.\u{c}Gadgets cost 9."),
  ("one/advice.txt", "Settle at two million.\u{c}We would lose at trial."),
  ("one/minutes.txt", "The board met."),
  ("two/review.csv", second_review),
  ("two/prices.txt", "\u{feff}Widgets cost 7.\r\nGadgets  cost 9.\r\n"),
  ("two/advice.txt", "Settle at two million. We would lose at trial."),
  ("widgets.csv", "text,reason\nwidgets,trade secret"),
]

pub const pack_one = "pack m one --limit 800"
pub const pack_two = "pack m two --limit 1M"
pub const retract_prices = "retract m prices --reason 'trade secret'"
pub const redact_widgets = "redact m widgets.csv"

// Runs a story on a machine that has an empty matter in the folder m.
pub fn with_matter(story: fn()) {
  variables: [Str] = ["PORTAL_URL={peer_address("portal")}", "PORTAL_TOKEN=test-token"]
  scenarios.run(main, autostart: false, settings: variables, files: given_files, () => {
    _ = output("init m --prefix ACME")
    story()
  })
}

pub fn with_both_released(story: fn()) {
  with_matter(() => {
    run_all([pack_one, pack_two, "deliver m"])
    story()
  })
}

// ## Starting a matter

test "a matter is started once, with a prefix that's safe in a name" {
  with_matter(() => {
    expect output("status m") == "Nothing has been packed.\n"
    expect refusal("init m --prefix OTHER").contains("already holds a matter")
    expect run_command("init n --prefix ../x").exit_code == 2
    expect refusal("status n").contains("holds no matter")
  })
}

test "a damaged ledger is reported, and never replaced" {
  with_matter(() => {
    replace_ledger("[")
    expect refusal("status m").contains("the ledger is damaged")
    _ = refusal("init m --prefix ACME")
    expect saved_ledger() == "["
  })
}

// ## Numbers

const payroll: List<Item> = [
  Item {
    id: "form",
    text: "Asa Lee\nSSN: 123-45-6789\nPhone: (555) 867-5309\nAccount AB1234567, fee $1,250.00\n",
  },
  Item { id: "payroll", text: "Lee,123456789,5558675309\n" },
  Item { id: "invoice", text: "Paid as a bonus: 125000\nOrder 91234567890\nCall 2125550100\n" },
]

const payroll_passages = """
  123-45-6789,personal data
  5558675309,personal data
  Asa,name
  "1,250.00",price
  AB-1234567,account
  """

test "a number is hidden however it's punctuated, and its spellings are one passage" {
  with_matter(() => {
    write_batch("payroll", payroll)
    write_passages("payroll/redactions.csv", payroll_passages)
    expect output("pack m payroll --limit 1M").lines() == [
      "Redacted form at ACME-00000001: account; name; personal data; price",
      "Redacted payroll at ACME-00000002: personal data",
      "ACME-VOL001  ACME-00000001 to ACME-00000003  3 documents, 0 withheld, 2 redacted  packed",
    ]
    expect bodies(output("show m ACME-VOL001")) == [
      "### Lee\nSSN: ###########\nPhone: (#############\nAccount #########, fee $########",
      "Lee,#########,##########",
      "Paid as a bonus: 125000\nOrder 91234567890\nCall 2125550100",
    ]
    write_passages("more.csv", "212-555-0100,personal data")
    expect output("redact m more.csv --preview")
      == "Redacted invoice at ACME-00000003: personal data\nNothing was changed.\n"

    _ = tasks.sleep(24h)
    write_single("letter", "Ref 123.456.789 is on file.\n")
    write_passages("letter/redactions.csv", "123456789,SSN")
    expect output("pack m letter --limit 1M").lines() == [
      "Corrected form at ACME-00000001",
      "Corrected payroll at ACME-00000002",
      "Redacted letter at ACME-00000004: SSN",
      "ACME-VOL002  ACME-00000004 to ACME-00000004  1 document, 0 withheld, 1 redacted  packed",
    ]
    expect logged().last() == "letter: |SSN|2027-03-01|"
  })
}

test "a withheld number is a quotation however it's punctuated" {
  with_matter(() => {
    write_batch("account", [
      Item { id: "note", text: "Acct 12-34567\n", reason: "trade secret" },
      Item { id: "cover", text: "Use acct 1234567 today.\n" },
    ])
    expect refusal("pack m account --limit 1M").contains("cover quotes note")
    expect output("pack m account --limit 1M --quotes redact").lines() == [
      "Withheld note at ACME-00000001: trade secret",
      "Redacted cover at ACME-00000002: trade secret (quotes note)",
      "ACME-VOL001  ACME-00000001 to ACME-00000002  2 documents, 1 withheld, 1 redacted  packed",
    ]
    expect bodies(output("show m ACME-VOL001"))
      == ["[This document has been withheld.]", "Use ############ today."]
  })
}

test "a number that withheld documents spell in two ways is redacted for the first one's reason" {
  with_matter(() => {
    write_single("first", "Acct 12-34567", reason: "x")
    write_single("second", "Acct 1234567", reason: "y")
    pack_all(["first", "second"])
    write_single("cover", "Use acct 1234567 today.")
    expect refusal("pack m cover --limit 1M").contains("cover quotes first")
    expect output("pack m cover --limit 1M --quotes redact").lines()[0]
      == "Redacted cover at ACME-00000003: x (quotes first)"
  })
}

// ## Numbers that an earlier version saved

// Puts redactions in the ledger, as the JSON that a version that went word for word saved.
fn save_redactions(passages: Str, hidden: Str, sightings: Str) {
  saved = saved_ledger()
  fields = `"passages":[` + passages + `],"hidden":{` + hidden + `},"sightings":{` + sightings + "}"
  replace_ledger("{saved.cut_text(`"passages":`).0}{fields}}}")
}

// Packs and releases the batch `legacy` as that version did, and waits a day.
fn release_as_before(needle: Str, hidden: Str, sightings: Str) {
  _ = output("pack m legacy --limit 1M")

  // The passage comes after the delivery, which would refuse to show it.
  save_redactions("", hidden, "")
  _ = output("deliver m")
  passage = `{"needles":["` + needle + `"],"reason":"private","date":"2027-03-01"}`
  save_redactions(passage, hidden, sightings)
  expect output("status m").ends_with("  released\n")
  _ = tasks.sleep(24h)
}

// 123-45-6789 was redacted, and the volume was released with two other spellings showing.
fn with_missed_number(story: fn()) {
  form = "SSN: 123-45-6789\u{c}Again: 123 456 789"
  with_matter(() => {
    write_batch("legacy", [
      Item { id: "form", text: form },
      Item { id: "payroll", text: "Lee,123456789" },
    ])
    release_as_before(
      " 123 45 6789 ",
      hidden: "\"{texts.digest(form)}\":" + `[{"start":5,"end":16}]`,
      sightings: "\"{texts.digest(form)}\":" + `[{"passage":0,"first_page":0,"last_page":0}]`,
    )
    story()
  })
}

test "a saved number is hidden in later batches, and no volume is sent showing it" {
  with_missed_number(() => {
    write_single("letter", "Ref 123.456.789")
    run_all(["pack m letter --limit 1M", "deliver m"])
    expect bodies(published()).last() == "Ref ###########"

    released = copy Peers.released
    expect refusal("retract m payroll --reason x").contains("form shows a passage")
    expect Peers.released == released and Peers.uploads.is_empty()
  })
}

test "redact with the old list hides what was missed, and the log has all of its pages" {
  with_missed_number(() => {
    write_passages("old.csv", "123-45-6789,private")
    expect output("redact m old.csv").lines()[..2]
      == ["Redacted form at ACME-00000001: private", "Redacted payroll at ACME-00000003: private"]
    expect bodies(published()) == ["SSN: ###########", "Again: ###########", "Lee,#########"]
    expect output("log m").lines()[1..] == [
      "ACME-00000001,ACME-00000002,2,ACME-VOL001,form,,redacted,,private,2027-03-01,",
      "ACME-00000003,ACME-00000003,1,ACME-VOL001,payroll,,redacted,,private,2027-03-01,",
    ]
    expect output("redact m old.csv").starts_with("Nothing is new.")
  })
}

test "another spelling of a saved number hides what was missed, and keeps its date" {
  command = each("redact m legacy/redactions.csv", "pack m legacy --limit 1M")
  with_missed_number(() => {
    write_passages("legacy/redactions.csv", "123456789,SSN")
    run_all([command, "deliver m"])
    expect bodies(published()) == ["SSN: ###########", "Again: ###########", "Lee,#########"]
    expect logged() == ["form: |SSN|2027-03-01|", "payroll: |SSN|2027-03-01|"]
  })
}

test "redact doesn't succeed while a saved number shows, even if it isn't listed" {
  with_missed_number(() => {
    write_single("memo", "Ask Ann")
    write_passages("more.csv", "Ann,name")
    run_all(["pack m memo --limit 1M", "redact m more.csv"])
    expect bodies(published()) == ["SSN: ###########", "Again: ###########", "Lee,#########"]
  })
}

// A spelling of one number, by how many digits come before its dash.
type Dash = Int where 1 <= it <= 3
type DashedPages = List<Dash> where 1 <= it.size <= 4
type DashedDocuments = List<DashedPages> where 1 <= it.size <= 3

fn dashed(dash: Dash) -> Text { "{"1234567"[..dash]}-{"1234567"[dash..]}" }

// Each page has only the number, and it was hidden where it had the `saved` spelling.
fn release_dashed(documents: [DashedPages], saved: Dash) {
  var items = List<Item>(), hidden = Map<Text, Text>(), sightings = Map<Text, Text>()
  for at, dashes in documents {
    text = dashes.map(dash => dashed(dash)).join("\u{c}")
    items.push(Item { id: "d{at}", text })
    found = List.filled_by(dashes.size, page => page).filter(page => dashes[page] == saved)
    (some(first), some(last)) = (found.first(), found.last()) else continue
    digest = texts.digest(text)
    places = found.map(page => "\{\"start\":{page * 8},\"end\":{page * 8 + 8}}").join(",")
    hidden[digest] = "\"{digest}\":[{places}]"
    sightings[digest] =
      "\"{digest}\":[\{\"passage\":0,\"first_page\":{first},\"last_page\":{last}}]"
  }

  write_batch("legacy", items)
  needle = " {dashed(saved).replace("-", " ")} "
  release_as_before(needle, hidden.values().join(","), sightings.values().join(","))
}

test "whatever an earlier version missed, after redact it's as if it had missed nothing" (
  documents: DashedDocuments,
  saved: Dash,
  packed: Dash?,
  listed: Dash?,
) {
  set_time_limit(120s)
  with_matter(() => {
    release_dashed(documents, saved)
    if packed is some(dash) {
      write_passages("legacy/redactions.csv", "{dashed(dash)},private")
      _ = output("pack m legacy --limit 1M")
      expect logged().all(row => row.ends_with("|private|2027-03-01|"))
    }

    write_passages("more.csv", listed.map(dash => "{dashed(dash)},private") else "")
    _ = output("redact m more.csv")
    expect bodies(published()) == documents.flat_map(dashes => dashes.map(_ => "#".repeat(8)))
    expect output("log m").lines()[1..].map(row => "{row}")
      == output("index m").lines()[1..].map(row => "{row},private,2027-03-01,")
  })
}

// ## Signs such as ™

const zorvex_memo = "Zorvex™ is late. Zorvex uses cobalt."

test "a passage with ™ is hidden where it's written without one" {
  with_matter(() => {
    write_single("memo", zorvex_memo)
    write_passages("more.csv", "Zorvex™,private")
    run_all(["pack m memo --limit 1M", "deliver m", "redact m more.csv"])

    expect bodies(published()) == ["####### is late. ###### uses cobalt."]
  })
}

test "redact with the old list hides what an earlier version missed of a passage with ™" {
  with_matter(() => {
    write_single("legacy", zorvex_memo)
    digest = "\"{texts.digest(zorvex_memo)}\":"
    release_as_before(
      " zorvextm ",
      hidden: digest + `[{"start":0,"end":9}]`,
      sightings: digest + `[{"passage":0,"first_page":0,"last_page":0}]`,
    )
    write_passages("old.csv", "Zorvex™,secret")
    _ = output("redact m old.csv")
    expect bodies(published()) == ["####### is late. ###### uses cobalt."]
    expect logged() == ["legacy: |secret|2027-03-01|"]
    expect output("redact m old.csv").starts_with("Nothing is new.")
  })
}

test "a withheld text or body is found in a reply that leaves out its ™ or ℠" {
  advice = "{each("", "From: ann\n\n")}Zorvex{each("™", "℠")} infringes their patent."
  with_matter(() => {
    write_single("mail", advice, reason: "privileged")
    write_single("reply", "Agreed.\n> Zorvex infringes their patent.")
    _ = output("pack m mail --limit 1M")
    expect refusal("pack m reply --limit 1M").contains("reply quotes mail")
  })
}

// ## Previews

test "a preview says what the command would, with no portal, and changes no file" {
  command = each(
    pack_recall,
    "{pack_recall} --quotes keep",
    "{pack_recall} --quotes redact",
    "pack m recall --limit 10 --quotes withhold",
    pack_one,
    retract_prices,
    "retract m nothing --reason x",
    redact_widgets,
    "redact m one/review.csv",
  )
  with_both_released(() => {
    write_batch("recall", recall)
    write_passages("recall/redactions.csv", "Agreed,x\nboard,y")
    files = all_files()
    set_peer("portal", :status(503), optional: true)
    preview = run_command("{command} --preview")
    expect all_files() == files

    set_peer("portal", :ok, optional: true)
    real = run_command(command)
    expect (preview.exit_code, preview.stderr) == (real.exit_code, real.stderr)
    offline = real.stdout.lines().filter(line => not line.contains(" released"))
    expect preview.stdout.lines()
      == if real.exit_code == 0 { offline + ["Nothing was changed."] } else { [] }
  })
}

// ## Drawn histories

// An attachment belongs to the row above it. One row in four is marked `withhold`.
data DrawnRow {
  sample: Sample,
  is_attached: Bool,
  votes_to_withhold: (Bool, Bool),
  protection: Protection,
}

type DrawnRows = List<DrawnRow> where 1 <= it.size <= 4

table Limit | bytes: Int {
  roomy     | 1_000_000
  middling  | 800
  tight     | 400
}

data Packing { rows: DrawnRows, limit: Limit, on_quotes: OnQuotes }
data Retracting { pick: u8, is_by_page: Bool, on_quotes: OnQuotes }

type Step =
  | pack(Packing)
  | pack_again(batch: u8, Limit)
  | pack_with_legend(batch: u8, Protection)  // The batch's first row gets this legend.
  | retract(Retracting)
  | redact(Phrase)
  | discard
  | deliver
  | deliver_and_retract(Retracting)  // This makes it common to retract what has been released.

data Turn { step: Step, fate: ReleaseFate? }
type Turns = List<Turn> where it.size <= 10

data History {
  samples: List<Sample>,  // those that its batches are made of
  model: Model = Model {},
  batches: List<List<List<Paper>>> = [],  // the families of each batch that has been written
  // what the portal had when a command last said that it was up to date
  confirmed: List<Text> = [],
}

fn History.add_batch(edit self, rows: [DrawnRow]) -> Size {
  folder = "batch{@batches.size}"
  var families = List<List<Paper>>()
  for at, row in rows {
    id = "{folder}-{at}"
    parent: Text? = if row.is_attached and at > 0 { "{folder}-{at - 1}" } else { none }
    is_marked = row.votes_to_withhold == (true, true)
    sample = @samples[Int(row.sample) % @samples.size]
    if parent is none { families.push([]) }
    families[families.size - 1].push(Paper {
      id,
      parent,
      sample,
      is_marked,
      protection: row.protection,
    })
  }

  @batches.push(families)
  @batches.size - 1
}

fn item_of(paper: Paper) -> Item {
  Item {
    id: paper.id,
    text: paper.sample.text,
    reason: if paper.is_marked { "secret" } else { "" },
    parent: paper.parent else "",
    legend: paper.protection.cell,
  }
}

fn quotes_option(on_quotes: OnQuotes) -> Text {
  if on_quotes is :refuse { "" } else { "--quotes {on_quotes.name}" }
}

fn History.pack(edit self, batch: Size, limit: Limit, on_quotes: OnQuotes) {
  write_batch("batch{batch}", @batches[batch].flat_map(family => family.map(item_of)))
  command = "pack m batch{batch} --limit {limit.bytes} {quotes_option(on_quotes)}"
  packed = @model.packed(@batches[batch], limit.bytes, on_quotes)
  if packed is some(next) { @model = next }
  @run_offline(command, should_succeed: packed is not none)
}

fn History.retract(edit self, choice: Retracting) {
  documents = @model.documents()
  if documents.is_empty() { return }
  document = documents[Int(choice.pick) % documents.size]
  name = if choice.is_by_page { model.page_name(document.last_page()) } else { document.paper.id }
  command = "retract m {name} --reason secret {quotes_option(choice.on_quotes)}"
  @model = @model.marked(
    [Paper { ..document.paper, is_marked: true }],
    choice.on_quotes,
    retracted: document.paper.sample.subject,
  ) else return @run_offline(command, should_succeed: false)
  @run_releasing(command, volume_count: Peers.offered.size)
}

fn History.redact(edit self, phrase: Phrase) {
  write_passages("more.csv", "\"{phrase.text}\",private")
  command = "redact m more.csv"
  @model = @model.redacted(phrase) else return @run_offline(command, should_succeed: false)
  @run_releasing(command, volume_count: Peers.offered.size)
}

fn History.discard(edit self) {
  @model.volumes.truncate(Peers.offered.size)
  @run_offline("discard m", should_succeed: true)
}

fn History.deliver(edit self) {
  @run_releasing("deliver m", volume_count: @model.volumes.size)
}

fn portal_contents() -> List<Text> { Peers.released.values().map(volume => volume.text) }

fn History.run(edit self, command: Str, should_succeed: Bool) {
  outcome = run_command(command)
  expect outcome.exit_code == if should_succeed { 0 } else { 1 }

  // What's kept is named, even if the portal then fails.
  kept = @model.documents().filter(document => @model.just_kept.has(document.paper.id))
  lines = outcome.stdout.lines()
  expect lines.filter(line => line.starts_with("Kept")).map(line => "{line.cut(':').0}")
    == kept.map(document => "Kept {document.paper.id} at {model.page_name(document.first_page)}")
  expect lines.has("Only the kept quotations remain.")
    == (should_succeed and command.starts_with("retract") and not kept.is_empty())
  @model.just_kept = Set()
}

fn History.run_offline(edit self, command: Str, should_succeed: Bool) {
  shown = portal_contents()
  @run(command, should_succeed)
  expect portal_contents() == shown
}

// Runs a command that should bring the first `volume_count` volumes up to date on the portal.
fn History.run_releasing(edit self, command: Str, volume_count: Size) {
  shown = portal_contents()
  due = List.filled_by(volume_count, at => @model.contents(at))
  should_succeed = Peers.release_fate is :answered or due == @confirmed
  @run(command, should_succeed)
  expect Peers.offered.size <= volume_count

  // Even a command that fails may only release what's due.
  for at, contents in portal_contents() {
    expect Peers.released.keys()[at] == "ACME-VOL{(at + 1).zero_pad(3)}"
    expect contents == due[at] or contents == shown.get(at)
    expect contents.size <= @model.volumes[at].limit
  }

  if should_succeed {
    expect portal_contents() == due
    @confirmed = due
  }
}

fn History.take_step(edit self, step: Step) {
  match step {
    :pack(packing) => @pack(@add_batch(packing.rows), packing.limit, packing.on_quotes)
    :pack_again(batch, limit) => @pack(Int(batch) % @batches.size, limit, :refuse)
    :pack_with_legend(pick, protection) => {
      batch = Int(pick) % @batches.size
      @batches[batch][0][0].protection = protection
      @pack(batch, :roomy, :refuse)
    }
    :retract(choice) => @retract(choice)
    :redact(phrase) => @redact(phrase)
    :discard => @discard()
    :deliver => @deliver()
    :deliver_and_retract(choice) => {
      @deliver()
      @retract(choice)
    }
  }
}

fn check_history(samples: [Sample], first: Packing, turns: [Turn]) {
  with_matter(() => {
    var history = History { samples }
    history.take_step(:pack(first))
    for turn in turns {
      Peers.release_fate = turn.fate else :answered
      history.take_step(turn.step)
    }

    Peers.release_fate = :answered
    history.deliver()
  })
}

// These have histories of their own, so that related samples often meet.
const thread: List<Sample> = [:mail, :yes, :no]

test "after any history, the portal shows what a plain model would" (first: Packing, turns: Turns) {
  set_time_limit(120s)
  check_history(Sample.all.filter(sample => not thread.has(sample)), first, turns)
}

test "in any history of an email and its replies, what's kept is named" (
  first: Packing,
  turns: Turns,
) {
  set_time_limit(120s)
  check_history(thread, first, turns)
}
