// These tests run the real main on a simulated machine.
import csv
import tasks
import server/scenarios { Peers, peer_address, read_file, run_command, set_peer, write_file }
import ./fake_portal { FakePortal, ReleaseFate }
import ./logbook { Wording }
import ./marker { Original }
import ./model { Model, OnQuotes, Paper, Phrase, Protection, Sample }
import ./texts
import ./stories/batches {
  Item, pack_recall, recall, recall_mail, write_batch, write_passages, write_single,
}
import ./stories/steps {
  all_files, bodies, logged, output, pack_all, published, refusal, replace_ledger, run_all,
  saved_ledger, shown_pages,
}

with scenarios
with Peers = FakePortal {}

pub const header = "id,file,parent,decision,reason,description\n"

pub const first_review = header + """
  mail,mail.txt,,produce,,Cover email
  prices,prices.txt,mail,produce,,Price list
  advice,advice.txt,mail,withhold,privileged,"Advice, from counsel"
  minutes,minutes.txt,,produce,,
  """

const second_review = header + """
  prices2,prices.txt,,produce,,
  advice2,advice.txt,,produce,,
  """

// Two batches. The second has duplicates of the first one's attachments. Both have the passage.
const given_files: [(Str, [u8])] = [
  ("one/review.csv", first_review),
  ("one/mail.txt", "From: ann\nTo: bob\n\nSee attached."),
  ("one/prices.txt", "Widgets cost 7.\u{c}Gadgets cost 9."),
  ("one/advice.txt", "Settle at two million.\u{c}We would lose at trial."),
  ("one/minutes.txt", "The board met."),
  ("two/review.csv", second_review),
  ("two/prices.txt", "\u{feff}Widgets cost 7.\r\nGadgets  cost 9.\r\n"),
  ("two/advice.txt", "Settle at two million. We would lose at trial."),
  ("widgets.csv", "text,reason\nwidgets,trade secret"),
]

pub const pack_one = "pack m one --limit 800"
pub const pack_two = "pack m two --limit 1M"
pub const retract_prices = "retract m prices --reason 'trade secret'"
pub const redact_widgets = "redact m widgets.csv"

// Runs a story on a machine that has an empty matter in the folder m.
pub fn with_matter(story: fn()) {
  variables: [Str] = ["PORTAL_URL={peer_address("portal")}", "PORTAL_TOKEN=test-token"]
  scenarios.run(main, autostart: false, settings: variables, files: given_files, () => {
    _ = output("init m --prefix ACME")
    story()
  })
}

pub fn with_both_released(story: fn()) {
  with_matter(() => {
    run_all([pack_one, pack_two, "deliver m"])
    story()
  })
}

// ## Starting a matter

test "a matter is started once, with a prefix that's safe in a name" {
  with_matter(() => {
    expect output("status m") == "Nothing has been packed.\n"
    expect refusal("init m --prefix OTHER").contains("already holds a matter")
    expect run_command("init n --prefix ../x").exit_code == 2
    expect refusal("status n").contains("holds no matter")
  })
}

test "a damaged ledger is reported, and never replaced" {
  with_matter(() => {
    replace_ledger("[")
    expect refusal("status m").contains("the ledger is damaged")
    _ = refusal("init m --prefix ACME")
    expect saved_ledger() == "["
  })
}

// ## Redacting

const pack_minutes = "pack m minutes --limit 1M"

const minutes_text =
  "Annual meeting. ANN took notes.\nCounsel said: the valve defect\n\u{c}is reportable. Lunch."

fn write_minutes(passages: Str) {
  write_single("minutes", minutes_text)
  write_passages("minutes/redactions.csv", passages)
}

test "a batch's passages are hidden in it, and in earlier and later batches" {
  with_matter(() => {
    for name in ["earlier", "later"] { write_single(name, "Ask Ann {name}.") }
    run_all(["pack m earlier --limit 1M", "deliver m"])
    write_minutes("The valve defect is reportable.,privileged\nAnn,personal data")
    expect output(pack_minutes).lines() == [
      "Redacted earlier at ACME-00000001: personal data",
      "Redacted minutes at ACME-00000002: personal data; privileged",
      "ACME-VOL001  ACME-00000001 to ACME-00000001  1 document, 0 withheld, 1 redacted  REDACTION NOT SENT",
      "ACME-VOL002  ACME-00000002 to ACME-00000003  1 document, 0 withheld, 1 redacted  packed",
    ]
    run_all(["pack m later --limit 1M", "deliver m"])
    expect bodies(published()) == [
      "Ask ### earlier.",
      "Annual meeting. ### took notes.\nCounsel said: ################",
      "#############. Lunch.",
      "Ask ### later.",
    ]
    expect output(pack_minutes) == "Nothing is new.\n"
  })
}

table BadList  | contents: Str                               | message: Str {
  blank_reason | "text,reason\nAnn,x\nvalve defect, "        | "row 3: the passage needs a reason"
  no_letter    | "text,reason\n?!,x"                         | "row 2: the passage has no letter or digit"
  not_found    | "text,reason\n\"Ann\ntook\",x\nThe valve defect is reported.,x" | "row 3: the passage is in no document"
  no_header    | "valve defect,x"                            | "row 1: the header needs the columns text and reason"
  stray_comma  | "text,reason\nvalve, defect,x"              | "row 2: a row has a different number of cells than the header"
  open_quote   | "text,reason\n\"Ann\ntook\",x\n\n\"valve,x" | "row 4: a quote isn't closed"
}

test "a bad list of passages changes nothing, and its text isn't repeated" {
  bad = each(BadList.all)
  with_matter(() => {
    saved = saved_ledger()
    write_minutes("")
    write_file("minutes/redactions.csv", bad.contents)
    expect refusal(pack_minutes) == "handover: \"redactions.csv\": {bad.message}\n"
    expect saved_ledger() == saved
    expect read_file("m/texts/{texts.digest(minutes_text)}") is none
  })
}

test "a batch's Redactions.csv is read, and a second list is refused" {
  with_matter(() => {
    write_single("form", "Dana Whitlock, 123-45-6789\n")
    write_passages("form/Redactions.csv", "123-45-6789,personal data")
    _ = output("pack m form --limit 1M")
    expect shown_pages() == "Dana Whitlock, ###########"

    write_single("note", "Call Dana Whitlock.")
    write_passages("note/redactions.csv", "Dana Whitlock,personal data")
    write_passages("note/REDACTIONS.CSV", "123-45-6789,personal data")
    expect refusal("pack m note --limit 1M").contains("REDACTIONS.CSV")
  })
}

// Which of the characters of "redactions.csv" are capitals, in each of a batch's lists.
type ListNames = List<[Bool; 14]> where 1 <= it.size <= 3

fn list_name(is_capital: [Bool; 14]) -> Text {
  var name = ""
  for at, is_upper in is_capital {
    name.add((if is_upper { "REDACTIONS.CSV" } else { "redactions.csv" })[at..at + 1])
  }

  name
}

test "whatever its capitals, each list is either applied or named in a refusal" (drawn: ListNames) {
  set_time_limit(120s)
  names = Set.of(drawn.map(list_name)).keys()
  with_matter(() => {
    write_single("memo", "Ask Ann or Bob.")
    for name in names { write_passages("memo/{name}", "Ann,name") }
    for name in ["old-redactions.csv", "Redactions.csv.bak"] {
      write_passages("memo/{name}", "Bob,name")
    }

    files = all_files()
    if names.size == 1 {
      _ = output("pack m memo --limit 1M")
      expect shown_pages() == "Ask ### or Bob."
    } else {
      message = refusal("pack m memo --limit 1M")
      expect names.all(name => message.contains(name)) and all_files() == files
    }
  })
}

test "a new reason, or a passage inside a hidden one, is a correction and makes nothing due" {
  with_matter(() => {
    write_minutes("Ann took notes,private\ndefect,private\nis,private")
    run_all([pack_minutes, "deliver m"])
    released = copy Peers.released
    for row in ["ANN took -- notes!,name", "took,secret", "defect is,broken"] {
      write_minutes(row)
      expect output(pack_minutes) == "Corrected minutes at ACME-00000001\n"
    }

    write_minutes("notes,name")
    expect output(pack_minutes) == "Nothing is new.\n"
    expect output("deliver m") == "Every volume is released.\n" and Peers.released == released
  })
}

test "a passage is the same one even if a row would cut its word" {
  with_matter(() => {
    write_minutes("Ann,old\n{"-".repeat(78)}Ann,new")
    expect output(pack_minutes).lines()[0] == "Redacted minutes at ACME-00000001: new"

    // It isn't new, so it needn't be in a document.
    write_passages("more.csv", "{"-".repeat(79)}Ann,newer")
    run_all(["discard m", "redact m more.csv"])
  })
}

test "a redaction outlasts a discard, and covers a discarded document that comes back" {
  with_matter(() => {
    write_minutes("Ann,name")
    write_single("menu", "Lunch")
    write_passages("menu/redactions.csv", "lunch,secret\nann,Name")
    run_all([pack_minutes, "discard m", "pack m menu --limit 1M"])
    write_minutes("")
    expect output(pack_minutes).lines()[0] == "Redacted minutes at ACME-00000002: Name; secret"
    expect output("show m ACME-VOL002").count("#") == 8
  })
}

test "the log has a row for each of a redacted document's reasons, until it's retracted" {
  with_matter(() => {
    write_single("memo", "One\u{c}\u{c}Bob pays\u{c}Ann\u{c}\u{c}Six")
    for rows in ["Ann,old", "Bob,name\nann,name\npays,Secret"] {
      write_passages("memo/redactions.csv", rows)
      _ = output("pack m memo --limit 1M")
      _ = tasks.sleep(24h)
    }

    expect output("index m").lines()[1..]
      == ["ACME-00000001,ACME-00000006,6,ACME-VOL001,memo,,redacted,"]
    expect output("log m").lines()[1..] == [
      "ACME-00000003,ACME-00000003,1,ACME-VOL001,memo,,redacted,,Secret,2027-03-02,",
      "ACME-00000003,ACME-00000004,2,ACME-VOL001,memo,,redacted,,name,2027-03-01,",
    ]
    _ = output("retract m memo --reason x")
    expect logged() == ["memo: |x|2027-03-03|"] and not output("show m ACME-VOL001").has('#')
    expect not (output("status m") + output("index m")).contains("redacted")
    write_passages("memo/redactions.csv", "Ann,other\nSix,number")
    expect output("pack m memo --limit 1M") == "Nothing is new.\n"
  })
}

test "redact corrects the volumes that may be out, and releases no others" {
  with_matter(() => {
    run_all([pack_one, "deliver m", pack_two])
    volume = "ACME-VOL001  ACME-00000001 to ACME-00000004  3 documents, 1 withheld, 1 redacted"
    expect output(redact_widgets).lines() == [
      "Redacted prices at ACME-00000002: trade secret",
      "Redacted prices2 at ACME-00000006: trade secret",
      "{volume}  REDACTION NOT SENT",
      "{volume}  released",
      "No released volume shows the redacted text.",
    ]
    expect bodies(published())[1..3] == ["####### cost 7.", "Gadgets cost 9."]
    expect output(redact_widgets).starts_with("Nothing is new.")
    expect Peers.released.values().map(out => out.release.revision) == [2, 1]

    write_passages("more.csv", "Gadgets,x\nGizmos,x")
    expect refusal("redact m more.csv").contains(`"more.csv": row 3`)
    expect output("show m ACME-VOL001").contains("Gadgets")
  })
}

test "a redaction stands, but isn't reported as done, if the portal is down" {
  with_both_released(() => {
    set_peer("portal", :status(503))
    expect refusal(redact_widgets).contains("the redaction is saved")
    expect output("status m").count("REDACTION NOT SENT") == 2
    _ = refusal("retract m mail --reason x")
    expect output("status m").lines()[0].ends_with("2 withheld, 1 redacted  RETRACTION NOT SENT")
    set_peer("portal", :ok)
    _ = output("deliver m")
    expect not published().contains("Widgets")
  })
}

test "a passage that a damaged ledger shows isn't uploaded, and redacting again hides it" {
  with_matter(() => {
    run_all([pack_one, redact_widgets])
    saved = saved_ledger()
    replace_ledger(saved.replace(`"start":0,"end":7`, `"start":0,"end":6`))
    expect refusal("deliver m").contains("prices shows a passage") and Peers.uploads.is_empty()
    run_all([redact_widgets, "deliver m"])
    expect published().contains("####### cost")
  })
}

test "the log refuses a damaged ledger that has a redaction outside its document" {
  (first, last) = each((0, 2), (2, 0), (0, 99_999_999), (99_999_999, 0))
  with_matter(() => {
    run_all([pack_one, redact_widgets])
    saved = saved_ledger()
    damaged = "\"first_page\":{first},\"last_page\":{last}"
    replace_ledger(saved.replace(`"first_page":0,"last_page":0`, damaged))
    expect refusal("log m").contains("the ledger is damaged")
  })
}

// The filler puts the end of a row among the letters that follow it.
table Scrap   | text: Str {
  word        | "ab "
  letter      | "A"
  accented    | "é"
  long_word   | "abababab"
  dash        | "-"
  filler      | row_filler
  quoted_line | "\r\n> "
  page        | "\u{c}"
}

const row_filler: Text = "-".repeat(78)

type Scraps = List<Scrap> where 4 <= it.size <= 30
data Excerpt { start: u8, size: u8, reason: Wording }
type Excerpts = List<Excerpt> where 2 <= it.size <= 5

fn Excerpt.of(self, scraps: [Scrap]) -> Text {
  chosen = scraps[Int(@start) % scraps.size..].first_items(1 + Int(@size) % 5)
  chosen.map(scrap => scrap.text).join("")
}

// `given` has each passage's text and latest reason.
fn expected_log(original: Original, given: [(Text, Wording)]) -> List<Text> {
  Wording.all.filter_map(reason => {
    passages = given.filter(passage => passage.1 == reason).map(passage => passage.0)
    has_marks = original.marked(passages).split('\u{c}').map(page => page.has('#'))
    first = try has_marks.find(true)
    last = try has_marks.find_last_where(is_marked => is_marked)
    "{model.page_name(first + 1)} {model.page_name(last + 1)} {reason.name}"
  })
}

fn check_redactions(scraps: [Scrap], excerpts: [Excerpt]) {
  check_passages(
    scraps.map(scrap => scrap.text).join(""),
    excerpts.map(excerpt => (excerpt.of(scraps), excerpt.reason)),
  )
}

// Releases the text, and then redacts each passage in turn.
fn check_passages(text: Str, passages: [(Text, Wording)]) {
  with_matter(() => {
    write_single("memo", text)
    run_all(["pack m memo --limit 1M", "deliver m"])
    original = Original { text, printed: shown_pages() }
    var given = List<(Text, Wording)>(), revision = 1
    for (passage, reason) in passages {
      (pages, log) = (shown_pages(), expected_log(original, given))
      write_passages("more.csv", "\"{passage}\",{reason.name}")
      outcome = run_command("redact m more.csv")
      var is_accepted = not original.occurrences(passage).is_empty()
      for edit earlier in given {
        if marker.key_of(earlier.0) != marker.key_of(passage) { continue }
        earlier.1 = reason
        is_accepted = true
      }

      expect outcome.exit_code == if is_accepted { 0 } else { 1 }
      if is_accepted { given.push((passage, reason)) }

      expect shown_pages() == original.marked(given.map(row => row.0))
      new_log = csv.rows(output("log m"), ',')[1..].map(row => "{row[0]} {row[1]} {row[8]}")
      expect new_log == expected_log(original, given)
      hides_more = shown_pages() != pages
      expect outcome.stdout.starts_with("Redacted") == hides_more
      expect outcome.stdout.starts_with("Corrected") == (new_log != log and not hides_more)
      if hides_more { revision += 1 }
      expect Peers.released.values()[0].release.revision == revision
      expect published() == output("show m ACME-VOL001")
    }
  })
}

test "whatever is redacted, the pages, the report and the log are a plain model's" (
  scraps: Scraps,
  excerpts: Excerpts,
) {
  set_time_limit(120s)
  check_redactions(scraps, excerpts)
}

test "a passage is found where rows cut it and the document in the same place" {
  excerpt = Excerpt { start: 3, size: 2, reason: :first }
  check_redactions([:letter, :filler, :accented, :word, :filler, :long_word], [excerpt])
}

// ## Numbers

const payroll: List<Item> = [
  Item {
    id: "form",
    text: "Asa Lee\nSSN: 123-45-6789\nPhone: (555) 867-5309\nAccount AB1234567, fee $1,250.00\n",
  },
  Item { id: "payroll", text: "Lee,123456789,5558675309\n" },
  Item { id: "invoice", text: "Paid as a bonus: 125000\nOrder 91234567890\nCall 2125550100\n" },
]

const payroll_passages = """
  123-45-6789,personal data
  5558675309,personal data
  Asa,name
  "1,250.00",price
  AB-1234567,account
  """

test "a number is hidden however it's punctuated, and its spellings are one passage" {
  with_matter(() => {
    write_batch("payroll", payroll)
    write_passages("payroll/redactions.csv", payroll_passages)
    expect output("pack m payroll --limit 1M").lines() == [
      "Redacted form at ACME-00000001: account; name; personal data; price",
      "Redacted payroll at ACME-00000002: personal data",
      "ACME-VOL001  ACME-00000001 to ACME-00000003  3 documents, 0 withheld, 2 redacted  packed",
    ]
    expect bodies(output("show m ACME-VOL001")) == [
      "### Lee\nSSN: ###########\nPhone: (#############\nAccount #########, fee $########",
      "Lee,#########,##########",
      "Paid as a bonus: 125000\nOrder 91234567890\nCall 2125550100",
    ]
    write_passages("more.csv", "212-555-0100,personal data")
    expect output("redact m more.csv --preview")
      == "Redacted invoice at ACME-00000003: personal data\nNothing was changed.\n"

    _ = tasks.sleep(24h)
    write_single("letter", "Ref 123.456.789 is on file.\n")
    write_passages("letter/redactions.csv", "123456789,SSN")
    expect output("pack m letter --limit 1M").lines() == [
      "Corrected form at ACME-00000001",
      "Corrected payroll at ACME-00000002",
      "Redacted letter at ACME-00000004: SSN",
      "ACME-VOL002  ACME-00000004 to ACME-00000004  1 document, 0 withheld, 1 redacted  packed",
    ]
    expect logged().last() == "letter: |SSN|2027-03-01|"
  })
}

test "a withheld number is a quotation however it's punctuated" {
  with_matter(() => {
    write_batch("account", [
      Item { id: "note", text: "Acct 12-34567\n", reason: "trade secret" },
      Item { id: "cover", text: "Use acct 1234567 today.\n" },
    ])
    expect refusal("pack m account --limit 1M").contains("cover quotes note")
    expect output("pack m account --limit 1M --quotes redact").lines() == [
      "Withheld note at ACME-00000001: trade secret",
      "Redacted cover at ACME-00000002: trade secret (quotes note)",
      "ACME-VOL001  ACME-00000001 to ACME-00000002  2 documents, 1 withheld, 1 redacted  packed",
    ]
    expect bodies(output("show m ACME-VOL001"))
      == ["[This document has been withheld.]", "Use ############ today."]
  })
}

test "a number that withheld documents spell in two ways is redacted for the first one's reason" {
  with_matter(() => {
    write_single("first", "Acct 12-34567", reason: "x")
    write_single("second", "Acct 1234567", reason: "y")
    pack_all(["first", "second"])
    write_single("cover", "Use acct 1234567 today.")
    expect refusal("pack m cover --limit 1M").contains("cover quotes first")
    expect output("pack m cover --limit 1M --quotes redact").lines()[0]
      == "Redacted cover at ACME-00000003: x (quotes first)"
  })
}

// These are on both sides of the limits of 7 digits and of 16 letters and digits.
table Reference | letters: Str {
  six_digits    | "ab123456"
  seven_digits  | "1234567"
  eight_digits  | "91234567"
  fifteen       | "ab1234567cdefgh"
  sixteen       | "ab1234567cdefghi"
}

data Cut { after: u8, divider: Divider }
data Spelling { reference: Reference, cuts: Cuts }
type Cuts = List<Cut> where it.size <= 3

table Divider | text: Str {
  dash        | "-"
  bracket     | ") "
  quoted_line | "\r\n> "
  page        | "\u{c}"
}

fn Spelling.text(self) -> Text {
  letters = @reference.letters
  var text = ""
  for at, char in letters.char_list() {
    text.push_char(char)
    for cut in @cuts {
      if Int(cut.after) % letters.size == at { text.add(cut.divider.text) }
    }
  }

  text
}

type Spellings = List<Spelling> where 2 <= it.size <= 6
type Listing = List<(Spelling, Wording)> where 2 <= it.size <= 4

test "however numbers are spelled, the portal, the report and the log are a plain model's" (
  written: Spellings,
  listed: Listing,
) {
  set_time_limit(120s)
  check_passages(
    "{written.map(spelling => spelling.text()).join(", ")} end",
    listed.map(((spelling, reason)) => (spelling.text(), reason)),
  )
}

// ## Numbers that an earlier version saved

// Puts redactions in the ledger, as the JSON that a version that went word for word saved.
fn save_redactions(passages: Str, hidden: Str, sightings: Str) {
  saved = saved_ledger()
  fields = `"passages":[` + passages + `],"hidden":{` + hidden + `},"sightings":{` + sightings + "}"
  replace_ledger("{saved.cut_text(`"passages":`).0}{fields}}}")
}

// Packs and releases the batch `legacy` as that version did, and waits a day.
fn release_as_before(needle: Str, hidden: Str, sightings: Str) {
  _ = output("pack m legacy --limit 1M")

  // The passage comes after the delivery, which would refuse to show it.
  save_redactions("", hidden, "")
  _ = output("deliver m")
  passage = `{"needles":["` + needle + `"],"reason":"private","date":"2027-03-01"}`
  save_redactions(passage, hidden, sightings)
  expect output("status m").ends_with("  released\n")
  _ = tasks.sleep(24h)
}

// 123-45-6789 was redacted, and the volume was released with two other spellings showing.
fn with_missed_number(story: fn()) {
  form = "SSN: 123-45-6789\u{c}Again: 123 456 789"
  with_matter(() => {
    write_batch("legacy", [
      Item { id: "form", text: form },
      Item { id: "payroll", text: "Lee,123456789" },
    ])
    release_as_before(
      " 123 45 6789 ",
      hidden: "\"{texts.digest(form)}\":" + `[{"start":5,"end":16}]`,
      sightings: "\"{texts.digest(form)}\":" + `[{"passage":0,"first_page":0,"last_page":0}]`,
    )
    story()
  })
}

test "a saved number is hidden in later batches, and no volume is sent showing it" {
  with_missed_number(() => {
    write_single("letter", "Ref 123.456.789")
    run_all(["pack m letter --limit 1M", "deliver m"])
    expect bodies(published()).last() == "Ref ###########"

    released = copy Peers.released
    expect refusal("retract m payroll --reason x").contains("form shows a passage")
    expect Peers.released == released and Peers.uploads.is_empty()
  })
}

test "redact with the old list hides what was missed, and the log has all of its pages" {
  with_missed_number(() => {
    write_passages("old.csv", "123-45-6789,private")
    expect output("redact m old.csv").lines()[..2]
      == ["Redacted form at ACME-00000001: private", "Redacted payroll at ACME-00000003: private"]
    expect bodies(published()) == ["SSN: ###########", "Again: ###########", "Lee,#########"]
    expect output("log m").lines()[1..] == [
      "ACME-00000001,ACME-00000002,2,ACME-VOL001,form,,redacted,,private,2027-03-01,",
      "ACME-00000003,ACME-00000003,1,ACME-VOL001,payroll,,redacted,,private,2027-03-01,",
    ]
    expect output("redact m old.csv").starts_with("Nothing is new.")
  })
}

test "another spelling of a saved number hides what was missed, and keeps its date" {
  command = each("redact m legacy/redactions.csv", "pack m legacy --limit 1M")
  with_missed_number(() => {
    write_passages("legacy/redactions.csv", "123456789,SSN")
    run_all([command, "deliver m"])
    expect bodies(published()) == ["SSN: ###########", "Again: ###########", "Lee,#########"]
    expect logged() == ["form: |SSN|2027-03-01|", "payroll: |SSN|2027-03-01|"]
  })
}

test "redact doesn't succeed while a saved number shows, even if it isn't listed" {
  with_missed_number(() => {
    write_single("memo", "Ask Ann")
    write_passages("more.csv", "Ann,name")
    run_all(["pack m memo --limit 1M", "redact m more.csv"])
    expect bodies(published()) == ["SSN: ###########", "Again: ###########", "Lee,#########"]
  })
}

// A spelling of one number, by how many digits come before its dash.
type Dash = Int where 1 <= it <= 3
type DashedPages = List<Dash> where 1 <= it.size <= 4
type DashedDocuments = List<DashedPages> where 1 <= it.size <= 3

fn dashed(dash: Dash) -> Text { "{"1234567"[..dash]}-{"1234567"[dash..]}" }

// Each page has only the number, and it was hidden where it had the `saved` spelling.
fn release_dashed(documents: [DashedPages], saved: Dash) {
  var items = List<Item>(), hidden = Map<Text, Text>(), sightings = Map<Text, Text>()
  for at, dashes in documents {
    text = dashes.map(dash => dashed(dash)).join("\u{c}")
    items.push(Item { id: "d{at}", text })
    found = List.filled_by(dashes.size, page => page).filter(page => dashes[page] == saved)
    (some(first), some(last)) = (found.first(), found.last()) else continue
    digest = texts.digest(text)
    places = found.map(page => "\{\"start\":{page * 8},\"end\":{page * 8 + 8}}").join(",")
    hidden[digest] = "\"{digest}\":[{places}]"
    sightings[digest] =
      "\"{digest}\":[\{\"passage\":0,\"first_page\":{first},\"last_page\":{last}}]"
  }

  write_batch("legacy", items)
  needle = " {dashed(saved).replace("-", " ")} "
  release_as_before(needle, hidden.values().join(","), sightings.values().join(","))
}

test "whatever an earlier version missed, after redact it's as if it had missed nothing" (
  documents: DashedDocuments,
  saved: Dash,
  packed: Dash?,
  listed: Dash?,
) {
  set_time_limit(120s)
  with_matter(() => {
    release_dashed(documents, saved)
    if packed is some(dash) {
      write_passages("legacy/redactions.csv", "{dashed(dash)},private")
      _ = output("pack m legacy --limit 1M")
      expect logged().all(row => row.ends_with("|private|2027-03-01|"))
    }

    write_passages("more.csv", listed.map(dash => "{dashed(dash)},private") else "")
    _ = output("redact m more.csv")
    expect bodies(published()) == documents.flat_map(dashes => dashes.map(_ => "#".repeat(8)))
    expect output("log m").lines()[1..].map(row => "{row}")
      == output("index m").lines()[1..].map(row => "{row},private,2027-03-01,")
  })
}

// ## Signs such as ™

const zorvex_memo = "Zorvex™ is late. Zorvex uses cobalt."

test "a passage with ™ is hidden where it's written without one" {
  with_matter(() => {
    write_single("memo", zorvex_memo)
    write_passages("more.csv", "Zorvex™,private")
    run_all(["pack m memo --limit 1M", "deliver m", "redact m more.csv"])

    expect bodies(published()) == ["####### is late. ###### uses cobalt."]
  })
}

test "redact with the old list hides what an earlier version missed of a passage with ™" {
  with_matter(() => {
    write_single("legacy", zorvex_memo)
    digest = "\"{texts.digest(zorvex_memo)}\":"
    release_as_before(
      " zorvextm ",
      hidden: digest + `[{"start":0,"end":9}]`,
      sightings: digest + `[{"passage":0,"first_page":0,"last_page":0}]`,
    )
    write_passages("old.csv", "Zorvex™,secret")
    _ = output("redact m old.csv")
    expect bodies(published()) == ["####### is late. ###### uses cobalt."]
    expect logged() == ["legacy: |secret|2027-03-01|"]
    expect output("redact m old.csv").starts_with("Nothing is new.")
  })
}

test "a withheld text or body is found in a reply that leaves out its ™ or ℠" {
  advice = "{each("", "From: ann\n\n")}Zorvex{each("™", "℠")} infringes their patent."
  with_matter(() => {
    write_single("mail", advice, reason: "privileged")
    write_single("reply", "Agreed.\n> Zorvex infringes their patent.")
    _ = output("pack m mail --limit 1M")
    expect refusal("pack m reply --limit 1M").contains("reply quotes mail")
  })
}

// ## Previews

test "a preview says what the command would, with no portal, and changes no file" {
  command = each(
    pack_recall,
    "{pack_recall} --quotes keep",
    "{pack_recall} --quotes redact",
    "pack m recall --limit 10 --quotes withhold",
    pack_one,
    retract_prices,
    "retract m nothing --reason x",
    redact_widgets,
    "redact m one/review.csv",
  )
  with_both_released(() => {
    write_batch("recall", recall)
    write_passages("recall/redactions.csv", "Agreed,x\nboard,y")
    files = all_files()
    set_peer("portal", :status(503), optional: true)
    preview = run_command("{command} --preview")
    expect all_files() == files

    set_peer("portal", :ok, optional: true)
    real = run_command(command)
    expect (preview.exit_code, preview.stderr) == (real.exit_code, real.stderr)
    offline = real.stdout.lines().filter(line => not line.contains(" released"))
    expect preview.stdout.lines()
      == if real.exit_code == 0 { offline + ["Nothing was changed."] } else { [] }
  })
}

// ## A whole story

const meeting: List<Item> = [
  Item { id: "advice", text: recall_mail, reason: "privileged" },
  Item {
    id: "reply",
    text: "From: Sales\n\nAgreed, and I told Ann.\n> Do not mention the\n> recall to anyone.\n",
  },
  Item {
    id: "minutes",
    text: "Annual meeting. ANN took notes.\nCounsel said: the valve defect\n\u{c}is reportable. Lunch followed.\n",
    parent: "reply",
  },
  Item { id: "memo", text: "Planning starts in May.\n" },
]

test "listed and quoted passages are hidden, corrected and reported over several batches" {
  with_matter(() => {
    write_batch("meeting", meeting)
    pack_first = "pack m meeting --limit 1M --quotes redact"
    write_passages(
      "meeting/redactions.csv",
      "Ann,personal data\nThe valve defect is reported.,privileged",
    )
    expect refusal(pack_first).contains("redactions.csv")
    write_passages(
      "meeting/redactions.csv",
      "Ann,personal data\nThe valve defect is reportable.,privileged",
    )
    expect output(pack_first).lines() == [
      "Withheld advice at ACME-00000001: privileged",
      "Redacted reply at ACME-00000002: personal data; privileged (quotes advice)",
      "Redacted minutes at ACME-00000003: personal data; privileged",
      "ACME-VOL001  ACME-00000001 to ACME-00000005  4 documents, 1 withheld, 2 redacted  packed",
    ]
    write_passages("more.csv", "starts in May,trade secret")
    expect output("redact m more.csv --preview")
      == "Redacted memo at ACME-00000005: trade secret\nNothing was changed.\n"
    expect bodies(output("show m ACME-VOL001")) == [
      "[This document has been withheld.]",
      "From: Sales\n\nAgreed, and I told ###.\n> ##################\n##################.",
      "Annual meeting. ### took notes.\nCounsel said: ################",
      "#############. Lunch followed.",
      "Planning starts in May.",
    ]

    write_single("forward", "From: Plant\n\nFYI: do not mention the recall to anyone!\n")
    write_passages("forward/redactions.csv", "ann,employee name")
    expect output("pack m forward --limit 1M").lines() == [
      "Corrected reply at ACME-00000002",
      "Corrected minutes at ACME-00000003",
      "Redacted forward at ACME-00000006: privileged (quotes advice)",
      "ACME-VOL002  ACME-00000006 to ACME-00000006  1 document, 0 withheld, 1 redacted  packed",
    ]

    write_batch("three", [
      Item { id: "note", text: "Pay Ann ninety thousand to settle.\n", reason: "privileged" },
      Item { id: "cover", text: "He wrote: pay Ann ninety thousand to settle.\n" },
    ])
    expect refusal("pack m three --limit 1M --quotes keep").contains("cover quotes note")
    expect output("index m").lines()[1..] == [
      "ACME-00000001,ACME-00000001,1,ACME-VOL001,advice,,withheld,",
      "ACME-00000002,ACME-00000002,1,ACME-VOL001,reply,,redacted,",
      "ACME-00000003,ACME-00000004,2,ACME-VOL001,minutes,reply,redacted,",
      "ACME-00000005,ACME-00000005,1,ACME-VOL001,memo,,produced,",
      "ACME-00000006,ACME-00000006,1,ACME-VOL002,forward,,redacted,",
    ]
  })
}

// ## Drawn histories

// An attachment belongs to the row above it. One row in four is marked `withhold`.
data DrawnRow {
  sample: Sample,
  is_attached: Bool,
  votes_to_withhold: (Bool, Bool),
  protection: Protection,
}

type DrawnRows = List<DrawnRow> where 1 <= it.size <= 4

table Limit | bytes: Int {
  roomy     | 1_000_000
  middling  | 800
  tight     | 400
}

data Packing { rows: DrawnRows, limit: Limit, on_quotes: OnQuotes }
data Retracting { pick: u8, is_by_page: Bool, on_quotes: OnQuotes }

type Step =
  | pack(Packing)
  | pack_again(batch: u8, Limit)
  | pack_with_legend(batch: u8, Protection)  // The batch's first row gets this legend.
  | retract(Retracting)
  | redact(Phrase)
  | discard
  | deliver
  | deliver_and_retract(Retracting)  // This makes it common to retract what has been released.

data Turn { step: Step, fate: ReleaseFate? }
type Turns = List<Turn> where it.size <= 10

data History {
  samples: List<Sample>,  // those that its batches are made of
  model: Model = Model {},
  batches: List<List<List<Paper>>> = [],  // the families of each batch that has been written
  // what the portal had when a command last said that it was up to date
  confirmed: List<Text> = [],
}

fn History.add_batch(edit self, rows: [DrawnRow]) -> Size {
  folder = "batch{@batches.size}"
  var families = List<List<Paper>>()
  for at, row in rows {
    id = "{folder}-{at}"
    parent: Text? = if row.is_attached and at > 0 { "{folder}-{at - 1}" } else { none }
    is_marked = row.votes_to_withhold == (true, true)
    sample = @samples[Int(row.sample) % @samples.size]
    if parent is none { families.push([]) }
    families[families.size - 1].push(Paper {
      id,
      parent,
      sample,
      is_marked,
      protection: row.protection,
    })
  }

  @batches.push(families)
  @batches.size - 1
}

fn item_of(paper: Paper) -> Item {
  Item {
    id: paper.id,
    text: paper.sample.text,
    reason: if paper.is_marked { "secret" } else { "" },
    parent: paper.parent else "",
    legend: paper.protection.cell,
  }
}

fn quotes_option(on_quotes: OnQuotes) -> Text {
  if on_quotes is :refuse { "" } else { "--quotes {on_quotes.name}" }
}

fn History.pack(edit self, batch: Size, limit: Limit, on_quotes: OnQuotes) {
  write_batch("batch{batch}", @batches[batch].flat_map(family => family.map(item_of)))
  command = "pack m batch{batch} --limit {limit.bytes} {quotes_option(on_quotes)}"
  packed = @model.packed(@batches[batch], limit.bytes, on_quotes)
  if packed is some(next) { @model = next }
  @run_offline(command, should_succeed: packed is not none)
}

fn History.retract(edit self, choice: Retracting) {
  documents = @model.documents()
  if documents.is_empty() { return }
  document = documents[Int(choice.pick) % documents.size]
  name = if choice.is_by_page { model.page_name(document.last_page()) } else { document.paper.id }
  command = "retract m {name} --reason secret {quotes_option(choice.on_quotes)}"
  @model = @model.marked(
    [Paper { ..document.paper, is_marked: true }],
    choice.on_quotes,
    retracted: document.paper.sample.subject,
  ) else return @run_offline(command, should_succeed: false)
  @run_releasing(command, volume_count: Peers.offered.size)
}

fn History.redact(edit self, phrase: Phrase) {
  write_passages("more.csv", "\"{phrase.text}\",private")
  command = "redact m more.csv"
  @model = @model.redacted(phrase) else return @run_offline(command, should_succeed: false)
  @run_releasing(command, volume_count: Peers.offered.size)
}

fn History.discard(edit self) {
  @model.volumes.truncate(Peers.offered.size)
  @run_offline("discard m", should_succeed: true)
}

fn History.deliver(edit self) {
  @run_releasing("deliver m", volume_count: @model.volumes.size)
}

fn portal_contents() -> List<Text> { Peers.released.values().map(volume => volume.text) }

fn History.run(edit self, command: Str, should_succeed: Bool) {
  outcome = run_command(command)
  expect outcome.exit_code == if should_succeed { 0 } else { 1 }

  // What's kept is named, even if the portal then fails.
  kept = @model.documents().filter(document => @model.just_kept.has(document.paper.id))
  lines = outcome.stdout.lines()
  expect lines.filter(line => line.starts_with("Kept")).map(line => "{line.cut(':').0}")
    == kept.map(document => "Kept {document.paper.id} at {model.page_name(document.first_page)}")
  expect lines.has("Only the kept quotations remain.")
    == (should_succeed and command.starts_with("retract") and not kept.is_empty())
  @model.just_kept = Set()
}

fn History.run_offline(edit self, command: Str, should_succeed: Bool) {
  shown = portal_contents()
  @run(command, should_succeed)
  expect portal_contents() == shown
}

// Runs a command that should bring the first `volume_count` volumes up to date on the portal.
fn History.run_releasing(edit self, command: Str, volume_count: Size) {
  shown = portal_contents()
  due = List.filled_by(volume_count, at => @model.contents(at))
  should_succeed = Peers.release_fate is :answered or due == @confirmed
  @run(command, should_succeed)
  expect Peers.offered.size <= volume_count

  // Even a command that fails may only release what's due.
  for at, contents in portal_contents() {
    expect Peers.released.keys()[at] == "ACME-VOL{(at + 1).zero_pad(3)}"
    expect contents == due[at] or contents == shown.get(at)
    expect contents.size <= @model.volumes[at].limit
  }

  if should_succeed {
    expect portal_contents() == due
    @confirmed = due
  }
}

fn History.take_step(edit self, step: Step) {
  match step {
    :pack(packing) => @pack(@add_batch(packing.rows), packing.limit, packing.on_quotes)
    :pack_again(batch, limit) => @pack(Int(batch) % @batches.size, limit, :refuse)
    :pack_with_legend(pick, protection) => {
      batch = Int(pick) % @batches.size
      @batches[batch][0][0].protection = protection
      @pack(batch, :roomy, :refuse)
    }
    :retract(choice) => @retract(choice)
    :redact(phrase) => @redact(phrase)
    :discard => @discard()
    :deliver => @deliver()
    :deliver_and_retract(choice) => {
      @deliver()
      @retract(choice)
    }
  }
}

fn check_history(samples: [Sample], first: Packing, turns: [Turn]) {
  with_matter(() => {
    var history = History { samples }
    history.take_step(:pack(first))
    for turn in turns {
      Peers.release_fate = turn.fate else :answered
      history.take_step(turn.step)
    }

    Peers.release_fate = :answered
    history.deliver()
  })
}

// These have histories of their own, so that related samples often meet.
const thread: List<Sample> = [:mail, :yes, :no]

test "after any history, the portal shows what a plain model would" (first: Packing, turns: Turns) {
  set_time_limit(120s)
  check_history(Sample.all.filter(sample => not thread.has(sample)), first, turns)
}

test "in any history of an email and its replies, what's kept is named" (
  first: Packing,
  turns: Turns,
) {
  set_time_limit(120s)
  check_history(thread, first, turns)
}
