// Compares drawn redactions with the plain model in marker.tests.
import csv
import server/scenarios { Peers, run_command }
import ../fake_portal { FakePortal }
import ../logbook { Wording }
import ../main { with_matter }
import ../marker { Original }
import ../model
import ./batches { write_passages, write_single }
import ./steps { output, published, run_all, shown_pages }

with scenarios
with Peers = FakePortal {}

// The filler puts the end of a row among the letters that follow it.
table Scrap   | text: Str {
  word        | "ab "
  letter      | "A"
  accented    | "é"
  long_word   | "abababab"
  dash        | "-"
  filler      | row_filler
  quoted_line | "\r\n> "
  page        | "\u{c}"
}

const row_filler: Text = "-".repeat(78)

type Scraps = List<Scrap> where 4 <= it.size <= 30
data Excerpt { start: u8, size: u8, reason: Wording }
type Excerpts = List<Excerpt> where 2 <= it.size <= 5

fn Excerpt.of(self, scraps: [Scrap]) -> Text {
  chosen = scraps[Int(@start) % scraps.size..].first_items(1 + Int(@size) % 5)
  chosen.map(scrap => scrap.text).join("")
}

// `given` has each passage's text and latest reason.
fn expected_log(original: Original, given: [(Text, Wording)]) -> List<Text> {
  Wording.all.filter_map(reason => {
    passages = given.filter(passage => passage.1 == reason).map(passage => passage.0)
    has_marks = original.marked(passages).split('\u{c}').map(page => page.has('#'))
    first = try has_marks.find(true)
    last = try has_marks.find_last_where(is_marked => is_marked)
    "{model.page_name(first + 1)} {model.page_name(last + 1)} {reason.name}"
  })
}

fn check_redactions(scraps: [Scrap], excerpts: [Excerpt]) {
  check_passages(
    scraps.map(scrap => scrap.text).join(""),
    excerpts.map(excerpt => (excerpt.of(scraps), excerpt.reason)),
  )
}

// Releases the text, and then redacts each passage in turn.
fn check_passages(text: Str, passages: [(Text, Wording)]) {
  with_matter(() => {
    write_single("memo", text)
    run_all(["pack m memo --limit 1M", "deliver m"])
    original = Original { text, printed: shown_pages() }
    var given = List<(Text, Wording)>(), revision = 1
    for (passage, reason) in passages {
      (pages, log) = (shown_pages(), expected_log(original, given))
      write_passages("more.csv", "\"{passage}\",{reason.name}")
      outcome = run_command("redact m more.csv")
      var is_accepted = not original.occurrences(passage).is_empty()
      for edit earlier in given {
        if marker.key_of(earlier.0) != marker.key_of(passage) { continue }
        earlier.1 = reason
        is_accepted = true
      }

      expect outcome.exit_code == if is_accepted { 0 } else { 1 }
      if is_accepted { given.push((passage, reason)) }

      expect shown_pages() == original.marked(given.map(row => row.0))
      new_log = csv.rows(output("log m"), ',')[1..].map(row => "{row[0]} {row[1]} {row[8]}")
      expect new_log == expected_log(original, given)
      hides_more = shown_pages() != pages
      expect outcome.stdout.starts_with("Redacted") == hides_more
      expect outcome.stdout.starts_with("Corrected") == (new_log != log and not hides_more)
      if hides_more { revision += 1 }
      expect Peers.released.values()[0].release.revision == revision
      expect published() == output("show m ACME-VOL001")
    }
  })
}

test "whatever is redacted, the pages, the report and the log are a plain model's" (
  scraps: Scraps,
  excerpts: Excerpts,
) {
  set_time_limit(120s)
  check_redactions(scraps, excerpts)
}

test "a passage is found where rows cut it and the document in the same place" {
  excerpt = Excerpt { start: 3, size: 2, reason: :first }
  check_redactions([:letter, :filler, :accented, :word, :filler, :long_word], [excerpt])
}

// ## Numbers

// These are on both sides of the limits of 7 digits and of 16 letters and digits.
table Reference | letters: Str {
  six_digits    | "ab123456"
  seven_digits  | "1234567"
  eight_digits  | "91234567"
  fifteen       | "ab1234567cdefgh"
  sixteen       | "ab1234567cdefghi"
}

data Cut { after: u8, divider: Divider }
data Spelling { reference: Reference, cuts: Cuts }
type Cuts = List<Cut> where it.size <= 3

table Divider | text: Str {
  dash        | "-"
  bracket     | ") "
  quoted_line | "\r\n> "
  page        | "\u{c}"
}

fn Spelling.text(self) -> Text {
  letters = @reference.letters
  var text = ""
  for at, char in letters.char_list() {
    text.push_char(char)
    for cut in @cuts {
      if Int(cut.after) % letters.size == at { text.add(cut.divider.text) }
    }
  }

  text
}

type Spellings = List<Spelling> where 2 <= it.size <= 6
type Listing = List<(Spelling, Wording)> where 2 <= it.size <= 4

test "however numbers are spelled, the portal, the report and the log are a plain model's" (
  written: Spellings,
  listed: Listing,
) {
  set_time_limit(120s)
  check_passages(
    "{written.map(spelling => spelling.text()).join(", ")} end",
    listed.map(((spelling, reason)) => (spelling.text(), reason)),
  )
}
