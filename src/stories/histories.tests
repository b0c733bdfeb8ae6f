// Compares drawn histories of a matter with the plain model in model.tests.
import server/scenarios { Peers, run_command }
import ../fake_portal { FakePortal, ReleaseFate }
import ../main { with_matter }
import ../model { Model, OnQuotes, Paper, Phrase, Protection, Sample }
import ./batches { Item, write_batch, write_passages }

with scenarios
with Peers = FakePortal {}

// An attachment belongs to the row above it. One row in four is marked `withhold`.
data DrawnRow {
  sample: Sample,
  is_attached: Bool,
  votes_to_withhold: (Bool, Bool),
  protection: Protection,
}

type DrawnRows = List<DrawnRow> where 1 <= it.size <= 4

table Limit | bytes: Int {
  roomy     | 1_000_000
  middling  | 800
  tight     | 400
}

data Packing { rows: DrawnRows, limit: Limit, on_quotes: OnQuotes }
data Retracting { pick: u8, is_by_page: Bool, on_quotes: OnQuotes }

type Step =
  | pack(Packing)
  | pack_again(batch: u8, Limit)
  | pack_with_legend(batch: u8, Protection)  // The batch's first row gets this legend.
  | retract(Retracting)
  | redact(Phrase)
  | discard
  | deliver
  | deliver_and_retract(Retracting)  // This makes it common to retract what has been released.

data Turn { step: Step, fate: ReleaseFate? }
type Turns = List<Turn> where it.size <= 10

data History {
  samples: List<Sample>,  // those that its batches are made of
  model: Model = Model {},
  batches: List<List<List<Paper>>> = [],  // the families of each batch that has been written
  // what the portal had when a command last said that it was up to date
  confirmed: List<Text> = [],
}

fn History.add_batch(edit self, rows: [DrawnRow]) -> Size {
  folder = "batch{@batches.size}"
  var families = List<List<Paper>>()
  for at, row in rows {
    id = "{folder}-{at}"
    parent: Text? = if row.is_attached and at > 0 { "{folder}-{at - 1}" } else { none }
    is_marked = row.votes_to_withhold == (true, true)
    sample = @samples[Int(row.sample) % @samples.size]
    if parent is none { families.push([]) }
    families[families.size - 1].push(Paper {
      id,
      parent,
      sample,
      is_marked,
      protection: row.protection,
    })
  }

  @batches.push(families)
  @batches.size - 1
}

fn item_of(paper: Paper) -> Item {
  Item {
    id: paper.id,
    text: paper.sample.text,
    reason: if paper.is_marked { "secret" } else { "" },
    parent: paper.parent else "",
    legend: paper.protection.cell,
  }
}

fn quotes_option(on_quotes: OnQuotes) -> Text {
  if on_quotes is :refuse { "" } else { "--quotes {on_quotes.name}" }
}

fn History.pack(edit self, batch: Size, limit: Limit, on_quotes: OnQuotes) {
  write_batch("batch{batch}", @batches[batch].flat_map(family => family.map(item_of)))
  command = "pack m batch{batch} --limit {limit.bytes} {quotes_option(on_quotes)}"
  packed = @model.packed(@batches[batch], limit.bytes, on_quotes)
  if packed is some(next) { @model = next }
  @run_offline(command, should_succeed: packed is not none)
}

fn History.retract(edit self, choice: Retracting) {
  documents = @model.documents()
  if documents.is_empty() { return }
  document = documents[Int(choice.pick) % documents.size]
  name = if choice.is_by_page { model.page_name(document.last_page()) } else { document.paper.id }
  command = "retract m {name} --reason secret {quotes_option(choice.on_quotes)}"
  @model = @model.marked(
    [Paper { ..document.paper, is_marked: true }],
    choice.on_quotes,
    retracted: document.paper.sample.subject,
  ) else return @run_offline(command, should_succeed: false)
  @run_releasing(command, volume_count: Peers.offered.size)
}

fn History.redact(edit self, phrase: Phrase) {
  write_passages("more.csv", "\"{phrase.text}\",private")
  command = "redact m more.csv"
  @model = @model.redacted(phrase) else return @run_offline(command, should_succeed: false)
  @run_releasing(command, volume_count: Peers.offered.size)
}

fn History.discard(edit self) {
  @model.volumes.truncate(Peers.offered.size)
  @run_offline("discard m", should_succeed: true)
}

fn History.deliver(edit self) {
  @run_releasing("deliver m", volume_count: @model.volumes.size)
}

fn portal_contents() -> List<Text> { Peers.released.values().map(volume => volume.text) }

fn History.run(edit self, command: Str, should_succeed: Bool) {
  outcome = run_command(command)
  expect outcome.exit_code == if should_succeed { 0 } else { 1 }

  // What's kept is named, even if the portal then fails.
  kept = @model.documents().filter(document => @model.just_kept.has(document.paper.id))
  lines = outcome.stdout.lines()
  expect lines.filter(line => line.starts_with("Kept")).map(line => "{line.cut(':').0}")
    == kept.map(document => "Kept {document.paper.id} at {model.page_name(document.first_page)}")
  expect lines.has("Only the kept quotations remain.")
    == (should_succeed and command.starts_with("retract") and not kept.is_empty())
  @model.just_kept = Set()
}

fn History.run_offline(edit self, command: Str, should_succeed: Bool) {
  shown = portal_contents()
  @run(command, should_succeed)
  expect portal_contents() == shown
}

// Runs a command that should bring the first `volume_count` volumes up to date on the portal.
fn History.run_releasing(edit self, command: Str, volume_count: Size) {
  shown = portal_contents()
  due = List.filled_by(volume_count, at => @model.contents(at))
  should_succeed = Peers.release_fate is :answered or due == @confirmed
  @run(command, should_succeed)
  expect Peers.offered.size <= volume_count

  // Even a command that fails may only release what's due.
  for at, contents in portal_contents() {
    expect Peers.released.keys()[at] == "ACME-VOL{(at + 1).zero_pad(3)}"
    expect contents == due[at] or contents == shown.get(at)
    expect contents.size <= @model.volumes[at].limit
  }

  if should_succeed {
    expect portal_contents() == due
    @confirmed = due
  }
}

fn History.take_step(edit self, step: Step) {
  match step {
    :pack(packing) => @pack(@add_batch(packing.rows), packing.limit, packing.on_quotes)
    :pack_again(batch, limit) => @pack(Int(batch) % @batches.size, limit, :refuse)
    :pack_with_legend(pick, protection) => {
      batch = Int(pick) % @batches.size
      @batches[batch][0][0].protection = protection
      @pack(batch, :roomy, :refuse)
    }
    :retract(choice) => @retract(choice)
    :redact(phrase) => @redact(phrase)
    :discard => @discard()
    :deliver => @deliver()
    :deliver_and_retract(choice) => {
      @deliver()
      @retract(choice)
    }
  }
}

fn check_history(samples: [Sample], first: Packing, turns: [Turn]) {
  with_matter(() => {
    var history = History { samples }
    history.take_step(:pack(first))
    for turn in turns {
      Peers.release_fate = turn.fate else :answered
      history.take_step(turn.step)
    }

    Peers.release_fate = :answered
    history.deliver()
  })
}

// These have histories of their own, so that related samples often meet.
const thread: List<Sample> = [:mail, :yes, :no]

test "after any history, the portal shows what a plain model would" (first: Packing, turns: Turns) {
  set_time_limit(120s)
  check_history(Sample.all.filter(sample => not thread.has(sample)), first, turns)
}

test "in any history of an email and its replies, what's kept is named" (
  first: Packing,
  turns: Turns,
) {
  set_time_limit(120s)
  check_history(thread, first, turns)
}
