// handover COMMAND MATTER ...
//
// Numbers a lawsuit's documents and delivers them to the other side's portal. MATTER is the folder
// that holds all that's known about one lawsuit's handover. PORTAL_URL says where the portal is,
// and PORTAL_TOKEN is its token.
import cli
import error
import io
import printf
import settings
import ./delivery
import ./hiding
import ./intake
import ./ledger { Ledger, Mark, Prefix }
import ./matter { Matter }
import ./passage_list
import ./portal { Portal }
import ./reports
import ./retraction
import ./review { Filled }
import ./screening { Quote }
import ./settling { Policy }

// Every upload and release goes through `send`, whose claims say what has to come first.
claim never uses Portal.upload except [delivery.send]
claim never uses Portal.release except [delivery.send]

claim never uses network except [
  Portal.current_release,
  Portal.upload,
  Portal.verify,
  Portal.release,
]

claim never uses Ledger.confirm except [delivery.release_if_current]

// The ledger is locked and read again for each release, so that no mark can slip in before it.
claim before Portal.release(_, _, _) inside Matter.change {
  io.lock returned _ and Matter.load returned _
}

// No command saves a ledger that has lost an offered number, a mark or a redaction, and there's no
// other way to replace the saved one.
claim before Matter.save(_, now) inside Matter.change {
  io.lock returned _ and last Matter.load(_) returned was and now.follows(was)
}

claim never uses files except [files.read, io.lock, Matter.create, Matter.save, Matter.store_texts]

// A plain print ends the program silently if nobody is reading, which could leave a job half done.
claim never uses Console except [cli.read, cli.report, io.write_stdout]

// A mark names the text of the very document that it withholds, so that's the text that's sought.
claim before Ledger.withhold(_, fingerprint, mark) {
  any Mark.new(entry, _, _) returned _ {
    entry.fingerprint == fingerprint and entry.digest == mark.digest
  }
}

// Numbers a lawsuit's documents, and delivers them to the other side's portal in volumes.
type Command =
  | init(matter: cli.File, InitOptions)  // start a matter in a folder of its own
  // number the documents in BATCH/review.csv
  | pack(matter: cli.File, batch: cli.File, PackOptions)
  | show(matter: cli.File, volume: Text)  // print a volume as it would be sent
  | discard(matter: cli.File)  // drop the volumes that are only packed
  | deliver(matter: cli.File)  // upload, verify and release what is waiting
  | retract(matter: cli.File, documents: Names, RetractOptions)  // withdraw, by id or page number
  | redact(matter: cli.File, file: cli.File, RedactOptions)  // hide the passages that FILE lists
  | status(matter: cli.File)  // list the volumes
  | index(matter: cli.File)  // print the index, as CSV
  | log(matter: cli.File)  // print the withholding log, as CSV

Command is cli.Cli

data InitOptions is cli.Cli {
  prefix: Prefix,  // what every page number starts with, such as ACME
}

data PackOptions {
  limit: SizeLimit,          // the most bytes in a volume, such as 500K or 10M
  quotes: Policy = :refuse,  // what to do with a document that quotes a withheld one
  preview: Bool,             // say what would happen, and change nothing
}

PackOptions is cli.Cli { quotes as "--quotes" }

type Names = List<Text> where it.size > 0

data RetractOptions {
  reason: Filled,            // why, for the withholding log
  quotes: Policy = :refuse,  // what to do with a document that quotes a retracted one
  preview: Bool,             // say what would happen, and change nothing
}

RetractOptions is cli.Cli { quotes as "--quotes" }

data RedactOptions is cli.Cli {
  preview: Bool,  // say what would happen, and change nothing
}

type SizeLimit { bytes: Int }

SizeLimit is Shown {
  fn text(self) -> Text { "{@bytes}" }
}

SizeLimit is FromText {
  misfit = "must be a size, such as 500K or 10M"

  fn read(text: Str) -> SizeLimit? {
    SizeLimit { bytes: try settings.SizeBase.decimal.parse_size(text) }
  }
}

data Outcome { report: Text, ledger: Ledger, has_kept_quotes: Bool }

// Packing again wouldn't name the quotations that were kept, so if the output is lost, a report
// that has any goes to standard error.
fn Outcome.print(self) {
  io.write_stdout(@report) catch e {
    if @has_kept_quotes { io.print_error(@report.trim_end()) }
    fail e
  }
}

fn Outcome.print_preview(self) { io.write_stdout("{@report}Nothing was changed.\n") }

fn Outcome.send_corrections(self, matter: Matter, change: LogLine) {
  @print() catch _ {}  // The work has to go on, and the last line reports the failure.
  delivery.correct(matter, @ledger) catch e {
    fail error.other("the {change} is saved, but the text may be readable until you deliver: {e}")
  }
}

// `work` returns the quotations that it keeps, so that the report can name them. A preview does the
// same work on a ledger that's never saved.
fn change_and_report<E>(
  matter: Matter,
  preview: Bool,
  work: fn(edit Ledger) -> List<Quote> fails E,
) -> Outcome {
  if not preview {
    return matter.change((edit ledger) => report_on(edit ledger, work))
  }

  var unsaved = matter.load()
  report_on(edit unsaved, work)
}

fn report_on<E>(edit ledger: Ledger, work: fn(edit Ledger) -> List<Quote> fails E) -> Outcome {
  was = copy ledger
  kept = work(edit ledger)
  lines = reports.changes(was, ledger, kept).map(line => "{printf.replace_control_chars(line)}\n")
  report: Text = if lines.is_empty() { "Nothing is new.\n" } else { lines.join("") }
  Outcome { report, ledger, has_kept_quotes: not kept.is_empty() }
}

fn pack(matter: Matter, batch_path: Path, options: PackOptions) {
  outcome = change_and_report(matter, options.preview, (edit ledger) => {
    intake.take_batch(
      matter,
      edit ledger,
      batch_path,
      options.limit.bytes,
      options.quotes,
      options.preview,
    )
  })

  if options.preview { outcome.print_preview() } else { outcome.print() }
}

fn show(matter: Matter, name: Str) {
  ledger = matter.load()
  for at, volume in ledger.volumes {
    if ledger.volume_name(at) == name { return io.write_stdout(matter.render(ledger, volume)) }
  }

  fail error.other("there's no volume {name}")
}

fn discard(matter: Matter) {
  _ = matter.load()  // This keeps the lock file out of a folder that isn't a matter.
  _turn = matter.lock_deliveries()
  count = matter.change((edit ledger) => {
    had = ledger.volumes.size
    ledger.discard_unoffered()
    had - ledger.volumes.size
  })

  io.write_stdout("Discarded {count.with_noun("volume", "volumes")}.\n")
}

fn deliver(matter: Matter) {
  delivery.deliver(matter)
  io.write_stdout("Every volume is released.\n")
}

// The marks are saved first, so they stand even if the portal can't be reached.
fn retract(matter: Matter, names: [Text], options: RetractOptions) {
  claim if succeeds and not options.preview {
    any delivery.send_due(_, _) returned settled {
      retraction.are_withheld(settled, names)
        and delivery.is_done(settled, :corrections)
        and delivery.is_whole_story(settled)
    }
  }

  outcome = change_and_report(matter, options.preview, (edit ledger) => {
    retraction.mark(matter, edit ledger, names, options.reason, options.quotes)
  })

  if options.preview { return outcome.print_preview() }
  outcome.send_corrections(matter, "retraction")
  if outcome.has_kept_quotes { return io.write_stdout("Only the kept quotations remain.\n") }
  io.write_stdout("No released volume has the retracted text.\n")
}

// The passages are saved first too.
fn redact(matter: Matter, file: Path, options: RedactOptions) {
  claim if succeeds and not options.preview {
    any delivery.send_due(_, _) returned settled {
      (any passage_list.parse(_, _) returned list { hiding.are_redacted(settled, list) })
        and delivery.is_done(settled, :corrections)
        and delivery.is_whole_story(settled)
    }
  }

  list = passage_list.parse(file.display(), io.read_text(file))
  outcome = change_and_report(matter, options.preview, (edit ledger) => {
    hiding.redact_listed(matter, edit ledger, list, :listed_and_numbers)
    []
  })

  if options.preview { return outcome.print_preview() }
  proof hiding.stay_redacted(outcome.ledger, list)
  outcome.send_corrections(matter, "redaction")
  io.write_stdout("No released volume shows the redacted text.\n")
}

fn status(matter: Matter) {
  ledger = matter.load()
  if ledger.volumes.is_empty() { io.write_stdout("Nothing has been packed.\n") }
  for at in 0..ledger.volumes.size { io.write_stdout("{reports.volume_line(ledger, at)}\n") }
}

spec fn is_preview(command: Command) -> Bool {
  match command {
    :pack(_, _, options) => options.preview
    :retract(_, _, options) => options.preview
    :redact(_, _, options) => options.preview
    else => false
  }
}

fn run(command: Command) {
  // The claims at the top of this file leave no other way to change a file or to use the network.
  claim if is_preview(command) {
    io.lock never called
      and Matter.create never called
      and Matter.save never called
      and Matter.store_texts never called
      and Portal.current_release never called
      and Portal.upload never called
      and Portal.verify never called
      and Portal.release never called
  }

  match command {
    :init(folder, options) => Matter(folder.path()).create(Ledger(options.prefix))
    :pack(folder, batch, options) => pack(Matter(folder.path()), batch.path(), options)
    :show(folder, name) => show(Matter(folder.path()), name)
    :discard(folder) => discard(Matter(folder.path()))
    :deliver(folder) => deliver(Matter(folder.path()))
    :retract(folder, names, options) => retract(Matter(folder.path()), names, options)
    :redact(folder, file, options) => redact(Matter(folder.path()), file.path(), options)
    :status(folder) => status(Matter(folder.path()))
    :index(folder) => io.write_stdout(reports.index(Matter(folder.path()).load()))
    :log(folder) => io.write_stdout(reports.withholding_log(Matter(folder.path()).load()))
  }
}

fn main() -> u8 {
  command = cli.read<Command>("handover") catch e { return cli.report(e) }
  run(command) catch e { return io.report(1, "handover: {e}") }
  0
}
