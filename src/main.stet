// handover COMMAND MATTER ...
//
// Numbers a lawsuit's documents and delivers them to the other side's portal. MATTER is the folder
// that holds all that's known about one lawsuit's handover.
import cli
import io
import ./ledger { Ledger, Prefix }
import ./matter { Matter }
import ./reports

// Numbers a lawsuit's documents, and delivers them to the other side's portal in volumes.
type Command =
  | init(matter: cli.File, InitOptions)  // start a matter in a folder of its own
  | status(matter: cli.File)             // list the volumes

Command is cli.Cli

data InitOptions is cli.Cli {
  prefix: Prefix,  // what every page number starts with, such as ACME
}

fn status(matter: Matter) {
  ledger = matter.load()
  if ledger.volumes.is_empty() { Console.print("Nothing has been packed.") }
  for at in 0..ledger.volumes.size { Console.print(reports.volume_line(ledger, at)) }
}

fn run(command: Command) {
  match command {
    :init(folder, options) => Matter(folder.path()).create(Ledger(options.prefix))
    :status(folder) => status(Matter(folder.path()))
  }
}

fn main() -> u8 {
  command = cli.read<Command>("handover") catch e { return cli.report(e) }
  run(command) catch e { return io.report(1, "handover: {e}") }
  0
}
