// leads LEADS --helpers FILE --budget CENTS --out FOLDER [--at-once N]
//
// Fills in the missing fields of the leads in a CSV file, by asking paid helpers.
import children
import cli
import io
import sockets
import ./config { Cents, Config }
import ./desk { AtOnce, Desk }
import ./journal { Journal }
import ./ledger { Ledger }
import ./pool { Pool }
import ./results { Results }
import ./runner
import ./sheets { Sheet }

// The claims on these functions cover every way to pay for a question, to send one or to answer
// one.
claim never uses Ledger.new except [journal.open]
claim never uses Ledger.charge except [desk.Desk.advance, journal.replay]
claim never uses Ledger.settle except [Desk.settle, Ledger.abandon_awaited, journal.replay]
claim never uses Desk.settle except [runner.collect]
claim never uses Pool.ask except [runner.record_and_send]
claim never uses children.Children.send except [Pool.ask]
claim never uses children.Children.add except [Pool.start_worker]

// Fills in the missing fields of sales leads, by asking paid helpers.
data Options {
  leads: cli.File,       // a CSV file, with a row of headings
  helpers: cli.File,     // a JSON file that describes the helpers
  budget: Cents,         // the most to spend, over all the runs that use this folder
  out: cli.File,         // the folder for the results and the journal
  at_once: AtOnce = 64,  // how many leads to work on at a time
}

Options is cli.Cli {
  leads as "LEADS"
  helpers as "--helpers FILE"
  budget as "--budget CENTS"
  out as "--out FOLDER"
}

const finished_name = "finished.csv"
const unfinished_name = "unfinished.csv"
const journal_name = "leads.journal"

const incomplete_notice = "These results are incomplete. Run leads again.\r\n"

const exit_failed: u8 = 1
const exit_refused: u8 = 2
const exit_helper_lost: u8 = 3

// The run didn't begin, so nothing was spent.
data Refused { reason: LogLine }

fn read_config(file: Path) -> Config {
  source = io.read(file) catch e { fail Refused { reason: "{e}" } }
  config.parse(source) catch e { fail Refused { reason: "{file.display()}: {e}" } }
}

fn read_sheet(file: Path, settings: Config) -> Sheet {
  text = io.read_text(file) catch e { fail Refused { reason: "{e}" } }
  sheets.parse(text, settings) catch e { fail Refused { reason: "{file.display()}: {e}" } }
}

fn prepare_folder(options: Options) {
  out = options.out.path()
  io.make_folders(out)
  for name in [finished_name, unfinished_name, journal_name] {
    output: Path = "{out}/{name}"
    if io.is_same_file(output, options.leads.path())
        or io.is_same_file(output, options.helpers.path()) {
      fail Refused { reason: "{name} in {options.out} is an input, and would be overwritten" }
    }
  }
}

fn open_journal(out: Path, budget: Cents) -> (Journal, Ledger) {
  path: Path = "{out}/{journal_name}"
  journal.open(path, budget) catch e {
    match e {
      journal.Unusable(cause) => fail Refused { reason: "{path.display()}: {cause}" }
      io.Error(cause) => fail Refused { reason: "{cause}" }
    }
  }
}

fn publish(out: Path, found: Results, book: Ledger) {
  // A crash mustn't leave an old file beside a new one, where a lead could be in both or in
  // neither. Removing the old one would lose its permissions.
  io.save("{out}/{unfinished_name}", incomplete_notice)
  io.save("{out}/{finished_name}", found.finished)
  io.save("{out}/{unfinished_name}", found.unfinished)
  questions = book.entries.size.with_noun("question", "questions")
  Console.print("{found.finished_count} finished, {found.unfinished_count} unfinished")
  Console.print("{book.spent}c of {book.budget}c spent on {questions}")
}

fn fill_in(options: Options) -> u8 {
  settings = read_config(options.helpers.path())
  Sheet { columns, leads } = read_sheet(options.leads.path(), settings)
  prepare_folder(options) catch io.Error(e) { fail Refused { reason: "{e}" } }
  out = options.out.path()
  var (log, book) = open_journal(out, options.budget)
  var helpers = Pool.start(settings.helpers) catch e { fail Refused { reason: "{e}" } }
  var work = Desk.new(settings, leads, book, options.at_once)

  stopped_by = sockets.receive_signals([:int, :term, :hup], signals => {
    received = runner.run(edit work, edit helpers, edit log, signals)
    helpers.shut_down()
    publish(out, results.of(work, columns, helpers.in_service), work.book)
    received
  })

  // Shells expect a program to end by the signal that it received.
  if stopped_by is some(signal) { Signals.exit_with_signal(signal) }
  if helpers.in_service.has(false) { exit_helper_lost } else { 0 }
}

fn main() -> u8 {
  options = cli.read<Options>("leads") catch e { return cli.report(e) }
  fill_in(options) catch e {
    match e {
      Refused(refused) => io.report(exit_refused, "leads: {refused.reason}")
      io.Error(cause) => io.report(exit_failed, "leads: {cause}")
    }
  }
}
