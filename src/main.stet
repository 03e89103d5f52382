// leads LEADS --helpers FILE --budget CENTS --out FOLDER [--at-once N] [--learn] [--report]
//
// Fills in the missing fields of the leads in a CSV file, by asking paid helpers.
import children
import cli
import exec
import io
import sockets
import ./config { Cents, Config }
import ./desk { AtOnce, Desk }
import ./journal { Journal }
import ./ledger { Ledger }
import ./pool { Pool }
import ./reports
import ./results { Results }
import ./runner
import ./sheets { Sheet }

// The claims on these functions cover every way to pay for a question, to send one or to answer
// one.
claim never uses Ledger.new except [journal.open]
claim never uses Ledger.charge except [desk.Desk.advance, journal.replay]
claim never uses Ledger.settle except [Desk.settle, Ledger.abandon_awaited, journal.replay]
claim never uses Desk.settle except [runner.collect]
claim never uses Desk.dispatch except [runner.run]
claim never uses Pool.ask except [runner.record_and_send]
claim never uses children.Children.send except [Pool.ask]
claim never uses children.Children.add except [Pool.start_worker]

// Outside `journal.open` and `Journal.record`, nothing changes the journal.
claim never uses files except [
  io.read,
  io.read_text,
  io.is_same_file,
  io.make_folders,
  journal.open,
  Journal.record,
  save_results,
  exec.start,  // A helper has the user's rights, so nothing is claimed about what it does.
]

claim never uses io.Appender.add except [Journal.record]
claim never uses io.Appender.cut_to except [journal.open]

// Fills in the missing fields of sales leads, by asking paid helpers.
data Options {
  leads: cli.File,       // a CSV file, with a row of headings
  helpers: cli.File,     // a JSON file that describes the helpers
  budget: Cents,         // the most to spend, over all the runs that use this folder
  out: cli.File,         // the folder for the results and the journal
  at_once: AtOnce = 64,  // how many leads to work on at a time
  learn: Bool,           // choose routes by how each helper has done
  report: Bool,          // print what each helper cost and found
}

Options is cli.Cli {
  leads as "LEADS"
  helpers as "--helpers FILE"
  budget as "--budget CENTS"
  out as "--out FOLDER"
}

const finished_name = "finished.csv"
const unfinished_name = "unfinished.csv"
const journal_name = "leads.journal"
const mark_name = "leads.journal.size"

const incomplete_notice = "These results are incomplete. Run leads again.\r\n"

const exit_failed: u8 = 1
const exit_refused: u8 = 2
const exit_helper_lost: u8 = 3

// The run didn't begin, so nothing was spent.
data Refused { reason: LogLine }

fn finished_file(out: Path) -> Path { "{out}/{finished_name}" }
fn unfinished_file(out: Path) -> Path { "{out}/{unfinished_name}" }
fn journal_file(out: Path) -> Path { "{out}/{journal_name}" }

fn read_config(file: Path) -> Config {
  claim if succeeds {
    any io.read(from, _) returned contents {
      from == file and config.parse(contents) returns parsed and identical(parsed, result)
    }
  }

  source = io.read(file) catch e { fail Refused { reason: "{e}" } }
  config.parse(source) catch e { fail Refused { reason: "{file.display()}: {e}" } }
}

fn read_sheet(file: Path, settings: Config) -> Sheet {
  claim if succeeds {
    sheets.has_columns_for(result.columns, settings)
      and any io.read_text(from, _) returned text { from == file and result.is_reading_of(text) }
  }

  text = io.read_text(file) catch e { fail Refused { reason: "{e}" } }
  sheets.parse(text, settings) catch e { fail Refused { reason: "{file.display()}: {e}" } }
}

fn prepare_folder(options: Options) {
  out = options.out.path()
  io.make_folders(out)
  for name in [finished_name, unfinished_name, journal_name, mark_name] {
    output: Path = "{out}/{name}"
    if io.is_same_file(output, options.leads.path())
        or io.is_same_file(output, options.helpers.path()) {
      fail Refused { reason: "{name} in {options.out} is an input, and would be overwritten" }
    }
  }
}

fn open_journal(out: Path, budget: Cents) -> (Journal, Ledger) {
  path = journal_file(out)
  journal.open(path, "{out}/{mark_name}", budget) catch e {
    match e {
      journal.Unusable(cause) => fail Refused { reason: "{path.display()}: {cause}" }
      io.Error(cause) => fail Refused { reason: "{cause}" }
    }
  }
}

fn save_results(out: Path, found: Results) {
  claim never uses files except [io.save]

  // Each file ends up with its own text.
  claim before io.save(path, text, _) {
    path == unfinished_file(out) or (path == finished_file(out) and text == found.finished)
  }

  claim if succeeds {
    last io.save(path, text, _) returned _
      and path == unfinished_file(out)
      and text == found.unfinished
  }

  claim if succeeds {
    any io.save(path, text, _) returned _ { path == finished_file(out) and text == found.finished }
  }

  // A crash mustn't leave an old file beside a new one, where a lead could be in both or in
  // neither. Removing the old one would lose its permissions.
  io.save(unfinished_file(out), incomplete_notice)
  io.save(finished_file(out), found.finished)
  io.save(unfinished_file(out), found.unfinished)
}

fn print_summary(found: Results, book: Ledger) {
  questions = book.entries.size.with_noun("question", "questions")
  Console.print("{found.finished_count} finished, {found.unfinished_count} unfinished")
  Console.print("{book.spent}c of {book.budget}c spent on {questions}")
}

fn print_report(settings: Config, work: Desk) {
  for line in reports.lines(settings.helpers, work.leads, work.book) { Console.print(line) }
}

fn fill_in(options: Options) -> u8 {
  // The work is done once. It starts from the journal's ledger, under the budget that was given.
  claim runner.run.calls.size <= 1
  claim before runner.run(work, _, log, _) {
    journal.open.calls.size == 1 and any journal.open(path, _, _) returned opened {
      path == journal_file(options.out.path())
        and identical(work.book, opened.1)
        and work.book.budget == options.budget
        and log.contents() == opened.0.contents()
    }
  }

  // The results are about the leads and the helpers in the files that were given.
  claim before results.of(work, columns, _) {
    last read_sheet(file, _) returned sheet
      and file == options.leads.path()
      and identical(work.entered, sheet.leads)
      and columns == sheet.columns
      and sheets.has_columns_for(columns, work.planner.config)
      and last read_config(helpers_file) returned given
      and helpers_file == options.helpers.path()
      and identical(work.planner.config, given)
  }

  // Those results are saved, and then summed up.
  claim before save_results(_, found) { last results.of returned made and found == made }
  claim before print_summary(found, _) { last save_results(_, saved) returned _ and found == saved }
  claim if succeeds { save_results returned _ and print_summary returned _ }

  // The report is about the same ledger as the summary, and the same leads as the results.
  claim before reports.lines(_, reported, accounted) {
    last print_summary(_, summarized) returned _
      and identical(accounted, summarized)
      and last results.of(shown, _, _) returned _
      and identical(reported, shown.leads)
  }

  settings = read_config(options.helpers.path())
  Sheet { columns, leads } = read_sheet(options.leads.path(), settings)
  prepare_folder(options) catch io.Error(e) { fail Refused { reason: "{e}" } }
  out = options.out.path()
  var (log, book) = open_journal(out, options.budget)

  // No run of any version has used an id above the number of questions that are in the journal.
  var helpers = Pool.start(settings.helpers, last_id: book.entries.size) catch e {
    fail Refused { reason: "{e}" }
  }

  var work = Desk.new(settings, leads, book, options.at_once, options.learn)

  stopped_by = sockets.receive_signals([:int, :term, :hup], signals => {
    received = runner.run(edit work, edit helpers, edit log, signals)
    helpers.shut_down()
    found = results.of(work, columns, helpers.in_service())
    save_results(out, found)
    print_summary(found, work.book)
    if options.report { print_report(settings, work) }
    received
  })

  // Shells expect a program to end by the signal that it received.
  if stopped_by is some(signal) { Signals.exit_with_signal(signal) }
  if helpers.in_service().has(false) { exit_helper_lost } else { 0 }
}

fn main() -> u8 {
  options = cli.read<Options>("leads") catch e { return cli.report(e) }
  fill_in(options) catch e {
    match e {
      Refused(refused) => io.report(exit_refused, "leads: {refused.reason}")
      io.Error(cause) => io.report(exit_failed, "leads: {cause}")
    }
  }
}
