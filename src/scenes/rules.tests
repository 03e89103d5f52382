// The main rules together, on generated leads. Vendors checks each question as it arrives.
import csv
import json
import server/scenarios { read_file, run_command, start_command }
import ./stage { Scene, command, play, three_vendors }
import ./vendors { Accounts, Asked, Role, Step, Vendors, reply }

with scenarios, Vendors = Accounts.new()

// The helpers sign their values with the question, so a row shows whose answer each one is.
fn signing_vendors(leads: Str) -> Scene {
  var scene = three_vendors(leads)
  for edit vendor in scene.helpers {
    vendor.roles = [Role { respond: sign }]
    if vendor.name == "dear" { vendor.requires = "email domain" }
  }

  scene
}

fn required_by(name: Str) -> List<Text> {
  match name {
    "whois" => ["email"]
    "firms" => ["domain"]
    else => ["domain", "email"]
  }
}

// whois puts some leads at the same company.
fn signed(name: Str, field: Str, given: [Text]) -> Text {
  if name == "whois" { given[0].lower_ascii() } else { "{name}'s {field} for {given.join(" + ")}" }
}

// Answers come out of order, and each follows decoys that have its neighbors' ids.
fn sign(asked: Asked) -> List<Step> {
  var decoy = json.object(), answer = json.object()
  for field in ["domain", "size", "region"] {
    decoy = decoy.put(field, "a decoy")
    if asked.helper == "firms" and field == "region" and asked.about == "a" { continue }
    answer = answer.put(field, signed(asked.helper, field, asked.fields.values()))
  }

  wrong = decoy.finish()
  [
    :print(reply(asked.id - 1, wrong)),
    :print(reply(asked.id + 1, wrong)),
    :sleep(1s * (3 - asked.id % 3)),
    :print(reply(asked.id, answer.finish())),
  ]
}

table Cell | entered: Str {
  missing  | ""
  blank    | " "
  plain    | "a"
  padded   | " a "
  capital  | "A"
  website  | "http://WWW.a/"
  quoted   | "b,\"c\"\nd"
}

type SampleLeads = List<[Cell; 3]> where it.size <= 5
type Seconds = u8 where it <= 8
type AtOnce = Int where 1 <= it <= 3
data Run { more_cents: u8, at_once: AtOnce, learns: Bool, killed_after: Seconds? }
type Runs = List<Run> where it.size <= 3

const sample_headings: List<Text> = ["id", "email", "domain", "size"]

// Checks both files against what was entered, and against the helpers' own records.
fn check_results(entered: [List<Text>]) {
  var ids = List<Text>()
  for name in ["finished", "unfinished"] {
    text = read_file("out/{name}.csv") else panic("the results were written")
    var reader = csv.named_reader(text, ',')
    while reader.next() {
      row = Map.of_pairs(List.filled_by(reader.row.size, at => (reader.names[at], reader.row[at])))
      ids.push(row["id"])
      expect (name == "finished") == not (row["size"].is_empty() or row["region"].is_empty())
      expect name == "finished" or not row["why unfinished"].is_blank()
      check_row(row, entered[row["id"].to_int() else panic("an id is a position")])
    }
  }

  expect ids.sorted() == entered.map(cells => cells[0])
}

// Of the sample values, these are the ones whose plain form is different.
fn as_sent(field: Str, text: Str) -> Text {
  if field == "domain" and text is "A" | "http://WWW.a/" | "http://www.a/" { "a" } else { text }
}

fn check_row(row: Map<Text, Text>, entered: [Text]) {
  for at, field in sample_headings + ["region"] {
    (text, source) = (row[field], row["source of {field}"])
    if entered.get(at) is some(own) and not own.is_blank() {
      expect text == own and source == "team"
    } else if source.is_empty() {
      expect text.is_empty()
    } else {
      given = required_by(source).map(required => as_sent(required, row[required].trim()))
      expect text == signed(source, field, given)
      expect Vendors.questions().has("{source} {given.join(" ")}")
    }
  }
}

test "rules 1 to 6 of NOTES.md hold for any leads, over runs that are killed" (
  sample: SampleLeads,
  runs: Runs,
) {
  set_time_limit(120s)
  var writer = csv.Writer.for_programs(','), entered = List<List<Text>>()
  for id, cells in sample {
    entered.push(["{id}"] + cells.map(cell => Text(cell.entered)))
  }

  for cells in [sample_headings] + entered { writer.write_row(cells) }
  play(signing_vendors(writer.take_text()), () => {
    var budget = 0
    for run in runs {
      budget += Int(run.more_cents) % 30
      learn = if run.learns { " --learn" } else { "" }
      process = start_command(command(budget, "--at-once {run.at_once}{learn}"))
      if run.killed_after is some(seconds) {
        if process.wait_for_exit(1s * Int(seconds) + 500ms) is none { process.signal(:kill) }
        expect process.wait_for_exit(1m) is not none
      } else {
        expect process.wait_for_exit(10m) == 0
        check_results(entered)
      }

      expect Vendors.bill() <= budget
    }

    expect run_command(command(1000)).exit_code == 0
    check_results(entered)

    // Only a kill loses an answer, and without one, an e-mail address is enough to finish a lead.
    if runs.all(run => run.killed_after is none) {
      unfinished = csv.rows(read_file("out/unfinished.csv") else "", ',')
      expect unfinished[1..].all(cells => cells[1].is_empty())
    }
  })
}
