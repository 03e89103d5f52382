// These tests run the real main on a simulated machine, where `play_helper` stands in for the
// helpers' programs.
import io
import json
import tasks
import server/scenarios {
  CommandResult, becomes_true, read_file, run_command, set_disk_fault, start_command, write_file,
}
import ./samples

// Runs `steps` on a simulated machine that has the real main, and these files.
pub fn install(files: [(Str, [u8])], other_programs: concurrent fn(Str) -> u8, steps: fn()) {
  scenarios.run(main, autostart: false, files: files, other_programs: other_programs, steps)
}

const helpers_file = """
  \{"wanted": ["size", "region"], "helpers": [
    \{"name": "whois", "command": ["whois"], "requires": ["email"], "supplies": ["domain"], "cents": 2},
    \{"name": "firms", "command": ["firms"], "requires": ["domain"], "supplies": ["size", "region"],
     "cents": 5, "copies": 2},
    \{"name": "dear", "command": ["dear"], "requires": ["email"], "supplies": ["size", "region"],
     "cents": 10}
  ]}
  """

// The helpers' own records. The rules are checked here as each question arrives.
shared port Vendors = Accounts { receive, receive_id, bill, questions, start_copy, copies_started }

type Accounts { asked: List<Text> = [], cents: Int = 0, starts: Size = 0, ids: Set<Int> = Set() }

fn Accounts.receive(edit self, name: Str, value: Str) {
  expect not value.is_blank()
  expect not @asked.has("{name} {value}")
  @asked.push("{name} {value}")
  @cents += match name {
    "whois" => 2
    "firms" => 5
    else => 10
  }
}

fn Accounts.receive_id(edit self, id: Int) { expect id >= 1 and @ids.add(id) }
fn Accounts.bill(self) -> Int { @cents }
fn Accounts.questions(self) -> List<Text> { @asked.sorted() }
fn Accounts.copies_started(self) -> Size { @starts }

// Returns how many were started before this one.
fn Accounts.start_copy(edit self) -> Size {
  @starts += 1
  @starts - 1
}

with scenarios, Vendors = Accounts {}

// Each answer takes a second. What firms does depends on the domain.
fn play_helper(name: Str) -> u8 {
  io.each_stdin_line(line => {
    asked = json.parse(line)
    value = asked.at("fields").at(if name == "firms" { "domain" } else { "email" }).text()
    Vendors.receive(name, value)
    _ = tasks.sleep(if name == "firms" and value == "slow" { 1h } else { 1s })
    fields = match name {
      "whois" => json.object().put("domain", value.cut('@').1 else "")
      "firms" if value.starts_with("crash") => fail NoAnswer {}
      "firms" if value == "unknown" => json.object()
      else => json.object().put("size", value.size).put("region", "{name}land")
    }

    io.write_stdout(
      "{json.object().put("id", asked.at("id").int()).object("fields", fields).finish()}\n"
    )
  }) catch _ {
    return 1
  }

  0
}

fn with_leads(leads: Str, scene: fn()) {
  files: [(Str, [u8])] = [("leads.csv", leads), ("helpers.json", helpers_file)]
  scenarios.run(main, autostart: false, files: files, other_programs: play_helper, scene)
}

fn command(budget: Int) -> Text {
  "leads.csv --helpers helpers.json --out out --budget {budget}"
}

// The rows below the headings.
fn rows(name: Str) -> List<Text> {
  text = read_file("out/{name}.csv") else panic("the results were written")
  text.lines()[1..].map(line => Text(line))
}

// A helpers file with just firms, whose fields are the wanted ones.
fn firms_supplying(fields: List<Text>, says_ready: Bool = false, copies: Int = 1) -> Text {
  names = json.encode(fields)
  """
    \{"wanted": {names}, "helpers": [
      \{"name": "firms", "command": ["firms"], "requires": ["domain"], "supplies": {names},
       "cents": 5, "says_ready": {says_ready}, "copies": {copies}, "max_line_bytes": 1000}
    ]}
    """
}

test "a field that's added to supplies comes from the answer that was paid for" {
  with_leads("domain\nacme\n", () => {
    write_file("helpers.json", firms_supplying(["size"]))
    expect run_command(command(100)).exit_code == 0 and rows("finished") == ["acme,4,team,firms"]

    write_file("helpers.json", firms_supplying(["size", "region"]))
    expect run_command(command(100)).stdout.starts_with("1 finished, 0 unfinished\n5c")
    expect rows("finished") == ["acme,4,firmsland,team,firms,firms"] and Vendors.bill() == 5
  })
}

type SomeFields = [Bool; 3] where it.has(true)

fn chosen_fields(choice: [Bool]) -> List<Text> {
  var fields = List<Text>()
  for at, field in ["size", "industry", "region"] {
    if choice[at] { fields.push(field) }
  }

  fields
}

fn play_sending(name: Str, fields: List<Text>) -> u8 {
  io.each_stdin_line(line => {
    asked = json.parse(line)
    Vendors.receive(name, asked.at("fields").at("domain").text())
    answer = json.encode(Map.of(fields, field => (field, "its {field}")))
    io.write_stdout("\{\"id\":{asked.at("id").int()},\"fields\":{answer}}\n")
  }) catch _ {
    return 1
  }

  0
}

test "a run shows just what was sent of the fields that it lists, whatever earlier runs listed" (
  is_sent: [Bool; 3],
  runs: [SomeFields; 3],
) {
  set_time_limit(120s)
  sent = chosen_fields(is_sent)
  files: [(Str, [u8])] = [("leads.csv", "domain\nacme\n")]
  scenarios.run(
    main,
    autostart: false,
    files: files,
    other_programs: name => play_sending(name, sent),
    () => {
      for is_listed in runs {
        listed = chosen_fields(is_listed)
        write_file("helpers.json", firms_supplying(listed))
        expect run_command(command(100)).exit_code == 0 and Vendors.bill() == 5

        found = listed.filter(field => sent.has(field))
        values = listed.map(field => if found.has(field) { "its {field}" } else { "" })
        sources = listed.map(field => if found.has(field) { "firms" } else { "" })
        row = rows(if found == listed { "finished" } else { "unfinished" })[0]
        expect row.starts_with("acme,{values.join(",")},team,{sources.join(",")}")
        expect row.contains("firms found nothing") == found.is_empty()
      }
    },
  )
}

fn helper_entry(name: Str, requires: Str, supplies: Str, cents: Int) -> Text {
  json.encode(samples.helper(name, requires, supplies, cents))
}

fn write_entries(entries: [Text]) {
  write_file("helpers.json", "\{\"helpers\": [{entries.join(",")}]}")
}

// Each is a name, what it supplies and its price. They all require a domain.
fn write_helpers(helpers: [(Str, Str, Int)]) {
  write_entries(
    helpers.map(((name, supplies, cents)) => helper_entry(name, "domain", supplies, cents))
  )
}

const all_three = "size industry region"

fn write_leads(lines: [Str]) { write_file("leads.csv", "{lines.join("\n")}\n") }

fn expect_printed(command_line: Str, lines: [Str]) {
  expect run_command(command_line) == CommandResult { stdout: "{lines.join("\n")}\n" }
}

// Each reply is a program, the value that it's asked about, and its `fields` just as they're
// written, or else "hang". "*" is any value, and any other question is a miss.
fn play_written(name: Str, replies: [(Str, Str, Str)]) -> u8 {
  io.each_stdin_line(line => {
    asked = json.parse(line)
    value = asked.at("fields").decode<Map<Text, Text>>().values().join(" ")
    Vendors.receive(name, value)
    fields = replies.first_where(
      reply => reply.0 == name and (reply.1 == value or reply.1 == "*")
    )?.2 else "\{}"
    if fields == "hang" { _ = tasks.sleep(1h) }
    io.write_stdout("\{\"id\":{asked.at("id").int()},\"fields\":{fields}}\n")
  }) catch _ {
    return 1
  }

  0
}

fn with_written(replies: [(Str, Str, Str)], scene: fn()) {
  scenarios.run(main, autostart: false, other_programs: name => play_written(name, replies), scene)
}

// whois finds a domain's company for 1c, and firms finds the wanted fields of a company for 10c.
fn write_company_helpers(wanted: Str = all_three) {
  whois = helper_entry("whois", "domain", "company", 1)
  firms = helper_entry("firms", "company", wanted, 10)
  names = json.encode(wanted.words().map(field => Text(field)))
  write_file("helpers.json", "\{\"wanted\": {names}, \"helpers\": [{whois}, {firms}]}")
}

test "an answer's names are matched whatever their case, and one that's written exactly stands" {
  replies: [(Str, Str, Str)] = [
    ("whois", "a.com", `{"Company":"Wrong","company":"Acme"}`),
    ("whois", "b.com", `{"company":" ","Company":"Acme","COMPANY":"Wrong"}`),
    ("firms", "Acme", `{"Size":250," INDUSTRY ":"Energy","employeeCount":250}`),
  ]

  with_written(replies, () => {
    write_leads(["domain", "a.com", "b.com"])
    write_company_helpers("size industry employeecount")
    for _ in 0..2 {
      expect_printed("{command(100)} --report", [
        "2 finished, 0 unfinished",
        "12c of 100c spent on 3 questions",
        "whois: asked 2, found 2, missed 0, unanswered 0, spent 2c, cells 2",
        "firms: asked 1, found 1, missed 0, unanswered 0, spent 10c, cells 6",
      ])
    }
  })
}

// The version that didn't match capitals wrote this, and called both answers misses.
const journal_with_capitals = `4329f6c9 {"settled":[],`
  + `"asked":[{"question":{"helper":"firms","fields":[["domain","a.com"]]},"cents":5}]}`
  + "\n"
  + `279072ac {"settled":[{"question":{"helper":"firms","fields":[["domain","a.com"]]},`
  + `"outcome":{"answered":{"Size":"250","Industry":"Energy","REGION":"EMEA"}}}],`
  + `"asked":[{"question":{"helper":"firms","fields":[["domain","b.com"]]},"cents":5}]}`
  + "\n"
  + `eaebfbce {"settled":[{"question":{"helper":"firms","fields":[["domain","b.com"]]},`
  + `"outcome":{"answered":{"Size":"250","Industry":"Energy","REGION":"EMEA"}}}],"asked":[]}`
  + "\n"

test "answers with capitals that are already in the journal are used at no cost" {
  with_leads("domain\na.com\nb.com\n", () => {
    write_helpers([("firms", all_three, 5)])
    write_file("out/leads.journal", journal_with_capitals)
    expect_printed("{command(100)} --report", [
      "2 finished, 0 unfinished",
      "10c of 100c spent on 2 questions",
      "firms: asked 2, found 2, missed 0, unanswered 0, spent 10c, cells 6",
    ])
    expect Vendors.bill() == 0
  })
}

table Naming | written: Str   | is_match: Bool {
  exact      | "größe"        | true
  capital    | "Größe"        | true
  shouted    | "GRÖßE"        | true
  spaced     | "\u{a0}größe " | true
  both       | " GrößE"       | true
  another    | "Größen"       | false
}

// Whether each name has a value, which is then the name of its case. If cheap's answers weren't
// hits, learning would turn to premium at the fourth lead.
test "however an answer's names are written, it counts for leads, the report and learning" (
  has_value: Map<Naming, Bool>,
) {
  set_time_limit(120s)
  given = has_value.map((naming, is_given) => {
    "{json.quote(naming.written)}:{json.quote(if is_given { naming.name } else { " " })}"
  })

  matches = has_value.keys().filter(naming => naming.is_match and has_value[naming])
  standing: Naming? = if matches.has(:exact) { :exact } else { matches.first() }

  fields = "\{{given.join(",")}}"
  with_written([("cheap", "*", fields)], () => {
    entries = [helper_entry("cheap", "id", "größe", 4), helper_entry("premium", "id", "größe", 5)]
    write_file("helpers.json", "\{\"wanted\": [\"größe\"], \"helpers\": [{entries.join(",")}]}")
    for count in [4, 6] {
      write_leads(["id", List.filled_by(count, at => "{at}").join("\n")])
      printed = run_command("{command(100)} --at-once 1 --learn --report").stdout
      if standing is some(naming) {
        expect rows("finished") == List.filled_by(count, at => "{at},{naming.name},team,cheap")
        expect printed.contains("cheap: asked {count}, found {count},")
        expect printed.contains("premium: asked 0,")
      } else {
        expect rows("finished").is_empty() and printed.contains("cheap: asked {count}, found 0,")
      }
    }
  })
}

const all_found = `{"size":250,"industry":"Energy","region":"EMEA"}`

test "a reply that repeats a name or has a NaN is accepted" {
  replies: [(Str, Str, Str)] = [
    ("whois", "a.com", `{"company":null,"company":"Acme","company":"Wrong"}`),
    ("whois", "b.com", `{"company":"Acme","x":{"a":1,"a":2}}`),
    ("whois", "c.com", `{"company":"Acme","x":NaN,"y":[Infinity,-Infinity]}`),
    ("whois", "d.com", `{"company":NaN}`),
    ("firms", "Acme", all_found),
  ]

  with_written(replies, () => {
    write_leads(["domain", "a.com", "b.com", "c.com", "d.com"])
    write_company_helpers()
    expect_printed("{command(100)} --report", [
      "3 finished, 1 unfinished",
      "14c of 100c spent on 5 questions",
      "whois: asked 4, found 3, missed 1, unanswered 0, spent 4c, cells 3",
      "firms: asked 1, found 1, missed 0, unanswered 0, spent 10c, cells 9",
    ])
  })
}
