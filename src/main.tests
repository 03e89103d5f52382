// These tests run the real main on a simulated machine, where `play_helper` stands in for the
// helpers' programs.
import csv
import io
import json
import tasks
import server/scenarios {
  CommandResult, becomes_true, read_file, run_command, set_disk_fault, start_command, write_file,
}
import ./samples

// Runs `steps` on a simulated machine that has the real main, and these files.
pub fn install(files: [(Str, [u8])], other_programs: concurrent fn(Str) -> u8, steps: fn()) {
  scenarios.run(main, autostart: false, files: files, other_programs: other_programs, steps)
}

const helpers_file = """
  \{"wanted": ["size", "region"], "helpers": [
    \{"name": "whois", "command": ["whois"], "requires": ["email"], "supplies": ["domain"], "cents": 2},
    \{"name": "firms", "command": ["firms"], "requires": ["domain"], "supplies": ["size", "region"],
     "cents": 5, "copies": 2},
    \{"name": "dear", "command": ["dear"], "requires": ["email"], "supplies": ["size", "region"],
     "cents": 10}
  ]}
  """

// The helpers' own records. The rules are checked here as each question arrives.
shared port Vendors = Accounts { receive, receive_id, bill, questions, start_copy, copies_started }

type Accounts { asked: List<Text> = [], cents: Int = 0, starts: Size = 0, ids: Set<Int> = Set() }

fn Accounts.receive(edit self, name: Str, value: Str) {
  expect not value.is_blank()
  expect not @asked.has("{name} {value}")
  @asked.push("{name} {value}")
  @cents += match name {
    "whois" => 2
    "firms" => 5
    else => 10
  }
}

fn Accounts.receive_id(edit self, id: Int) { expect id >= 1 and @ids.add(id) }
fn Accounts.bill(self) -> Int { @cents }
fn Accounts.questions(self) -> List<Text> { @asked.sorted() }
fn Accounts.copies_started(self) -> Size { @starts }

// Returns how many were started before this one.
fn Accounts.start_copy(edit self) -> Size {
  @starts += 1
  @starts - 1
}

with scenarios, Vendors = Accounts {}

// Each answer takes a second. What firms does depends on the domain.
fn play_helper(name: Str) -> u8 {
  io.each_stdin_line(line => {
    asked = json.parse(line)
    value = asked.at("fields").at(if name == "firms" { "domain" } else { "email" }).text()
    Vendors.receive(name, value)
    _ = tasks.sleep(if name == "firms" and value == "slow" { 1h } else { 1s })
    fields = match name {
      "whois" => json.object().put("domain", value.cut('@').1 else "")
      "firms" if value.starts_with("crash") => fail NoAnswer {}
      "firms" if value == "unknown" => json.object()
      else => json.object().put("size", value.size).put("region", "{name}land")
    }

    io.write_stdout(
      "{json.object().put("id", asked.at("id").int()).object("fields", fields).finish()}\n"
    )
  }) catch _ {
    return 1
  }

  0
}

fn with_leads(leads: Str, scene: fn()) {
  files: [(Str, [u8])] = [("leads.csv", leads), ("helpers.json", helpers_file)]
  scenarios.run(main, autostart: false, files: files, other_programs: play_helper, scene)
}

fn command(budget: Int) -> Text {
  "leads.csv --helpers helpers.json --out out --budget {budget}"
}

// The rows below the headings.
fn rows(name: Str) -> List<Text> {
  text = read_file("out/{name}.csv") else panic("the results were written")
  text.lines()[1..].map(line => Text(line))
}

// A helpers file with just firms, whose fields are the wanted ones.
fn firms_supplying(fields: List<Text>, says_ready: Bool = false, copies: Int = 1) -> Text {
  names = json.encode(fields)
  """
    \{"wanted": {names}, "helpers": [
      \{"name": "firms", "command": ["firms"], "requires": ["domain"], "supplies": {names},
       "cents": 5, "says_ready": {says_ready}, "copies": {copies}, "max_line_bytes": 1000}
    ]}
    """
}

test "a field that's added to supplies comes from the answer that was paid for" {
  with_leads("domain\nacme\n", () => {
    write_file("helpers.json", firms_supplying(["size"]))
    expect run_command(command(100)).exit_code == 0 and rows("finished") == ["acme,4,team,firms"]

    write_file("helpers.json", firms_supplying(["size", "region"]))
    expect run_command(command(100)).stdout.starts_with("1 finished, 0 unfinished\n5c")
    expect rows("finished") == ["acme,4,firmsland,team,firms,firms"] and Vendors.bill() == 5
  })
}

type SomeFields = [Bool; 3] where it.has(true)

fn chosen_fields(choice: [Bool]) -> List<Text> {
  var fields = List<Text>()
  for at, field in ["size", "industry", "region"] {
    if choice[at] { fields.push(field) }
  }

  fields
}

fn play_sending(name: Str, fields: List<Text>) -> u8 {
  io.each_stdin_line(line => {
    asked = json.parse(line)
    Vendors.receive(name, asked.at("fields").at("domain").text())
    answer = json.encode(Map.of(fields, field => (field, "its {field}")))
    io.write_stdout("\{\"id\":{asked.at("id").int()},\"fields\":{answer}}\n")
  }) catch _ {
    return 1
  }

  0
}

test "a run shows just what was sent of the fields that it lists, whatever earlier runs listed" (
  is_sent: [Bool; 3],
  runs: [SomeFields; 3],
) {
  set_time_limit(120s)
  sent = chosen_fields(is_sent)
  files: [(Str, [u8])] = [("leads.csv", "domain\nacme\n")]
  scenarios.run(
    main,
    autostart: false,
    files: files,
    other_programs: name => play_sending(name, sent),
    () => {
      for is_listed in runs {
        listed = chosen_fields(is_listed)
        write_file("helpers.json", firms_supplying(listed))
        expect run_command(command(100)).exit_code == 0 and Vendors.bill() == 5

        found = listed.filter(field => sent.has(field))
        values = listed.map(field => if found.has(field) { "its {field}" } else { "" })
        sources = listed.map(field => if found.has(field) { "firms" } else { "" })
        row = rows(if found == listed { "finished" } else { "unfinished" })[0]
        expect row.starts_with("acme,{values.join(",")},team,{sources.join(",")}")
        expect row.contains("firms found nothing") == found.is_empty()
      }
    },
  )
}

// `answers` has each program's fields by the question's values, with "*" for the others. A null is
// no answer.
fn play_listed(name: Str, answers: Str) -> u8 {
  io.each_stdin_line(line => {
    asked = json.parse(line)
    values = asked.at("fields").decode<Map<Text, Text>>().values().join(" ")
    Vendors.receive(name, values)
    listed = json.decode<Map<Text, Map<Text, Map<Text, Text>?>>>(answers)[name]
    key = if listed.has(values) { values } else { "*" }
    fields = if listed.has(key) { json.encode(listed[key]) } else { "\{}" }
    io.write_stdout("\{\"id\":{asked.at("id").int()},\"fields\":{fields}}\n")
  }) catch _ {
    return 1
  }

  0
}

fn helper_entry(name: Str, requires: Str, supplies: Str, cents: Int) -> Text {
  json.encode(samples.helper(name, requires, supplies, cents))
}

fn write_entries(entries: [Text]) {
  write_file("helpers.json", "\{\"helpers\": [{entries.join(",")}]}")
}

// Each is a name, what it supplies and its price. They all require a domain.
fn write_helpers(helpers: [(Str, Str, Int)]) {
  write_entries(
    helpers.map(((name, supplies, cents)) => helper_entry(name, "domain", supplies, cents))
  )
}

// In `answers`, ALL stands for all three wanted fields.
fn with_answers(answers: Str, scene: fn()) {
  whole = answers.replace("ALL", `{"size": "250", "industry": "Energy", "region": "EMEA"}`)
  scenarios.run(main, autostart: false, other_programs: name => play_listed(name, whole), scene)
}

const all_three = "size industry region"

fn write_leads(lines: [Str]) { write_file("leads.csv", "{lines.join("\n")}\n") }

fn expect_printed(command_line: Str, lines: [Str]) {
  expect run_command(command_line) == CommandResult { stdout: "{lines.join("\n")}\n" }
}

test "a company is paid for once however its domain is written, and each is shown as entered" {
  with_answers(`{"firms": {"acme.com": ALL}}`, () => {
    domains: List<Str> = [
      "https://www.acme.com/",
      "Acme.com",
      " acme.com ",
      "HTTP://WWW.ACME.COM",
      "www.www.acme.com",
      "acme.com/",
    ]

    write_leads(["domain", domains.join("\n")])
    write_helpers([("firms", all_three, 10)])
    expect_printed("{command(100)} --report", [
      "6 finished, 0 unfinished",
      "10c of 100c spent on 1 question",
      "firms: asked 1, found 1, missed 0, unanswered 0, spent 10c, cells 18",
    ])
    shown = csv.rows(read_file("out/finished.csv") else "", ',')
    expect shown[1..].map(cells => cells[0]) == domains.map(domain => Text(domain))
  })
}

test "a domain that a helper found is sent in its plain form, and shown as found" {
  answers = `{"whois": {"Ann@Acme.com": {"domain": "https://WWW.Acme.com/"}}, `
    + `"firms": {"acme.com": ALL}}`
  with_answers(answers, () => {
    write_leads(["Email,Domain", "Ann@Acme.com,", ",www.acme.com"])
    write_entries([
      helper_entry("whois", "email", "domain", 1),
      helper_entry("firms", "domain", all_three, 10),
    ])
    expect_printed("{command(100)} --report", [
      "2 finished, 0 unfinished",
      "11c of 100c spent on 2 questions",
      "whois: asked 1, found 1, missed 0, unanswered 0, spent 1c, cells 1",
      "firms: asked 1, found 1, missed 0, unanswered 0, spent 10c, cells 6",
    ])
    expect rows("finished")[0].starts_with("Ann@Acme.com,https://WWW.Acme.com/,250,")
  })
}

test "domains with different plain forms share no answer" {
  with_answers(`{"firms": {"acme.com": ALL, "shop.acme.com": ALL}}`, () => {
    write_leads([
      "domain", "acme.com", "Shop.Acme.com", "www2.acme.com", "wwwacme.com", "shop.www.acme.com",
    ])
    write_helpers([("firms", all_three, 10)])
    expect_printed(command(100), ["2 finished, 3 unfinished", "50c of 100c spent on 5 questions"])
  })
}

test "a domain with no plain form is sent and compared as it's written" {
  answers = `{"firms": {"linkedin.com/company/Acme": ALL, "https://www.Acme.com/about": ALL, `
    + `"Müller.de": ALL}}`
  with_answers(answers, () => {
    write_leads([
      "domain",
      "linkedin.com/company/Acme",
      "linkedin.com/company/acme",
      "https://www.Acme.com/about",
      "acme.com",
      "Müller.de",
    ])
    write_helpers([("firms", all_three, 10)])
    expect_printed(command(100), ["3 finished, 2 unfinished", "50c of 100c spent on 5 questions"])
  })
}

test "a helper's other required fields still have to match" {
  with_answers(`{"firms": {"Acme acme.com": ALL}}`, () => {
    write_leads(["company,domain", "Acme,www.acme.com", "Acme,ACME.COM", "acme,acme.com"])
    write_entries([helper_entry("firms", "company domain", all_three, 10)])
    expect_printed(command(100), ["2 finished, 1 unfinished", "20c of 100c spent on 2 questions"])
  })
}

test "a field with another name has no plain form" {
  with_answers(`{"firms": {"www.Acme.com": ALL}}`, () => {
    write_leads(["website", "www.Acme.com", "acme.com"])
    write_entries([helper_entry("firms", "website", all_three, 10)])
    expect_printed(command(100), ["1 finished, 1 unfinished", "20c of 100c spent on 2 questions"])
  })
}

test "spellings of one domain share a miss too" {
  with_answers(`{"cheap": {}, "premium": {"acme-1.com": ALL}}`, () => {
    write_leads(["domain", "WWW.Acme-1.com", "http://acme-1.com", "acme-1.com"])
    write_helpers([("cheap", all_three, 4), ("premium", all_three, 10)])
    expect_printed("{command(14)} --learn --report", [
      "3 finished, 0 unfinished",
      "14c of 14c spent on 2 questions",
      "cheap: asked 1, found 0, missed 1, unanswered 0, spent 4c, cells 0",
      "premium: asked 1, found 1, missed 0, unanswered 0, spent 10c, cells 9",
    ])
  })
}

// The version before plain forms wrote this. It missed Acme.com and found acme.com, found
// www.Globex.com, and was killed while it asked about Initech.com.
const earlier_journal = `2cc2f45a {"settled":[],`
  + `"asked":[{"question":{"helper":"firms","fields":[["domain","Acme.com"]]},"cents":5}]}`
  + "\n"
  + `a41487dc {"settled":[{"question":{"helper":"firms","fields":[["domain","Acme.com"]]},`
  + `"outcome":{"answered":{}}}],`
  + `"asked":[{"question":{"helper":"firms","fields":[["domain","acme.com"]]},"cents":5}]}`
  + "\n"
  + `3c9457d9 {"settled":[{"question":{"helper":"firms","fields":[["domain","acme.com"]]},`
  + `"outcome":{"answered":{"size":"250"}}}],`
  + `"asked":[{"question":{"helper":"firms","fields":[["domain","www.Globex.com"]]},"cents":5}]}`
  + "\n"
  + `f9cd2acd {"settled":[{"question":{"helper":"firms","fields":[["domain","www.Globex.com"]]},`
  + `"outcome":{"answered":{"size":"250"}}}],`
  + `"asked":[{"question":{"helper":"firms","fields":[["domain","Initech.com"]]},"cents":5}]}`
  + "\n"

test "a folder from before plain forms keeps its answers and its bill, and pays for none again" {
  leads = "domain\nAcme.com\nwww.Globex.com\nglobex.com\nInitech.com\ninitech.com\nWWW.New.com\n"
  with_leads(leads, () => {
    write_file("helpers.json", firms_supplying(["size"]))
    write_file("out/leads.journal", earlier_journal)
    for options in ["--report", "--report --learn"] {
      expect_printed("{command(100)} {options}", [
        "4 finished, 2 unfinished",
        "25c of 100c spent on 5 questions",
        "firms: asked 5, found 3, missed 1, unanswered 1, spent 25c, cells 4",
      ])
      expect Vendors.questions() == ["firms new.com"]
      expect rows("finished") == [
        "Acme.com,250,team,firms",
        "www.Globex.com,250,team,firms",
        "globex.com,250,team,firms",
        "WWW.New.com,7,team,firms",
      ]
      expect rows("unfinished").all(row => row.contains("when a run was interrupted"))
    }
  })
}

// Each reply is a program, the value that it's asked about, and its `fields` just as they're
// written, or else "hang". "*" is any value, and any other question is a miss.
fn play_written(name: Str, replies: [(Str, Str, Str)]) -> u8 {
  io.each_stdin_line(line => {
    asked = json.parse(line)
    value = asked.at("fields").decode<Map<Text, Text>>().values().join(" ")
    Vendors.receive(name, value)
    fields = replies.first_where(
      reply => reply.0 == name and (reply.1 == value or reply.1 == "*")
    )?.2 else "\{}"
    if fields == "hang" { _ = tasks.sleep(1h) }
    io.write_stdout("\{\"id\":{asked.at("id").int()},\"fields\":{fields}}\n")
  }) catch _ {
    return 1
  }

  0
}

fn with_written(replies: [(Str, Str, Str)], scene: fn()) {
  scenarios.run(main, autostart: false, other_programs: name => play_written(name, replies), scene)
}

// whois finds a domain's company for 1c, and firms finds the wanted fields of a company for 10c.
fn write_company_helpers(wanted: Str = all_three) {
  whois = helper_entry("whois", "domain", "company", 1)
  firms = helper_entry("firms", "company", wanted, 10)
  names = json.encode(wanted.words().map(field => Text(field)))
  write_file("helpers.json", "\{\"wanted\": {names}, \"helpers\": [{whois}, {firms}]}")
}

test "an answer's names are matched whatever their case, and one that's written exactly stands" {
  replies: [(Str, Str, Str)] = [
    ("whois", "a.com", `{"Company":"Wrong","company":"Acme"}`),
    ("whois", "b.com", `{"company":" ","Company":"Acme","COMPANY":"Wrong"}`),
    ("firms", "Acme", `{"Size":250," INDUSTRY ":"Energy","employeeCount":250}`),
  ]

  with_written(replies, () => {
    write_leads(["domain", "a.com", "b.com"])
    write_company_helpers("size industry employeecount")
    for _ in 0..2 {
      expect_printed("{command(100)} --report", [
        "2 finished, 0 unfinished",
        "12c of 100c spent on 3 questions",
        "whois: asked 2, found 2, missed 0, unanswered 0, spent 2c, cells 2",
        "firms: asked 1, found 1, missed 0, unanswered 0, spent 10c, cells 6",
      ])
    }
  })
}

// The version that didn't match capitals wrote this, and called both answers misses.
const journal_with_capitals = `4329f6c9 {"settled":[],`
  + `"asked":[{"question":{"helper":"firms","fields":[["domain","a.com"]]},"cents":5}]}`
  + "\n"
  + `279072ac {"settled":[{"question":{"helper":"firms","fields":[["domain","a.com"]]},`
  + `"outcome":{"answered":{"Size":"250","Industry":"Energy","REGION":"EMEA"}}}],`
  + `"asked":[{"question":{"helper":"firms","fields":[["domain","b.com"]]},"cents":5}]}`
  + "\n"
  + `eaebfbce {"settled":[{"question":{"helper":"firms","fields":[["domain","b.com"]]},`
  + `"outcome":{"answered":{"Size":"250","Industry":"Energy","REGION":"EMEA"}}}],"asked":[]}`
  + "\n"

test "answers with capitals that are already in the journal are used at no cost" {
  with_leads("domain\na.com\nb.com\n", () => {
    write_helpers([("firms", all_three, 5)])
    write_file("out/leads.journal", journal_with_capitals)
    expect_printed("{command(100)} --report", [
      "2 finished, 0 unfinished",
      "10c of 100c spent on 2 questions",
      "firms: asked 2, found 2, missed 0, unanswered 0, spent 10c, cells 6",
    ])
    expect Vendors.bill() == 0
  })
}

table Naming | written: Str   | is_match: Bool {
  exact      | "größe"        | true
  capital    | "Größe"        | true
  shouted    | "GRÖßE"        | true
  spaced     | "\u{a0}größe " | true
  both       | " GrößE"       | true
  another    | "Größen"       | false
}

// Whether each name has a value, which is then the name of its case. If cheap's answers weren't
// hits, learning would turn to premium at the fourth lead.
test "however an answer's names are written, it counts for leads, the report and learning" (
  has_value: Map<Naming, Bool>,
) {
  set_time_limit(120s)
  given = has_value.map((naming, is_given) => {
    "{json.quote(naming.written)}:{json.quote(if is_given { naming.name } else { " " })}"
  })

  matches = has_value.keys().filter(naming => naming.is_match and has_value[naming])
  standing: Naming? = if matches.has(:exact) { :exact } else { matches.first() }

  fields = "\{{given.join(",")}}"
  with_written([("cheap", "*", fields)], () => {
    entries = [helper_entry("cheap", "id", "größe", 4), helper_entry("premium", "id", "größe", 5)]
    write_file("helpers.json", "\{\"wanted\": [\"größe\"], \"helpers\": [{entries.join(",")}]}")
    for count in [4, 6] {
      write_leads(["id", List.filled_by(count, at => "{at}").join("\n")])
      printed = run_command("{command(100)} --at-once 1 --learn --report").stdout
      if standing is some(naming) {
        expect rows("finished") == List.filled_by(count, at => "{at},{naming.name},team,cheap")
        expect printed.contains("cheap: asked {count}, found {count},")
        expect printed.contains("premium: asked 0,")
      } else {
        expect rows("finished").is_empty() and printed.contains("cheap: asked {count}, found 0,")
      }
    }
  })
}

const all_found = `{"size":250,"industry":"Energy","region":"EMEA"}`

test "a reply that repeats a name or has a NaN is accepted" {
  replies: [(Str, Str, Str)] = [
    ("whois", "a.com", `{"company":null,"company":"Acme","company":"Wrong"}`),
    ("whois", "b.com", `{"company":"Acme","x":{"a":1,"a":2}}`),
    ("whois", "c.com", `{"company":"Acme","x":NaN,"y":[Infinity,-Infinity]}`),
    ("whois", "d.com", `{"company":NaN}`),
    ("firms", "Acme", all_found),
  ]

  with_written(replies, () => {
    write_leads(["domain", "a.com", "b.com", "c.com", "d.com"])
    write_company_helpers()
    expect_printed("{command(100)} --report", [
      "3 finished, 1 unfinished",
      "14c of 100c spent on 5 questions",
      "whois: asked 4, found 3, missed 1, unanswered 0, spent 4c, cells 3",
      "firms: asked 1, found 1, missed 0, unanswered 0, spent 10c, cells 9",
    ])
  })
}

// The version before plain forms wrote this. Of the two companies, only Acme led to a size.
const journal_with_two_companies = `cd3fe0e7 {"settled":[],`
  + `"asked":[{"question":{"helper":"whois","fields":[["domain","www.acme.com"]]},"cents":1}]}`
  + "\n"
  + `94e2867f {"settled":[{"question":{"helper":"whois","fields":[["domain","www.acme.com"]]},`
  + `"outcome":{"answered":{"company":"Acme Hosting"}}}],`
  + `"asked":[{"question":{"helper":"firms","fields":[["company","Acme Hosting"]]},"cents":10}]}`
  + "\n"
  + `25c5591a {"settled":[{"question":{"helper":"firms","fields":[["company","Acme Hosting"]]},`
  + `"outcome":{"answered":{}}}],`
  + `"asked":[{"question":{"helper":"whois","fields":[["domain","acme.com"]]},"cents":1}]}`
  + "\n"
  + `03a6ed3f {"settled":[{"question":{"helper":"whois","fields":[["domain","acme.com"]]},`
  + `"outcome":{"answered":{"company":"Acme"}}}],`
  + `"asked":[{"question":{"helper":"firms","fields":[["company","Acme"]]},"cents":10}]}`
  + "\n"
  + `1e894058 {"settled":[{"question":{"helper":"firms","fields":[["company","Acme"]]},`
  + `"outcome":{"answered":{"size":"250","industry":"Energy","region":"EMEA"}}}],`
  + `"asked":[]}`
  + "\n"

test "each lead of a folder from before plain forms keeps the answer about its own spelling" {
  with_written([], () => {
    write_leads(["domain", "www.acme.com", "acme.com"])
    write_company_helpers()
    write_file("out/leads.journal", journal_with_two_companies)
    expect_printed("{command(100)} --report", [
      "1 finished, 1 unfinished",
      "22c of 100c spent on 4 questions",
      "whois: asked 2, found 2, missed 0, unanswered 0, spent 2c, cells 2",
      "firms: asked 2, found 1, missed 1, unanswered 0, spent 20c, cells 3",
    ])
    expect rows("finished")[0].starts_with("acme.com,250,Energy,EMEA,Acme,")
    expect rows("unfinished")[0].starts_with("www.acme.com,,,,Acme Hosting,")
  })
}
