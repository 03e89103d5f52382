// Which of a reply's values are kept, and which fields they fill.
import json
import server/scenarios { run_command, write_file }
import ./stage { Scene, by_company, change_helpers, command, expect_printed, look_up, play, rows }
import ./vendors { Accounts, Role, Vendor, Vendors, all_found, answering }

with scenarios, Vendors = Accounts.new()

test "a field that's added to supplies comes from the answer that was paid for" {
  firms = Vendor { name: "firms", supplies: "size", cents: 5, roles: [Role { respond: look_up }] }
  play(Scene { leads: "domain\nacme\n", helpers: [firms], wanted: "size" }, () => {
    expect run_command(command(100)).exit_code == 0 and rows("finished") == ["acme,4,team,firms"]

    change_helpers([Vendor { ..firms, supplies: "size region" }], wanted: "size region")
    expect run_command(command(100)).stdout.starts_with("1 finished, 0 unfinished\n5c")
    expect rows("finished") == ["acme,4,firmsland,team,firms,firms"] and Vendors.bill() == 5
  })
}

type SomeFields = [Bool; 3] where it.has(true)

fn chosen_fields(choice: [Bool]) -> List<Text> {
  var fields = List<Text>()
  for at, field in ["size", "industry", "region"] {
    if choice[at] { fields.push(field) }
  }

  fields
}

test "a run shows just what was sent of the fields that it lists, whatever earlier runs listed" (
  is_sent: [Bool; 3],
  runs: [SomeFields; 3],
) {
  set_time_limit(120s)
  sent = chosen_fields(is_sent)
  roles = answering([("*", json.encode(Map.of(sent, field => (field, "its {field}"))))])
  firms = Vendor { name: "firms", cents: 5, roles }
  play(Scene { leads: "domain\nacme\n", helpers: [firms] }, () => {
    for is_listed in runs {
      listed = chosen_fields(is_listed)
      change_helpers([Vendor { ..firms, supplies: listed.join(" ") }], wanted: listed.join(" "))
      expect run_command(command(100)).exit_code == 0 and Vendors.bill() == 5

      found = listed.filter(field => sent.has(field))
      values = listed.map(field => if found.has(field) { "its {field}" } else { "" })
      sources = listed.map(field => if found.has(field) { "firms" } else { "" })
      row = rows(if found == listed { "finished" } else { "unfinished" })[0]
      expect row.starts_with("acme,{values.join(",")},team,{sources.join(",")}")
      expect row.contains("firms found nothing") == found.is_empty()
    }
  })
}

test "an answer's names are matched whatever their case, and one that's written exactly stands" {
  scene = by_company(
    "domain\na.com\nb.com\n",
    whois: [
      ("a.com", `{"Company":"Wrong","company":"Acme"}`),
      ("b.com", `{"company":" ","Company":"Acme","COMPANY":"Wrong"}`),
    ],
    firms: [("Acme", `{"Size":250," INDUSTRY ":"Energy","employeeCount":250}`)],
    wanted: "size industry employeecount",
  )

  play(scene, () => {
    for _ in 0..2 {
      expect_printed(command(100, "--report"), [
        "2 finished, 0 unfinished",
        "12c of 100c spent on 3 questions",
        "whois: asked 2, found 2, missed 0, unanswered 0, spent 2c, cells 2",
        "firms: asked 1, found 1, missed 0, unanswered 0, spent 10c, cells 6",
      ])
    }
  })
}

// The version that didn't match capitals wrote this, and called both answers misses.
const journal_with_capitals = `4329f6c9 {"settled":[],`
  + `"asked":[{"question":{"helper":"firms","fields":[["domain","a.com"]]},"cents":5}]}`
  + "\n"
  + `279072ac {"settled":[{"question":{"helper":"firms","fields":[["domain","a.com"]]},`
  + `"outcome":{"answered":{"Size":"250","Industry":"Energy","REGION":"EMEA"}}}],`
  + `"asked":[{"question":{"helper":"firms","fields":[["domain","b.com"]]},"cents":5}]}`
  + "\n"
  + `eaebfbce {"settled":[{"question":{"helper":"firms","fields":[["domain","b.com"]]},`
  + `"outcome":{"answered":{"Size":"250","Industry":"Energy","REGION":"EMEA"}}}],"asked":[]}`
  + "\n"

test "answers with capitals that are already in the journal are used at no cost" {
  helpers = [Vendor { name: "firms", cents: 5 }]
  play(Scene { leads: "domain\na.com\nb.com\n", helpers, journal: journal_with_capitals }, () => {
    expect_printed(command(100, "--report"), [
      "2 finished, 0 unfinished",
      "10c of 100c spent on 2 questions",
      "firms: asked 2, found 2, missed 0, unanswered 0, spent 10c, cells 6",
    ])
    expect Vendors.bill() == 0
  })
}

table Naming | written: Str   | is_match: Bool {
  exact      | "größe"        | true
  capital    | "Größe"        | true
  shouted    | "GRÖßE"        | true
  spaced     | "\u{a0}größe " | true
  both       | " GrößE"       | true
  another    | "Größen"       | false
}

// Whether each name has a value, which is then the name of its case. If cheap's answers weren't
// hits, learning would turn to premium at the fourth lead.
test "however an answer's names are written, it counts for leads, the report and learning" (
  has_value: Map<Naming, Bool>,
) {
  set_time_limit(120s)
  given = has_value.map((naming, is_given) => {
    "{json.quote(naming.written)}:{json.quote(if is_given { naming.name } else { " " })}"
  })

  matches = has_value.keys().filter(naming => naming.is_match and has_value[naming])
  standing: Naming? = if matches.has(:exact) { :exact } else { matches.first() }

  premium = Vendor { name: "premium", requires: "id", supplies: "größe", cents: 5 }
  roles = answering([("*", "\{{given.join(",")}}")])
  helpers = [Vendor { ..premium, name: "cheap", cents: 4, roles }, premium]
  play(Scene { leads: "id\n", helpers, wanted: "größe" }, () => {
    for count in [4, 6] {
      write_file("leads.csv", "id\n" + List.filled_by(count, at => "{at}\n").join(""))
      printed = run_command(command(100, "--at-once 1 --learn --report")).stdout
      if standing is some(naming) {
        expect rows("finished") == List.filled_by(count, at => "{at},{naming.name},team,cheap")
        expect printed.contains("cheap: asked {count}, found {count},")
        expect printed.contains("premium: asked 0,")
      } else {
        expect rows("finished").is_empty() and printed.contains("cheap: asked {count}, found 0,")
      }
    }
  })
}

test "a reply that repeats a name or has a NaN is accepted" {
  scene = by_company(
    "domain\na.com\nb.com\nc.com\nd.com\n",
    whois: [
      ("a.com", `{"company":null,"company":"Acme","company":"Wrong"}`),
      ("b.com", `{"company":"Acme","x":{"a":1,"a":2}}`),
      ("c.com", `{"company":"Acme","x":NaN,"y":[Infinity,-Infinity]}`),
      ("d.com", `{"company":NaN}`),
    ],
    firms: [("Acme", all_found)],
  )

  play(scene, () => {
    expect_printed(command(100, "--report"), [
      "3 finished, 1 unfinished",
      "14c of 100c spent on 5 questions",
      "whois: asked 4, found 3, missed 1, unanswered 0, spent 4c, cells 3",
      "firms: asked 1, found 1, missed 0, unanswered 0, spent 10c, cells 9",
    ])
  })
}

test "an answer with only a list, a true and a blank is a miss" {
  roles =
    answering([("a.com", `{"size":[250],"industry":true,"region":" "}`), ("b.com", all_found)])
  helpers = [Vendor { name: "firms", cents: 5, roles }]
  play(Scene { leads: "domain,size\na.com,\nb.com,40\n", helpers }, () => {
    expect_printed(command(100, "--report"), [
      "1 finished, 1 unfinished",
      "10c of 100c spent on 2 questions",
      "firms: asked 2, found 1, missed 1, unanswered 0, spent 10c, cells 2",
    ])
  })
}
