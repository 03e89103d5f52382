// How to set a scene, run the program in it and read what it wrote.
import server/scenarios { CommandResult, read_file, run_command, write_file }
import ../main
import ./vendors { Role, Step, Vendor, Vendors, all_three, answering }

// What the simulated machine starts with. Without `wanted`, the helpers file leaves that key out.
pub data Scene {
  leads: Text,
  helpers: List<Vendor>,
  wanted: Text? = none,
  journal: Text? = none,  // As an earlier run left it.
}

pub fn play(scene: Scene, steps: fn()) {
  for vendor in scene.helpers { Vendors.hire(vendor) }
  helpers = vendors.helpers_file(scene.helpers, scene.wanted)
  var files: List<(Str, [u8])> = [("leads.csv", scene.leads), ("helpers.json", helpers)]
  if scene.journal is some(journal) { files.push(("out/leads.journal", journal)) }
  main.install(files, vendors.play_helper, steps)
}

// Replaces the helpers file between runs.
pub fn change_helpers(helpers: [Vendor], wanted: Str? = none) {
  for vendor in helpers { Vendors.hire(vendor) }
  write_file("helpers.json", vendors.helpers_file(helpers, wanted))
}

// A leads file with the domains c1, c2 and so on.
pub fn numbered_domains(count: Size) -> Text {
  "domain\n" + List.filled_by(count, at => "c{at + 1}\n").join("")
}

// From an e-mail address, whois and then firms cost 7 cents, and dear costs 10.
pub fn three_vendors(leads: Str) -> Scene {
  roles = [Role { respond: look_up }]
  Scene {
    leads,
    wanted: "size region",
    helpers: [
      Vendor { name: "whois", requires: "email", supplies: "domain", cents: 2, roles },
      Vendor { name: "firms", supplies: "size region", cents: 5, copies: 2, roles },
      Vendor { name: "dear", requires: "email", supplies: "size region", cents: 10, roles },
    ],
  }
}

// Each answer takes a second, and a size is the length of what was asked about. firms hangs on the
// domain "slow", misses "unknown" and crashes on any that begins with "crash".
pub fn look_up(asked: vendors.Asked) -> List<Step> {
  fields = match asked.helper {
    "whois" => "\{\"domain\":\"{asked.about.cut('@').1 else ""}\"}"
    "firms" if asked.about.starts_with("crash") => return [:sleep(1s), :crash]
    "firms" if asked.about == "unknown" => "\{}"
    else => "\{\"size\":{asked.about.size},\"region\":\"{asked.helper}land\"}"
  }

  is_slow = asked.helper == "firms" and asked.about == "slow"
  [:sleep(if is_slow { 1h } else { 1s }), :print(vendors.reply(asked.id, fields))]
}

// whois finds a domain's company for 1c, and firms finds the wanted fields of a company for 10c.
pub fn by_company(
  leads: Str,
  whois: List<(Text, Text)> = [],
  firms: List<(Text, Text)> = [],
  wanted: Str = all_three,
) -> Scene {
  Scene {
    leads,
    wanted,
    helpers: [
      Vendor { name: "whois", supplies: "company", cents: 1, roles: answering(whois) },
      Vendor {
        name: "firms",
        requires: "company",
        supplies: wanted,
        cents: 10,
        roles: answering(firms),
      },
    ],
  }
}

pub fn command(budget: Int, options: Str = "") -> Text {
  "leads.csv --helpers helpers.json --out out --budget {budget} {options}".trim()
}

// The run prints just these lines, and ends well.
pub fn expect_printed(command_line: Str, lines: [Str]) {
  expect run_command(command_line) == CommandResult { stdout: "{lines.join("\n")}\n" }
}

// The rows below the headings, in the results file "finished" or "unfinished".
pub fn rows(name: Str) -> List<Text> {
  text = read_file("out/{name}.csv") else panic("the results were written")
  text.lines()[1..].map(line => Text(line))
}
