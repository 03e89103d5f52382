// What is paid for, in one run and over several.
import server/scenarios { run_command }
import ./stage { Scene, command, expect_printed, play, rows, three_vendors }
import ./vendors { Accounts, Vendor, Vendors, all_found, answering }

with scenarios, Vendors = Accounts.new()

test "a miss, a timeout or a crash is paid for, and the lead goes another way" {
  domain = each("unknown", "slow", "crash")
  play(three_vendors("email\na@{domain}\n"), () => {
    expect run_command(command(17)).stdout.contains("17c of 17c") and Vendors.bill() == 17
    expect rows("finished")[0].ends_with("dearland,{domain},team,dear,dear,whois")
  })
}

test "no budget is exceeded" {
  budget = each(0, 6, 7, 16, 23, 24)
  play(three_vendors("email\na@slow\nb@acme\n"), () => {
    expect run_command(command(budget)).stdout.contains("{Vendors.bill()}c of")
    expect Vendors.bill() <= budget
    expect rows("finished").size + rows("unfinished").size == 2
    expect rows("unfinished").all(row => row.contains("over budget"))
    expect rows("unfinished").is_empty() == (budget == 24)
  })
}

test "a second run asks nothing, and a larger budget only pays for what's left" {
  play(three_vendors("email\na@acme\nb@globex\n"), () => {
    expect run_command(command(10)).stdout.starts_with("1 finished, 1 unfinished\n7c")
    expect run_command(command(10)).stdout.starts_with("1 finished, 1 unfinished\n7c")
    expect run_command(command(14)).stdout.starts_with("2 finished, 0 unfinished\n14c")
    expect Vendors.bill() == 14

    result = run_command(command(13))
    expect result.exit_code == 2 and result.stderr.contains("earlier runs spent 14c")
  })
}

test "a lead whose route costs too much is passed over for a cheaper one, until there's more money" {
  found = answering([
    ("ann@acme.com", `{"domain":"acme.com"}`),
    ("bo@globex.com", `{"domain":"globex.com"}`),
  ])

  helpers = [
    Vendor { name: "whois", requires: "email", supplies: "domain", cents: 2, roles: found },
    Vendor { name: "firms", cents: 5, roles: answering([("*", all_found)]) },
  ]

  leads = "email,domain\nann@acme.com,\nbo@globex.com,\n,initech.com\n"
  play(Scene { leads, helpers }, () => {
    expect_printed(command(12, "--report"), [
      "2 finished, 1 unfinished",
      "12c of 12c spent on 3 questions",
      "whois: asked 1, found 1, missed 0, unanswered 0, spent 2c, cells 1",
      "firms: asked 2, found 2, missed 0, unanswered 0, spent 10c, cells 6",
    ])

    result = run_command(command(11))
    expect result.exit_code == 2 and result.stdout == "" and result.stderr.contains("12c")
    expect_printed(command(19), ["3 finished, 0 unfinished", "19c of 19c spent on 5 questions"])
    expect Vendors.bill() == 19
  })
}
