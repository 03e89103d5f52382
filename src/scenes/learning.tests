// Routes with --learn, as --report shows them.
import server/scenarios { write_file }
import ./stage { Scene, change_helpers, command, expect_printed, numbered_domains, play }
import ./vendors { Accounts, Vendor, Vendors, all_found, all_three, answering }

with scenarios, Vendors = Accounts.new()

// One lead at a time, so that each is planned after the answers to those before it.
fn in_turn(budget: Int, options: Str) -> Text { command(budget, "--at-once 1 {options}") }

fn cheap(answers: List<(Text, Text)>) -> Vendor {
  Vendor { name: "cheap", cents: 4, roles: answering(answers) }
}

fn premium(answers: List<(Text, Text)> = [("*", all_found)]) -> Vendor {
  Vendor { name: "premium", cents: 5, roles: answering(answers) }
}

const size_and_industry = `{"size":"250","industry":"Energy"}`

fn geo(cents: Int) -> Vendor {
  Vendor { name: "geo", supplies: "region", cents, roles: answering([("*", `{"region":"EMEA"}`)]) }
}

test "learning passes over a helper that misses, and still asks it when the other does" {
  helpers = [cheap([("c6", all_found)]), premium([("c6", `{}`), ("*", all_found)])]
  play(Scene { leads: numbered_domains(8), helpers }, () => {
    expect_printed(in_turn(100, "--learn --report"), [
      "8 finished, 0 unfinished",
      "60c of 100c spent on 13 questions",
      "cheap: asked 5, found 1, missed 4, unanswered 0, spent 20c, cells 3",
      "premium: asked 8, found 7, missed 1, unanswered 0, spent 40c, cells 21",
    ])
  })
}

test "earlier runs count for both options, at the names and prices that they had" {
  play(Scene { leads: numbered_domains(5), helpers: [cheap([]), premium()] }, () => {
    expect_printed(in_turn(100, "--report"), [
      "5 finished, 0 unfinished",
      "45c of 100c spent on 10 questions",
      "cheap: asked 5, found 0, missed 5, unanswered 0, spent 20c, cells 0",
      "premium: asked 5, found 5, missed 0, unanswered 0, spent 25c, cells 15",
    ])

    write_file("leads.csv", numbered_domains(8))
    expect_printed(in_turn(100, "--learn --report"), [
      "8 finished, 0 unfinished",
      "60c of 100c spent on 13 questions",
      "cheap: asked 5, found 0, missed 5, unanswered 0, spent 20c, cells 0",
      "premium: asked 8, found 8, missed 0, unanswered 0, spent 40c, cells 24",
    ])

    change_helpers([Vendor { name: "budget", cents: 6 }, Vendor { ..premium(), cents: 7 }])
    expect_printed(in_turn(100, "--learn --report"), [
      "8 finished, 0 unfinished",
      "60c of 100c spent on 13 questions",
      "budget: asked 0, found 0, missed 0, unanswered 0, spent 0c, cells 0",
      "premium: asked 8, found 8, missed 0, unanswered 0, spent 40c, cells 24",
      "cheap (removed): asked 5, spent 20c",
    ])
    expect_printed(in_turn(100, "--learn"), [
      "8 finished, 0 unfinished",
      "60c of 100c spent on 13 questions",
    ])
  })
}

test "unanswered questions are tries, and the last cents go on the cheapest route" {
  helpers = [cheap([("c5", all_found), ("c1", "null"), ("c2", "null")]), premium()]
  play(Scene { leads: numbered_domains(5), helpers }, () => {
    expect_printed(in_turn(36, "--learn --report"), [
      "5 finished, 0 unfinished",
      "36c of 36c spent on 8 questions",
      "cheap: asked 4, found 1, missed 1, unanswered 2, spent 16c, cells 3",
      "premium: asked 4, found 4, missed 0, unanswered 0, spent 20c, cells 12",
    ])
  })
}

test "a helper that's good at sizes is poor for a lead that only lacks a region" {
  leads = "domain,size,industry\nc1,,\nc2,,\nc3,,\nc4,10,Retail\nc5,,\nc6,10,Retail\n"
  firms = Vendor { name: "firms", cents: 4, roles: answering([("*", size_and_industry)]) }
  play(Scene { leads, helpers: [firms, geo(cents: 5)] }, () => {
    expect_printed(in_turn(100, "--learn --report"), [
      "6 finished, 0 unfinished",
      "46c of 100c spent on 10 questions",
      "firms: asked 4, found 4, missed 0, unanswered 0, spent 16c, cells 8",
      "geo: asked 6, found 6, missed 0, unanswered 0, spent 30c, cells 6",
    ])
  })
}

test "a likely miss is asked before the rest of its route is paid for" {
  roles = answering([("c6", size_and_industry)])
  firms = Vendor { name: "firms", supplies: "size industry", cents: 5, roles }
  play(Scene { leads: numbered_domains(6), helpers: [firms, geo(cents: 2)] }, () => {
    expect_printed(in_turn(100, "--learn --report"), [
      "1 finished, 5 unfinished",
      "36c of 100c spent on 9 questions",
      "firms: asked 6, found 1, missed 5, unanswered 0, spent 30c, cells 2",
      "geo: asked 3, found 3, missed 0, unanswered 0, spent 6c, cells 3",
    ])
  })
}

test "an answer with a field that nothing needs is found, but isn't a hit" {
  phones = Vendor { ..cheap([("*", `{"phone":"555 0100"}`)]), supplies: "{all_three} phone" }
  play(Scene { leads: numbered_domains(5) + "c5\n", helpers: [phones, premium()] }, () => {
    expect_printed(in_turn(100, "--learn --report"), [
      "6 finished, 0 unfinished",
      "37c of 100c spent on 8 questions",
      "cheap: asked 3, found 3, missed 0, unanswered 0, spent 12c, cells 3",
      "premium: asked 5, found 5, missed 0, unanswered 0, spent 25c, cells 18",
    ])
  })
}
