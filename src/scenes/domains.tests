// One company, however its domain is written, in new folders and old ones.
import csv
import server/scenarios { read_file, run_command, write_file }
import ./stage { Scene, by_company, command, expect_printed, look_up, play, rows }
import ./vendors { Accounts, Role, Vendor, Vendors, all_found, answering }

with scenarios, Vendors = Accounts.new()

// It finds every field for these questions, and misses the rest.
fn firms_knowing(known: [Str], requires: Str = "domain") -> Vendor {
  roles = answering(known.map(about => (Text(about), Text(all_found))))
  Vendor { name: "firms", requires, cents: 10, roles }
}

test "a company is paid for once however its domain is written, and each is shown as entered" {
  domains: List<Str> = [
    "https://www.acme.com/",
    "Acme.com",
    " acme.com ",
    "HTTP://WWW.ACME.COM",
    "www.www.acme.com",
    "acme.com/",
  ]

  leads = "domain\n{domains.join("\n")}\n"
  play(Scene { leads, helpers: [firms_knowing(["acme.com"])] }, () => {
    expect_printed(command(100, "--report"), [
      "6 finished, 0 unfinished",
      "10c of 100c spent on 1 question",
      "firms: asked 1, found 1, missed 0, unanswered 0, spent 10c, cells 18",
    ])
    shown = csv.rows(read_file("out/finished.csv") else "", ',')
    expect shown[1..].map(cells => cells[0]) == domains.map(domain => Text(domain))
  })
}

test "a domain that a helper found is sent in its plain form, and shown as found" {
  roles = answering([("Ann@Acme.com", `{"domain":"https://WWW.Acme.com/"}`)])
  whois = Vendor { name: "whois", requires: "email", supplies: "domain", cents: 1, roles }
  leads = "Email,Domain\nAnn@Acme.com,\n,www.acme.com\n"
  play(Scene { leads, helpers: [whois, firms_knowing(["acme.com"])] }, () => {
    expect_printed(command(100, "--report"), [
      "2 finished, 0 unfinished",
      "11c of 100c spent on 2 questions",
      "whois: asked 1, found 1, missed 0, unanswered 0, spent 1c, cells 1",
      "firms: asked 1, found 1, missed 0, unanswered 0, spent 10c, cells 6",
    ])
    expect rows("finished")[0].starts_with("Ann@Acme.com,https://WWW.Acme.com/,250,")
  })
}

test "domains with different plain forms share no answer" {
  leads = "domain\nacme.com\nShop.Acme.com\nwww2.acme.com\nwwwacme.com\nshop.www.acme.com\n"
  play(Scene { leads, helpers: [firms_knowing(["acme.com", "shop.acme.com"])] }, () => {
    expect_printed(command(100), ["2 finished, 3 unfinished", "50c of 100c spent on 5 questions"])
  })
}

test "a domain with no plain form is sent and compared as it's written" {
  leads = "domain\nlinkedin.com/company/Acme\nlinkedin.com/company/acme\n"
    + "https://www.Acme.com/about\nacme.com\nMüller.de\n"
  firms = firms_knowing(["linkedin.com/company/Acme", "https://www.Acme.com/about", "Müller.de"])
  play(Scene { leads, helpers: [firms] }, () => {
    expect_printed(command(100), ["3 finished, 2 unfinished", "50c of 100c spent on 5 questions"])
  })
}

test "a helper's other required fields still have to match" {
  leads = "company,domain\nAcme,www.acme.com\nAcme,ACME.COM\nacme,acme.com\n"
  firms = firms_knowing(["Acme acme.com"], requires: "company domain")
  play(Scene { leads, helpers: [firms] }, () => {
    expect_printed(command(100), ["2 finished, 1 unfinished", "20c of 100c spent on 2 questions"])
  })
}

test "a field with another name has no plain form" {
  firms = firms_knowing(["www.Acme.com"], requires: "website")
  play(Scene { leads: "website\nwww.Acme.com\nacme.com\n", helpers: [firms] }, () => {
    expect_printed(command(100), ["1 finished, 1 unfinished", "20c of 100c spent on 2 questions"])
  })
}

test "spellings of one domain share a miss too" {
  leads = "domain\nWWW.Acme-1.com\nhttp://acme-1.com\nacme-1.com\n"
  premium = Vendor { ..firms_knowing(["acme-1.com"]), name: "premium" }
  play(Scene { leads, helpers: [Vendor { name: "cheap", cents: 4 }, premium] }, () => {
    expect_printed(command(14, "--learn --report"), [
      "3 finished, 0 unfinished",
      "14c of 14c spent on 2 questions",
      "cheap: asked 1, found 0, missed 1, unanswered 0, spent 4c, cells 0",
      "premium: asked 1, found 1, missed 0, unanswered 0, spent 10c, cells 9",
    ])
  })
}

// The version before plain forms wrote this. It missed Acme.com and found acme.com, found
// www.Globex.com, and was killed while it asked about Initech.com.
const earlier_journal = `2cc2f45a {"settled":[],`
  + `"asked":[{"question":{"helper":"firms","fields":[["domain","Acme.com"]]},"cents":5}]}`
  + "\n"
  + `a41487dc {"settled":[{"question":{"helper":"firms","fields":[["domain","Acme.com"]]},`
  + `"outcome":{"answered":{}}}],`
  + `"asked":[{"question":{"helper":"firms","fields":[["domain","acme.com"]]},"cents":5}]}`
  + "\n"
  + `3c9457d9 {"settled":[{"question":{"helper":"firms","fields":[["domain","acme.com"]]},`
  + `"outcome":{"answered":{"size":"250"}}}],`
  + `"asked":[{"question":{"helper":"firms","fields":[["domain","www.Globex.com"]]},"cents":5}]}`
  + "\n"
  + `f9cd2acd {"settled":[{"question":{"helper":"firms","fields":[["domain","www.Globex.com"]]},`
  + `"outcome":{"answered":{"size":"250"}}}],`
  + `"asked":[{"question":{"helper":"firms","fields":[["domain","Initech.com"]]},"cents":5}]}`
  + "\n"

test "a folder from before plain forms keeps its answers and its bill, and pays for none again" {
  leads = "domain\nAcme.com\nwww.Globex.com\nglobex.com\nInitech.com\ninitech.com\nWWW.New.com\n"
  firms = Vendor { name: "firms", supplies: "size", cents: 5, roles: [Role { respond: look_up }] }
  play(Scene { leads, helpers: [firms], wanted: "size", journal: earlier_journal }, () => {
    for options in ["--report", "--report --learn"] {
      expect_printed(command(100, options), [
        "4 finished, 2 unfinished",
        "25c of 100c spent on 5 questions",
        "firms: asked 5, found 3, missed 1, unanswered 1, spent 25c, cells 4",
      ])
      expect Vendors.questions() == ["firms new.com"]
      expect rows("finished") == [
        "Acme.com,250,team,firms",
        "www.Globex.com,250,team,firms",
        "globex.com,250,team,firms",
        "WWW.New.com,7,team,firms",
      ]
      expect rows("unfinished").all(row => row.contains("when a run was interrupted"))
    }
  })
}

// The version before plain forms wrote this. Of the two companies, only Acme led to a size.
const journal_with_two_companies = `cd3fe0e7 {"settled":[],`
  + `"asked":[{"question":{"helper":"whois","fields":[["domain","www.acme.com"]]},"cents":1}]}`
  + "\n"
  + `94e2867f {"settled":[{"question":{"helper":"whois","fields":[["domain","www.acme.com"]]},`
  + `"outcome":{"answered":{"company":"Acme Hosting"}}}],`
  + `"asked":[{"question":{"helper":"firms","fields":[["company","Acme Hosting"]]},"cents":10}]}`
  + "\n"
  + `25c5591a {"settled":[{"question":{"helper":"firms","fields":[["company","Acme Hosting"]]},`
  + `"outcome":{"answered":{}}}],`
  + `"asked":[{"question":{"helper":"whois","fields":[["domain","acme.com"]]},"cents":1}]}`
  + "\n"
  + `03a6ed3f {"settled":[{"question":{"helper":"whois","fields":[["domain","acme.com"]]},`
  + `"outcome":{"answered":{"company":"Acme"}}}],`
  + `"asked":[{"question":{"helper":"firms","fields":[["company","Acme"]]},"cents":10}]}`
  + "\n"
  + `1e894058 {"settled":[{"question":{"helper":"firms","fields":[["company","Acme"]]},`
  + `"outcome":{"answered":{"size":"250","industry":"Energy","region":"EMEA"}}}],`
  + `"asked":[]}`
  + "\n"

test "each lead of a folder from before plain forms keeps the answer about its own spelling" {
  scene = by_company("domain\nwww.acme.com\nacme.com\n")
  play(Scene { ..scene, journal: journal_with_two_companies }, () => {
    expect_printed(command(100, "--report"), [
      "1 finished, 1 unfinished",
      "22c of 100c spent on 4 questions",
      "whois: asked 2, found 2, missed 0, unanswered 0, spent 2c, cells 2",
      "firms: asked 2, found 1, missed 1, unanswered 0, spent 20c, cells 3",
    ])
    expect rows("finished")[0].starts_with("acme.com,250,Energy,EMEA,Acme,")
    expect rows("unfinished")[0].starts_with("www.acme.com,,,,Acme Hosting,")
  })
}

// firms gave www.acme.com the size 10. Then geo gave acme.com 20, and firms gave it 30.
const journal_with_three_sizes = `3ce1ea88 {"settled":[],`
  + `"asked":[{"question":{"helper":"firms","fields":[["domain","www.acme.com"]]},"cents":5}]}`
  + "\n"
  + `50cfc46e {"settled":[{"question":{"helper":"firms","fields":[["domain","www.acme.com"]]},`
  + `"outcome":{"answered":{"size":"10"}}}],`
  + `"asked":[{"question":{"helper":"geo","fields":[["domain","acme.com"]]},"cents":2}]}`
  + "\n"
  + `1e030ac9 {"settled":[{"question":{"helper":"geo","fields":[["domain","acme.com"]]},`
  + `"outcome":{"answered":{"size":"20"}}}],`
  + `"asked":[{"question":{"helper":"firms","fields":[["domain","acme.com"]]},"cents":5}]}`
  + "\n"
  + `88aee3ba {"settled":[{"question":{"helper":"firms","fields":[["domain","acme.com"]]},`
  + `"outcome":{"answered":{"size":"30"}}}],"asked":[]}`
  + "\n"

fn three_sizes() -> Scene {
  Scene {
    leads: "domain\nwww.acme.com\nacme.com\nACME.COM\n",
    helpers: [
      Vendor { name: "firms", supplies: "size", cents: 5 },
      Vendor { name: "geo", supplies: "size", cents: 2 },
    ],
    wanted: "size",
    journal: journal_with_three_sizes,
  }
}

test "another helper's older answer beats the one about a lead's own spelling" {
  play(three_sizes(), () => {
    write_file("out/leads.journal.size", "09be594d 669\n")
    expect_printed(command(100, "--report"), [
      "3 finished, 0 unfinished",
      "12c of 100c spent on 3 questions",
      "firms: asked 2, found 2, missed 0, unanswered 0, spent 10c, cells 2",
      "geo: asked 1, found 1, missed 0, unanswered 0, spent 2c, cells 1",
    ])
    expect rows("finished")
      == ["www.acme.com,10,team,firms", "acme.com,20,team,geo", "ACME.COM,10,team,firms"]
  })
}

test "an older folder whose journal has lost its last lines is refused" {
  shortened = journal_with_three_sizes.lines()[..2].join("\n") + "\n"
  play(Scene { ..three_sizes(), journal: shortened }, () => {
    write_file("out/leads.journal.size", "09be594d 669\n")
    result = run_command(command(100))
    expect result.exit_code == 2 and result.stdout == "" and result.stderr.contains("damaged")
  })
}
