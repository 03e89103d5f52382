// Runs that are killed, overlap or lose their disk, and the journals that they leave.
import tasks
import server/scenarios {
  becomes_true, read_file, run_command, set_disk_fault, start_command, write_file,
}
import ./stage { Scene, command, play, rows, three_vendors }
import ./vendors { Accounts, Asked, Role, Step, Vendor, Vendors, all_found, reply }

with scenarios, Vendors = Accounts.new()

test "a journal whose end has been wiped is refused, and nothing is paid for again" {
  play(three_vendors("email\na@acme\nb@globex\n"), () => {
    expect run_command(command(14)).exit_code == 0 and Vendors.bill() == 14
    whole = read_file("out/leads.journal") else panic("the run kept a journal")
    kept = whole.find('\n') else panic("it has several lines")
    write_file("out/leads.journal", whole[..kept + 1] + "\u{0}".repeat(whole.size - kept - 1))

    result = run_command(command(14))
    expect result.exit_code == 2 and result.stderr.contains("line 2 is damaged")
    expect Vendors.bill() == 14
  })
}

// Vendors fails the test at any repeated question.
test "whatever fails, nothing is asked twice or beyond the budget, and no lead is lost" {
  play(three_vendors("email,size\na@acme,7\nb@unknown,\n"), () => {
    _ = simulate(() => run_command(command(24)))
    result = run_command(command(24))
    expect result.exit_code == 0 and Vendors.bill() <= 24
    all = rows("finished") + rows("unfinished")
    expect all.size == 2 and all.any(row => row.starts_with("a@acme,7,"))
  })
}

test "two runs at once don't both pay" {
  play(three_vendors("email\na@acme\n"), () => {
    codes = simulate(only: [], () => tasks.map_index(2, _ => run_command(command(100)).exit_code))
    expect codes.has(0) and codes.all(code => code is 0 | 2) and Vendors.bill() == 7
  })
}

test "nothing is asked while the journal can't be written" {
  play(three_vendors("email\na@acme\n"), () => {
    process = start_command(command(100))
    expect becomes_true(1s, () => Vendors.bill() == 2)
    set_disk_fault(:full)
    expect process.wait_for_exit(1m) == 1 and Vendors.bill() == 2
  })
}

// It never answers about d0.com in time. Its queue passes that reply on before any other
// question's, which is a miss.
fn answer_late(asked: Asked) -> List<Step> {
  delay: List<Step> = if asked.about == "d0.com" { [:sleep(1h)] } else { [] }
  delay + [:print(reply(1, all_found)), :print(reply(asked.id, "\{}"))]
}

// The version whose ids began at 1 in each run wrote this.
const journal_with_timeout = `a9d0e9d2 {"settled":[],`
  + `"asked":[{"question":{"helper":"firms","fields":[["domain","d0.com"]]},"cents":5}]}`
  + "\n"
  + `7bb79892 {"settled":[{"question":{"helper":"firms","fields":[["domain","d0.com"]]},`
  + `"outcome":"timed_out"}],"asked":[]}`
  + "\n"

test "a late reply to a killed run, or to an earlier version's, isn't taken for a new question's" {
  is_killed = each(true, false)
  scene = Scene {
    leads: "domain\nd0.com\nd1.com\n",
    helpers: [Vendor { name: "firms", cents: 5, roles: [Role { respond: answer_late }] }],
    journal: if is_killed { none } else { journal_with_timeout },
  }

  play(scene, () => {
    if is_killed {
      process = start_command(command(100))
      expect becomes_true(1s, () => Vendors.bill() == 5)
      process.signal(:kill)
      expect process.wait_for_exit(1m) is not none
    }

    result = run_command(command(100, "--report"))
    expect result.exit_code == 0
    expect result.stdout
      == "0 finished, 2 unfinished\n10c of 100c spent on 2 questions\n"
        + "firms: asked 2, found 0, missed 1, unanswered 1, spent 10c, cells 0\n"
  })
}
