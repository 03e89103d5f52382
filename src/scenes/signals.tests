// Runs that are asked to stop.
import unix { SignalKind }
import server/scenarios { CommandResult, becomes_true, run_command, start_command, write_file }
import ./stage { command, play, rows, three_vendors }
import ./vendors { Accounts, Vendors }

with scenarios, Vendors = Accounts.new()

test "after a signal nothing more is asked, and the answer that was paid for is kept" {
  (signal, exit_code) = each((SignalKind.int, 130), (SignalKind.term, 143), (SignalKind.hup, 129))
  play(three_vendors("email\na@acme\n"), () => {
    process = start_command(command(100))
    expect becomes_true(1s, () => Vendors.bill() == 2)
    process.signal(signal)
    expect process.wait_for_exit(1m) == exit_code and Vendors.bill() == 2
    expect rows("unfinished") == ["a@acme,,,acme,team,,,whois,stopped: the run ended first"]

    expect run_command(command(100)).stdout.starts_with("1 finished, 0 unfinished\n7c")
  })
}

test "a further Ctrl-C gives up the answers, which stay charged" {
  play(three_vendors("domain\nslow\n"), () => {
    process = start_command(command(100))
    expect becomes_true(1s, () => Vendors.bill() == 5)
    process.signal(:int)
    expect process.wait_for_exit(5s) is none
    process.signal(:int)
    expect process.wait_for_exit(10s) == 130
    expect rows("unfinished")[0].contains("firms hadn't answered when a run was interrupted")
    expect run_command(command(100)).stdout.contains("5c of 100c")
  })
}

test "the report follows the summary after Ctrl-C, and a later run reports the same" {
  play(three_vendors("email\na@slow\n"), () => {
    process = start_command(command(7, "--report"))
    expect becomes_true(5s, () => Vendors.bill() == 7)
    for _ in 0..2 {
      expect process.wait_for_exit(1s) is none
      process.signal(:int)
    }

    printed = "0 finished, 1 unfinished\n7c of 7c spent on 2 questions\n"
      + "whois: asked 1, found 1, missed 0, unanswered 0, spent 2c, cells 1\n"
      + "firms: asked 1, found 0, missed 0, unanswered 1, spent 5c, cells 0\n"
      + "dear: asked 0, found 0, missed 0, unanswered 0, spent 0c, cells 0\n"
    expect process.wait_for_exit(10s) == 130 and process.stdout() == printed
    expect run_command(command(7, "--report")) == CommandResult { stdout: printed }
  })
}

test "a run that's stopped early keeps the leads that an earlier run finished" {
  play(three_vendors("email\nb@globex\n"), () => {
    _ = run_command(command(100))
    write_file("leads.csv", "email\na@acme\nb@globex\n")
    process = start_command(command(100, "--at-once 1"))
    expect becomes_true(1s, () => Vendors.bill() == 9)
    process.signal(:term)
    expect process.wait_for_exit(1m) == 143 and rows("finished").size == 1
  })
}
