// What the two results files show.
import server/scenarios { CommandResult, read_file, run_command, write_file }
import ./stage { command, play, rows, three_vendors }
import ./vendors { Accounts, Vendors }

with scenarios, Vendors = Accounts.new()

test "leads are filled in, and each field has its source" {
  play(three_vendors("email,size\nann@acme,\nbo@acme,7\n,1\n"), () => {
    expect run_command(command(100))
      == CommandResult { stdout: "2 finished, 1 unfinished\n9c of 100c spent on 3 questions\n" }
    expect rows("finished") == [
      "ann@acme,4,firmsland,acme,team,firms,firms,whois",
      "bo@acme,7,firmsland,acme,team,team,firms,whois",
    ]
    expect rows("unfinished")[0].starts_with(",1,,,,team,,,no route to region: firms needs domain")
    expect Vendors.questions() == ["firms acme", "whois ann@acme", "whois bo@acme"]
  })
}

test "a spreadsheet's export with blank headings is filled in" {
  play(three_vendors("domain,size,,\nacme,,call back,\n"), () => {
    expect run_command(command(100))
      == CommandResult { stdout: "1 finished, 0 unfinished\n5c of 100c spent on 1 question\n" }
    expect rows("finished") == ["acme,4,call back,,firmsland,team,firms,firms"]
  })
}

test "a value that the team enters later replaces the one that was looked up" {
  play(three_vendors("domain,size\nacme,\n"), () => {
    _ = run_command(command(10))
    write_file("leads.csv", "domain,size\nacme,900\n")
    _ = run_command(command(10))
    expect rows("finished") == ["acme,900,firmsland,team,team,firms"] and Vendors.bill() == 5
  })
}

test "whatever fails, the two results files are never from different runs" {
  play(three_vendors("domain,size,region\nacme,,\n"), () => {
    expect run_command(command(0)).stdout.starts_with("0 finished, 1 unfinished")
    write_file("leads.csv", "domain,size,region\nacme,1,EU\n")
    _ = simulate(() => run_command(command(0)))
    if read_file("out/unfinished.csv") != "These results are incomplete. Run leads again.\r\n" {
      expect rows("finished").size + rows("unfinished").size == 1
    }
  })
}
