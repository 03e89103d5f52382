// Command lines and files that are refused.
import server/scenarios { run_command, write_file }
import ./stage { command, play, three_vendors }
import ./vendors { Accounts, Vendors }

with scenarios, Vendors = Accounts.new()

test "a mistake in the input is reported before anything is spent" {
  (file, contents, message) = each(
    ("leads.csv", "email,size\na@acme,\nb\n", "line 3"),
    ("leads.csv", "email,Email\n", "two columns"),
    ("leads.csv", "domain,size, Size\nacme.com,,\n", "two columns"),
    ("helpers.json", `{"helpers":[{"name":"a"}]}`, "helpers[0]"),
  )

  play(three_vendors("email\na@acme\n"), () => {
    write_file(file, contents)
    result = run_command(command(100))
    expect result.exit_code == 2 and result.stderr.contains(message) and Vendors.bill() == 0
    expect result.stdout == ""
  })
}

test "a wrong command line is refused" {
  play(three_vendors("email\na@acme\n"), () => {
    expect run_command(command(-1)).exit_code == 2
    expect run_command("{command(1)}.5").exit_code == 2
    expect run_command(command(1).replace("leads.csv", "none.csv")).exit_code == 2

    write_file("out/finished.csv", "email\na@acme\n")
    result = run_command(command(100).replace("leads.csv", "out/finished.csv"))
    expect result.exit_code == 2 and result.stderr.contains("would be overwritten")
  })
}
