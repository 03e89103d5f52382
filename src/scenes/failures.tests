// When a helper goes out of service.
import server/scenarios { run_command }
import ./stage { Scene, command, expect_printed, numbered_domains, play, rows, three_vendors }
import ./vendors {
  Accounts, Asked, Role, Step, Vendor, Vendors, all_found, answering, hang, ready_line, reply,
}

with scenarios, Vendors = Accounts.new()

test "a helper that keeps failing stops being paid" {
  play(three_vendors("domain\n" + List.filled_by(20, at => "crash{at}\n").join("")), () => {
    result = run_command(command(1000))
    expect result.exit_code == 3 and result.stderr.contains("firms is out of service")
    expect Vendors.bill() <= 30  // Five failures, and the question that its other copy had.
    expect rows("unfinished")[19].contains("firms is out of service")
  })
}

// cheap costs 1c and has two seconds to answer, and dear costs 25c.
fn cheap_and_dear(leads: Str, copies: Int, roles: List<Role>, says_ready: Bool = false) -> Scene {
  Scene {
    leads,
    helpers: [
      Vendor { name: "cheap", cents: 1, copies, says_ready, timeout_seconds: 2, roles },
      Vendor { name: "dear", cents: 25, roles: answering([("*", all_found)]) },
    ],
  }
}

// Six copies of cheap hang on the domains h1 to h6, and answer about any others.
fn hanging(domains: Str) -> Scene {
  hangs = List.filled_by(6, at => ("h{at + 1}", Text(hang)))
  leads = "domain\n{domains.replace(" ", "\n")}\n"
  cheap_and_dear(leads, copies: 6, roles: answering(hangs + [("*", all_found)]))
}

test "copies that hang while another answers don't take their helper out of service" {
  play(hanging("h1 h2 h3 h4 h5 g1 g2 h6 g3 g4 g5 g6"), () => {
    expect_printed(command(1000, "--report"), [
      "12 finished, 0 unfinished",
      "162c of 1000c spent on 18 questions",
      "cheap: asked 12, found 6, missed 0, unanswered 6, spent 12c, cells 18",
      "dear: asked 6, found 6, missed 0, unanswered 0, spent 150c, cells 18",
    ])
  })
}

test "a helper whose copies all hang still goes out of service" {
  play(hanging("h1 h2 h3 h4 h5 h6"), () => {
    result = run_command(command(1000, "--report"))
    expect result.exit_code == 3 and result.stderr.contains("cheap is out of service")
    expect result.stdout
      == "6 finished, 0 unfinished\n156c of 1000c spent on 12 questions\n"
        + "cheap: asked 6, found 0, missed 0, unanswered 6, spent 6c, cells 0\n"
        + "dear: asked 6, found 6, missed 0, unanswered 0, spent 150c, cells 18\n"
  })
}

fn answer_and_get_ready(asked: Asked) -> List<Step> {
  [:sleep(250ms), :print(reply(asked.id, all_found) + ready_line)]
}

test "spare copies that never get ready don't take a working helper out of service" {
  // The vendor has one seat, so only the first copy of cheap gets ready in time.
  seated = Role { opening: [:print(ready_line)], respond: answer_and_get_ready }
  spare = Role { ..seated, opening: [:sleep(1h), :print(ready_line)] }
  scene = cheap_and_dear(numbered_domains(14), copies: 8, roles: [seated, spare], says_ready: true)
  play(scene, () => {
    expect_printed(command(1000, "--report"), [
      "14 finished, 0 unfinished",
      "14c of 1000c spent on 14 questions",
      "cheap: asked 14, found 14, missed 0, unanswered 0, spent 14c, cells 42",
      "dear: asked 0, found 0, missed 0, unanswered 0, spent 0c, cells 0",
    ])
  })
}

test "a miss starts the count again, and the fifth unusable answer after it is the last" {
  leads = "domain\nb1.com\nb2.com\nb3.com\nb4.com\nm1.com\n"
    + "b5.com\nb6.com\nb7.com\nb8.com\nb9.com\ng1.com\n"
  roles = answering([("m1.com", `{}`), ("g1.com", all_found), ("*", "null")])
  play(cheap_and_dear(leads, copies: 1, roles: roles), () => {
    result = run_command(command(1000, "--at-once 1 --report"))
    expect result.exit_code == 3 and result.stderr.contains("cheap is out of service")
    expect result.stdout
      == "11 finished, 0 unfinished\n285c of 1000c spent on 21 questions\n"
        + "cheap: asked 10, found 0, missed 1, unanswered 9, spent 10c, cells 0\n"
        + "dear: asked 11, found 11, missed 0, unanswered 0, spent 275c, cells 33\n"
    expect Vendors.bill() == 285
  })
}
