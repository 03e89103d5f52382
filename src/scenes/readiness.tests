// Helpers that say when they're ready.
import server/scenarios { run_command, start_command }
import ./stage {
  Scene, change_helpers, command, expect_printed, numbered_domains, play, rows, three_vendors,
}
import ./vendors { Accounts, Asked, Role, Step, Vendor, Vendors, ready_line, reply }

with scenarios, Vendors = Accounts.new()

// One process of a helper that says when it's ready. It answers so many questions, and then comes
// to its end without saying so again. Each of its steps takes a second.
data Life {
  answers: AnswerCount,
  end: End = :quits,
  is_chatty: Bool = false,  // It says so twice, and again while it has the question.
}

type AnswerCount = Int where 0 <= it <= 6
type End = quits | hangs | floods

fn Life.role(self) -> Role {
  chatter = if @is_chatty { ready_line } else { "" }
  Role {
    opening: [:sleep(1s)],
    prompt: "{ready_line}{chatter}",
    respond: answer_after(_, chatter),
    questions: @answers,
    ending: match @end {
      :quits => []
      :hangs => [:sleep(24h)]
      :floods => [:print("x".repeat(2000)), :sleep(24h)]
    },
  }
}

fn answer_after(asked: Asked, chatter: Str) -> List<Step> {
  [:sleep(1s), :print(chatter + reply(asked.id, `{"size":1,"region":"EU"}`)), :sleep(1s)]
}

// Each process that's started has the next of these lives, and the last is for all the rest.
fn firms_with(copies: Int, lives: [Life]) -> Vendor {
  Vendor {
    name: "firms",
    supplies: "size",
    cents: 5,
    copies,
    says_ready: true,
    max_line_bytes: 1000,
    roles: lives.map(life => life.role()),
  }
}

fn mended_firms(copies: Int) -> Vendor { firms_with(copies, [Life { answers: 6 }]) }

fn living(lead_count: Size, copies: Int, lives: [Life]) -> Scene {
  Scene {
    leads: numbered_domains(lead_count),
    helpers: [firms_with(copies, lives)],
    wanted: "size",
  }
}

test "a helper that exits after each answer finishes every lead, if it says when it's ready" {
  play(living(6, 1, [Life { answers: 1 }]), () => {
    expect_printed(command(100), ["6 finished, 0 unfinished", "30c of 100c spent on 6 questions"])
    expect Vendors.bill() == 30 and Vendors.copies_started() == 6
  })
}

test "a helper that quits before it's ready costs nothing, and its leads finish once it's mended" {
  play(living(6, 5, [Life { answers: 0 }]), () => {
    result = run_command(command(100))
    expect result.stdout == "0 finished, 6 unfinished\n0c of 100c spent on 0 questions\n"
    expect result.exit_code == 3 and result.stderr.contains("firms is out of service")

    change_helpers([mended_firms(5)], wanted: "size")
    expect_printed(command(30), ["6 finished, 0 unfinished", "30c of 30c spent on 6 questions"])
  })
}

type Lives = List<Life> where 1 <= it.size <= 8
type Copies = Int where 1 <= it <= 3

// Vendors only bills for the questions that a helper reads, and fails the test at a repeated one.
test "whatever its copies do, a helper that says when it's ready reads all that it's paid for" (
  lives: Lives,
  copies: Copies,
  budget: u8,
  says_ready_later: Bool,
) {
  set_time_limit(120s)
  play(living(6, copies, lives), () => {
    cents = Int(budget) % 40
    result = run_command(command(cents))
    expect result.stdout.contains("\n{Vendors.bill()}c of") and Vendors.bill() <= cents
    expect rows("finished").size == Vendors.questions().size

    mended = Vendor {
      ..mended_firms(copies),
      supplies: "size region",
      says_ready: says_ready_later,
    }

    change_helpers([mended], wanted: "size region")
    expect run_command(command(30)).stdout.starts_with("6 finished, 0 unfinished\n30c")
    expect Vendors.bill() == 30
  })
}

test "a run doesn't wait for readiness that no lead needs" {
  play(living(1, 1, [Life { answers: 0, end: :hangs }]), () => {
    expect start_command(command(0)).wait_for_exit(2s) == 0
  })
}

test "a run doesn't wait for readiness after Ctrl-C" {
  play(living(1, 5, [Life { answers: 0, end: :hangs }]), () => {
    process = start_command(command(100))
    expect process.wait_for_exit(5s) is none
    process.signal(:int)
    expect process.wait_for_exit(1s) == 130
    expect rows("unfinished") == ["c1,,team,,stopped: the run ended first"]
  })
}

test "a lead waits for a helper that's never ready, and then goes another way" {
  var scene = three_vendors("email,domain\na@acme,acme\n")
  scene.helpers[1] = Vendor { ..scene.helpers[1], copies: 5, says_ready: true }
  play(scene, () => {
    result = run_command(command(100))
    expect result.exit_code == 3 and result.stdout.starts_with("1 finished, 0 unfinished\n10c")
    expect Vendors.questions() == ["dear a@acme"]
  })
}
