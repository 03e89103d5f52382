import exec { FakeExec, FakeStreams, Script, ScriptStep, Scripts }
import sim
import system { FakeLog }
import ./ledger { Ledger }
import ./samples { answer, helper, question }

with Exec, Scripts = FakeExec.new(), Net = FakeStreams.new(), Log = FakeLog.new()

// Each worker waits for a question, takes these steps, and exits.
fn pool_that(steps: [ScriptStep], copies: Int = 1) -> Pool {
  Exec.register("firms", Script { steps: [ScriptStep.read_until("\n")] + steps })
  Pool.start([Helper { ..helper("firms", "domain", "size", 1), copies, max_line_bytes: 100 }])
}

fn reply(id: Int, size: Int) -> Text { "\{\"id\":{id},\"fields\":\{\"size\":{size}}}" }

fn Pool.send(edit self, domain: Str) {
  var book = Ledger.new(1)
  ticket = book.charge(question("firms", "domain={domain}"), 1) else panic("it's the first")
  expect @reserve(0)
  @ask(Order { helper: 0, ticket })
}

fn Pool.outcomes(edit self) -> List<Outcome> {
  var found = List<Outcome>()
  while @is_busy() {
    @wait()
    for one in @take_replies() { found.push(one.outcome) }
  }

  found
}

test "one process answers one question after another, and exits when its input ends" {
  var pool = pool_that([
    :stdout("{reply(1, 10)}\n"),
    :read_until("\n"),
    :stdout("{reply(2, 20)}\n"),
    :read_to_end,
  ])

  pool.send("a")
  expect not pool.reserve(0)
  expect pool.outcomes() == [answer("size=10")]
  pool.send("b")
  expect pool.outcomes() == [answer("size=20")]
  pool.shut_down()
  expect Exec.calls.size == 1 and Exec.stdin_of(0).lines().size == 2
  expect not Exec.signals.has(:term)
}

test "an answer may come in pieces, after other output, and with no line ending" {
  line = reply(1, 10)
  var pool = pool_that([:stdout("hi\n{reply(9, 99)}\n{line[..5]}"), :sleep(1s), :stdout(line[5..])])
  pool.send("a")
  expect pool.outcomes() == [answer("size=10")]
  expect Log.lines.size == 1
}

test "a late answer is dropped, and its worker is replaced" {
  Exec.register_once("firms", Script {
    steps: [:sleep(31s), :stdout("{reply(1, 10)}\n"), :sleep(1h)],
    ignores_signals: true,
  })

  var pool = pool_that([:stdout("{reply(2, 20)}\n")])
  pool.send("a")
  expect pool.outcomes() == [Outcome.timed_out]
  pool.send("b")
  expect pool.outcomes() == [answer("size=20")] and Exec.calls.size == 2
}

test "a helper doesn't run out of time while the program is paused with its question unsent" {
  var pool = pool_that([:sleep(1s), :stdout("{reply(1, 10)}\n")])
  pool.send("a")
  _ = tasks.sleep(1m)
  expect pool.outcomes() == [answer("size=10")]
}

// For how many seconds the program is held up in one round.
data Pause { before_waiting: u8, after_waiting: u8 }
type Pauses = List<Pause> where it.size <= 5

test "wherever the program is paused, only a helper that's really late is timed out" (
  pauses: Pauses,
  is_prompt: Bool,
) {
  sim.set_max_delay(0ms)
  line = "{reply(1, 10)}\n"
  delay = if is_prompt { 5s } else { 24h }
  var pool = pool_that([:sleep(1s), :stdout(line[..5]), :sleep(delay), :stdout(line[5..])])
  began = Clock.monotonic()
  pool.send("a")

  var found = List<Outcome>(), paused = 0s
  for pause in pauses {
    if not pool.is_busy() { break }
    _ = tasks.sleep(1s * Int(pause.before_waiting))
    pool.wait()
    _ = tasks.sleep(1s * Int(pause.after_waiting))
    for one in pool.take_replies() { found.push(one.outcome) }
    paused += 1s * (Int(pause.before_waiting) + Int(pause.after_waiting))
  }

  expect found + pool.outcomes() == [if is_prompt { answer("size=10") } else { Outcome.timed_out }]
  expect is_prompt or 30s <= Clock.monotonic() - began <= 31s + paused
}

test "copies work at the same time" {
  sim.set_max_delay(0ms)
  var pool = pool_that([:sleep(10s)], copies: 3)
  began = Clock.monotonic()
  for domain in ["a", "b", "c"] { pool.send(domain) }
  expect pool.outcomes().size == 3 and Clock.monotonic() - began < 11s
}

test "a line that's too long is an unusable answer" {
  var pool = pool_that([:stdout("x".repeat(200) + "\n"), :read_to_end])
  pool.send("a")
  expect pool.outcomes() == [Outcome.bad_answer]
}

test "a line with no end is given up on as soon as it's too long" {
  var pool = pool_that([:stdout("x".repeat(200)), :read_to_end])
  pool.send("a")
  expect pool.outcomes() == [Outcome.bad_answer]
}

test "a helper is taken out of service after five failures in a row" {
  var pool = pool_that([])
  for at in 0..5 {
    pool.send("{at}")
    expect pool.outcomes() == [Outcome.helper_ended]
  }

  expect pool.in_service == [false] and not pool.reserve(0)
}

test "a miss is an answer, and starts the count of failures again" {
  var pool = pool_that([])
  for id in 1..=9 {
    if id == 4 {
      // The worker that this question starts is the only one that replies.
      Exec.register_once("firms", Script {
        steps: [:read_until("\n"), :stdout(`{"id":4,"fields":{}}` + "\n"), :read_until("\n")],
      })
    }

    expect pool.in_service == [true]
    pool.send("{id}")
    expect pool.outcomes() == [if id == 4 { answer("") } else { Outcome.helper_ended }]
  }

  expect pool.in_service == [false]
}

test "a helper that can't be restarted is taken out of service before it's paid" {
  var pool = pool_that([])
  pool.send("a")
  _ = pool.outcomes()
  Exec.scripts.clear()
  expect not pool.reserve(0) and pool.in_service == [false]
}

fn refused_helper(helpers: [Helper]) -> Text? {
  _ = Pool.start(helpers) catch refusal { return refusal.helper }
  none
}

type Promptly = u8 where it <= 250

test "there's no pool if any copy of any helper ends as it starts" (
  is_first: Bool,
  earlier_copies: u8,
  after_ms: Promptly,
  last_words: Text,
) {
  sim.set_max_delay(0ms)
  sound = Script { steps: [:stdout("ready\n"), :read_to_end] }
  for name in ["whois", "firms"] { Exec.register(name, sound) }
  broken = if is_first { "whois" } else { "firms" }
  for _ in 0..Int(earlier_copies) % 3 { Exec.register_once(broken, sound) }
  Exec.register_once(broken, Script { steps: [:sleep(1ms * Int(after_ms)), :stdout(last_words)] })

  helpers = ["whois", "firms"].map(name => Helper { ..helper(name, "a", "b", 1), copies: 3 })
  expect refused_helper(helpers) == broken
}

test "a missing program is found out at the start" {
  expect Pool.start([helper("nowhere", "a", "b", 1)]) fails CannotStart { helper: "nowhere", .. }
}
