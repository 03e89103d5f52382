import exec { FakeExec, FakeStreams, Script, ScriptStep, Scripts }
import sim
import system { FakeLog }
import ./ledger { Ledger }
import ./samples { about, answer, helper, question }

with Exec, Scripts = FakeExec.new(), Net = FakeStreams.new(), Log = FakeLog.new()

// Each worker waits for a question, takes these steps, and exits.
fn pool_that(steps: [ScriptStep], copies: Int = 1) -> Pool {
  Exec.register("firms", Script { steps: [ScriptStep.read_until("\n")] + steps })
  Pool.start([Helper { ..helper("firms", "domain", "size", 1), copies, max_line_bytes: 100 }])
}

fn reply(id: Int, size: Int) -> Text { "\{\"id\":{id},\"fields\":\{\"size\":{size}}}" }

fn order_about(domain: Str) -> Order {
  var book = Ledger.new(1)
  ticket = book.charge(about(domain), 1) else panic("it's the first")
  Order { helper: 0, ticket }
}

fn Pool.send(edit self, domain: Str) {
  expect @reserve(0)
  @ask(order_about(domain))
}

fn Pool.failures_in_a_row(self) -> List<Size> { @standings.map(one => one.failures_in_a_row) }

fn Pool.outcomes(edit self) -> List<Outcome> {
  var found = List<Outcome>()
  while @is_busy() {
    @wait()
    for one in @take_replies() { found.push(one.outcome) }
  }

  found
}

test "one process answers one question after another, and exits when its input ends" {
  var pool = pool_that([
    :stdout("{reply(1, 10)}\n"),
    :read_until("\n"),
    :stdout("{reply(2, 20)}\n"),
    :read_to_end,
  ])

  pool.send("a")
  expect not pool.reserve(0)
  expect pool.outcomes() == [answer("size=10")]
  pool.send("b")
  expect pool.outcomes() == [answer("size=20")]
  pool.shut_down()
  expect Exec.calls.size == 1 and Exec.stdin_of(0).lines().size == 2
  expect not Exec.signals.has(:term)
}

test "an answer may come in pieces, after other output, and with no line ending" {
  line = reply(1, 10)
  var pool = pool_that([:stdout("hi\n{reply(9, 99)}\n{line[..5]}"), :sleep(1s), :stdout(line[5..])])
  pool.send("a")
  expect pool.outcomes() == [answer("size=10")]
  expect Log.lines.size == 1
}

test "a late answer is dropped, and its worker is replaced" {
  Exec.register_once("firms", Script {
    steps: [:sleep(31s), :stdout("{reply(1, 10)}\n"), :sleep(1h)],
    ignores_signals: true,
  })

  var pool = pool_that([:stdout("{reply(2, 20)}\n")])
  pool.send("a")
  expect pool.outcomes() == [Outcome.timed_out]
  pool.send("b")
  expect pool.outcomes() == [answer("size=20")] and Exec.calls.size == 2
}

test "a helper doesn't run out of time while the program is paused with its question unsent" {
  var pool = pool_that([:sleep(1s), :stdout("{reply(1, 10)}\n")])
  pool.send("a")
  _ = tasks.sleep(1m)
  expect pool.outcomes() == [answer("size=10")]
}

// For how many seconds the program is held up in one round.
data Pause { before_waiting: u8, after_waiting: u8 }
type Pauses = List<Pause> where it.size <= 5

test "wherever the program is paused, only a helper that's really late is timed out" (
  pauses: Pauses,
  is_prompt: Bool,
) {
  sim.set_max_delay(0ms)
  line = "{reply(1, 10)}\n"
  delay = if is_prompt { 5s } else { 24h }
  var pool = pool_that([:sleep(1s), :stdout(line[..5]), :sleep(delay), :stdout(line[5..])])
  began = Clock.monotonic()
  pool.send("a")

  var found = List<Outcome>(), paused = 0s
  for pause in pauses {
    if not pool.is_busy() { break }
    _ = tasks.sleep(1s * Int(pause.before_waiting))
    pool.wait()
    _ = tasks.sleep(1s * Int(pause.after_waiting))
    for one in pool.take_replies() { found.push(one.outcome) }
    paused += 1s * (Int(pause.before_waiting) + Int(pause.after_waiting))
  }

  expect found + pool.outcomes() == [if is_prompt { answer("size=10") } else { Outcome.timed_out }]
  expect is_prompt or 30s <= Clock.monotonic() - began <= 31s + paused
}

test "copies work at the same time" {
  sim.set_max_delay(0ms)
  var pool = pool_that([:sleep(10s)], copies: 3)
  began = Clock.monotonic()
  for domain in ["a", "b", "c"] { pool.send(domain) }
  expect pool.outcomes().size == 3 and Clock.monotonic() - began < 11s
}

test "a line that's too long is an unusable answer" {
  var pool = pool_that([:stdout("x".repeat(200) + "\n"), :read_to_end])
  pool.send("a")
  expect pool.outcomes() == [Outcome.bad_answer]
}

test "a line with no end is given up on as soon as it's too long" {
  var pool = pool_that([:stdout("x".repeat(200)), :read_to_end])
  pool.send("a")
  expect pool.outcomes() == [Outcome.bad_answer]
}

test "a helper is taken out of service after five failures in a row" {
  var pool = pool_that([])
  for at in 0..5 {
    pool.send("{at}")
    expect pool.outcomes() == [Outcome.helper_ended]
  }

  expect pool.in_service() == [false] and not pool.reserve(0)
}

test "a miss is an answer, and starts the count of failures again" {
  var pool = pool_that([])
  for id in 1..=9 {
    if id == 4 {
      // The worker that this question starts is the only one that replies.
      Exec.register_once("firms", Script {
        steps: [:read_until("\n"), :stdout(`{"id":4,"fields":{}}` + "\n"), :read_until("\n")],
      })
    }

    expect pool.in_service() == [true]
    pool.send("{id}")
    expect pool.outcomes() == [if id == 4 { answer("") } else { Outcome.helper_ended }]
  }

  expect pool.in_service() == [false]
}

test "a helper that can't be restarted is taken out of service before it's paid" {
  var pool = pool_that([])
  pool.send("a")
  _ = pool.outcomes()
  Exec.scripts.clear()
  expect not pool.reserve(0) and pool.in_service() == [false]
}

fn refused_helper(helpers: [Helper]) -> Text? {
  _ = Pool.start(helpers) catch refusal { return refusal.helper }
  none
}

type Promptly = u8 where it <= 250

test "there's no pool if any copy of any helper ends as it starts" (
  is_first: Bool,
  earlier_copies: u8,
  after_ms: Promptly,
  last_words: Text,
) {
  sim.set_max_delay(0ms)
  sound = Script { steps: [:stdout("ready\n"), :read_to_end] }
  for name in ["whois", "firms"] { Exec.register(name, sound) }
  broken = if is_first { "whois" } else { "firms" }
  for _ in 0..Int(earlier_copies) % 3 { Exec.register_once(broken, sound) }
  Exec.register_once(broken, Script { steps: [:sleep(1ms * Int(after_ms)), :stdout(last_words)] })

  helpers = ["whois", "firms"].map(name => Helper { ..helper(name, "a", "b", 1), copies: 3 })
  expect refused_helper(helpers) == broken
}

test "a missing program is found out at the start" {
  expect Pool.start([helper("nowhere", "a", "b", 1)]) fails CannotStart { helper: "nowhere", .. }
}

const ready = `{"ready":true}` + "\n"

// Each worker says when it's ready only as these steps do, and exits after them.
fn announcing_pool(steps: List<ScriptStep>, copies: Int = 1, timeout: Duration = 30s) -> Pool {
  sim.set_max_delay(0ms)
  Exec.register("firms", Script { steps })
  Pool.start([Helper { ..helper("firms", "domain", "size", 1), copies, timeout, says_ready: true }])
}

// Waits as a lead does, and then asks. Returns false if the helper goes out of service first.
fn Pool.send_when_ready(edit self, domain: Str) -> Bool {
  while not @reserve(0) {
    if not @in_service()[0] { return false }
    expect @is_busy()
    @wait()
    expect @take_replies().is_empty()
  }

  @ask(order_about(domain))
  true
}

// Lets time pass with no lead waiting, and returns the replies that came.
fn Pool.work_for(edit self, time: Duration) -> List<Reply> {
  var replies = List<Reply>()
  tasks.limit_waits(
    time,
    () => while not tasks.is_canceled() {
      @wait()
      replies.append(@take_replies())
    },
  )

  replies
}

test "getting ready, answering and getting ready again each have the whole timeout" {
  var pool = announcing_pool([
    :sleep(29s),
    :stdout(ready),
    :read_until("\n"),
    :sleep(29s),
    :stdout("{reply(1, 10)}\n"),
    :sleep(29s),
    :stdout(ready),
    :read_to_end,
  ])

  expect pool.send_when_ready("a") and pool.outcomes() == [answer("size=10")]
  expect pool.send_when_ready("b") and Exec.calls.size == 1
}

test "repeats count as one, and a ready line while a question is out counts for nothing" {
  var pool = announcing_pool([
    :stdout("{ready}{ready}"),
    :read_until("\n"),
    :stdout("{ready}{reply(1, 10)}\n"),
    :read_to_end,
  ])
  expect pool.send_when_ready("a") and pool.outcomes() == [answer("size=10")]
  expect pool.work_for(5s).is_empty()
  expect not pool.reserve(0) and Log.lines.is_empty()
}

test "a ready line is stray output from a helper that isn't said to print it" {
  var pool = pool_that([:stdout("{ready}{reply(1, 10)}\n")])
  pool.send("a")
  expect pool.outcomes() == [answer("size=10")] and Log.lines.size == 1
}

test "each copy that's late, or ends before its first question, is one failure while a lead waits" {
  var pool = announcing_pool([:sleep(each(1s, 1h))])
  expect not pool.send_when_ready("a") and Exec.calls.size == 5
  for at in 0..5 { expect Exec.stdin_of(at) == "" }
}

test "after a reply, a copy that's late has failed, and one that ends hasn't" {
  (lingering, failures) = each((1s, 0), (1h, 1))
  var pool = announcing_pool([
    :stdout(ready),
    :read_until("\n"),
    :stdout("{reply(1, 10)}\n"),
    :sleep(lingering),
  ])
  expect pool.send_when_ready("a") and pool.outcomes() == [answer("size=10")]
  expect pool.send_when_ready("b") and pool.failures_in_a_row() == [failures]
}

test "unanswered questions and unready copies add up, and being ready doesn't start the count again" {
  for _ in 0..2 { Exec.register_once("firms", Script { steps: [:sleep(1s)] }) }
  var pool = announcing_pool([:stdout(ready), :read_until("\n")])
  for domain in ["a", "b", "c"] {
    expect pool.send_when_ready(domain) and pool.outcomes() == [Outcome.helper_ended]
  }

  expect pool.in_service() == [false]
}

test "while no lead waits, a copy that's late or ends is no failure, and isn't restarted" {
  var pool = announcing_pool([:sleep(each(1s, 1h))], copies: 6)
  expect not pool.is_busy()
  expect pool.work_for(31s).is_empty()
  expect pool.workers.all(worker => worker.state is :down)
  expect pool.failures_in_a_row() == [0] and Exec.calls.size == 6
}

test "only as many copies are restarted as there are leads waiting" {
  for _ in 0..3 { Exec.register_once("firms", Script { steps: [:sleep(1s)] }) }
  var pool = announcing_pool([:sleep(20s), :stdout(ready), :read_to_end], copies: 3)
  expect pool.work_for(2s).is_empty()
  expect not pool.reserve(0) and pool.send_when_ready("a") and Exec.calls.size == 3 + 2
}

test "a pause of the program doesn't make a copy late" {
  var pool = announcing_pool([:sleep(70s), :stdout(ready), :read_to_end])
  _ = tasks.sleep(1m)
  expect pool.send_when_ready("a") and Exec.calls.size == 1
}

test "there's no pool if a copy ends as it starts, even if it said that it was ready" {
  expect announcing_pool([:stdout(each("", ready))]) fails CannotStart { helper: "firms", .. }
}

test "a copy whose short timeout runs out as the pool starts is late, and hasn't ended straight away" {
  var pool = announcing_pool([:sleep(200ms), :stdout(ready), :read_to_end], timeout: 100ms)
  expect not pool.send_when_ready("a")
}

// One question, which goes to a copy of its own.
data Turn { after_previous: Seconds, takes: Seconds, ending: Ending }
type Seconds = Int where 0 <= it <= 4
type Ending = finds | misses | garbles | quits | hangs
type Turns = List<Turn> where 1 <= it.size <= 12

data Span { sent: Duration, ended: Duration, is_answered: Bool }

const turn_timeout = 10s

// The odd milliseconds keep any two things from happening at once.
fn spans_of(turns: [Turn]) -> List<Span> {
  var sent = 0s
  turns.map(turn => {
    sent += 1s * turn.after_previous + 10ms
    takes = if turn.ending is :hangs { turn_timeout } else { 1s * turn.takes + 5ms }
    Span { sent, ended: sent + takes, is_answered: turn.ending is :finds | :misses }
  })
}

fn script_for(id: Int, ending: Ending, takes: Duration) -> Script {
  last: ScriptStep = match ending {
    :finds => :stdout("{reply(id, 10)}\n")
    :misses => :stdout("\{\"id\":{id},\"fields\":\{}}\n")
    :garbles => :stdout("\{\"id\":{id}}\n")
    :quits => :stdout("")
    :hangs => :sleep(1h)
  }

  Script { steps: [:read_until("\n"), :sleep(takes), last] }
}

// Straight from the rules in README.md and NOTES.md. Returns none if the helper goes out of
// service.
fn failures_after(spans: [Span]) -> Int? {
  var count = 0
  for span in spans.sorted_by(span => span.ended) {
    if span.is_answered {
      count = 0
    } else if not spans.any(other => other.is_answered and span.sent < other.ended < span.ended) {
      count += 1
      if count == 5 { return none }
    }
  }

  count
}

test "however questions overlap, a failure counts just if no other copy answered in the meantime" (
  turns: Turns,
) {
  sim.set_max_delay(0ms)
  spans = spans_of(turns)
  for at, span in spans {
    Exec.register_once("firms", script_for(at + 1, turns[at].ending, span.ended - span.sent))
  }

  firms = helper("firms", "domain", "size", 1)
  var pool = Pool.start([Helper { ..firms, copies: turns.size, timeout: turn_timeout }])
  began = Clock.monotonic()
  for at, span in spans {
    _ = pool.work_for(span.sent - (Clock.monotonic() - began))
    if pool.in_service()[0] { pool.send("{at}") }
  }

  _ = pool.outcomes()
  expected = failures_after(spans)
  expect pool.in_service() == [expected is not none]
  if expected is some(count) { expect pool.failures_in_a_row() == [count] }
}

test "a copy that doesn't get ready has only failed if no other copy answered in the meantime" {
  (last_words, failures) = each((reply(1, 10), 0), (`{"id":1,"fields":{}}`, 0), (`{"id":1}`, 2))
  spare = Script { steps: [:sleep(each(5s, 1h))] }
  Exec.register_once("firms", spare)
  Exec.register_once("firms", Script {
    steps: [:stdout(ready), :read_until("\n"), :sleep(1s), :stdout("{last_words}\n")],
  })

  // No copy that's started later gets ready or ends while the first spare is watched.
  var pool = announcing_pool([:sleep(1h)], copies: 2)
  expect pool.send_when_ready("a")
  while pool.workers[0].state is :unready(_) {
    expect not pool.reserve(0)
    pool.wait()
    _ = pool.take_replies()
  }

  expect pool.failures_in_a_row() == [failures]

  // The answer came before these copies were started, so it doesn't keep the helper in service.
  expect not pool.send_when_ready("b")
}

test "an answer excuses the failures that follow it, in whatever order a paused program sees them" {
  sim.set_max_delay(0ms)
  answering = each(0..6)
  for at in 0..6 {
    (ending, takes) = if at == answering { (Ending.finds, 1s) } else { (Ending.garbles, 2s) }
    Exec.register_once("firms", script_for(at + 1, ending, takes))
  }

  var pool = pool_that([], copies: 6)
  for at in 0..6 { pool.send("{at}") }
  _ = pool.work_for(100ms)
  _ = tasks.sleep(5s)
  expect pool.outcomes().size == 6
    and pool.in_service() == [true]
    and pool.failures_in_a_row() == [0]
}

test "an answer excuses no failure of another helper" {
  Exec.register("firms", script_for(1, :hangs, 1s))
  Exec.register("geo", script_for(2, :finds, 1s))
  var pool = Pool.start(["firms", "geo"].map(name => helper(name, "domain", "size", 1)))
  pool.send("a")

  var book = Ledger.new(1)
  ticket = book.charge(question("geo", "domain=a"), 1) else panic("it's the first")
  expect pool.reserve(1)
  pool.ask(Order { helper: 1, ticket })
  expect pool.outcomes() == [answer("size=10"), Outcome.timed_out]
  expect pool.failures_in_a_row() == [1, 0]
}
