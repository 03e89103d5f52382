// The helpers' processes. Each copy of a helper is a worker, which has one question at a time, so a
// worker that hangs or dies takes only that question with it. standings.stet judges the helpers.
import children { Children }
import exec
import streams { LineReader }
import system
import tasks
import ./config { Helper }
import ./countdowns { Countdown }
import ./desk { Order }
import ./leads { Question }
import ./ledger { Outcome, Reply }
import ./protocol
import ./standings { Attempt, Standing }

// Long enough for an interpreter to find that its script is missing. Every run waits this long.
const start_up_watch = 300ms

// How long a worker has to exit, after its input is closed and again after SIGTERM.
const grace = 2s

pub data CannotStart { helper: Text, reason: LogLine }

pub CannotStart is Shown {
  fn text(self) -> LogLine { "can't start the helper {@helper}: {@reason}" }
}

data Asked { id: Int, question: Question, time: Countdown }

type State =
  | down
  | unready(Countdown)  // Its helper says when it's ready, and it has yet to.
  | idle
  | reserved
  | asking(Asked)
  | stopping

type Worker {
  helper: Size,
  state: State = :down,
  lines: LineReader,
  has_strayed: Bool = false,  // Whether it has printed a line that wasn't a reply.
  was_asked: Bool = false,    // Whether this process has had a question.
  was_late: Bool = false,     // Whether it was stopped for not being ready in time.
  attempt: Attempt = Attempt.new(),
}

// `at` is the helper's position.
fn Worker.new(at: Size, helper: Helper) -> Worker {
  Worker { helper: at, lines: LineReader.new_fail_fast(helper.max_line_bytes) }
}

// A new attempt begins whenever a worker starts, is asked or replies.
fn Worker.begin(edit self, take state: State, standing: Standing) {
  @state = state
  @attempt = standing.begin_attempt()
}

fn Worker.is_starting(self) -> Bool { @state is :unready(_) and not @was_asked }

// The state of a worker that has just started, or has just replied.
fn between_questions(helper: Helper) -> State {
  if helper.says_ready { :unready(Countdown.new(helper.timeout, Clock.monotonic())) } else { :idle }
}

pub type Pool {
  pub readonly helpers: List<Helper>,
  standings: List<Standing>,  // By the helper's position.
  workers: List<Worker> = [],
  processes: Children<Size>,  // By the worker's position.
  pub readonly last_id: Int,
  replies: List<Reply> = [],
}
  // Only `ask` gives a worker a question or an id.
  claim every method except [ask] {
    @last_id == (old self).last_id and every at, worker in @workers {
      if worker.state is :asking(asked) {
        (old self).workers.get(at)?.state is some(:asking(earlier))
          and asked.id == earlier.id
          and asked.question == earlier.question
      }
    }
  }
  // Only `conclude` makes a reply.
  claim every method except [conclude] {
    every reply in @replies { (old self).replies.has(reply) or was_concluded(reply) }
  }
  // If a helper says when it's ready, only `mark_ready` lets one of its workers take a question.
  claim every method except [mark_ready] {
    every at, worker in @workers {
      if @helpers.get(worker.helper)?.says_ready == true and worker.state is :idle | :reserved {
        (old self).workers.get(at)?.state is some(:idle | :reserved) or was_marked_ready(at)
      }
    }
  }
  // A worker always belongs to the same helper.
  claim every method {
    identical(@helpers, (old self).helpers)
      and @workers.size == (old self).workers.size
      and every at, worker in @workers { worker.helper == (old self).workers[at].helper }
  }

spec fn was_concluded(reply: Reply) -> Bool {
  any Pool.conclude(pool, _, _) returned _ { pool.replies.has(reply) }
}

spec fn was_marked_ready(at: Int) -> Bool {
  any Pool.mark_ready(_, marked) returned _ { marked == at }
}

// Starts every worker, so that a mistake in a command shows before anything is spent. The
// questions' ids go on from `last_id`.
pub fn Pool.start(helpers: [Helper], last_id: Int = 0) -> Pool {
  claim if succeeds {
    identical(result.helpers, helpers) and result.last_id == last_id
  }

  claim if succeeds {
    every at, worker in result.workers {
      if helpers.get(worker.helper)?.says_ready == true and worker.state is :idle | :reserved {
        was_marked_ready(at)
      }
    }
  }

  var pool = Pool {
    helpers: copy helpers,
    standings: List.filled(helpers.size, Standing.new()),
    processes: Children<Size>.new(system.no_limit),
    last_id,
  }

  for at, helper in helpers {
    for _ in 0..helper.copies {
      pool.workers.push(Worker.new(at, helper))
      pool.start_worker(pool.workers.size - 1)
    }
  }

  pool.watch_start_up()
  pool
}

// Fails if a worker ends straight away. Its questions would be paid for, and never asked again.
fn Pool.watch_start_up(edit self) {
  tasks.limit_waits(
    start_up_watch,
    () => while not tasks.is_canceled() {
      @wait()
      _ = @take_replies()  // There are none, as nothing has been asked.
    },
  )

  if @workers.first_where(worker => worker.state is :down | :stopping and not worker.was_late)
      is some(ended) {
    fail CannotStart { helper: @helpers[ended.helper].name, reason: "it ended straight away" }
  }
}

fn Pool.start_worker(edit self, at: Size) {
  // The process that's known by the worker's position runs the command of the worker's helper.
  claim before exec.start(command, _) {
    spec words = (old self).helpers[(old self).workers[at].helper].command
    identical(command, exec.any_program(words[0], words[1..]))
  }

  claim before Children<Size>.add(_, key, _, _, _) { key == at and exec.start.calls.size == 1 }

  which = @workers[at].helper
  helper = @helpers[which]
  options = exec.Start {
    input: :pipe,
    output: :pipe,
    error: :inherit,
    // It doesn't get the terminal's Ctrl-C, and whatever it starts ends when it does.
    group: :tree(0s),
  }

  started = exec.start(exec.any_program(helper.command[0], helper.command[1..]), options)
  match started {
    :started(_) => {}
    :not_runnable => fail CannotStart { helper: helper.name, reason: "it isn't a program" }
    :failed(cause) => fail CannotStart { helper: helper.name, reason: "{cause}" }
  }

  if not @processes.add(at, started, forever, exec.StopOptions { grace }) {
    panic("a worker is only started while it's down")
  }

  @workers[at] = Worker.new(which, helper)
  @workers[at].begin(between_questions(helper), @standings[which])
}

// Says of each helper whether it can still be asked.
pub fn Pool.in_service(self) -> List<Bool> { @standings.map(standing => standing.is_in_service) }

// Sets a worker aside for `ask`, restarting one if need be. Returns false if none is ready, and a
// lead then counts as waiting for the helper until the next `take_replies` is over.
pub fn Pool.reserve(edit self, helper: Size) -> Bool {
  // It's a worker of this helper that no other order has.
  claim if result {
    any at, worker in @workers {
      worker.helper == helper
        and worker.state is :reserved
        and (old @workers)[at].state is not :reserved
    }
  }

  if not @standings[helper].is_in_service { return false }
  at = @find_worker(helper, :idle) else @restart_worker(helper) else {
    @standings[helper].add_waiting_lead()
    return false
  }

  @workers[at].state = :reserved
  true
}

// Restarts a worker for one more lead, unless enough are starting. Returns it if it's ready at
// once.
fn Pool.restart_worker(edit self, helper: Size) -> Size? {
  at = try @find_worker(helper, :down)
  starting = @workers.count(worker => worker.helper == helper and worker.is_starting())
  if starting > @standings[helper].waiting { return none }
  @start_worker(at) catch e {
    @standings[helper].take_out_of_service(@helpers[helper], "it can't be restarted: {e.reason}")
    return none
  }

  if @workers[at].state is :idle { at } else { none }
}

fn Pool.find_worker(self, helper: Size, state: State) -> Size? {
  @workers.find_where(worker => worker.helper == helper and worker.state == state)
}

pub fn Pool.ask(edit self, take order: Order) {
  proved require @helpers.get(order.helper)?.name == order.ticket.question.helper

  // The question is sent once, under a new id, to a reserved worker of the helper that it names.
  // That worker then awaits it, and the others are left as they were.
  claim @last_id == old @last_id + 1
  claim Children<Size>.send.calls.size == 1
  claim every Children<Size>.send(_, at, line) returned _ {
    @workers.get(at) is some(worker)
      and @helpers.get(worker.helper)?.name == order.ticket.question.helper
      and (old @workers)[at].state is :reserved
      and protocol.asks(line, @last_id, order.ticket.question)
      and worker.state is :asking(asked)
      and asked.id == @last_id
      and asked.question == order.ticket.question
      and every other, one in @workers { other == at or one.state == (old @workers)[other].state }
  }

  at = @find_worker(order.helper, :reserved) else panic("each order has a reserved worker")
  question = order.ticket.question
  @last_id += 1
  time = Countdown.new(@helpers[order.helper].timeout, Clock.monotonic())
  @workers[at].begin(:asking(Asked { id: @last_id, question, time }), @standings[order.helper])
  @workers[at].was_asked = true

  // If the worker no longer takes input, its exit or the timeout settles the question.
  _ = @processes.send(at, protocol.question_line(@last_id, question))
}

// Whether there's something for `wait` to wait for. Readiness only counts if a lead needs it.
pub fn Pool.is_busy(self) -> Bool {
  @workers.any(worker => match worker.state {
    :asking(_) | :stopping => true
    :unready(_) => @standings[worker.helper].is_waited_for()
    :down | :idle | :reserved => false
  })
}

// Waits until a worker prints or exits, or its time needs counting. Canceling this loses nothing.
pub fn Pool.wait(edit self) {
  var time = forever
  now = Clock.monotonic()
  for worker in @workers {
    if worker.state is :asking(asked) { time = min(time, asked.time.until_update(now)) }
    if worker.state is :unready(left) { time = min(time, left.until_update(now)) }
  }

  tasks.limit_waits(time, () => @processes.wait())
}

// Returns what has come of the questions since the last call. Each question has one reply.
pub fn Pool.take_replies(edit self) -> List<Reply> {
  claim every reply in result { (old @replies).has(reply) or was_concluded(reply) }

  // A worker is only given the output of its own process.
  claim before Pool.read_output(_, at, bytes, _) {
    last Children<Size>.next returned some(event) and match event {
      :output(from, printed) => from == at and printed == bytes
      :exited(from, _) => from == at and bytes.is_empty()
      :error(_, _) | :writable(_) => false
    }
  }

  // An answer comes from the worker's own line, which has the id of the question that it awaits.
  claim before Pool.conclude(pool, at, outcome) {
    outcome is not :answered(_)
      or (pool.workers.get(at) is some(worker)
        and worker.state is :asking(asked)
        and last protocol.read_reply(line, id) returned some(read)
        and line == worker.lines.line()
        and id == asked.id
        and identical(read, outcome))
  }

  while @processes.next() is some(event) {
    match take event {
      :output(at, bytes) => @read_output(at, bytes, false)
      :exited(at, _) => {
        @read_output(at, [], true)
        @write_off(at, :helper_ended)
        @workers[at].state = :down
      }
      :error(_, _) | :writable(_) => {}
    }
  }

  // The output comes first, so that an answer isn't lost because this program was slow to read it.
  now = Clock.monotonic()
  for at in 0..@workers.size {
    if edit @workers[at].state is :asking(asked) {
      asked.time.update(now)
      if asked.time.is_over() { @give_up(at, :timed_out) }
    } else if edit @workers[at].state is :unready(left) {
      left.update(now)
      if left.is_over() {
        @workers[at].was_late = true
        @give_up(at, :timed_out)
      }
    }
  }

  for at, helper in @helpers { @standings[at].end_round(helper) }
  replace(edit @replies, [])
}

fn Pool.read_output(edit self, at: Size, take bytes: List<u8>, has_ended: Bool) {
  while @workers[at].state is not :stopping {
    has_line = @workers[at].lines.next_from_buffer(edit bytes, has_ended) catch _ {
      return @give_up(at, :bad_answer)
    }

    if not has_line { return }
    @read_line(at)
  }
}

fn Pool.read_line(edit self, at: Size) {
  edit worker = @workers[at]
  helper = @helpers[worker.helper]
  if worker.state is :asking(asked)
      and protocol.read_reply(worker.lines.line(), asked.id) is some(outcome) {
    @conclude(at, outcome)
  } else if helper.says_ready and protocol.is_ready_line(worker.lines.line()) {
    if worker.state is :unready(_) { @mark_ready(at) }
  } else if not worker.has_strayed {
    worker.has_strayed = true
    Log.line("leads: ignoring output from {helper.name} that isn't a reply to its question")
  }
}

fn Pool.mark_ready(edit self, at: Size) {
  // The worker has no question out, and the line that it has just printed says that it's ready.
  proved require @workers.get(at) is some(worker)
    and worker.state is :unready(_)
    and protocol.says_ready(worker.lines.line())

  @workers[at].state = :idle
}

// Settles the worker's question, if it has one, and stops the worker.
fn Pool.give_up(edit self, at: Size, outcome: Outcome) {
  @write_off(at, outcome)
  @workers[at].state = :stopping
  @processes.stop(at)
}

// Accounts for a worker that has ended, or is about to be stopped. Any question that it has gets
// this outcome.
fn Pool.write_off(edit self, at: Size, outcome: Outcome) {
  worker = @workers[at]
  match worker.state {
    :asking(_) => @conclude(at, outcome)
    :unready(_) | :idle | :reserved => {
      @standings[worker.helper].count_lost_copy(worker.attempt, worker.was_late, worker.was_asked)
    }
    :stopping | :down => {}  // It has been accounted for.
  }
}

fn Pool.conclude(edit self, at: Size, outcome: Outcome) {
  // The outcome goes with the question that this worker awaited, which it then no longer does.
  claim if (old @workers)[at].state is :asking(asked) {
    identical(@replies, old @replies + [Reply { question: asked.question, outcome }])
      and @workers[at].state is :idle | :unready(_)
  } else {
    identical(@replies, old @replies)
  }

  // A worker that says when it's ready has to say so again, and the others are left as they were.
  claim every other, worker in @workers {
    worker.state == (old @workers)[other].state
      or (other == at
        and (worker.state is :unready(_)
          or (worker.state is :idle and not @helpers[worker.helper].says_ready)))
  }

  :asking(asked) = @workers[at].state else return
  @replies.push(Reply { question: asked.question, outcome })

  helper = @workers[at].helper
  @standings[helper].count_question(@workers[at].attempt, outcome)
  @workers[at].begin(between_questions(@helpers[helper]), @standings[helper])
}

// Closes the workers' input, which asks them to exit, and stops those that don't. One that's still
// starting wouldn't notice until it was ready, so it's stopped at once.
pub fn Pool.shut_down(edit self) {
  for at in 0..@workers.size {
    if @workers[at].is_starting() { @processes.stop(at) } else { @processes.close(at) }
  }

  tasks.limit_waits(
    grace,
    () => while not @processes.is_empty() and not tasks.is_canceled() {
      @processes.wait()
      while @processes.next() is not none {}
    },
  )

  @processes.stop_all()
}
