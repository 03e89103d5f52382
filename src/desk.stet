// Moves many leads along at once, and decides which of them get the helpers and the money.
//
// The leads are worked through in passes, in the file's order and a limited number at a time. One
// that's stuck is left for the next pass, since an answer to another lead may help it. The work is
// done after a pass that asks nothing.
import ./config { Config }
import ./leads { Lead, Question }
import ./learning { Learner }
import ./ledger { Ledger, Outcome, Ticket }
import ./paid_answers
import ./plans { Planner }

pub type AtOnce = Int where it >= 1, "must be at least 1"

// A paid question, for the helper at this position in the config.
pub data Order { helper: Size, ticket: Ticket }

pub type Desk {
  pub readonly planner: Planner,
  pub readonly leads: List<Lead>,
  pub readonly entered: ProofOnly<List<Lead>>,  // The leads as they were handed to the desk.
  pub readonly book: Ledger,
  at_once: AtOnce,
  open: List<Size> = [],  // The leads that are being worked on, in order.
  next: Size = 0,         // The first lead that this pass hasn't come to.
  asked_before_pass: Size,
}
  // Each lead has all that was entered for it, and otherwise only answers to its own questions.
  claim @leads.size == @entered.size and every at, lead in @leads {
    lead.keeps(@entered[at])
      and paid_answers.has_true_sources(lead, @entered[at], @planner.config, @book)
  }
  // No lead is added or lost, and every value stays as it was.
  claim every method {
    identical(@entered, (old self).entered)
      and @leads.size == (old self).leads.size
      and every at, lead in (old self).leads { @leads[at].keeps(lead) }
  }
  // The prices are fixed, and the ledger is only added to.
  claim every method {
    identical(@planner.config, (old self).planner.config) and @book.follows((old self).book)
  }

// What became of a lead in one round. One that stays open holds on to the rest of its route's
// price.
type Progress = closed | open(held: i128, order: Order?)

pub fn Desk.new(
  config: Config,
  take leads: List<Lead>,
  take book: Ledger,
  at_once: AtOnce,
  learns: Bool = false,
) -> Desk {
  claim identical(result.entered, leads) and identical(result.book, book)
  claim identical(result.planner.config, config)

  asked_before_pass = book.entries.size
  Desk {
    planner: Planner.new(config, if learns { Learner.new(config, book) } else { none }),
    entered: proof_only(leads),
    leads,
    book,
    at_once,
    asked_before_pass,
  }
}

pub fn Desk.is_done(self) -> Bool { @is_pass_over() and @book.entries.size == @asked_before_pass }

fn Desk.is_pass_over(self) -> Bool {
  @open.is_empty() and @next == @leads.size and not @book.is_awaiting_any()
}

// Replans every open lead, and pays for each question that can go out now. `in_service` says of
// each helper whether it can be asked at all, and `reserve` sets aside one of its copies if any is
// free.
//
// A lead may only spend what the open leads before it won't need. Otherwise a tight budget would go
// on the first steps of many leads, and finish none.
pub fn Desk.dispatch(edit self, in_service: [Bool], reserve: fn(Size) -> Bool) -> List<Order> {
  // Each order is about one of the leads, is new, and has been charged. Nothing else has.
  claim every order in result {
    @stands_behind(order) and not (old self).book.has_asked(order.ticket.question)
  }

  claim every j in 0..result.size {
    every i in 0..j { result[i].ticket.question != result[j].ticket.question }
  }

  claim @book.spent == (old self).book.spent + result.sum(order => order.ticket.cents)
  claim @book.entries.size == (old self).book.entries.size + result.size

  if @is_pass_over() { (@next, @asked_before_pass) = (0, @book.entries.size) }

  var orders = List<Order>(), open = List<Size>(), held = i128(0)
  var carried = @open.reversed()
  while open.size < @at_once {
    invariant @book.follows((old self).book)
    invariant @book.entries.size == (old self).book.entries.size + orders.size
    invariant every order in orders {
      @stands_behind(order) and not (old self).book.has_asked(order.ticket.question)
    }

    invariant every j in 0..orders.size {
      every i in 0..j { orders[i].ticket.question != orders[j].ticket.question }
    }

    at = carried.pop() else @admit() else break
    if take @advance(at, held, in_service, reserve) is :open(cents, order) {
      open.push(at)
      held += cents
      if take order is some(paid) { orders.push(paid) }
    }
  }

  @open = open
  orders
}

// The order is for a helper that the config has, about a lead that has all that the helper
// requires, has any domain in its plain form, and is in the ledger at the helper's price.
pub spec fn Desk.stands_behind(self, order: Order) -> Bool {
  @planner.config.helpers.get(order.helper) is some(helper)
    and (any lead in @leads { lead.is_subject_of(order.ticket.question, helper) })
    and order.ticket.question.is_as_sent()
    and order.ticket.cents == helper.cents
    and @book.entries.get(order.ticket.question)?.cents == helper.cents
}

fn Desk.admit(edit self) -> Size? {
  if @next == @leads.size { return none }
  @next += 1
  @next - 1
}

// `held` is the money that earlier leads are counting on.
fn Desk.advance(
  edit self,
  at: Size,
  held: i128,
  in_service: [Bool],
  reserve: fn(Size) -> Bool,
) -> Progress {
  // A question is new, is charged at its helper's price, and is about a lead that has all that the
  // helper requires.
  claim if result is :open(_, some(order)) {
    spec helper = @planner.config.helpers[order.helper]
    @leads[at].is_subject_of(order.ticket.question, helper)
      and not (old self).book.has_asked(order.ticket.question)
      and @stands_behind(order)
      and @book.spent == (old self).book.spent + helper.cents
      and @book.entries.size == (old self).book.entries.size + 1
  } else {
    identical(@book, (old self).book)
  }

  @catch_up(at)
  match @planner.plan(@leads[at], @book, in_service) {
    :finished | :over_budget(_) | :no_route => :closed
    :wait(cents) => :open(cents, none)
    :ask(helper, question, cents) => {
      if held + cents > @book.cents_left() or not reserve(helper) { return :open(cents, none) }
      if not @book.entries_for(question).is_empty() {
        panic("a plan's question is new in any spelling")
      }

      price = @planner.config.helpers[helper].cents
      ticket = @book.charge(question, price) else panic("a plan's question is new and affordable")
      :open(cents - price, Order { helper, ticket })
    }
  }
}

pub fn Desk.settle(edit self, question: Question, outcome: Outcome) {
  // The outcome is entered under this question, and under no other.
  claim @book.differs_only_in(question, (old self).book)
  claim @book.entries.size == (old self).book.entries.size
  claim @book.entries.get(question)?.settled is some(settled)
    and settled.outcome.is_entered_for(outcome)

  if not @book.settle(question, outcome) { panic("a question that was sent has one outcome") }

  // The planner needs the answer's fields, which the ledger has just matched.
  entered = @book.entries[question].settled else panic("it has just been settled")
  @planner.note(question, entered.outcome)
}

// Ends the work early. Every lead gets the answers that are in, even if this pass hadn't come to
// it.
pub fn Desk.stop(edit self) {
  @book.abandon_awaited()
  for at in 0..@leads.size { @catch_up(at) }
}

fn Desk.catch_up(edit self, at: Size) {
  claim identical(@book, (old self).book)

  paid_answers.catch_up(edit @leads[at], @planner.config, @book)
  proof paid_answers.sources_add_up(
    @entered[at],
    (old @leads)[at],
    @leads[at],
    @planner.config,
    @book,
  )
}
