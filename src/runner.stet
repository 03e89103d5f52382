// The event loop. In each round it pays for the questions that can go out, records and sends them,
// and waits for what comes back.
import sockets { SignalQueue }
import tasks
import unix { SignalKind }
import ./desk { Desk, Order }
import ./journal { Journal }
import ./ledger { Ledger, Reply }
import ./pool { Pool }

// Returns the signal that stopped the work, if one did. After a signal nothing more is asked, but
// the answers that have been paid for are still awaited, unless a further Ctrl-C comes.
pub fn run(
  edit work: Desk,
  edit helpers: Pool,
  edit log: Journal,
  signals: SignalQueue,
) -> SignalKind? {
  proved require identical(helpers.helpers, work.planner.config.helpers)
  proved require helpers.last_id == work.book.entries.size

  // It's the same desk at the end, with the same leads, and a ledger that has only been added to.
  claim identical(work.entered, (old work).entered) and work.book.follows((old work).book)
  claim identical(work.planner.config, (old work).planner.config)

  // A question is only charged once a worker of its helper has been set aside for it.
  claim before Ledger.charge(_, question, _) {
    last Pool.reserve(reserving, helper) returned true
      and reserving.helpers.get(helper)?.name == question.helper
  }

  // Ids number the ledger's questions, which include those of all of the folder's earlier runs. So
  // a round's ids come after any that have been used, and the journal accounts for them in turn.
  claim before record_and_send(sending, _, _, orders) {
    last Desk.dispatch(dispatched, _, _) returned _
      and sending.last_id + orders.size == dispatched.book.entries.size
  }

  // Each round's replies go to the journal, all of them and no others, before the next are taken.
  claim before Journal.record(_, recorded, _) {
    Journal.record.calls.size == collect.calls.size
      and if collect called {
        last collect returned taken and identical(taken, recorded)
      } else {
        recorded.is_empty()
      }
  }

  claim if succeeds { Journal.record.calls.size == collect.calls.size + 1 }

  var replies = List<Reply>(), stopped_by: SignalKind? = none
  while stopped_by is none {
    invariant identical(helpers.helpers, work.planner.config.helpers)
    invariant helpers.last_id == work.book.entries.size
    invariant Journal.record.calls.size == collect.calls.size
    invariant work.book.follows((old work).book)

    in_service = helpers.in_service()
    orders = work.dispatch(in_service, helper => helpers.reserve(helper))
    record_and_send(edit helpers, edit log, replies, orders)
    if work.is_done() { return none }

    stopped_by = wait(edit helpers, signals)
    replies = collect(edit work, edit helpers)
  }

  log.record(replies, [])
  Log.line("leads: waiting for the answers that are paid for (Ctrl-C gives them up)")
  while helpers.is_busy() {
    invariant work.book.follows((old work).book)

    signal = wait(edit helpers, signals)
    log.record(collect(edit work, edit helpers), [])
    if signal is some(:int) { break }
  }

  work.stop()
  stopped_by
}

// Waits for a signal, or for news from a helper if any is due.
fn wait(edit helpers: Pool, signals: SignalQueue) -> SignalKind? {
  if not helpers.is_busy() { return signals.next(wait: 0s) }
  signal = tasks.cancel_when_with(edit helpers, () => signals.next(), (edit busy) => busy.wait())

  // If the helpers always have news at once, the wait for a signal may never get its turn.
  signal else signals.next(wait: 0s)
}

fn collect(edit work: Desk, edit helpers: Pool) -> List<Reply> {
  // The desk and the caller get the pool's replies, with each outcome under its own question.
  claim last Pool.take_replies returned taken and identical(taken, result)
  claim Desk.settle.calls.size == result.size
  claim before Desk.settle(_, question, outcome) {
    last Pool.take_replies returned taken
      and taken.any(reply => reply.question == question and identical(reply.outcome, outcome))
  }

  claim helpers.last_id == (old helpers).last_id
  claim work.book.entries.size == (old work).book.entries.size

  replies = helpers.take_replies()
  for reply in replies { work.settle(reply.question, reply.outcome) }
  replies
}

// One sync covers the last round's replies and this round's questions.
fn record_and_send(
  edit helpers: Pool,
  edit log: Journal,
  replies: [Reply],
  take orders: List<Order>,
) {
  proved require every order in orders {
    helpers.helpers.get(order.helper)?.name == order.ticket.question.helper
  }

  // No question is sent until it's in the journal, with its price.
  claim before Pool.ask(_, order) {
    last Journal.record(saved, _, recorded) returned _
      and recorded.any(one => one.ticket.question == order.ticket.question)
      and journal.has_charge(saved.contents(), order.ticket.question, order.ticket.cents)
  }

  // Every question that's paid for is sent.
  claim if succeeds { Pool.ask.calls.size == orders.size }
  claim if succeeds { helpers.last_id == (old helpers).last_id + orders.size }

  log.record(replies, orders)
  for order in take orders { helpers.ask(order) }
}
