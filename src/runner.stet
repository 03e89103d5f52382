// The event loop. In each round it pays for the questions that can go out, records and sends them,
// and waits for what comes back.
import ./desk { Desk, Order }
import ./journal { Journal }
import ./ledger { Reply }
import ./pool { Pool }

pub fn run(edit work: Desk, edit helpers: Pool, edit log: Journal) {
  var replies = List<Reply>()
  loop {
    in_service = copy helpers.in_service
    orders = work.dispatch(in_service, helper => helpers.reserve(helper))
    record_and_send(edit helpers, edit log, replies, orders)
    if work.is_done() { return }

    if helpers.is_busy() { helpers.wait() }
    replies = helpers.take_replies()
    for reply in replies { work.settle(reply.question, reply.outcome) }
  }
}

// One sync covers the last round's replies and this round's questions.
fn record_and_send(
  edit helpers: Pool,
  edit log: Journal,
  replies: [Reply],
  take orders: List<Order>,
) {
  // No question is sent until it's in the journal.
  claim before Pool.ask(_, order) {
    last Journal.record(_, _, recorded) returned _
      and recorded.any(one => one.ticket.question == order.ticket.question)
  }

  log.record(replies, orders)
  for order in take orders { helpers.ask(order) }
}
