// The event loop. In each round it pays for the questions that can go out, sends them, and waits
// for what comes back.
import ./desk { Desk }
import ./pool { Pool }

pub fn run(edit work: Desk, edit helpers: Pool) {
  while not work.is_done() {
    in_service = copy helpers.in_service
    orders = work.dispatch(in_service, helper => helpers.reserve(helper))
    for order in take orders { helpers.ask(order) }
    if helpers.is_busy() { helpers.wait() }
    for reply in helpers.take_replies() { work.settle(reply.question, reply.outcome) }
  }
}
