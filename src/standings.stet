// Judges whether a helper stays in service for the rest of the run.
//
// It goes out after five failures in a row. An answer starts the count again, and a copy's failure
// doesn't count if another copy answered during its attempt.
import ./config { Helper }
import ./ledger { Outcome }

// A helper that's broken would otherwise be paid for a question about every lead.
const max_failures_in_a_row = 5

pub type Standing {
  pub readonly is_in_service: Bool = true,
  pub readonly failures_in_a_row: Size = 0,
  pub readonly waiting: Size = 0,  // How many leads have found no copy ready in this round.
  answers: Size = 0,
}

// One copy's try at getting ready, or at answering a question.
pub type Attempt { answers_before: Size = 0 }

pub fn Attempt.new() -> Attempt { Attempt {} }

pub fn Standing.new() -> Standing { Standing {} }

pub fn Standing.begin_attempt(self) -> Attempt { Attempt { answers_before: @answers } }

pub fn Standing.add_waiting_lead(edit self) { @waiting += 1 }

pub fn Standing.is_waited_for(self) -> Bool { @is_in_service and @waiting > 0 }

// A miss is an answer, and a question with no answer is a failure.
pub fn Standing.count_question(edit self, attempt: Attempt, outcome: Outcome) {
  if outcome is :answered(_) {
    @failures_in_a_row = 0
    @answers += 1
  } else {
    @count_failure(attempt)
  }
}

// A copy that ends or is stopped with no question out has failed if a lead was waiting, and it was
// late in getting ready or never of use.
pub fn Standing.count_lost_copy(edit self, attempt: Attempt, was_late: Bool, was_asked: Bool) {
  if @is_waited_for() and (was_late or not was_asked) { @count_failure(attempt) }
}

fn Standing.count_failure(edit self, attempt: Attempt) {
  if @answers == attempt.answers_before { @failures_in_a_row += 1 }
}

// The count is only judged here. A round's events come in no known order, so an answer among them
// has to excuse the failures that were seen before it.
pub fn Standing.end_round(edit self, helper: Helper) {
  @waiting = 0
  if @failures_in_a_row < max_failures_in_a_row { return }
  reason: LogLine = if helper.says_ready {
    "{max_failures_in_a_row} times in a row, a copy didn't get ready or didn't answer"
  } else {
    "{max_failures_in_a_row} questions in a row got no answer"
  }

  @take_out_of_service(helper, reason)
}

pub fn Standing.take_out_of_service(edit self, helper: Helper, reason: LogLine) {
  if not @is_in_service { return }
  @is_in_service = false
  Log.line("leads: {helper.name} is out of service for this run: {reason}")
}
