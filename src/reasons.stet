// Says why a lead is unfinished, so that the team knows what would help.
import ./config { Config, Helper }
import ./leads { Lead }
import ./ledger { Ledger, MatchedOutcome }
import ./plans { Planner }
import ./routes

// Returns none if the lead is finished.
pub fn why_unfinished(
  edit planner: Planner,
  lead: Lead,
  book: Ledger,
  in_service: [Bool],
) -> Text? {
  // A lead has no reason only if it has every wanted field.
  claim (result is none) == every field in (old planner).config.wanted { lead.values.has(field) }
  claim if result is some(reason) { not reason.is_empty() }

  match planner.plan(lead, book, in_service) {
    :finished => none
    :ask(_, _, _) | :wait(_) => "stopped: the run ended first"
    :over_budget(cents) =>
      "over budget: the cheapest route costs {cents}c, with {book.cents_left()}c left"
    :no_route => why_no_route(lead, planner.config, book, in_service)
  }
}

// Works back from the wanted fields that can't be reached, through each helper that lists one.
fn why_no_route(lead: Lead, config: Config, book: Ledger, in_service: [Bool]) -> Text {
  offers = plans.offers(lead, config, book, in_service)
  reachable = routes.reachable(config.helpers, offers, lead.values.keys())
  missing = config.wanted.filter(field => not reachable.has(field))

  var blocked = Deque<Text>(), seen = Set<Text>(), notes = List<Text>()
  for field in missing { blocked.push_back(field) }
  while blocked.pop_front() is some(field) {
    if not seen.add(field) { continue }
    if not config.helpers.any(helper => helper.can_supply(field)) {
      notes.push("no helper supplies {field}")
    }

    for at, helper in config.helpers {
      if not helper.can_supply(field) { continue }
      lacking = helper.requires.filter(required => not reachable.has(required))
      for required in lacking { blocked.push_back(required) }
      obstacle = if outcome_for(lead, helper, book) is some(outcome) {
        describe(outcome, helper, field)
      } else if in_service[at] {
        "needs {lacking.join(" and ")}"
      } else {
        "is out of service"
      }

      notes.push_unique("{helper.name} {obstacle}")
    }
  }

  "no route to {missing.join(", ")}: {notes.join("; ")}"
}

// If several spellings of the lead's domain were asked about, this is the one that went best.
fn outcome_for(lead: Lead, helper: Helper, book: Ledger) -> MatchedOutcome? {
  outcomes = book.entries_about(lead, helper).filter_map(entry => entry.settled?.outcome)
  outcomes.first_where(outcome => outcome is :matched(fields) and helper.finds_any_in(fields))
    else outcomes.first_where(outcome => outcome is :matched(_))
    else outcomes.first()
}

fn describe(outcome: MatchedOutcome, helper: Helper, field: Str) -> Text {
  match outcome {
    :matched(fields) if helper.finds_any_in(fields) => "found no {field}"
    :matched(_) => "found nothing"
    :timed_out => "didn't answer in time"
    :helper_ended => "quit without answering"
    :bad_answer => "gave an unusable answer"
    :interrupted => "hadn't answered when a run was interrupted"
  }
}
