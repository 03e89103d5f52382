# Notes

## Rules that must always hold
1. No helper is asked about a lead that lacks the fields that the helper requires.
2. No helper is asked the same question twice, even after a crash.
3. We never spend more than the budget, counting the questions that got no answer.
4. A lookup never overwrites a value that we entered. Each comes out unchanged in its own column,
   with or without a heading.
5. Every lead comes out exactly once: finished, with the true source of each field, or with a reason.
6. A lead never gets an answer that was meant for another question, even one from an earlier run. No id
   is used twice in one folder, however its runs ended, and counting earlier versions' runs. That has
   one limit: where a journal's end is lost along with leads.journal.size, the lost questions' ids may
   be used again.
7. A helper that says when it's ready is never charged for a question, or sent one, until a copy is
   ready for it.
8. The report's `spent` and `asked` add up exactly to the summary's, however helpers and prices have
   changed.
9. A run that ends by itself leaves no lead unfinished that still has a route whose real price the
   budget left covers.
10. A domain that has a plain form reaches a helper only in that form.
11. Domains with different plain forms never share an answer.
12. A value in an accepted reply is used whatever the case of its name.
13. A copy's failure never counts against its helper if another copy answered in the meantime.

## Other rules
These are the ones that neither SPEC.md nor README.md gives.

Questions
- "The same question" is the same helper, by name, and the same values of its required fields,
  whichever lead they came from. Space around a value is ignored, but outside a domain's plain form
  case counts: `Acme` and `acme` as a `company` are two questions. So renaming a helper or changing
  what it requires makes its questions new ones, and no other change to it does.
- An answer that's been paid for is used for every unfinished lead that it fits, at no cost. A renamed
  or removed helper's old answers aren't used, but still count as spent.
- A question stays charged and asked even if a crash meant that it never reached its helper.
- Where an earlier version paid for several spellings of a domain, each is a question in the summary,
  the report and a helper's tries, and a lead's reason tells of the one that went best. A lead's own
  spelling is as it was entered or found, without the space around it.

Money and routes
- Money goes only to a lead that has a route to all of its wanted fields, at a price that the budget
  still covers. A lead whose route costs more is passed over for cheaper ones.
- Earlier leads in the file get the money first: a lead only spends what the open ones before it
  won't need.
- Without `--learn`, a route is the cheapest if every helper on it answers, and of its steps that are
  ready, the cheapest goes first.
- A lead has one question out at a time.
- A budget below what the folder has already spent is refused.

Learning, with `--learn`
- A helper's *tries* are the folder's questions under its name that have ended, answered or not. One
  that's still out, or that a crash or Ctrl-C interrupted, isn't a try. Each counts from the next plan
  on.
- Its *hits*, for a lead, are the tries whose answer has a field that's useful to that lead: one that
  the lead lacks now, that this run's `supplies` lists, and that's wanted or required by some helper.
- A step weighs 100 × price × (tries + 10) ÷ (hits + 10), rounded down, at this run's price. An
  awaited answer weighs nothing.
- A lead takes a route whose steps weigh least in all, or the cheapest route if the budget left doesn't
  cover that one's real price. The budget left includes what's held for earlier leads, which is their
  routes' real price. So a lead whose route needs some of that money waits for them, and doesn't turn
  to the cheapest route to go sooner.
- On either route, the ready step with the lowest price × (tries + 10) ÷ (tries − hits + 1) goes
  first, compared exactly. Ties go to the cheaper, and then to the earlier in the helpers file.

The report, with `--report`
- It's printed whenever the summary is, even after a signal.
- The helpers file's helpers come first, in its order, even if never asked. The folder's other names
  are sorted by their bytes, and are shown even if their questions were free.
- Numbers are plain digits, without separators. A control character in a name is shown as U+FFFD.

Values
- A heading is matched to a field whatever its case and the space around it. Two headings for one
  field, a heading that the results need, or a row of the wrong length stops the run before it begins.
- An empty line in the leads file isn't a lead, but a row of blank cells is. A cell with only spaces
  comes out empty.
- An answer's values lose the space around them, and the journal keeps its names as they were written.
  A reason says that a helper "found nothing" if its answer has no field in this run's `supplies`.
- While the results are being replaced, unfinished.csv has just the line "These results are
  incomplete. Run leads again." It stays if the run fails there.

Helpers
- A helper that can't be started, or that ends within 0.3 seconds of the start, stops the run before
  anything is spent.
- A copy that times out or prints too long a line is stopped, with all that it started. One that has
  ended is started again when it's next needed.
- A pause of this program, as by Ctrl-Z, uses up at most a tenth of a helper's timeout.
- A line without the current question's id is ignored. One with the id and no `fields` object counts
  as no answer. A helper's standard error is passed through.
- A reply may repeat any name but its own `id` and `fields`, and have a `NaN` or an `Infinity` wherever
  a `null` could be, at any depth.

Failures
- A question with no answer is a failure. While a lead waits for a copy, so is a copy that's stopped for
  not being ready in time, and one that ends, or prints too long a line, before its first question. One
  that ends after a reply isn't.
- Only an answer starts the count of five again, and a miss is an answer. An answer and a failure that
  are noticed together, as after Ctrl-Z, count as if the answer came first.
- A failed restart takes a helper out of service at once. Leads are routed around a helper that's out
  of service, even if that costs more.

Helpers that say when they're ready
- A ready line is a JSON object whose `ready` is `true`, and that repeats no name. Several such lines
  count as one, and one that's read while its copy has a question out counts for nothing.
- A lead waits for a ready copy as it does for a busy one. One that's waiting for money, or for an
  answer, isn't waiting for a copy.
- A run doesn't wait for readiness that no lead needs, or after a signal. A copy that's still
  starting when the run ends is stopped at once.

The journal
- A second run on a folder that's in use is refused.
- A last line that a crash cut short is dropped with a warning, since its questions were never sent.
  A journal with any other damage is refused, and so is one that's been shortened or deleted. Deleting
  leads.journal.size lets a run start from a journal that has lost its end.
