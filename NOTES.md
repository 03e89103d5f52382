# Notes

## Open questions
- Should ids stay new in a folder whose journal has lost its end? That only gets past a run if
  leads.journal.size is deleted too, or both are put back from an older copy. Nothing then tells of the
  lost questions, so for now their ids are used again, despite rule 6.

## Rules that must always hold
1. No helper is asked about a lead that lacks the fields that the helper requires.
2. No helper is asked the same question twice, even after a crash, or a change to its `says_ready`
   or `supplies`.
3. We never spend more than the budget, counting the questions that got no answer.
4. A lookup never overwrites a value that we entered. Each comes out unchanged in its own column,
   with or without a heading.
5. Every lead comes out exactly once: finished, with the true source of each field, or with a reason.
6. A lead never gets an answer that was meant for another question, even one from an earlier run. No id
   is used twice in one folder, however its runs ended, and counting earlier versions' runs.
7. A helper that says when it's ready is never charged for a question, or sent one, until a copy is
   ready for it.
8. The report's `spent` and `asked` add up exactly to the summary's, however helpers and prices have
   changed.
9. A run that ends by itself leaves no lead unfinished that still has a route whose real price the
   budget left covers. That holds with `--learn` too, and so do all of the rules above.
10. A domain that has a plain form reaches a helper only in that form.
11. Domains with different plain forms never share an answer.
12. A value in an accepted reply is used whatever the case of its name.
13. A copy's failure never counts against its helper if another copy answered in the meantime.

## Other rules
Money and routes
- "The same question" is the same helper, by name, and the same values of its required fields,
  whichever lead they came from. So two leads at one company share one question and its answer. Space
  around a value is ignored, and a `domain` goes by its plain form if it has one. Otherwise case
  counts: `Acme` and `acme` as a `company` are two questions.
- A question that an earlier version asked about `www.Acme.com` is the question about `acme.com`,
  whatever came of it, so even a miss isn't asked again. If it paid for several spellings, all of their
  answers are used, and each is still a question in the summary, the report and a helper's tries. A
  lead's reason tells of the one that went best.
- A domain with nothing left in its plain form, such as `https://` or `www.`, is sent as it's written.
- Where one helper's answers about several spellings disagree on a field, the one about the lead's own
  spelling stands, and otherwise the oldest. The lead's own is as it was entered or found, without the
  space around it. That answer keeps its own age, so another helper's older one still beats it.
- The budget and "never twice" last as long as the output folder does. A new folder starts afresh.
- A charged question is never tried again or refunded, even if a crash meant that it never reached
  its helper. The lead goes another way.
- Money goes only to a lead that has a route to all of its wanted fields, at a price that the budget
  still covers.
- Without `--learn`, a route is the cheapest if every helper on it answers, and of its steps that are
  ready, the cheapest goes first.
- A lead has one question out at a time.
- Earlier leads in the file get the money first: a lead only spends what the open ones before it
  won't need. A lead whose route costs more than is left is passed over for cheaper ones.
- An answer that's been paid for is used for every unfinished lead that it fits, at no cost.
- A budget below what the folder has already spent is refused.
- Renaming a helper, or changing which fields it requires, makes its questions new ones. A renamed or
  removed helper's old answers aren't used, but still count as spent.

Learning, with `--learn`
- A helper's *tries* are the folder's questions under its name that have ended, answered or not, in
  any run, with or without the option. One that's still out, or that a crash or Ctrl-C interrupted,
  isn't a try. Each counts from the next plan on.
- Its *hits*, for a lead, are the tries whose answer has a field that's useful to that lead: one that
  the lead lacks now, that this run's `supplies` lists, and that's wanted or required by some helper.
- A step weighs 100 × price × (tries + 10) ÷ (hits + 10), rounded down, at this run's price. An
  awaited answer weighs nothing.
- A lead takes a route whose steps weigh least in all. If the budget left doesn't cover its real
  price, the lead takes the cheapest route.
- "The budget left" includes what's held for earlier leads. So a lead whose route needs some of that
  money waits for them, and doesn't turn to the cheapest route to go sooner.
- On either route, the ready step with the lowest price × (tries + 10) ÷ (tries − hits + 1) goes
  first, compared exactly. Ties go to the cheaper, and then to the earlier in the helpers file.
- A poor record never rules a helper out. Charges, the money held for earlier leads and the prices in
  reasons are real cents, never weights.

The report, with `--report`
- It's printed whenever the summary is, even after a signal.
- The helpers file's helpers come first, in its order, even if never asked. The folder's other names
  follow, sorted by their bytes, even if their questions were free.
- Numbers are plain digits, without separators. A control character in a name is shown as U+FFFD.

Values
- A heading is matched to a field whatever its case and the space around it. Two headings for one
  field, a heading that the results need, or a row of the wrong length stops the run before it begins.
- An empty line in the leads file isn't a lead, but a row of blank cells is.
- An answer's names are matched to fields as headings are, even if it's already in the journal, and
  for `--report` and `--learn` too. If several names with a value match one field, one that's written
  exactly as the field stands, and otherwise the first. The journal keeps them as they were written.
- Where helpers disagree, the answer that came first stands.
- An answer's strings and numbers are values, without the space around them. Blanks and other JSON
  values are ignored, and so is an unquoted `NaN`, `Infinity` or `-Infinity`. Where `fields` repeats a
  name, the first with a value stands. A helper "found nothing" if its answer has no field in this
  run's `supplies`.
- In the results, a looked-up value that a spreadsheet would run as a formula gets a `'` in front.
  The team's values never do, though a cell with only spaces comes out empty.
- While the results are being replaced, unfinished.csv has just the line "These results are
  incomplete. Run leads again." It stays if the run fails there, so the two files are never from
  different runs.

Helpers
- A helper that can't be started, or that ends within 0.3 seconds of the start, stops the run before
  anything is spent.
- A copy that times out or prints too long a line is stopped, with all that it started. One that has
  ended is started again when it's next needed.
- A pause of this program, as by Ctrl-Z, uses up at most a tenth of a helper's timeout.
- A question's id is its number among all of the folder's questions, from 1.
- A line without the current question's id is ignored. One with the id and no `fields` object counts
  as no answer. A helper's standard error is passed through.
- A reply may repeat any name but its own `id` and `fields`, and have a `NaN` or an `Infinity` wherever
  a `null` could be. Otherwise it has to be JSON, so a line with a comment or a stray comma is ignored.
  A ready line has to be JSON that repeats no name.
- After five failures in a row, or a failed restart, a helper is out of service for the rest of the
  run. Leads are routed around it, even if that costs more. A question with no answer is a failure.
  Only an answer starts the count again, and a miss is an answer.
- A question with no answer isn't one of the five if another copy of its helper answered while it was
  out. Nor is a copy that fails to get ready, if another answered since its start or last reply. The
  copy is still stopped, and its question is still charged and never repeated. An answer and a failure
  that are noticed together, as after Ctrl-Z, count as if the answer came first.

Helpers that say when they're ready
- A ready line is a JSON object whose `ready` is `true`. Repeats count as one, and one that's read
  while its copy has a question out counts for nothing.
- A lead waits for a ready copy as it does for a busy one. One that's waiting for money, or for an
  answer, isn't waiting for a copy.
- While a lead waits for a copy, one that's stopped for not being ready in time is a failure, at no
  cost. So is one that ends, or prints too long a line, before its first question. One that ends
  after a reply isn't.
- A run doesn't wait for readiness that no lead needs, or after a signal. A copy that's still
  starting when the run ends is stopped at once.

The journal
- Only one run uses a folder at a time, and a second is refused.
- A last line that a crash cut short is dropped with a warning, since its questions were never sent.
  A journal with any other damage is refused, and so is one that's been shortened or deleted.
- Deleting leads.journal.size lets a run start from a journal that has lost its end. The lost
  questions are then asked and paid for again.
