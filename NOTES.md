# Notes

## Open questions
The spec leaves these open. Each has the answer that the program gives today.

- **What is "the same question"?** The same helper, by name, and the same values of its required
  fields, whichever lead they came from. So two leads at one company share one question and its
  answer. Space around a value is ignored, but case isn't: `Acme.com` and `acme.com` are two questions.
- **How long do the budget and "never twice" last?** For as long as the output folder does, over any
  number of runs. `--budget` is the folder's total, and a new folder starts afresh.
- **Is an unanswered question ever tried again?** No, even if a crash meant that it never reached
  its helper. It stays charged, and the lead goes another way.
- **Is a partly filled lead worth paying for?** No. Money goes only to a lead that has a route to
  all of its wanted fields, at a price that the budget still covers.

## Rules that must always hold
1. No helper is asked about a lead that lacks the fields that the helper requires.
2. No helper is asked the same question twice, even after a crash.
3. We never spend more than the budget, counting the questions that got no answer.
4. A lookup never overwrites a value that we entered.
5. Every lead comes out exactly once: finished, with the true source of each field, or with a reason.
6. A lead never gets an answer that was meant for another question.
