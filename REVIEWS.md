# Reviews

## 2027-01-07, of c152b9d
Everything below was seen in the built program, with real helpers.

### What was tried
- 300 random sets of helpers and leads, with mixed spellings, each run three times with a growing
  budget, with and without `--learn`. They were checked against the helpers' own logs and a search of
  every route. No repeat, overspending, false source, unused answer or missed route turned up.
- Odd CSV, domains, replies and settings, a 5 MB question, and answers with 60,000 fields.
- Helpers that hang, flood or quit. SIGKILL, nohup, a closed terminal, and Ctrl-C through `tee`.
- Two runs at once, input from pipes, results as input, links, and a journal that's cut short, or
  moved or replaced during a run. Folders written by the version before plain domains.
- 200,000 leads with two helpers (26 s). 10 to 40 helpers on 500 to 2,000 leads, with and without
  `--learn` (under 7 s).

### Bugs
**1. A paid reply that repeats a name is thrown away, and reported as a timeout.**
- Input: one lead, `d0.com`, with `wanted` and `supplies` both `["size"]`. The helper replies at once
  with `{"id":1,"fields":{"size":250,"name":"Acme","name":"Acme"}}`, as a row from a SQL join might be.
- Right answer: the lead is finished, with size 250. The line is JSON with the question's id and a
  `fields` object, and `size` is in no doubt. NOTES.md only ignores a line that lacks the id.
- What it did: it logged that the output "isn't a reply to its question", waited the whole 30 seconds,
  and gave the reason `v didn't answer in time`, which is false. The 5c is spent, the answer isn't in
  the journal, and a rerun doesn't ask again. Five such replies take the helper out of service.
- The same happens for a repeat inside a value that's otherwise ignored, as in `"x":{"a":1,"a":2}`.
  It also happens for `"x":NaN`, which Python's `json.dumps` prints by default. That isn't JSON, so
  refusing it may be fair, but the helper did answer in time.

### For the owner to decide
These follow the written rules, or are gaps that README.md or NOTES.md names. Each could hurt a user.

1. **Should a helper that answers 98% of its questions go out of service?** Take 1,000 leads, a 1c
   helper that hangs on every 50th, and a 25c fallback. With one copy the run costs 1,500c. With eight,
   each copy ends up on a hang, and their timeouts come together as "five in a row". The run then cost
   15,504c, with exit code 3. With no fallback, 604 leads were left unfinished. That was with 20 ms
   answers, a 1 s start-up and a 5 s timeout. With a quick start-up and a 30 s timeout it cost 1,500c,
   but still exited with 3.
2. **Should ids be new in each run?** They start again at 1. A helper in front of a queue that
   outlives a run can pass on a late reply from the run before. After a SIGKILL and a rerun, `d1.com`
   was finished with the answer about `d0.com`, which is what rule 6 of NOTES.md is meant to stop.
3. **Should an old miss for another spelling block the plain form?** An earlier version missed on
   `https://www.acme.com/`, at a vendor that knows `acme.com`. Now even a new lead `acme.com` gets
   "found nothing" in that folder. So the ticket's own list only gains those answers in a new folder,
   where everything is paid for again. This is the first open question in NOTES.md.
4. **Should an old answer about the plain form beat an older one about another spelling?** An earlier
   version got the company `Acme Hosting` for `www.acme.com`, and then `Acme` for `acme.com`, which
   led to a size. Now both leads get `Acme Hosting`, which doesn't. So the finished lead `acme.com`
   moved to unfinished.csv and lost its size, with no warning. README.md only says that a value may
   change.
5. **Should a question that no helper read be lost for good?** A helper that exits after each answer
   lost 10 leads of 20, with exit code 0. So did one that says it's ready and then exits. With 20
   copies that quit after a second, 24 of 40 leads were charged, and stayed unfinished once the helper
   was mended.
6. **Should `https://` or `www.` alone be asked about?** Each is paid for, and all the leads that have
   it share its answer. This is the second open question in NOTES.md.
7. **A folder that's put back from an older copy forgets what was spent since.** Helpers were asked
   60c of questions under a budget of 40c, with no warning.
8. **Many interlinked helpers are slow.** 100 helpers over 40 fields, with 200 leads, hadn't finished
   after 100 seconds.

## 2027-01-07, of ac8f8e0
A second look at the same code, where the first didn't go. All of it was seen in the built program.

### What was tried
- 400 random setups whose helpers hang, crash, print too long a line or a stale reply, or never get
  ready. Each was run four times, with `--report` and sometimes `--learn`, and about a quarter of the
  runs were ended by SIGINT, SIGTERM, SIGHUP or SIGKILL. Against the helpers' logs and a search of
  every route, there was no repeat, overspending, false source, changed value, missed route, wrong
  price in a reason or wrong count in the report.
- Closed standard streams, an ignored SIGCHLD, `timeout`, limits on open files and file size, and 300
  copies. A second run during shutdown, and a folder that's touched, linked or moved during a run.
- Helpers that stop themselves, close their output, leave a daemon, run on a terminal or ask for a
  password. Lines at `max_line_bytes` (the line break counts), and budgets and prices up to 2^63 − 1.
- CSV with bare CRs, semicolons or stray quotes. 50,000 leads with 200 columns (40 s, and 1.5 GB for a
  70 MB file).

### Bugs
No new one. Bug 1 above is still open, and two more inputs get its false `didn't answer in time`: a
reply with a Latin-1 byte in a field that isn't used, and one whose id is written `"1"` or `2.0`.

### For the owner to decide
These go on from the eight above, worst first.

9. **Should an answer's field names be matched whatever their case, as headings are?** A helper replied
   `{"Size":250,"employeeCount":250}` to each of 200 leads. The whole 1,000c went on `found nothing`,
   with exit code 0 and no warning. The values are in the journal, but can't be had: `supplies` refuses
   `Size`, `employeecount` doesn't match, and the mended helper isn't asked again. README.md says that
   a field that's added later is filled from the old answers.
10. **Should an echo of the question count as a miss?** A helper that's run on a terminal, as by
    `script -qfc "python3 v.py" /dev/null`, echoes each question, which has the id and `fields`. All 20
    leads were charged and got `found nothing` for good, though the helper answered each with a size.
    The exit code was 0, with one line about ignored output. A miss is never a failure, so only the
    budget or the end of the list stops it.
11. **Should spare copies that never get ready take a working helper out of service?** A 1c helper with
    `says_ready` has two seats at its vendor, answers in 0.2 s and has a 2 s timeout. With two copies,
    100 leads cost 100c. With eight, the six that waited for a seat were late together. The helper had
    answered every question, but a 25c fallback got the other 82 leads, for 2,068c in all. Unlike point
    1, no question failed.
12. **Should a full standard error cost answers?** Eight copies each logged 1 KB a question, into a
    pipe that nobody read for 4 s, as with `2>&1 | less`. The timeout was 1 s. Eight paid questions
    were lost, and the helper went out of service with 436 of 500 leads unfinished.
13. **Should a run that can't write its journal wait for the answers that are out?** With a limit on
    file size in place of a full disk, it exited with 1 at once. After a rerun, 8 of 100 leads were
    paid for and unfinished for good, one for each copy.
14. **Should lists and `true` or `false` be kept in the journal?** `{"size":["a"],"public":true}` is
    saved as an empty answer, with no warning, so what was paid for can never be recovered. NOTES.md
    says that they're ignored, but README.md says that the journal holds every value of an answer.
15. **Should a `'` go inside a value?** A helper's `"Makes:\n- anvils\n- rockets"` comes out with
    `'- anvils` and `'- rockets`, and `a,+b` as `a,'+b`. That guards a spreadsheet that's set to another
    separator, but an import keeps the marks. NOTES.md only tells of one in front.
16. **Should the results keep the leads file's byte-order mark?** It's dropped. `stet doc
    csv.Writer.for_people` says that Excel then shows letters such as the ü in `Müller` wrongly. I had
    no Excel to try.
17. **Should leads that wait on one shared question fill `--at-once`?** 8,000 leads at 100 companies,
    with 16 copies of a 0.2 s helper, took 1.9 s shuffled and 20.6 s sorted by company.
