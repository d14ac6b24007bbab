# Notes

## Open questions
- **Is a worker's pay in two months one secret, or two?** The brief doesn't say. Pay often stays
  the same, so if one worker joins a line, February's total less January's is that worker's pay. We
  took the safer reading: an auditor's totals from all months are tested together, and a card number
  stands for the same pay in each. That refuses some totals that a test within each month would
  give, even where everyone's pay did change.
- **Can a worker's card number change?** The desk knows a worker only by their card. If one is
  reissued or mistyped, as K42 for K-42, it gives two months' totals that differ by just a
  newcomer's pay. If that can happen, the lists need a number that lasts, or the clerk needs to be
  shown who has joined and left before locking.
- **Should auditors who work together share one history?** The brief protects against one auditor's
  totals, and so do we. Two auditors who pool their answers can work out a worker's pay, and so can
  one person with two accounts. So nobody can create their own account.
- **Should very small groups be refused too?** The brief refuses only what gives one worker's exact
  pay. So the total of two workers is given, though it's an upper limit on what either earns,
  and anyone who knows one's pay can work out the other's. And a total that's just the minimum wage
  times its head count shows what everyone in it earns, though no refusal may depend on that.
- **What should happen to auditors when a backup is restored?** It forgets their later questions,
  but leaves them signed in, so they can ask for the other half of a subtraction. For now, whoever
  restores it has to disable them. The alternative is a desk that stays shut after a restore.
- **How many questions does one auditor need?** There's no limit, but each takes longer than the
  last, and other saves wait for it. Some 630 tangled questions about a year of 5,000 workers reach
  the server's 10 s, and that account's questions then start to fail, for good. The alternatives are
  a stated limit, or keeping the elimination's work from one question to the next.

## Rules that always hold
Who may do what:
- An **auditor** sees the locked months, how many workers are in each line and grade, and their own
  questions. They ask for totals. They never see a worker's name, card number or pay, a month that
  isn't locked, or another auditor's questions.
- A **clerk** enters and locks each month's list, sees all pay and every auditor's questions, and
  invites and disables auditors. Clerks don't ask questions.
- An **admin** does all that a clerk does, gives out roles, and can load the sample factory.
- Anyone else sees only the sign-in form.

The desk:
- No combination of one auditor's totals, added, subtracted or scaled, ever gives one worker's pay,
  even when two questions are sent at once.
- A total is refused only if it would complete such a combination. A refused question doesn't count
  against later ones.
- A refusal depends only on who is in the groups, and never on what anyone is paid.
- A total is exactly the pay of the workers who are on a ticked line and in a ticked grade.
- Questions are only asked about a locked list.
- Every question that's answered or refused goes in the history, under the name of whoever asked
  it, and is never changed or removed.

The lists:
- Only clerks and admins change a list.
- A month has one list, and a card number is on it once.
- A locked list is never changed, unlocked or deleted, by anyone.
- Nobody locks a list that has changed since they last saw it.

## Other rules
- A month can't be started before it has begun in Dhaka.
- Pay is in taka, to the paisa, and is more than 0 and at most 10,000,000. Grades run from 1 to 7.
- A card number has up to 20 English letters, digits or dashes, and is saved in capitals. 042 and 42
  are the same card, which is saved as it's already written on any list. To correct one, remove the
  worker and add them again.
- A line that differs from one on the list only in its capitals, in how wide its spaces are, or by
  invisible characters, is taken to be that line.
- A list needs at least two workers to be locked. Until it's locked, it can be deleted.
- Ticking the same lines and grades again brings back the earlier entry, and adds none.
- A group with nobody in it is turned away, and isn't recorded.
- An imported wage sheet only adds workers, and adds none if any row is wrong or repeats a card.
  Its pay is in plain digits, with commas only for thousands or lakhs, so 1E+04 is refused. So
  is a row whose quoted cells could hold a whole other row, as happens with ditto marks.
- In a sheet that's separated by commas, a row is refused if its pay is just one or two digits and
  its next cell begins with a digit, since that may be 12,500. A pay of 12 is then written 12.00.
- The sample factory can only be loaded while there are no lists. It fills the two months before
  this one and leaves them open. Once locked, they're as permanent as any other.
- Staff see each auditor's email address with their name, wherever the history shows who asked.
- An auditor's history stays with their account when it's disabled or its role is changed.
