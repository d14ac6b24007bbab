# Notes

## Open questions
None.

## Rules that always hold
Who may do what:
- An **auditor** sees the locked months, how many workers are in each line and grade, and their own
  questions. They ask for totals, compare their own answers, preview and take reports, and keep
  their own minimums. They never see a worker's name, card number or pay, who has joined or left, a
  mark, a month that isn't locked, or another auditor's questions, reports, minimums or address.
- A **clerk** enters and locks each month's list, sees all pay and every auditor's questions, and
  invites and disables auditors. Clerks don't ask questions, compare answers, or preview or take
  reports. They never see a minimum, a due or a shortfall.
- An **admin** does all that a clerk does, gives out roles, and can load the sample factory.
- Anyone else sees only the sign-in form.

The desk:
- No combination of one auditor's totals, from reports, comparisons and questions, added, subtracted
  or scaled, ever gives one worker's pay, even when they're sent at once. Cards that are marked as
  one worker count as one.
- All of an auditor's months are tested together, as if a worker's pay were the same in each. No
  answer is ever forgotten, and there's no cap on questions.
- Each account has its own history. Two auditors who pool their answers can work out a worker's pay,
  and so can one person with two accounts, so nobody can create their own.
- A total is refused only if it would complete such a combination, so a total of two workers is
  given. A refused question doesn't count against later ones.
- If a question is too hard to test, the auditor is told so, and nothing else is told or saved.
- A refusal depends only on who is in the groups, and never on what anyone is paid.
- A total is exactly the pay of the workers who are on a ticked line and in a ticked grade.
- Questions are only asked about a locked list.
- Every question that's answered or refused goes in the history, under the name of whoever asked
  it, and is never changed or removed.

Reports:
- Each part of a report is an ordinary question. Ticks that were asked before bring back their entry.
- A preview tells no amount, saves nothing and rules out no later question. If the auditor asks
  nothing else meanwhile, the report matches it.
- No pay and no minimum changes a preview, what a report asks, or what's refused.
- Every amount and shortfall that an auditor sees follows from their history's totals, the head
  counts and their own minimums.
- A report or a preview that's cut short, or meets a question that's too hard to test, stops and says
  that it's unfinished. An untested part never looks refused. Taking the report again carries on.
- With 5,000 workers on 40 lines, after three years of monthly full reports, a preview and a report
  each take under two minutes and show progress. Nobody's save waits over five seconds. That covers
  all seven grades, with up to 6% of the workers replaced and 10% changing line each month.

Comparisons:
- Comparing an answer asks an ordinary question about the month before, which goes in the history.
  It has no preview. Ticks that were asked before bring back their entry. Opening an answer asks
  nothing.
- An earlier total that's shown is exactly what that group was paid in that month. For a report's
  part, that's the group that it names, even if it shares its question with other parts.
- The changes follow from the two totals and head counts that are shown beside them.
- If the earlier total is refused, the auditor sees why, and no earlier amount and no changes.

The lists:
- Only clerks and admins change a list or a mark.
- A month has one list, and a card number is on it once. A locked list has each worker once.
- A card number is one worker's for good, and a wrong mark stays once it's locked.
- No mark changes who was in a group that has already been asked about. A mark is only made or taken
  back while its new card is on no locked list, and either is a change to each open list with it.
- A locked list is never changed, unlocked or deleted, by anyone.
- Nobody locks a list that has changed since they last saw it.
- An import adds every worker in the sheet, each from their own row, or adds nobody.

## Other rules
- A month can't be started before it has begun in Dhaka.
- Pay is in taka, to the paisa, and is more than 0 and at most 10,000,000. Grades run from 1 to 7.
- A card number has up to 20 English letters, digits or dashes, and is saved in capitals. 042 and 42
  are the same card, which is saved as it's already written on any list. To correct one, remove the
  worker and add them again.
- A line that differs from one on the list only in its capitals, in how wide its spaces are, or by
  invisible characters, is taken to be that line.
- No worker is added, edited or imported on a line that's called "All lines", matched in that way,
  or that has a line break in its name. A list that already has such a line still opens, and can be
  copied, locked and asked about. To edit one of that line's workers, give them another line.
- An open list shows who has joined, which is anyone on no locked list, and who has left since the
  nearest earlier locked list. The question before locking gives both counts, and the lock is
  refused if they've changed since.
- Staff can mark a joiner as the same worker as any card on a locked list, unless that worker is on
  this list too. The desk never guesses. A card may change again.
- A list shows the marks whose new card is on it. A mark stays if its card is removed or its list is
  deleted, and shows again when the card is next added. To change one, take it back first.
- A list needs at least two workers to be locked. Until it's locked, it can be deleted.
- Ticking the same lines and grades again brings back the earlier entry, and adds none.
- A group with nobody in it is turned away, and isn't recorded.
- An imported wage sheet only adds workers, and adds none if any row is wrong or repeats a card.
  Its pay is in plain digits, with commas only for thousands or lakhs, so 1E+04 is refused.
- A sheet's separator is whichever of tabs, commas, semicolons and bars gives the five headings, and
  the first of those if two do. With tabs, a quotation mark is ordinary text unless its cell begins
  with one, spaces aside.
- In a sheet that's separated by commas, a row is refused if its pay is just one or two digits and
  its next cell begins with a digit, since that may be 12,500. A pay of 12 is then written 12.00.
- The sample factory can only be loaded while there are no lists. It fills the two months before
  this one and leaves them open. Once locked, they're as permanent as any other.
- Staff see each auditor's email address with their name, wherever the history shows who asked.
- A restored backup leaves auditors signed in. Whoever restores it disables them, as README.md says.
- An auditor's history stays with their account when it's disabled or its role is changed.

Reports and minimums:
- A report asks for the factory, each grade from the lowest number, and each line in the grid's order.
  A summary ends there. A full report goes on to each cell that has workers, by largest head count,
  then line, then grade. Last, for each line that was given and has both given and refused cells, it
  asks for its rest, which is the grades of its refused cells.
- Parts that have the same ticks, as in a factory with one line, share one question.
- An auditor has one report for a month. A full one includes the summary, and takes its place in
  their list. Reopening one asks nothing.
- The page takes a report one question at a time, so leaving it cuts the report short. An unfinished
  report has no rests until every part before them has been asked.
- A preview starts over if the auditor's history grows while it runs. Staff aren't told of previews.
  The page only offers to go on once one has finished, or has met a question that's too hard.
- A minimum has a grade, a first month, which may be in the future, and an amount within pay's limits.
  It holds until that grade's next one starts. Entering the same grade and month again replaces it.
- A given total's due is the sum of its workers' current minimums for its month. It's short if it's
  under that, and isn't judged if any of its workers' grades has no minimum. A ticked grade that has
  nobody in the group needs none. A refused part has no due.
- A report lists its short parts first, largest shortfall first, with ties in asking order. Its
  download is in asking order. Only a short part has a shortfall there, and one that isn't judged
  names the grades that lack a minimum in place of its due.

Comparisons:
- The month before is the latest locked month that's earlier than the question's, as the button is
  pressed. If there's none, there's no button. Nor is there for a refused question, or for staff.
- The same group is whoever was on those lines and in those grades then. Lines match as they do
  within a list, and lines and grades that the earlier month lacks are passed over.
- At the desk and in the history, an answer that says "All lines" is compared with every line that
  the earlier month had, and "All grades" likewise. It says so whenever all of its month's were
  ticked, even if that's just one.
- A part that's opened from a report is compared as a line in every grade, a grade on every line,
  or just a cell's or a rest's own line and grades. Only the factory's part means everyone.
- If nobody was in the group then, the auditor is told so, sees no changes, and nothing is recorded.
- The head count, the total and the average are each up, down or have no change. The average's is a
  percentage of the earlier one, from unrounded averages, to one decimal place, with halves away
  from zero. 0.0% is no change.
- A report's given and refused parts open their answers, under the part's name, and so do those in
  its list of short parts.
