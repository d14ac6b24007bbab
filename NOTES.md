# Notes

## Rules that always hold
Who may do what:
- An **auditor** sees the locked months, their head counts by line and grade, and their own
  questions, reports and minimums. They never see a worker's name, card number or pay, who has joined
  or left, a mark, an open month, or anything of another auditor's, including their address.
- A **clerk** keeps and locks the lists and their marks, sees all pay and every auditor's questions,
  and invites and disables auditors. An **admin** also gives out roles, and can load the sample
  factory. Neither asks, compares or previews anything, or sees a minimum, a due or a shortfall.
- Anyone else sees only the sign-in form. Each account has its own history, so nobody can create
  their own.

Questions, which include each part of a report and the earlier half of each comparison:
- No combination of one account's totals, added, subtracted or scaled, ever gives one worker's pay,
  even when they're sent at once. All months are tested together, as if a worker's pay were the same
  in each, and cards that are marked as one worker count as one.
- A total is refused only if it would complete such a combination, so a total of two workers is
  given. A refused question doesn't count against later ones, and there's no cap on questions.
- No pay and no minimum changes what's refused, a preview, or what a report or a comparison asks.
- A question is about a locked list. Its total is exactly that month's pay of the workers who are on
  a ticked line and in a ticked grade. A comparison's is of the group that was named, even if several
  of a report's parts share one answer.
- Every question that's answered or refused goes in the history under the name of whoever asked it.
  It's never changed, removed or forgotten, even if the account is disabled or its role changes.
- If a question is too hard to test, the auditor is told so, and nothing else is told or saved.
- Every amount, shortfall and change that an auditor sees follows from their history's totals, the
  head counts and their own minimums. A refusal comes with its reason, and with none of those.

Reports:
- A preview tells no amount, saves nothing and rules out no later question. If the auditor asks
  nothing else meanwhile, the report matches it.
- A report or a preview that's cut short, or meets a question that's too hard to test, stops and says
  that it's unfinished. An untested part never looks refused. Taking the report again carries on.
- With 5,000 workers on 40 lines, after three years of monthly full reports, a preview and a report
  each take under two minutes and show progress. Nobody's save waits over five seconds. That covers
  all seven grades, with up to 6% of the workers replaced and 10% changing line each month.

Lists:
- A month has one list, and a card number is on it once. A locked list has each worker once.
- Nobody locks a list that has changed since they last saw it, and nobody changes, unlocks or deletes
  a locked one.
- A card number is one worker's for good, and no mark changes who is in a locked list's groups. So a
  mark is only made or taken back while its new card is on no locked list, and either is a change to
  each open list with that card.
- An import adds every worker in the sheet, each from their own row, or adds nobody.

## Other rules
Lists:
- A month can't be started before it has begun in Dhaka.
- A list needs at least two workers to be locked. Until it's locked, it can be deleted.
- Pay is in taka, to the paisa, and is more than 0 and at most 10,000,000. Grades run from 1 to 7.
- A card number has up to 20 English letters, digits or dashes, and is saved in capitals. 042 and 42
  are the same card, which is saved as it's already written on any list. To correct one, remove the
  worker and add them again.
- Two lines are the same if they differ only in their capitals, in how wide their spaces are, or by
  invisible characters. A list keeps one spelling of each.
- No worker is added, edited or imported on a line that's the same as "All lines", or that has a line
  break in its name. An older list with such a line can be copied, locked and asked about.
- The sample factory can only be loaded while there are no lists. It fills the two months before
  this one and leaves them open.

Marks:
- An open list shows who has joined, which is anyone on no locked list, and who has left since the
  latest earlier month that's locked. The question before locking gives both counts, and the lock is
  refused if they've changed since.
- Staff can mark a joiner as the same worker as any card on a locked list, unless that worker is on
  this list too. The desk never guesses. A card may change again. To change a mark, take it back first.
- A list shows the marks whose new card is on it. A mark stays if its card is removed or its list is
  deleted, and shows again when the card is next added.

Imports:
- A sheet only adds workers, and is refused if any row is wrong or repeats a card. Its pay is in
  plain digits, with commas only for thousands or lakhs, so 1E+04 is refused.
- Its separator is whichever of tabs, commas, semicolons and bars gives the five headings, and the
  first of those if two do. With tabs, a quotation mark is ordinary text unless its cell begins with
  one, spaces aside.
- With commas, a row is refused if its pay is just one or two digits and its next cell begins with a
  digit, since that may be 12,500. A pay of 12 is then written 12.00.

Questions:
- Ticks that were asked before bring back their entry, and add none. So a report's parts that have
  the same ticks share one question. Opening an answer or reopening a report asks nothing.
- A group with nobody in it isn't recorded. The auditor is told so, also in a comparison.
- An answer says "All lines" or "All grades" if all of its month's were ticked, even if that's just
  one.
- Staff see each auditor's email address with their name, wherever the history shows who asked.

Reports and minimums:
- A report asks for the factory, each grade from the lowest number, and each line in the grid's order.
  A summary ends there. A full report goes on to each cell that has workers, by largest head count,
  then line, then grade. Last, for each line that was given and has both given and refused cells, it
  asks for its rest, which is the grades of its refused cells. There are no rests until every part
  before them has been asked.
- An auditor has one report for a month. A full one includes the summary, and takes its place in
  their list.
- A preview starts over if the auditor's history grows while it runs. Staff aren't told of previews.
  The page only offers to go on once one has finished, or has met a question that's too hard.
- A minimum has a grade, a first month, which may be in the future, and an amount within pay's limits.
  It holds until that grade's next one starts. Entering the same grade and month again replaces it.
- A given total's due is the sum of its workers' current minimums for its month. It's short if it's
  under that, and isn't judged if any of its workers' grades has no minimum.
- A report lists its short parts first, largest shortfall first, with ties in asking order. Its
  download is in asking order. Only a short part has a shortfall there, and one that isn't judged
  names the grades that lack a minimum in place of its due.
- A report's given and refused parts open their answers under the part's name, and so do those in
  its list of short parts.

Comparisons:
- An answer is compared with the latest earlier month that's locked as the button is pressed. If
  there's none, there's no button. Nor is there for a refused question. There's no preview.
- It's compared with whoever was then in the group that it names, where "All lines" and "All grades"
  mean all that the earlier month had, and those that it lacks are passed over. If it's opened from a
  report, that's the part's group: everyone for the factory, a line in every grade, a grade on every
  line, or a cell's or a rest's own line and grades.
- The head count, the total and the average are each up, down or have no change. The average's is a
  percentage of the earlier one, from unrounded averages, to one decimal place, with halves away
  from zero. 0.0% is no change.
