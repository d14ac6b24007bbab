# Wage Totals for Auditors

A payroll question desk for a garment factory. A clerk enters or imports a month's workers, and locks the list. Outside auditors tick lines and grades to ask for a group's total pay. The desk refuses any total that, with that auditor's earlier answers from any month, would give away one worker's pay, and shows them the sum that it stopped. Both sides see the history. An auditor can also take a month's report, which asks for every line and grade and sets each total against their own figures for the minimum wage, and compare any answer with the month before.

    ADMIN_EMAIL=you@example.com ADMIN_PASSWORD=… stet run --watch    # http://127.0.0.1:8081
    stet test

Both need Node 22.15 or later. Sign in as the admin, load the sample factory, and lock a month. Then invite an auditor from People. Until mail is set up, their link is printed in the terminal. As the auditor, ask for Cutting, and then for Cutting without grade 1.

NOTES.md has the rules, and what the desk doesn't protect against.

## Reports and minimums
Under Minimums, an auditor enters each grade's minimum and the month that it starts. Under Reports, they choose a locked month, see which parts would be given or refused, and then take the report. Its parts are ordinary questions, so a report can rule out later ones, including another month's. Keep the page open while it runs. If it's cut short, open it again and carry on.

share/report_plan.stet says what a report asks, src/reports.stet previews, takes and reads it, and share/dues.stet works out what's due.

## Comparing with the month before
An auditor's answer has a button for this at the desk, in their history and in a report, where a part's total opens it. **A comparison asks an ordinary question about the earlier month.** So it goes in the history, can rule out later questions, and is refused if it would give away a worker's pay, as when the group has gained just one newcomer. The auditor then sees why, and no changes.

A report's part is compared as the group that it names. So in a month whose only line is Packing, the Packing part is compared with Packing, and the factory's with everyone, though they share one question. In the history that question says "All lines", and is compared with everyone.

src/comparisons.stet finds the same group, and site/src/changes.stet works out the changes.

## Changed cards
Before you lock a list, open "Joined and left", and mark each card that was reissued or mistyped as the worker that it belongs to. Later sheets need no marking. **A changed card that nobody marks still counts as a newcomer,** and two months' totals can then give away a real newcomer's pay. It can't be marked once it's on a locked list.

**Give each newcomer a card number that has never been used.** A number is one worker's for good, and a wrong mark stays once its list is locked.

## Importing
**A row is one line of text.** A sheet is refused if a quoted cell or heading runs past the end of its line, even a fair note of two lines in a column that's ignored, since a ditto mark looks just the same. The clerk is told the row where the quote opens, and has to remove the ditto mark or line break.

A sheet can be up to about 2 MB. Import a larger one in parts, or drop its unused columns.

In a sheet that's separated by commas, pay with a comma in it needs quotes. Without them, 12,500 is two cells, so the import refuses pay of one or two digits if the next cell begins with a digit. That doesn't catch three digits before the comma: if the row also leaves off its last cell, 125,000 is saved as 125. Nor does it catch a decimal comma, as in 12500,50, a comma that splits another column, or a sheet that a spreadsheet has already split and that's pasted with tabs. So sort the list by pay before you lock it.

## How it decides
src/elimination.stet writes each group as equations about who joined, moved or left. src/peeling.stet settles most of them by counting, and src/equations.stet solves the rest by Gaussian elimination, with integers of any size. It comes back with evidence one way or the other:
- For a refusal, a weight for each total that leaves just one worker.
- For an answer, a rise or a cut for every worker that leaves all the totals as they are.

src/disclosure.stet checks that evidence. src/promises.stet says what all this has to achieve, in terms of the saved rows, and is the place to start reading. src/state.stet has the saved data and its rules, and src/access.stet says who may see it. The page is in site/.

## What's proved, and what's only tested
The proofs are about the server, apart from the sums behind a comparison's changes. **What the page shows, and which figures it passes to those sums, is only tested.** So are all head counts.

Proved of what's saved, whatever request changes it:
- No combination of one auditor's totals leaves one worker's pay. That counts every answer that they've had, however old. Cards that are marked as one worker count as one, however often the card has changed.
- An answered question's total is exactly what the list says that the ticked workers were paid. A refused question has no total.
- Only an auditor asks a question, in their own name, about a locked list. Nobody changes or removes a question or a total.
- Only a clerk or an admin changes a list or a mark.
- Nobody changes, unlocks or deletes a locked list. A list has to be saved before it can be locked, and is locked at the version that was saved.
- No mark changes who is in any group of a locked list. A mark always leads to a card on a locked list, and is final once its own card is on one.
- Nobody changes another's minimums, or their list of reports.

Proved of what each request does today:
- **Asking.** If an auditor ticks anyone on a locked list, their history then has a question about just those workers, unless it's too hard to test. A new question is refused only if its total would complete a combination that leaves one worker's pay. No group's pay is too large or too small to add up.
- **Refusals.** No pay, earlier total or minimum changes whether a question is refused, or the reason that's given. Nor does one change a preview, or which question a report or a comparison asks.
- **Who sees pay.** An auditor's months, head counts, history, minimums and reports stay the same whatever the payslips say, so they only show pay through saved totals. Auditors are offered just the locked months. Only four functions, in src/access.stet, can open a saved payslip, total or minimum, and the one that adds up pay is only used to save an answer and to check it.
- **The history.** An auditor's has all of their questions and nobody else's, and staff get everyone's. Each answer comes with its true total, and no refusal has one.
- **Reports.** Each total is an answer from that auditor's history, and is the pay of the workers that its part asked about. A part with no total has no due, and isn't called short.
- **Dues.** The minimums that are looked up for an auditor are all of theirs, and nobody else's. A group's due is the sum, over its grades, of the head count times the latest minimum that has started. A total is short just if it's under that, and by the difference. It goes unjudged just if one of its workers' grades has no minimum. Counting the group's workers in each grade is only tested, and so is giving that sum the right total, group and minimums.
- **Comparisons.** Only the auditor who was given an answer can compare it. That finds or adds a question in their history about the latest earlier month that's locked, and about just those who were then on the answer's lines and in its grades, or in the group that a report's part names if one is passed. If there's no such question, nobody was. Which spellings are one line, whether an answer is for all lines or all grades, that it's that part's answer, and that the page passes the part that was opened, are only tested.
- **A comparison's changes.** The changes in head count and total are the two months' differences. The average's is the exact percentage, to the nearest tenth, with halves away from zero.
- **Locking.** Just the list that the clerk chose is locked, and only if it's still at the version that they saw.

Where those proofs stop:
- They're about one account's totals, and know workers only by their cards and marks. Two accounts' totals, or a changed card that nobody marked, can give away a worker's pay.
- They're about one worker's exact pay. A small group's total is still an upper limit on each one's, and a total of just the minimum wage times the head count shows everyone's.
- They treat each worker as having the same pay in every month. So a total may be refused though pay has changed.
- They take Stet's word that sign-in finds the right person, and that the store keeps its rows and makes one change at a time.
- They start from an empty desk, and so don't vouch for rows that another release saved, or for a restored backup.
- They're about requests that finish. One can still hit an internal error or run out of time, and then nothing is told or saved. They say nothing of how long a reply takes.
- Code could test an exact guess at a saved payslip, total or minimum without opening it. That's only ruled out as far as "Refusals" and "Who sees pay" say. Any code can also see a minimum's grade and month.

Checked on every call, which fails if the check does:
- The elimination isn't proved, but its evidence for each answer or refusal has to pass a check that is. That it always finds good evidence is only tested.
- A list gets a new version whenever its workers or their marks change.
- No list is locked with a worker on it twice, and every worker has a line, a grade and a payslip.
- Only staff set someone else's name.

Only tested, besides what's named above:
- That a list holds what the clerk typed, copied or imported, with each card and line saved one way however it's written, and that no other request locks a list.
- That an import adds every worker from their own row or adds nobody, and that nobody is put on a line that's called "All lines" or has a line break.
- Who is shown as having joined or left, that a mark is saved for the card that the clerk chose, and that it's turned away if that worker is on the list.
- The month, lines, grades and auditor's name that are shown with a question, and that a refusal's explanation does leave one worker.
- That no question in an ordinary audit is too hard to test.
- Which parts a report has, their names and order, that it shows every total that was given, and that it matches its preview.
- Which answers have the button to compare, and that a group with nobody in it the month before is reported as such, and not recorded.
- That nobody else can tell what an auditor's minimums are, or open their report.
- That an auditor can't make the staff's requests, and learns nothing of open lists, marks or other auditors' addresses.
- That no other request shows an auditor someone else's questions.
- Questions, comparisons and reports that are sent at once, lost replies, crashes and screens that are out of date.
- Accounts and roles, and that nobody can create their own account.

The tests of questions, reports and comparisons send generated factories through the real server, and compare its answers with a plain model's.

## Speed
Other saves wait while a question is tested. In an ordinary audit, 3% of the workers are replaced each month and 2% change line, and one auditor asks for the factory, each grade, each line, and each grade on each line. Random ticks take half of the lines at a time, in any month.

| Questions | Workers | Lines | Months | How far it got | Slowest question |
|-|-|-|-|-|-|
| Ordinary | 5,000 | 40 | 36 | All 7,380 | 0.2 s |
| Ordinary | 1,200 | 20 | 36 | All 3,780 | 0.1 s |
| Random | 5,000 | 40 | 12 | All 2,600 that were tried | 2.4 s |
| Random | 1,200 | 20 | 36 | Gave up on the 1,859th | 2.7 s |
| Random | 5,000 | 120 | 3 | Gave up on the 537th | 5.2 s |

The desk gives up after a fixed amount of arithmetic, which took up to about five seconds here. The auditor is then told that it couldn't test the question against their earlier answers, and that nothing was told or saved. The page says the same if the server stops the request first, at 10 s or 256 MiB. A history never shrinks, so that account's later questions may well fail too. In a small factory, the sum that explains a refusal can have over a thousand terms by the third year.

A preview or a report makes one call for each part, so other saves only wait for one question at a time. These are for 5,000 workers on 40 lines, after 35 full reports. Other audits shared the machine. There was no network between, so add a round trip for each part.

| Grades | Replaced each month | Changing line | Parts | Next preview | Its report |
|-|-|-|-|-|-|
| 4 | 3% | 2% | 220 | 15 s | 29 s |
| 7 | 6% | 10% | 354 | 41 s | 83 s |

In Chromium, on a quieter machine, the second row's took 41 s and 76 s. That's as much turnover as NOTES.md's two minutes cover, and **more turnover takes longer.** A clerk's saves took up to 0.3 s meanwhile. A comparison is at most one question, and comparing each given part of those reports took up to 0.3 s.

slow/long_audits.sh measures both tables, apart from the first one's third row, which is from an earlier release. test/large_factory.py checks by its own elimination that the totals that were given are safe together, and slow/year_audit.sh runs that on twelve months.

## Page parts
The grid of lines and grades is a plain table, and not extra/data_table. Its columns are ticked as well as its rows, and it's never sorted, searched or paged. A report's grid is plain too, since each cell is a part with figures of its own, and it has totals along two edges. Its short parts are a list, whose order is fixed. A comparison is two cards, which stack if a phone has no room for both. Workers are edited in a dialog and not in data_table's grid, so that a clash with another clerk's edit is shown and settled.

## Putting it online
Stet's pages are experimental, and `stet doc KNOWN.pages` lists their known bugs.

For a hosting service, run `stet release --verify --target x86_64-linux-gnu` and then `stet deploy docker`, which adds a Dockerfile and out/backup. Ship everything in out/, and give it these settings. `stet doc DEPLOY BACKUPS` has the rest.
- HOST=0.0.0.0 serves other machines, and PORT is 8080 by default. HOSTS lists the names that people call it by, separated by commas, such as notes.example.com or a router's nas.lan or nas.fritz.box. The server refuses any other, apart from an address or a local name such as localhost.
- STET_BEHIND_PROXY=https says that a proxy in front of it handles TLS. With no proxy, as on a local network, set it to `none`. Passwords and cookies then travel unencrypted.
- DATA is the folder that it saves in, which has to be on a disk that lasts. After the first start, set DATA_THERE=1, so that it won't start empty if that disk is missing. Back it up with `out/backup --from FOLDER --to NEW_FOLDER`, and never with cp.
- ADMIN_EMAIL and ADMIN_PASSWORD add an admin. Use an address that's yours, since its mail can reset the password. If no admin can sign in, a new address adds another.
- SMTP is the mail relay's HOST:PORT, and SMTP_LOGIN is user:password@HOST if it needs a login. MAIL_FROM is the sender's address, and SITE_URL is where a mail's links lead.
- A restored backup forgets the questions since it was made, but their auditors don't. It can't tell you who they were, and they're still signed in. So start it where only you can reach it, with no HOST or proxy, and disable every auditor who may have asked one. The data folder and its backups hold everyone's pay, and each auditor's minimums, unencrypted.
- Any admin can demote or disable another.
