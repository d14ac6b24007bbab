# Wage Totals for Auditors

This web app lets outside auditors check a garment factory's wages without learning what any one worker earns. A clerk enters or imports each month's workers, and locks the list. An auditor ticks lines and grades to ask for that group's total pay. The desk refuses any total that, with their earlier answers from any month, would give away one worker's pay. Both sides see the history.

## Try it
You need Stet, and Node 22.15 or later. Run this in the project's folder. It starts a new desk in data/. A lock is permanent, so remove that folder when you've finished with the sample.

    ADMIN_EMAIL=admin@example.com ADMIN_PASSWORD=try-the-wage-desk stet run

1. Open http://127.0.0.1:8080, and sign in with that address and password.
2. Press "Load a sample factory". Open the later of its two months, and press "Lock list" and then "Lock for good".
3. Under People, invite an auditor at ann@example.com. No mail is sent, and their link is printed in the terminal.
4. Open that link, choose a password, and sign in as the auditor.
5. Tick Cutting, leave every grade ticked, and press "Ask for their total". You're given **Tk 235,180.00 for 15 workers.**
6. Untick Grade 1, which leaves 14 workers, and ask again. That's **refused,** and the page shows why: question 1 less question 2 would be one worker's pay.

An auditor can also enter the minimum wage under Minimums, and take a month's report under Reports. It asks for every line and grade, and shows which totals fall short. Keep its page open while it runs, or open it again to carry on. An answer can be compared with the month before, too.

NOTES.md has the rules. AGENTS.md says where the code is, and how to test it.

## Warnings
- **Two accounts' totals can give away a worker's pay,** since each account has its own history. Give each auditor just one. The desk can't stop two auditors from pooling their answers.
- **A changed card that nobody marks counts as a newcomer,** and two months' totals can then give away a real newcomer's pay. So before you lock a list, open "Joined and left", and mark each card that was reissued or mistyped. Later sheets need no marking. Once the list is locked, no mark on it can be made or corrected.
- **Give each newcomer a card number that has never been used.** The first release also took 042 and 42 for two workers, so lists that it locked with both have the same gap as an unmarked card.
- **Small groups tell a lot.** A total is an upper limit on each worker's pay, and a total of just the minimum times the head count shows everyone's, unless someone is underpaid. If one worker replaces another and no other pay changes, two months' totals give the difference between their pay.
- **Every answer can rule out later questions,** including those of a report or a comparison, so ask what matters most first. A total may be refused though pay has changed, since the desk treats pay as the same in every month.
- **A month's only line counts as "All lines"** at the desk and in the history, so it's compared with the whole earlier factory. Open that line's part of a report to compare just the line.
- **An import can save the wrong pay or line,** so sort the list by pay and look over its lines before you lock it. Between commas, a cell with a comma in it needs quotes. The import catches 12,500 without them, but if the row leaves off its last cell, 125,000 is saved as 125, 12500,50 as 12,500, and a name's comma shifts the cells after it. Nor does it catch cells that a spreadsheet has already split.
- **Some fair sheets are refused.** A row is one line of text, so a quoted note of two lines is refused, as a ditto mark is. Unless the sheet has tabs, a name with a quotation mark in it needs CSV's quoting. A sheet can be up to about 2 MB, so import a larger one in parts.

## What's proved, and what's only tested
The proofs are about the server, and the sums behind a comparison's changes. These are proved:
- No combination of one auditor's totals leaves one worker's pay, however old the totals are. Cards that are marked as one worker count as one.
- A question about anyone on a locked list goes in the history, unless it's too hard to test. It's refused only if its total would complete such a combination.
- An answer's total is exactly what the list says that the ticked workers were paid. A refusal has no total.
- No pay, earlier total or minimum changes a refusal, its reason, a preview, or what a report or a comparison asks.
- An auditor's months, head counts, history, minimums and reports only show pay through saved totals. Only four functions can open a saved payslip, total or minimum.
- Only an auditor asks, in their own name, about a locked list. Their history has all of their questions and nobody else's, and staff get everyone's. Nobody changes or removes a question or a total, or changes another's minimums or reports.
- Only staff change a list or a mark. A list is only locked at the version that the clerk saw, and nobody then changes, unlocks or deletes it. No mark changes who is in its groups.
- Each total in a report is an answer from that auditor's history, and is the pay of the workers that its part asked about.
- A due is the sum of each grade's head count times its latest minimum that has started. A total is short just if it's under that, and isn't judged if one of its workers' grades has no minimum.
- Only the auditor who was given an answer can compare it. That asks about just the same group, in the latest earlier month that's locked. The changes are the exact differences, and the average's percentage is rounded to the nearest tenth.

These are checked on every call, which fails if the check does:
- The elimination that judges a question isn't proved, but its evidence has to pass a check that is.
- A list gets a new version whenever its workers or their marks change. No list is locked with a worker on it twice, and every worker has a line, a grade and a payslip.
- Only staff set someone else's name.

Everything else is only tested, in part by sending generated factories through the real server and comparing its answers with a plain model's. That includes:
- **All that the page shows,** all head counts, and which figures and minimums are passed to the sums for dues and changes.
- That a list holds what the clerk typed, copied, imported or marked, which spellings are one card or line, who has joined or left, and that only the request to lock a list locks one.
- The month, group and auditor that are shown with a question, and that a refusal's explanation does leave one worker.
- That the elimination finds good evidence, and that no question in an ordinary audit is too hard.
- Which parts a report has, that it shows every total that was given, and that it matches its preview.
- Whether a comparison is of all lines or all grades, and that it's of the part that was opened.
- Accounts and roles, that an auditor can't make the staff's requests, and that no other request shows them open lists, marks, or anything of another auditor's.
- Requests that are sent at once, lost replies, crashes and screens that are out of date.

The proofs are about one account and one worker's exact pay, so they don't cover the warnings above. They trust Stet's sign-in and store. They start from an empty desk, and don't vouch for a restored backup or for rows that another release saved. They say nothing of a request that hits an internal error or runs out of time, which tells and saves nothing, or of how long a reply takes. Beyond the proofs above, they don't stop new code from testing an exact guess at a saved amount, or from seeing a minimum's grade and month.

## Speed and limits
Other saves wait while a question is tested. In these factories, 3% of the workers are replaced each month and 2% change line. An ordinary audit asks for the factory, each grade, each line and each cell. Random ticks take half of the lines at a time.

| Questions | Workers | Lines | Months | How far it got | Slowest question |
|-|-|-|-|-|-|
| Ordinary | 5,000 | 40 | 36 | All 7,380 | 0.2 s |
| Ordinary | 1,200 | 20 | 36 | All 3,780 | 0.1 s |
| Random | 5,000 | 40 | 12 | Gave up on the 1,865th | 4.3 s |
| Random | 1,200 | 20 | 36 | Gave up on the 1,859th | 2.7 s |
| Random | 5,000 | 120 | 3 | Gave up on the 537th | 4.8 s |

The desk gives up after a fixed amount of arithmetic, which takes up to about five seconds, or longer on a busy machine. The server also stops any request at 10 s or 256 MiB. **A history never shrinks,** so that account's later questions stay slow, hold up the clerks' saves, and may well fail too. By the third year, a refusal's explanation can have over a thousand terms.

With 5,000 workers on 40 lines, the 36th monthly report took 29 s in such a factory, and its preview 15 s. With seven grades, 6% replaced and 10% changing line, they took 83 s and 41 s, and a clerk's saves took up to 0.3 s. **More turnover takes longer,** even in a smaller factory, and a network adds a round trip for each part. slow/long_audits.sh measures all of this.

## Putting it online
Stet's pages are experimental, and `stet doc KNOWN.pages` lists their known bugs. Run `stet release --verify --target x86_64-linux-gnu` and then `stet deploy docker`, and ship everything in out/ with these settings. `stet doc DEPLOY BACKUPS` has the rest.
- HOST=0.0.0.0 serves other machines, and PORT is 8080 by default. HOSTS lists the site's names, separated by commas. The server refuses any other, apart from an address or a local name such as localhost.
- STET_BEHIND_PROXY=https says that a proxy in front of it handles TLS. With no proxy, set it to `none`. Passwords and cookies then travel unencrypted.
- ADMIN_EMAIL and ADMIN_PASSWORD add an admin. Use an address that's yours, since its mail can reset the password. Any admin can demote or disable another. If none can sign in, a new address adds one.
- SMTP is the mail relay's HOST:PORT, and SMTP_LOGIN is user:password@HOST if it needs a login. MAIL_FROM is the sender's address, and SITE_URL is where a mail's links lead.
- DATA is the folder that it saves in, on a disk that lasts. After the first start, set DATA_THERE=1, so that it won't start empty if that disk is missing. Back it up with `out/backup --from FOLDER --to NEW_FOLDER`, and never with cp. It and its backups hold everyone's pay and each auditor's minimums, unencrypted.

**A restored backup forgets the questions since it was made, but their auditors don't,** so it can give away a worker's pay. It can't tell you who they were, and they're still signed in. Start it where only you can reach it, with no HOST or proxy, and disable every auditor who may have asked one.

## Page parts
The grids for ticking and for a report are plain tables, and not extra/data_table, since they're never sorted, searched or paged. One has columns to tick, and the other has totals along two edges. Short parts are a list in a fixed order, and a comparison is two cards that stack on a phone. Workers are edited in a dialog and not in data_table's grid, so that a clash with another clerk's edit is shown and settled.
