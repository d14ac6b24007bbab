# Wage Totals for Auditors

A payroll question desk for a garment factory. A clerk enters or imports a month's workers, and locks the list. Outside auditors tick lines and grades to ask for a group's total pay. The desk refuses any total that, with that auditor's earlier answers from any month, would give away one worker's pay, and shows them the sum that it stopped. Both sides see the history.

    ADMIN_EMAIL=you@example.com ADMIN_PASSWORD=… stet run --watch    # http://127.0.0.1:8081
    stet test

Both need Node 22.15 or later. Sign in as the admin, load the sample factory, and lock a month. Then invite an auditor from People. Until mail is set up, their link is printed in the terminal. As the auditor, ask for Cutting, and then for Cutting without grade 1.

NOTES.md has the rules, and what the desk doesn't protect against.

## How it decides
src/elimination.stet runs Gaussian elimination on who is in each group, with integers of any size. It comes back with evidence one way or the other:
- For a refusal, a weight for each total that leaves just one worker.
- For an answer, a rise or a cut for every worker that leaves all the totals as they are.

src/disclosure.stet checks that evidence, and is the place to start reading. src/state.stet has the saved data and its rules, and src/access.stet says who may see it. The page is in site/.

## What's proved, and what's only tested
Proved:
- Evidence that passes its check is right. For an answer, no combination of those groups' totals leaves one worker's pay, and for a refusal, there's one that does.
- A question's verdict and its explanation stay the same, whatever the saved pay and the earlier totals are. That the routes send nothing more is only tested.
- No mutation lets anyone but a clerk or an admin change a list.
- No mutation changes, unlocks or deletes a locked list, or changes or removes a question or a total.
- A question is only saved for an auditor, in their own name, about a locked list.
- Only three functions, in src/access.stet, can open a saved payslip or total. The one that adds up pay only does so for a question that's recorded as answered, and the one that reads a total gives an auditor only those that they own.

Checked on every call:
- The elimination itself isn't proved. If its evidence failed the check, the request would fail, and nothing would be told or saved.
- Before an answer is saved, a rule tests all of that auditor's answers together again. Another checks that a total belongs to the auditor whose question it answers.

Only tested:
- Finding an auditor's earlier answers and who is in each group, and adding up their pay. Generated histories go through the real server, and each verdict and total is compared with a plain model's.
- Questions that are sent at once, lost replies, restarts and screens that are out of date.
- That an auditor learns nothing of names, open lists or other auditors' questions.
- Importing, accounts, and all of the page.

## Speed
Other saves wait while a question is tested. With 5,000 workers over three months, that took 0.1 s after 90 questions, and 0.3 s after 500. Random ticks of 20 lines at a time are far slower: 0.8 s after 200, and about 3 s near 400. The server stops a request after 10 s of work, with nothing told or saved. test/large_factory.py measures this.

## Page parts
The grid of lines and grades is a plain table, and not extra/data_table. Its columns are ticked as well as its rows, and it's never sorted, searched or paged. Workers are edited in a dialog and not in data_table's grid, so that a clash with another clerk's edit is shown and settled.

## Putting it online
Stet's pages are experimental, and `stet doc KNOWN.pages` lists their known bugs.

For a hosting service, run `stet release --verify --target x86_64-linux-gnu` and then `stet deploy docker`, which adds a Dockerfile and out/backup. Ship everything in out/, and give it these settings. `stet doc DEPLOY BACKUPS` has the rest.
- HOST=0.0.0.0 serves other machines, and PORT is 8080 by default. HOSTS lists the names that people call it by, separated by commas, such as notes.example.com or a router's nas.lan or nas.fritz.box. The server refuses any other, apart from an address or a local name such as localhost.
- STET_BEHIND_PROXY=https says that a proxy in front of it handles TLS. With no proxy, as on a local network, set it to `none`. Passwords and cookies then travel unencrypted.
- DATA is the folder that it saves in, which has to be on a disk that lasts. After the first start, set DATA_THERE=1, so that it won't start empty if that disk is missing. Back it up with `out/backup --from FOLDER --to NEW_FOLDER`, and never with cp.
- ADMIN_EMAIL and ADMIN_PASSWORD add an admin. Use an address that's yours, since its mail can reset the password. If no admin can sign in, a new address adds another.
- SMTP is the mail relay's HOST:PORT, and SMTP_LOGIN is user:password@HOST if it needs a login. MAIL_FROM is the sender's address, and SITE_URL is where a mail's links lead.
- A restored backup forgets the questions since it was made, but their auditors don't. Disable anyone who asked one before you open the desk again. The data folder and its backups hold everyone's pay unencrypted.
- Any admin can demote or disable another.
