# Reviews

## 2027-01-09, of 56757f5
**No bug found.**

### What was tried
- **On the built server:** a stranger and an auditor on the staff's requests, a clerk on other people's accounts, a repeated request, another auditor's key for one, six leaking questions at once, a kill and restart, and a made-up preview. About 25 odd wage sheets, and 5,000 workers with Bangla names and 35 columns.
- **Size:** 72 months of 5,000 workers, and a staff history of 79,000 questions. Listing the months or that history, adding a worker and marking a card each took under a second.
- **Three years of monthly full reports, in ten factories** of 300 to 5,000 workers, with four or seven grades, promotions, and up to 30% changing line each month. No question was too hard. With 5,000 workers on 40 lines in seven grades, the 37th preview took 61 s and its report 108 s, with the same verdicts. That's near the two minutes allowed.
- **On the page:** comparing twice, offline, across a restart, while asking again or changing month, and as February is locked. Changes of exactly 0.05% and a paisa under it, and pay from 0.01 to 10,000,000. A report with lost replies, from two tabs, and through Back and Forward. Amounts typed with commas, points and Bangla digits, also in German and Bangla browsers. Downloads, odd line names, and a phone's width.

### For the owner to decide
README.md or NOTES.md names each of these gaps. Each was tried, and could hurt someone. The worst is first.

1. **A changed card that nobody marks gives away a newcomer's pay, for good.** January's Cutting has K41, K42 and K43. In February K42 has the card K90, and K44 joins at 15,200. February's total is 54,700, and one press of Compare shows January's 39,500. Once February is locked, the card can't be marked.
2. **Two accounts, or a restored backup, give away a worker's pay.** Packing has two workers in grade 4 and one in grade 3. One account was given 40,000 for Packing and another 25,000 for its grade 4, which leaves 15,000. One account was given both, still signed in, when the data was put back to before its first question.
3. **An import can save the wrong pay or line without warning,** and a lock makes that permanent. Under `card,name,line,grade,pay,note`, `K1,a,L,4,125,000` is saved as 125, and `K1,a,L,4,12500,50` as 12,500. With tabs, `12` and then `500` is saved as 12. Under `card,pay,grade,name,line,note`, `K1,12500,4,Akter, Shirin,Cutting` puts Akter on a line called Shirin.
4. **Small groups tell a lot.** Two workers' total of 25,000, with a minimum of 12,500, shows each one's pay unless one is underpaid. If one worker replaces another and no other pay changes, two months' totals (38,100 and 39,200) give the difference between their pay.
5. **A comparison can use up a question that mattered more.** In TICKET.md's factory, an auditor who compares March's Cutting is then refused January's Cutting in grades 3 and 4. Without the comparison, they're given 64,500. This is NOTES.md's open question.
6. **In a month with one line, that line is compared with the whole earlier factory.** March has only Packing, and January had three lines. The Packing part of March's report (4 workers, 51,500) is compared with 18 workers and 240,400, and reads "Down Tk 188,900.00", though Packing's pay hasn't changed. NOTES.md has it so, since that answer counts as "All lines".
7. **A hard history slows its account for good, and holds up clerks.** With random ticks on 120 lines, the 564th question was too hard. After that a question about one line took over 2 s, 9 of 16 more random ones were too hard, and a clerk's save waited 2.3 s. Reports slow down too if many workers change line: with 1,200 workers on 20 lines, 5% replaced and 30% moving each month, the 36th took two minutes and the 39th took three.

### What README.md calls proved
Each sentence was read against its claims. The section is now grouped by subject, and these were corrected:
- **Dues.** The claims and the code both count a group's workers with `workers_in`, which no claim checks. A wrong count would give a wrong due and leave the claims true.
- **The history.** No claim covers the month or the auditor's name that's shown with a total. Nor does one tie a report's part to its name.
- **Totals** are of what the list says. That it holds what the clerk typed or copied is only tested.
- **Exact guesses at a payslip** were said to be ruled out for all the auditor's routes named. For taking a report and comparing, that's only proved of the question that's chosen.
- **The limits** didn't say that the proofs are about one account, and know workers only by their cards and marks.

## 2027-01-09, a second review, of cbd3f53
**Two bugs found.** Both were seen in Chromium, against the built server.

### 1. Ditto marks can still lose a worker, or give them another's pay
NOTES.md says that a sheet is refused if a row's quoted cells could hold a whole other row, as happens with ditto marks, and that nobody is added if any row is wrong. So each of these should be refused, with its row named. Each was pasted into Import and accepted with no warning. They take a sheet that was typed or edited by hand, so they'll be rare, but a lock makes them permanent.

**A row that leaves off its last cell.** Lipi isn't added, and Mina is saved with Lipi's pay of 19,700, on a line called `,4,12600⏎A3,Lipi,`. Auditors would see that line's name once the list is locked, and it has Mina's pay and Lipi's card and name in it.

    card,name,line,grade,pay,note
    A1,Rina,Cutting,4,12500,late
    A2,Mina,",4,12600
    A3,Lipi,",4,19700,new

**The same, in a column that's ignored.** Lipi isn't added, and nothing on the list looks odd.

    card,name,line,grade,pay,note,bank
    K1,Rina,Cutting,4,12500,late,DBBL
    K2,Mina,Cutting,4,12600,"
    K3,Lipi,Cutting,4,12700,",DBBL

**A stray quote among the headings.** The page says "Added 2 workers.", and Rina, Mina and Lipi are left out. A heading that's just a ditto mark does the same, in a sheet with tabs.

    card,name,line,grade,pay,"Remarks
    K1,Rina,Cutting,4,12500,
    K2,Mina,Cutting,4,12600,late
    K3,Lipi,Cutting,4,12700,"
    K4,Sumi,Cutting,4,12800,
    K5,Jesmin,Cutting,4,12900,

### 2. A report on 5,000 workers and 40 lines can take nearly four minutes
NOTES.md says that with 5,000 workers on 40 lines, after three years of monthly full reports, a preview and a report each take under two minutes. It sets no limit on grades or turnover, and nor did that ticket's rule.

The factory has 5,000 workers, each on a random one of 40 lines. Grades 1 to 7 have 1, 3, 12, 20, 16, 18 and 30% of them. Each month, 6% are replaced and 10% move to another line. One auditor takes 35 monthly full reports, and then the 36th on the page. **Its preview took 119 s, and the report 221 s,** with the machine otherwise idle and no network between. It did finish. Reports had been over two minutes since the 24th month.

The machine isn't the cause: with four grades, 3% replaced and 2% moving, as in slow/monthly_reports.py, the same two took 30 s and 53 s, and README.md gives 22 s and 46 s. If the rule is only meant for that factory, NOTES.md should say so.

### What else was tried, and held
- **Clerks in Chromium:** typing the next worker on a slow network, double clicks, Back with a dialog open, two clerks editing one worker, a change during the question before locking, sorting by pay, and a phone's width. Plain http on a local network.
- **Accounts:** being demoted, disabled or signed out with pay on the screen, and an auditor then signing in on that browser. Two admins demoting each other at once, ADMIN_EMAIL set to an auditor's address, and inviting an address that's taken, disabled or already invited. A mail relay that's down across a restart, or refuses one address.
- **The data folder:** files cut short, changed or missing, a link, a folder that's replaced while in use, and a second server on it. The server either kept every question or refused to go on.
- **Size:** 60 months of 20,000 workers. A staff history of 78,720 questions on the page, which loaded, sorted, searched and downloaded in under 2 s each. A report while staff watch the history. With the slow scripts' factory, but uneven grades and all the lines reshuffled twice a year, the 36th report took 101 s.
- **Text:** about 25 more wage sheets, Bangla lines in composed and decomposed letters, and lines named like a report's parts.

### For the owner to decide
The first review's seven gaps stand. These are new:

1. **Lists that the first release locked can still give away a newcomer's pay.** README.md says that the proofs don't vouch for another release's rows. With c3aa8d3, January was locked with cards 041, 042 and 043, and February with 41, 42, 43 and a newcomer. After an upgrade to today's program, one auditor was given both 39,500 and 54,700, which leaves the newcomer's 15,200. This only matters if that release was used.
2. **Some fair sheets are refused,** though nothing is lost. Pasted cells with a name like `Md. "Babu" Mia` get "an unquoted cell contains a quote". A sheet over 2 MB only gets "the request is too large". A one-worker sheet with tabs, whose headings had more commas than tabs, was said to have no column headed "card".
