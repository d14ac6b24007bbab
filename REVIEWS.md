# Reviews

## 2027-01-09, of 56757f5
**No bug found.**

### What was tried
- **On the built server:** a stranger and an auditor on the staff's requests, a clerk on other people's accounts, a repeated request, another auditor's key for one, six leaking questions at once, a kill and restart, and a made-up preview. About 25 odd wage sheets, and 5,000 workers with Bangla names and 35 columns.
- **Size:** 72 months of 5,000 workers, and a staff history of 79,000 questions. Listing the months or that history, adding a worker and marking a card each took under a second.
- **Three years of monthly full reports, in ten factories** of 300 to 5,000 workers, with four or seven grades, promotions, and up to 30% changing line each month. No question was too hard. With 5,000 workers on 40 lines in seven grades, the 37th preview took 61 s and its report 108 s, with the same verdicts. That's near the two minutes allowed.
- **On the page:** comparing twice, offline, across a restart, while asking again or changing month, and as February is locked. Changes of exactly 0.05% and a paisa under it, and pay from 0.01 to 10,000,000. A report with lost replies, from two tabs, and through Back and Forward. Amounts typed with commas, points and Bangla digits, also in German and Bangla browsers. Downloads, odd line names, and a phone's width.

### For the owner to decide
README.md or NOTES.md names each of these gaps. Each was tried, and could hurt someone. The worst is first.

1. **A changed card that nobody marks gives away a newcomer's pay, for good.** January's Cutting has K41, K42 and K43. In February K42 has the card K90, and K44 joins at 15,200. February's total is 54,700, and one press of Compare shows January's 39,500. Once February is locked, the card can't be marked.
2. **Two accounts, or a restored backup, give away a worker's pay.** Packing has two workers in grade 4 and one in grade 3. One account was given 40,000 for Packing and another 25,000 for its grade 4, which leaves 15,000. One account was given both, still signed in, when the data was put back to before its first question.
3. **An import can save the wrong pay or line without warning,** and a lock makes that permanent. Under `card,name,line,grade,pay,note`, `K1,a,L,4,125,000` is saved as 125, and `K1,a,L,4,12500,50` as 12,500. With tabs, `12` and then `500` is saved as 12. Under `card,pay,grade,name,line,note`, `K1,12500,4,Akter, Shirin,Cutting` puts Akter on a line called Shirin.
4. **Small groups tell a lot.** Two workers' total of 25,000, with a minimum of 12,500, shows each one's pay unless one is underpaid. If one worker replaces another and no other pay changes, two months' totals (38,100 and 39,200) give the difference between their pay.
5. **A comparison can use up a question that mattered more.** In TICKET.md's factory, an auditor who compares March's Cutting is then refused January's Cutting in grades 3 and 4. Without the comparison, they're given 64,500. This is NOTES.md's open question.
6. **In a month with one line, that line is compared with the whole earlier factory.** March has only Packing, and January had three lines. The Packing part of March's report (4 workers, 51,500) is compared with 18 workers and 240,400, and reads "Down Tk 188,900.00", though Packing's pay hasn't changed. NOTES.md has it so, since that answer counts as "All lines".
7. **A hard history slows its account for good, and holds up clerks.** With random ticks on 120 lines, the 564th question was too hard. After that a question about one line took over 2 s, 9 of 16 more random ones were too hard, and a clerk's save waited 2.3 s. Reports slow down too if many workers change line: with 1,200 workers on 20 lines, 5% replaced and 30% moving each month, the 36th took two minutes and the 39th took three.

### What README.md calls proved
Each sentence was read against its claims. The section is now grouped by subject, and these were corrected:
- **Dues.** The claims and the code both count a group's workers with `workers_in`, which no claim checks. A wrong count would give a wrong due and leave the claims true.
- **The history.** No claim covers the month or the auditor's name that's shown with a total. Nor does one tie a report's part to its name.
- **Totals** are of what the list says. That it holds what the clerk typed or copied is only tested.
- **Exact guesses at a payslip** were said to be ruled out for all the auditor's routes named. For taking a report and comparing, that's only proved of the question that's chosen.
- **The limits** didn't say that the proofs are about one account, and know workers only by their cards and marks.
