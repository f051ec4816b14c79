# Reviews

## 8 January 2027, after "Move a reserved hour in one step"

One small bug was found, in the history. No hour was lost, taken unfairly or miscounted.

### What was tried

- 20,000 random steps on the built server, against a model written for this review: reserving, moving, releasing, dark hours, windows, verdicts, grants, cuts, suggestions, hours that fit and plans, with kills and restarts. Every answer and figure agreed.
- A visitor, six moves of one hour at once, the first and last dates, odd text in a target, and invitations across ranks and after their sender was disabled.
- On the page: a double click, a dialog opened again after Cancel, a dialog or form left open while someone else changed the project or an hour began, a lost reply, and unsaved dark hours through an outage and a restart. The calendar, the Projects screen and the plan were looked at in Chromium.
- Up to 600 approved projects with real windows over two years. The slowest query took 0.9 s.

### Bugs

1. **A withdrawal's history entry doesn't name the hours that it freed, if they lie in more than three runs.** This is small, since only the record is affected.
   - Input: Crab is approved for 4, and reserves 20:00 on 9 January 2027, 22:00 on the 11th, 21:00 on the 14th and 23:00 on the 18th. Ann withdraws it.
   - Right answer: an entry that names those four hours. NOTES.md says that a withdrawal's entry "names the hours that it freed", with no exception.
   - What it did: "withdrew the project, and gave back 4 hours, from Sat 9 Jan 2027 to Mon 18 Jan 2027". If they were reserved in one press, as by "Reserve all", that entry is summed up in the same way, so the history nowhere says which hours Crab had.

### For the owner to decide

Each of these was seen. They look deliberate, and README.md or NOTES.md names most of them, but they could hurt someone.

1. **Strangers can fill the server's memory for good.** One account's 40 proposals, each with a two-year window, take about 17 MB. From one address, 50 accounts took 0.9 GB in half a minute, and 400 took 6.9 GB in four minutes, before any limit on joining was met. No project can be removed. README.md only warns of slower screens, which then took 2.4 s. Should joining be by invitation?
2. **One astronomer can stop another's reservations by narrowing a window, with no scheduler involved.** In the ticket's observatory, Ann narrowed Crab's window to Vela's three hours. Bo could then reserve none of them, as Crab "still needs 4". Should an approved project's new window be reviewed, as a higher total is?
3. **A withdrawn project that was once approved publishes whatever is typed into it.** Ann withdrew Crab and changed its title and target to a new idea. Someone who had just joined read both, with no new approval, and the edit form gives no warning. Its history has no limit either: 1,500 edits were saved, though NOTES.md says that what one account can store is limited.
4. **A move or an hour picked by hand can make a season impossible, with no warning beforehand.** A needs 2 and B needs 1 of the same three hours, so each has some to spare. C moved an hour to one of the three, and A and B were then an hour short between them. Should the page say so first?
5. **Anyone can join under a scheduler's name.** A second "Admin" was accepted, and astronomers only ever see names.
6. **A plan can be applied with cuts that were never on the screen.** Its table shows 25 projects a page, so with 32, seven projects' cuts were on the second page. The total cut and any holds are still stated beside the button.
7. **Past the limit on approved projects, the page has no way back.** With 290 that each want two whole years, the Projects screen, the plan and each project's screen all got 507, so nothing could be put on hold. Approvals aren't refused on the way there. Real windows were far from this.
