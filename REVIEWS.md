# Reviews

## 8 January 2027, after "Move a reserved hour in one step"

One small bug was found, in the history. No hour was lost, taken unfairly or miscounted.

### What was tried

- 20,000 random steps on the built server, against a model written for this review: reserving, moving, releasing, dark hours, windows, verdicts, grants, cuts, suggestions, hours that fit and plans, with kills and restarts. Every answer and figure agreed.
- A visitor, six moves of one hour at once, the first and last dates, odd text in a target, and invitations across ranks and after their sender was disabled.
- On the page: a double click, a dialog opened again after Cancel, a dialog or form left open while someone else changed the project or an hour began, a lost reply, and unsaved dark hours through an outage and a restart. The calendar, the Projects screen and the plan were looked at in Chromium.
- Up to 600 approved projects with real windows over two years. The slowest query took 0.9 s.

### Bugs

1. **A withdrawal's history entry doesn't name the hours that it freed, if they lie in more than three runs.** This is small, since only the record is affected.
   - Input: Crab is approved for 4, and reserves 20:00 on 9 January 2027, 22:00 on the 11th, 21:00 on the 14th and 23:00 on the 18th. Ann withdraws it.
   - Right answer: an entry that names those four hours. NOTES.md says that a withdrawal's entry "names the hours that it freed", with no exception.
   - What it did: "withdrew the project, and gave back 4 hours, from Sat 9 Jan 2027 to Mon 18 Jan 2027". If they were reserved in one press, as by "Reserve all", that entry is summed up in the same way, so the history nowhere says which hours Crab had.

### For the owner to decide

Each of these was seen. They look deliberate, and README.md or NOTES.md names most of them, but they could hurt someone.

1. **Strangers can fill the server's memory for good.** One account's 40 proposals, each with a two-year window, take about 17 MB. From one address, 50 accounts took 0.9 GB in half a minute, and 400 took 6.9 GB in four minutes, before any limit on joining was met. No project can be removed. README.md only warns of slower screens, which then took 2.4 s. Should joining be by invitation?
2. **One astronomer can stop another's reservations by narrowing a window, with no scheduler involved.** In the ticket's observatory, Ann narrowed Crab's window to Vela's three hours. Bo could then reserve none of them, as Crab "still needs 4". Should an approved project's new window be reviewed, as a higher total is?
3. **A withdrawn project that was once approved publishes whatever is typed into it.** Ann withdrew Crab and changed its title and target to a new idea. Someone who had just joined read both, with no new approval, and the edit form gives no warning. Its history has no limit either: 1,500 edits were saved, though NOTES.md says that what one account can store is limited.
4. **A move or an hour picked by hand can make a season impossible, with no warning beforehand.** A needs 2 and B needs 1 of the same three hours, so each has some to spare. C moved an hour to one of the three, and A and B were then an hour short between them. Should the page say so first?
5. **Anyone can join under a scheduler's name.** A second "Admin" was accepted, and astronomers only ever see names.
6. **A plan can be applied with cuts that were never on the screen.** Its table shows 25 projects a page, so with 32, seven projects' cuts were on the second page. The total cut and any holds are still stated beside the button.
7. **Past the limit on approved projects, the page has no way back.** With 290 that each want two whole years, the Projects screen, the plan and each project's screen all got 507, so nothing could be put on hold. Approvals aren't refused on the way there. Real windows were far from this.

## 8 January 2027, a second look, where the first didn't

Two small bugs were found, both in the layout. No figure was wrong, and no data was lost or leaked. The code hasn't changed since the review above, so its bug and its points still stand.

### What was tried

- Upgrades from data that two earlier releases saved (b9e401d and 5e3f8bb), with their sessions, notices and a waiting invitation. All of it came through, and going back was refused.
- A second server on one data folder, and a log that was damaged, emptied or cut short. The server refused to start, apart from the last, where it warned and dropped the torn end.
- Mail through a local relay: SITE_URL in three forms, odd addresses, and a relay that was down through a restart.
- The almanac, through "Fill in" and "Save", against fuller formulas for the Sun and Moon, minute by minute for two years. Four hours differed, each by under three minutes. Five targets' windows agreed with a check of every minute.
- In Chromium: coordinates written twelve ways, another time zone and language, dragging and keys in the editor, an edit during a cut or a grant, a session that ended with unsaved hours, two people on one browser, and nine tabs. Seven screens were measured at 320 to 1,280 pixels wide, with long names and links.
- The order of a history and its notices under six callers at once, and a project that was withdrawn and approved again three years later.

### Bugs

1. **On a phone, a link in a scheduler's note pushes the astronomer's calendar off the screen.**
   - Input: a scheduler releases one of Crab's hours, with the reason "Camera repairs, see https://logbook.example.org/operations/2027/01/12/camera_fault_report". Ann opens the calendar on a phone that's 390 pixels wide, and picks a free hour that Vela could use.
   - Right answer: the page fits the screen, as it does without the link. SPEC.md has each free hour show what the other projects have to spare.
   - What it did: the page was 642 pixels wide. Every notice was cut off at the right, and "Got it" was wholly off the screen. So were the hour panel's Close button and Vela's "1 to spare". They can be reached by scrolling sideways. A project's screen was too wide as well, at 510, with links in its science case and history.
2. **On an upright tablet, a scheduler's header doesn't fit.**
   - Input: a scheduler named "Samantha Nghipandulwa" opens the Projects screen or the plan at 820 pixels wide.
   - Right answer: the links and "Sign out" show whole, and the page fits, as it does at 768 and 1,024.
   - What it did: the page was 883 pixels wide, "Sign out" was off the screen, and her avatar covered the end of "People". The plan's columns all still showed.

### For the owner to decide

Each of these was seen. None breaks a written rule, but they could hurt someone.

1. **"Fill in" can bring back dark hours that a scheduler took out.** Its range starts after the last dark hour that's saved. Eight weeks were filled in, and their last dark nights, 2 to 4 March, were then cleared, as for repairs. The form next offered to start on 2 March, and "Fill in" and "Save" put all 18 hours back, among "215 hours to add". Should a cleared night be remembered?
2. **Corrected coordinates leave reservations at which the target is below the horizon, with no warning.** M87 was entered with the Crab's position, and reserved 21:00 and 22:00 on 9 January. Ann corrected it and filled in the window again. Those two hours stayed in the window, since they're reserved, and the project read "Fully booked". Should "Fill in" say which reserved hours it would have cleared?
3. **Two projects with one target can't be told apart on the calendar.** Ann's second Crab project made the chooser read "Crab (yours)" twice, and the hour's panel offered "Reserve for Crab" with "Crab" as its rival. No title is shown there, so she could reserve for the wrong one. The plan shows titles for this reason.
4. **Taking away dark hours can leave a project short, and nobody is told.** A scheduler removed two of Vela's three hours. Vela was then 1 short, but Bo got no notice, and no history says who did it or when.
5. **Releasing an observed hour can't be undone, and the dialog doesn't say so.** On a project's screen, Release takes a whole run, with the same words as for hours to come. Crab's two observed hours were released, and couldn't be reserved again, so a slip leaves the record of what was observed wrong for good.
