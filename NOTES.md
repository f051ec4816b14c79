# Notes

## Rules that must always hold

### Reserving

- An hour is only ever reserved while it's dark and inside its project's viewing window.
- Nobody takes an hour that leaves another approved project with fewer usable hours than it still needs. That goes by how things stand when the reservation is saved, whatever the screen showed. It binds schedulers too, and two projects of one astronomer.
  - A project's *usable* hours are dark, inside its window, not reserved and not yet begun.
  - It *still needs* its total, less the hours that it has reserved or observed.
- Reserving just what's suggested, with nothing changed in between, is accepted and never raises the joint shortfall.
  - The *joint shortfall* is how many hours the approved projects will lack between them, however the free hours are shared out. It's the figure in the Projects screen's warning, or 0 without one.
- An hour belongs to one project at most, and no project holds more hours than its total.
- Only an approved project gets new hours, and only its own astronomer reserves or moves them.
- Only a project's astronomer or a scheduler can free its hours. An hour that has begun can't be reserved, moved or given back, but a scheduler can release it.
- A move changes neither how many hours the project holds nor any other reservation, and one that's refused changes nothing.
- While a project is approved or on hold, only a scheduler's grant raises its total, and never above a figure that its astronomer asked for.
- Applying a plan leaves no joint shortfall, cuts exactly as many hours as that was, and frees no reservation.

### "Fill in"

- The almanac's never brings back a dark hour that any scheduler took off, in the editor or by a release, however old the screen is. It leaves those out, and any that's cleared in the open editor and not yet saved, and says how many of them it would have marked. Marking one by hand and saving puts it back. Hours that were taken off before the app remembered them aren't covered.
- Neither kind keeps an unsuitable reservation without saying so. Each names the reserved hours on its nights that haven't begun and that it would otherwise have cleared, even if nothing else changes. It says why, and that the astronomer can move them or give them back, or the scheduler release them. They stay reserved and marked.

### Who may see and do what

- **A visitor** can sign in or create an account, and sees nothing else.
- **An astronomer** is anyone with an account. They see the calendar, and each project that has ever been approved, with its window and progress. They propose projects, and nobody else can edit those, apart from what a scheduler does to their totals.
- **A scheduler** is an astronomer who also sees every project. Only a scheduler enters dark hours, approves, declines or holds a project, grants it a higher total or cuts it, sees or applies a plan, and sees email addresses. They can invite and disable astronomers.
- **An admin** is a scheduler who also gives out roles, and can demote or disable another admin.
- Until a project is first approved, only its astronomer and the schedulers see it. Only they ever see its science case, its history and its request for a higher total.
- Disabling or demoting someone ends each of their invitations that hasn't been accepted, even if that's undone later. An invitation belongs to its latest sender, and one that was saved before senders were recorded belongs to nobody.

### The history

- Each change to a project or its reservations goes in its history, which is never rewritten.
- An entry names every hour that it reserves or frees, earliest first, as runs with a start and an end. A move is one entry, which names the old hour and then the new. Entries that were saved before this rule may only sum their hours up.

### The page

- Nothing that anyone types makes the page wider than a screen of 320 to 1,920 pixels. A note or a science case shows whole, with a link or a long word broken across lines. A name that doesn't fit the header is cut short, and so is anything that a browser can't break.

## Other rules

### Nights and hours

- A night has twelve whole hours, from 19:00 to 07:00, and is named for the date of its evening. Times are Namibia's (CAT, UTC+2), wherever the reader is.
- Dark hours and windows can be changed from the next hour until 730 nights ahead. An hour can't leave either while it's reserved.
- The almanac calls an hour dark if the Sun is 18° below the horizon and the Moon is down for all of it, at 23.27° S, 16.50° E. It only fills in a form, and what people save is what counts.
- Only "Fill in" checks whether a reserved hour suits, so it has to be pressed again after a target's coordinates are corrected. Its warning stays after Save. An hour leaves the warning once it begins, is freed or is filled in again and suits. Discard ends it, and a new "Fill in" replaces it, or adds to it while there are unsaved changes.
- A reserved hour counts as observed once it begins. If it was lost, as to cloud, a scheduler releases it, and the project needs it again. A release can also take an hour off the dark hours, but only one that hasn't begun.

### The calendar

- A project "could use" a free hour if it's approved, still needs hours and has that one in its window.
- Nobody may take an hour that two projects both depend on, except by a move that leaves the others enough, and there's no override. The Projects screen shows the standoff. A scheduler can end it by adding dark hours, releasing a reservation, cutting a total or putting one project on hold.
- A project that's already short only blocks the hours that it could use. Nights that haven't been entered count as not dark, so a project that needs a whole season looks short, and blocks its window, until enough of that season is entered.
- A project that's refused an hour because it needs no more is told that it already holds its total, with the figure.
- Of the hours that wouldn't raise the joint shortfall, the suggestions are those that other projects depend on least, and among equals the earliest. Each is chosen as if those before it had been reserved.
- The calendar calls a project by its target. Where projects that the reader can see share one, the chooser, the notices, the panels beside the grid, their questions and their refusals add each one's title. If those match too, they add its astronomer and its number, which counts the projects in the order that they were proposed. Capitals and extra spaces don't count as a difference.

### Moving an hour

- An astronomer can move one of a project's hours to a free dark hour in its window, on any night, whether or not it has all its hours. The old hour is free at once.
- A move is judged by how it leaves things, with the old hour free. So it may take an hour that another project depends on, but only if that project can use the old one instead, and then has all that it needs.
- Each free hour in the window offers "Move an hour here", even one that others depend on, if the project is approved and holds an hour that hasn't begun. It lists those hours, earliest first, with none chosen.
- That list stays as it was when it was opened, and the question stays open whatever happens to either hour. A move that's refused says why.

### Projects and accounts

- Anyone who joins can take any name, even a scheduler's.
- What one account can store is limited, except in projects that have ever been approved.
  - An astronomer can have up to 20 proposals waiting, counting any that are proposed again.
  - They can't add a new one while 40 of theirs that were never approved are waiting or withdrawn. They can still edit a withdrawn one and propose it again.
  - A project that was never approved can't be edited or proposed again once its history has 1,000 entries. It can still be withdrawn or given a verdict.
- A decision is refused if the project has changed since it was shown, even if it has been changed back. That covers a change of status, a cut, and granting, refusing or canceling a request.
- A scheduler may approve their own project and answer their own request, since a small observatory may have only one. Its history shows who did.
- A project on hold keeps its reservations, but can't make more or move them, and no hours are protected for it.
- Withdrawing a project frees its hours that haven't begun. Its astronomer can propose a withdrawn or declined project again. A scheduler can still approve a declined one, but not a withdrawn one.
- Disabling an astronomer leaves their projects as they are. A scheduler can put those on hold and release their hours.
- An edit's history entry names each detail that changed. A new window's counts the hours added and removed, and leaves out a part that's 0. One about a request or a total has both figures.
- An astronomer is told of whatever someone else does to their project, until they dismiss the notice. A change of status, a grant, a refusal, a cut and a plan can each carry a note.

### Asking for a higher total

- While a project is approved or on hold, saving a higher total only makes a request, even for a scheduler's own project. Any other edit counts at once, even in the same save. Until the request is granted, every rule and figure goes by the old total, which is also what the form holds.
- A project has one request at most, and a new one replaces it. Asking again for the same figure changes nothing.
- A request waits until it's refused or granted in full, or its astronomer cancels it, lowers the total or withdraws the project. Schedulers find the waiting ones on the Projects screen, with both totals.
- A grant may give any total above the present one, up to the request. It counts at once, even if the project is then short.

### Giving fewer hours

- An approval may give a lower total than the project has, and a scheduler may cut the total of one that's approved or on hold.
- No approval, grant or cut leaves a total under 1, or under the hours that the project has reserved or observed.
- Hours that are held back stay asked for. After a lower approval or a cut, the old total becomes the project's request, unless it already has one.
- The dialogs for approving and granting start at the whole figure, and say how many hours *fit*. That's the largest total, perhaps 0, at which the project, if approved, would add nothing to the other approved projects' joint shortfall. It counts the hours that the project holds, and may be more than was asked for. It's only advice.

### The plan

- While there's a joint shortfall, its warning on the Projects screen leads schedulers to a plan. That lists each approved project, oldest first, with its total now and under the plan, and the hours cut in all. It names the last night with a dark hour, and warns that later nights count as not dark. Every column shows without scrolling sideways.
- The new totals are exactly those that this gives:
  1. Each approved project starts with the hours that it has reserved or observed. Requests and other projects are ignored.
  2. A project can have one more hour if it's below its present total, and the new totals would still have no joint shortfall.
  3. Of those that can, the one with the smallest share of its present total so far gets one more. Shares are compared exactly, and a tie goes to the project that was created first. That's repeated until none can.
- The scheduler may tick projects to serve first. In step 3, any ticked project that can have an hour comes before every unticked one. Ticks aren't saved, even on the device, and one on a project that's no longer approved is ignored.
- A project that would get 0 is put on hold instead, and keeps its total and any request. All of its hours count as cut.
- One press applies the plan, all or nothing. Each cut or hold is like one made by hand.
- If the plan, worked out again with the same ticks, has other cuts or holds than were shown, nothing is saved and the scheduler sees the new one. A cut or a hold is the same if it has the same project, the same total now and the same under the plan. So a new title doesn't stop it.
