# Sharing the Dark Hours

The observing calendar of a gamma-ray telescope in Namibia. It steers flexible projects away from the few moonless hours that another project depends on.

- **Astronomers** propose a project, and mark when its target is high enough, by hand or from its coordinates. Each free hour on the calendar shows who else could use it, and what they have to spare. The app suggests the hours that others will miss least, and never one that adds to what the projects lack between them. It refuses any that would leave another approved project short. A reserved hour can be moved to a free one in one step, so a refusal loses nothing. Once a project is approved, a higher total is only a request.
- **Schedulers** enter the dark hours, by hand or from the built-in almanac. They approve projects and grant their requests, in whole or in part, and are told how many hours fit. They follow progress, cut totals and release reservations. When the projects can't all finish, they're warned, and offered a plan that shares out the hours.

"Fill in" names any reserved hour at which the target is too low, or that the almanac doesn't call dark. Only "Fill in" makes this check, so press it again after correcting a target's coordinates. The almanac's "Fill in" also leaves out the hours that schedulers have taken off.

NOTES.md has the rules.

## Starting it

    ADMIN_EMAIL=you@example.com ADMIN_PASSWORD=… stet run --watch

That needs Node 22.15 or later. Open http://127.0.0.1:8081 and sign in. Under **Dark hours**, press **Fill in** and then **Save**. Then propose a project, approve it and reserve its hours.

Anyone can join as an astronomer, with a code that's mailed to them, unless share/joining.stet says otherwise. `stet run` prints the mail. An admin is also a scheduler, and gives out roles under **People**. Admins can demote or disable each other. Demoting or disabling someone ends their invitations that haven't been accepted.

## What's proved

`stet prove` shows the following, if Stet's store works as it says. No proof covers the page, time or memory.

### Whatever is saved

No change can break these rules. They're also checked at every save.

- Nobody takes an hour that leaves another approved project with fewer usable hours than it still needs. Each project is judged alone, so several can still end up short between them.
- A reserved hour is dark and inside its project's window, and no project holds more hours than its total.
- An hour is only reserved before it begins, for an approved project, by that project's astronomer.
- An hour is only freed by a scheduler, or by its astronomer before it begins.
- Dark hours and windows never change for an hour that has begun, or one that's 731 days or more away.
- An hour that's taken off the dark hours is remembered until it's put back, and no other is.
- Only a scheduler changes the dark hours, or approves, declines or holds a project.
- Only a project's astronomer changes its title, target, window or science case, asks for a higher total, withdraws it or proposes it again.
- Only its astronomer or a scheduler changes its total. A scheduler can refuse someone's request for more hours, but can't change how many they asked for.
- While a project is approved or on hold, only a scheduler raises its total, and never above its request.
- A project becomes public when a scheduler first approves it, and in no other way.
- No astronomer comes to have over 20 proposals waiting, whether they're new or proposed again. Nor can they add a new one while 40 of theirs that were never approved are waiting or withdrawn.
- Nobody but a scheduler sets another person's name.
- Only a scheduler records or erases who sent an invitation, and they can't record it as someone else's.
- A science case or a history entry is saved as belonging to its project's astronomer, and a history is never rewritten.
- When someone else adds to a project's history, a notice is saved for its astronomer alone, and nobody else can dismiss it.

The next three are proved of every change but one, which is an edit to the science case alone.

- Each change to a project or its reservations adds to its history.
- Each change to a project gives it a higher version number, which is how a decision from an old screen is noticed.
- Once a project that was never approved has 1,000 entries in its history, an astronomer can only withdraw it.

### Reserving and moving

A server that refused everything would keep all those rules. So the code that judges a reservation or a move is also proved to accept exactly what it should. That the server passes each one on to that code is only tested.

- A reservation is accepted whenever the rules for reserving allow it, and books just the hours that were asked for.
- A move is accepted just when the project is approved, it holds the old hour, that hour hasn't begun, and the new one is usable by it. Each other approved project with the new hour in its window must also be left enough, once the old hour is free.
- Only the project's astronomer moves its hours. A scheduler can't move anyone else's.
- A move frees the old hour and reserves the new one. It changes neither how many hours the project holds nor any other reservation.
- No reservation or move leaves another approved project with too few usable hours if it had enough.

That a refused move changes nothing is only tested. It rests on the store, which discards a change that fails.

### Hours that were taken off

- Saving never brings back a remembered hour that the page says came from the almanac, however old its screen is.
- An hour that the page says was marked by hand is dark once it's saved, even if it had been taken off.

That the almanac's other hours are saved is only tested, and so is what the page says of each.

### Totals

These hold even for a scheduler's own project.

- Editing an approved or held project never raises its total, and nor does any change of status.
- An approval, a grant or a cut gives just the total that the scheduler chose, and the hours that it holds back stay asked for.
- Granting a request, refusing one or cutting a total by hand fails unless the project is still at the version that the scheduler's page sent. For an approval, that's only tested.
- Applying a plan frees no reservation, raises no total, and leaves any hours that it takes off a total still asked for. It only changes projects that the scheduler's plan listed for a cut or a hold. Its figures are only tested.

### Who sees what

These are about what the server sends. The first covers any code, and the others cover only today's queries.

- A saved science case or history entry can only be opened for its project's astronomer or a scheduler.
- The calendar and the Projects screen list only public projects and the reader's own, unless they're a scheduler. Only approved projects are counted as competing for an hour.
- Those lists, and a project's own screen, only show its request to its astronomer or a scheduler. Only they are offered a change of its status.
- Asking for a hidden project's screen, details, request, window, history or suggestions gets the same refusal as asking for one that doesn't exist.

## What's only tested

- What those proofs take as given: the instant at which an hour begins, which roles are schedulers, and that the limits on proposals are set to 20, 40 and 1,000, and which proposals they count. The counts of usable and needed hours are compared with a plain model.
- That the server accepts each change that it should, that the calendar ends exactly with the 730th night, and what a history entry says. Entries for drawn sets of hours are read back, and have to name just those.
- Which hours the calendar offers to move, their order, and why a move is said to be refused. Moves are also compared with that plain model.
- That projects with one target get different names on the calendar, for drawn targets and titles.
- That nobody approves a proposal that has changed since they read it.
- That an edit to the science case alone goes in the history, and stops an approval from an old screen.
- That a request has the figure that was typed, and what replaces it, ends it or leaves it waiting.
- Who could use each hour, and that the suggestions can be reserved, against that plain model. The warning that projects can't all finish is compared with a search of every group.
- That suggestions never raise the warning's figure, and which hours are suggested. They're compared with a model that tries every hour at every turn, on 2,000 tight calendars.
- That a plan's totals are those of the three steps in NOTES.md, against a plain model on 1,000 small seasons. That they leave no joint shortfall and cut exactly what it was, on 200 larger ones. That applying a plan saves just those totals, and is refused if its cuts have changed.
- How many hours fit, against a search of every group.
- That no other part of any reply tells other astronomers what's in a proposal that was never approved, a science case, a history or a request, or anyone's email address. They can tell roughly how many proposals there have been. A project that was once approved stays public, even if it's withdrawn, edited and proposed again.
- That a visitor learns nothing of the calendar, and who may invite, disable or promote whom.
- That an invitation ends when its latest sender is disabled or demoted, against a plain model.
- Races between reservations, and between one and an approval, a grant, a lower total, a cut, a plan, a narrower window or lost darkness. Also those between a move and whatever would rule it out, between two plans, between the almanac and an hour's removal, between a grant and a change to its request, and between an invitation and its sender's removal. Each is run with 128 seeds, which vary the order.
- That generated requests get no 500.
- That "Fill in" names just the reserved hours that it would have cleared, for drawn nights and reservations. What the almanac's leaves out, and its count of those, against a plain model.
- The almanac, against published positions and eclipses. It's good to a few minutes.
- The whole page, and old screens, lost replies, crashes and restarts. The plan's table is measured in Chromium, from 390 to 1,920 pixels wide.
- That nothing typed makes the page too wide. Each screen that needs an account is measured in Chromium with every text at its limit, at ten widths from 320 to 1,920 pixels.
- A full calendar, with two years of darkness, and 40 approved projects and 700 proposals that want all of it, on the built server. The slowest call took about half a second, and suggestions have to take under one. So do showing and applying a plan, once that calendar is oversubscribed.

Run `stet prove --thorough`, and then `stet test --thorough --scripts`. After changing a saved type, run `stet accept`.

## How much it can hold

The screens about projects read every approved project's window, and a request's memory is limited. If each project wants every hour of two wholly dark years, 230 approved projects work. With 240 the Projects screen fails with 507, and with 290 so do the Calendar and each project's screen. Real windows are far smaller, and worked with 1,250 projects.

A plan for 40 projects took under 0.1 s with whole windows, and 0.6 s with the worst that were tried, which lie one inside another. It took 0.5 s to apply for those 230 projects, and 0.7 s for the 1,250.

A history entry takes about 32 bytes for each run that it names, so the longest is 140 KB. The history of a project that has been approved has no limit.

Strangers can open any number of accounts, and thousands of proposals would slow the schedulers' screens.

## Reading the code

Start with src/state.stet, which has the data and the rules, and src/booking.stet, which decides on a reservation or a move. src/access.stet says who may see and do what, and src/privacy.stet proves that a hidden project seems not to exist. src/naming.stet tells apart projects that share a target. src/suggestions.stet picks hours, and asks src/sharing.stet which ones the other projects can do without. src/allotments.stet gives a project fewer hours, and src/plans.stet applies the totals that src/rationing.stet works out. site/src/ is the page, and share/ has the calendar and the almanac. Most scenes begin in the observatory that src/helpers/observatory.tests draws.

The page uses Stet's look, icons, avatar, data_table, dialog, toasts, tooltips and relative_time. The calendar and the editor for hours don't use data_table or its grid. Those show records with fields to sort and type in, and these are pictures of time, whose cells are picked or painted. The hour to move is chosen from a plain select, and not a combobox, since people find it by its place in time and have no name to type. That's tested with 4,380 hours.

## Putting it online

For a hosting service, run `stet release --verify --target x86_64-linux-gnu` and then `stet deploy docker`, which adds a Dockerfile and out/backup. Ship everything in out/, and give it these settings. `stet doc DEPLOY BACKUPS` has the rest.
- HOST=0.0.0.0 serves other machines, and PORT is 8080 by default. HOSTS lists the names that people call it by, separated by commas, such as notes.example.com or a router's nas.lan or nas.fritz.box. The server refuses any other, apart from an address or a local name such as localhost.
- STET_BEHIND_PROXY=https says that a proxy in front of it handles TLS. With no proxy, as on a local network, set it to `none`. Passwords and cookies then travel unencrypted.
- DATA is the folder that it saves in, which has to be on a disk that lasts. After the first start, set DATA_THERE=1, so that it won't start empty if that disk is missing. Back it up with `out/backup --from FOLDER --to NEW_FOLDER`, and never with cp.
- ADMIN_EMAIL and ADMIN_PASSWORD add an admin. Use an address that's yours, since its mail can reset the password. If no admin can sign in, a new address adds another.
- SMTP is the mail relay's HOST:PORT, and SMTP_LOGIN is user:password@HOST if it needs a login. MAIL_FROM is the sender's address, and SITE_URL is where a mail's links lead.
