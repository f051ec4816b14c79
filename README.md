# Sharing the Dark Hours

This web app is the observing calendar of a gamma-ray telescope in Namibia. It steers flexible projects away from the few moonless hours that another project depends on.

A scheduler enters each night's dark hours and approves projects. An astronomer proposes a project, marks when its target is high enough, and then reserves hours. The calendar shows who else could use each free hour, suggests those that others will miss least, and refuses any that would leave another approved project short. When the projects can't all finish, the scheduler is offered a plan that shares out the hours. NOTES.md has the rules in full.

## Reserving a first hour

You need Stet, and Node 22.15 or later. Start the server from this folder:

    ADMIN_EMAIL=admin@example.com ADMIN_PASSWORD=dark-skies-tonight stet run --watch

1. Open http://127.0.0.1:8081, and sign in with that address and password. An admin is also a scheduler and an astronomer, so you can do every step yourself.
2. Under **Dark hours**, press **Fill in** and then **Save**. That enters eight weeks from the built-in almanac.
3. Under **Projects**, press **Propose a project**. Enter the title `A first look`, the target `South pole`, `1` hour, a right ascension of `0` and a declination of `-90`. That part of the sky never sets, so this works on any date.
4. Press **Next: the viewing window**. Choose **Above 20°**, and press **Fill in** and then **Save**.
5. Press **Go to the project** and then **Approve**, and confirm with **Approve**.
6. Press **Show on the calendar** and then **Reserve all (1 hour)**. The project now reads "Fully booked".

Other people join as astronomers, with a code that's mailed to them. `stet run` prints that mail instead of sending it. An admin gives out roles under **People**.

## Limits

- Anyone can open any number of accounts, and each can take about 18 MB of memory for good, since no project is ever removed. Thousands of proposals also slow the schedulers' screens. To close joining, set `anyone_may_join` to `false` in share/joining.stet and release again. Schedulers then invite people under **People**.
- A project that was once approved stays public, even if it's withdrawn and edited, and its history has no limit. One entry can take 140 KB.
- Only so many projects can be approved at once. If each wants every hour of two wholly dark years, 230 work. With 240 the Projects screen fails, and with 290 so do the calendar, the plan and each project's screen. Nothing refuses an approval on the way there, and the page then offers no way back. Real windows are far smaller, and worked with 1,250 projects.
- Taking off dark hours tells nobody, even if it leaves a project short. Releasing an observed hour can't be undone.
- An hour that "Fill in" marked, and that was cleared before Save, isn't remembered. A later "Fill in" of that night marks it again.

## What's proved

`stet prove` shows the following for every input, provided that Stet's store works as it says. No proof covers the page, time or memory.

**Reservations are fair.** No change lets anyone take an hour that leaves another approved project with fewer usable hours than it still needs. Each project is judged alone, so several can still end up short between them. A reserved hour is always dark and inside its project's window, and no project holds more hours than its total. The code that judges a reservation or a move accepts exactly what the rules allow, and changes no other reservation.

**People can change only what they should.** Only a project's astronomer reserves or moves its hours, withdraws it, or edits its title, target, window or science case. Only a scheduler changes the dark hours, approves, declines or holds a project, or frees an hour that's someone else's or has begun. Nobody reserves an hour that has begun, or marks or clears one that has begun or is 731 days or more away. No astronomer gets past the limits on how many proposals they can have.

**Totals rise only by a grant.** While a project is approved or on hold, only a scheduler raises its total, and never above its request. An approval, a grant or a cut gives just the total that was chosen, and what it holds back stays asked for. A grant, a refusal or a cut fails unless the project is still at the version that the page sent. Applying a plan frees no reservation, raises no total, and changes only the projects that it listed.

**Changes are recorded.** Each change to a project or its reservations adds to its history, which is never rewritten, and its astronomer gets a notice if someone else made it. The exception is an edit to the science case alone, for which the new entry and the new version are only tested. A dark hour that's taken off is remembered, and no save brings it back if the page says that it came from the almanac.

**Proposals are private.** A project becomes public only when a scheduler approves it. Until then, today's queries leave it out of other astronomers' lists, and refuse them as if it didn't exist. A saved science case or history can be opened only for the project's astronomer or a scheduler, and those lists and its own screen show its request only to them.

## What's only tested

The proofs take as given when an hour begins, which roles are schedulers, and what the limits on proposals are and count. They also don't show that the server accepts each change that it should, that a refused change saves nothing, or that an approval from an old screen is refused. Tests cover those, and the wording of each history entry and refusal.

The figures that people act on are compared with plain models. Those are who could use each hour, the suggestions, the warning that projects can't all finish, how many hours fit, and the plan's totals. The almanac is compared with published positions and eclipses, and is good to a few minutes.

Tests check that no other part of any reply gives away a hidden proposal, a science case, a history, a request or an email address, and that a visitor learns nothing. Other astronomers can still tell roughly how many proposals there have been. Who may invite, disable or promote whom is tested too, and so is when an invitation ends.

Everything on the page is only tested, including what "Fill in" names and leaves out, what the calendar calls each project, and that no typed text makes a screen too wide. The tests also try races, old screens, lost replies and crashes. One script runs the built server with two years of darkness, 40 approved projects and 700 proposals, where suggestions and plans have to take under a second.

To check all of this, run `stet prove --thorough` and then `stet test --thorough --scripts`.

## Reading the code

The server is in src/, the page is in site/src/, and share/ has the hours and the almanac that both use. Start with src/state.stet, which has the data and its rules. Then src/booking.stet decides on a reservation, src/changes.stet saves a change to a project, and src/access.stet says who may see and do what. AGENTS.md says how to make a change.

The page uses Stet's look, icons, avatar, data_table, dialog, toasts, tooltips and relative_time. The calendar and the editor for hours don't use data_table, since they're pictures of time and not records to sort. The hour to move is chosen from a plain select and not a combobox, since it has no name to type.

## Putting it online

For a hosting service, run `stet release --verify --target x86_64-linux-gnu` and then `stet deploy docker`, which adds a Dockerfile and out/backup. Ship everything in out/, and give it these settings. `stet doc DEPLOY BACKUPS` has the rest.
- HOST=0.0.0.0 serves other machines, and PORT is 8080 by default. HOSTS lists the names that people call it by, separated by commas, such as notes.example.com or a router's nas.lan or nas.fritz.box. The server refuses any other, apart from an address or a local name such as localhost.
- STET_BEHIND_PROXY=https says that a proxy in front of it handles TLS. With no proxy, as on a local network, set it to `none`. Passwords and cookies then travel unencrypted.
- DATA is the folder that it saves in, which has to be on a disk that lasts. After the first start, set DATA_THERE=1, so that it won't start empty if that disk is missing. Back it up with `out/backup --from FOLDER --to NEW_FOLDER`, and never with cp.
- ADMIN_EMAIL and ADMIN_PASSWORD add an admin. Use an address that's yours, since its mail can reset the password. If no admin can sign in, a new address adds another.
- SMTP is the mail relay's HOST:PORT, and SMTP_LOGIN is user:password@HOST if it needs a login. MAIL_FROM is the sender's address, and SITE_URL is where a mail's links lead.
