# Sharing the Dark Hours

The observing calendar of a gamma-ray telescope in Namibia. It steers flexible projects away from the few moonless hours that another project depends on.

- **Astronomers** propose a project, and mark when its target is high enough, by hand or from its coordinates. Each free hour on the calendar shows who else could use it, and what they have to spare. The app suggests the hours that others will miss least, and refuses any that would leave another approved project short.
- **Schedulers** enter the dark hours, by hand or from the built-in almanac. They approve projects, follow their progress and release reservations, and are warned when the projects can't all finish.

NOTES.md has the rules and the open questions.

## Starting it

    ADMIN_EMAIL=you@example.com ADMIN_PASSWORD=… stet run --watch

That needs Node 22.15 or later. Open http://127.0.0.1:8081 and sign in. Under **Dark hours**, press **Fill in** and then **Save**. Then propose a project, approve it and reserve its hours.

Anyone can join as an astronomer, with a code that's mailed to them, unless share/joining.stet says otherwise. `stet run` prints the mail. An admin is also a scheduler, and gives out roles under **People**. Admins can demote or disable each other.

## What's proved

`stet prove` shows that no mutation can break these rules, if Stet's store works as it says. They're also checked at every save.

- Nobody takes an hour that leaves another approved project with fewer usable hours than it still needs.
- A reserved hour is dark and inside its project's window, and no project holds more hours than it asked for.
- An hour is only reserved before it begins, for an approved project, by that project's astronomer.
- An hour is only freed by a scheduler, or by its astronomer before it begins.
- Only a scheduler changes the dark hours, or approves, declines or holds a project. Only its astronomer changes its title, target, total or window.

It also shows that the function that books hours accepts every request that those rules allow, and books just the hours that it's given. And a saved science case or history entry can only be opened for its owner or a scheduler.

## What's only tested

- What those proofs take as given: the instant at which an hour begins, which roles are schedulers, and that a private row is saved under its project's astronomer. The counts of usable and needed hours are compared with a plain model.
- Who could use each hour, and the suggestions, against the same model. The warning that projects can't all finish is compared with a search of every group.
- That other astronomers learn nothing of what's in a proposal, or of anyone's email address. They can tell roughly how many proposals there have been.
- The almanac, against published positions and eclipses. It's good to a few minutes.
- The whole page, and races, old screens, lost replies, crashes and restarts.
- A full calendar, with two years of darkness and 40 projects that want all of it, on the built server. The slowest call took under half a second.

Run `stet prove --thorough`, and then `stet test --thorough --scripts`. After changing a saved type, run `stet accept`.

## Reading the code

Start with src/state.stet, which has the data and the rules, and src/booking.stet, which decides on a reservation. src/access.stet says who may see and do what. site/src/ is the page, and share/ has the calendar and the almanac. Most scenes begin in the observatory that src/observatory.tests draws.

The page uses Stet's look, icons, avatar, data_table, dialog, toasts, tooltips and relative_time. The calendar and the editor for hours don't use data_table or its grid. Those show records with fields to sort and type in, and these are pictures of time, whose cells are picked or painted.

## Putting it online

For a hosting service, run `stet release --verify --target x86_64-linux-gnu` and then `stet deploy docker`, which adds a Dockerfile and out/backup. Ship everything in out/, and give it these settings. `stet doc DEPLOY BACKUPS` has the rest.
- HOST=0.0.0.0 serves other machines, and PORT is 8080 by default. HOSTS lists the names that people call it by, separated by commas, such as notes.example.com or a router's nas.lan or nas.fritz.box. The server refuses any other, apart from an address or a local name such as localhost.
- STET_BEHIND_PROXY=https says that a proxy in front of it handles TLS. With no proxy, as on a local network, set it to `none`. Passwords and cookies then travel unencrypted.
- DATA is the folder that it saves in, which has to be on a disk that lasts. After the first start, set DATA_THERE=1, so that it won't start empty if that disk is missing. Back it up with `out/backup --from FOLDER --to NEW_FOLDER`, and never with cp.
- ADMIN_EMAIL and ADMIN_PASSWORD add an admin. Use an address that's yours, since its mail can reset the password. If no admin can sign in, a new address adds another.
- SMTP is the mail relay's HOST:PORT, and SMTP_LOGIN is user:password@HOST if it needs a login. MAIL_FROM is the sender's address, and SITE_URL is where a mail's links lead.
