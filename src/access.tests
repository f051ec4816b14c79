import calls { Seen }
import server/access_test { Customer }
import server/request_search
import server/scenarios { TestClient, anonymous }
import server/two_worlds
import ../share/hours { Hour, march, span }
import ./account { joined, signed_in }
import ./allotments
import ./darkness
import ./helpers/actions {
  adding, answering, applying, approving, canceling, cutting, decide, proposed, raise_total,
  removing, revising, set_total,
}
import ./helpers/observatory { Observatory, giving_back, moving, releasing, reserving, set_up }
import ./history
import ./main { play }
import ./marking { Marks }
import ./people { invited }
import ./plans { Cut }
import ./progress
import ./project { Status }
import ./proposals
import ./reservations

// This fails if a user can see or change what's another's, or use what's only for staff. It finds
// each export by itself. If the app is meant to share something, list that here.
test "each route keeps users apart" with scenarios {
  set_time_limit(5m)
  access_test.run(play, set_up_users, [
    :shared("/_calls/account/join"),
    :shared("/_calls/reset/*"),
    // These show every approved project. The tests below cover what they have to hide.
    :shared("/_calls/calendar/show"),
    :shared("/_calls/progress/*"),
    // This has the dark hours, which are the same for everyone.
    :shared_reply("POST /_calls/proposals/viewing_window"),
    // An hour's number looks like an id, but any project may have any hour in its window.
    :shared_input("POST /_calls/proposals/mark_window", "added"),
    :shared_input("POST /_calls/proposals/mark_window", "removed"),
    // A password may be any text. If the test tried a project's id as one, that would work, and the
    // old password in its later requests would then be wrong.
    :shared_input("POST /_calls/account/change_password", "new_password"),
  ])
}

// The test above lets a `:shared` route send anything. This one plays a scene twice, changing only
// a secret, and fails if any route then sends an outsider something different.
test "only schedulers can tell what a member's email address is" with scenarios {
  set_time_limit(5m)
  two_worlds.run(play, worlds => {
    admin = signed_in("admin")
    Observatory { bo, vela, .. } = set_up()
    _ = worlds.secretly_either(
      owner: admin,
      outsiders: [copy bo, anonymous()],
      () => admin.post_call(Server.people.invite("Ann", "ann@example.com", :astronomer)),
      () => admin.post_call(Server.people.invite("Ann", "amy@example.com", :astronomer)),
    )

    try_every_change(bo, vela)
  })
}

test "a visitor learns nothing of the calendar or its projects" with scenarios {
  set_time_limit(5m)
  two_worlds.run(play, worlds => {
    (ann, sam) = (joined("ann"), invited("sam", :scheduler).0)
    _ = worlds.secretly_either(
      owner: ann,
      outsiders: [anonymous()],
      () => fill_calendar(sam, ann, "Crab", span(2, 20, 4)),
      () => fill_calendar(sam, ann, "Vela", span(3, 22, 1)),
    )
  })
}

fn fill_calendar(
  scheduler: TestClient,
  owner: TestClient,
  target: Str,
  wanted: [Hour],
) -> scenarios.Reply {
  scheduler.send(Server.darkness.mark(adding(wanted)))
  id = proposed(owner, target, wanted.size, wanted)
  decide(scheduler, id, :approved)
  owner.post_call(Server.reservations.reserve(id, Set.of(wanted)))
}

test "other astronomers learn nothing about a proposal that hasn't been approved" with scenarios {
  set_time_limit(5m)
  status = each(Status.proposed, :declined, :withdrawn)
  two_worlds.run(play, worlds => {
    site = set_up()
    _ = worlds.secretly_either(
      owner: site.ann,
      outsiders: [copy site.bo, anonymous()],
      () => leave_as(site, proposed(site.ann, "LMC", 3, span(2, 22, 1)), status),
      () => leave_as(site, proposed(site.ann, "M87", 1, span(2, 2, 4)), status),
    )

    try_every_change(site.bo, site.vela)
  })
}

test "other astronomers can't tell that a proposal shares a project's target" with scenarios {
  set_time_limit(5m)
  two_worlds.run(play, worlds => {
    site = set_up()
    _ = worlds.secretly_either(
      owner: site.ann,
      outsiders: [copy site.bo, anonymous()],
      () => leave_as(site, proposed(site.ann, "Vela", 1, []), :proposed),
      () => leave_as(site, proposed(site.ann, "Crab", 1, []), :proposed),
    )

    try_every_change(site.bo, site.vela)
  })
}

fn leave_as(site: Observatory, id: Str, status: Status) -> scenarios.Reply {
  if status is :declined { decide(site.sam, id, status) }
  if status is :withdrawn { decide(site.ann, id, status) }
  site.ann.post_call(Server.proposals.details(id))
}

test "other astronomers can't read an approved project's science case or history" with scenarios {
  set_time_limit(5m)
  two_worlds.run(play, worlds => {
    site = set_up()
    _ = worlds.secretly_either(
      owner: site.ann,
      outsiders: [copy site.bo, anonymous()],
      () => confide(site, "It will flare."),
      () => confide(site, "It will fade."),
    )

    try_every_change(site.bo, site.vela)
  })
}

// Puts the secret in Crab's history and in its science case.
fn confide(site: Observatory, secret: Str) -> scenarios.Reply {
  decide(site.sam, site.crab, :on_hold, note: secret)
  decide(site.sam, site.crab, :approved)
  site.ann.post_call(revising(site.ann, site.crab, it => it.science_case = secret))
}

test "other astronomers can't tell that a project has asked for more hours" with scenarios {
  set_time_limit(5m)
  two_worlds.run(play, worlds => {
    site = set_up()
    _ = worlds.secretly(owner: site.ann, outsiders: [copy site.bo, anonymous()], () => {
      set_total(site.ann, site.crab, 4_380)
      site.ann.post_call(Server.progress.report(site.crab))
    })

    try_every_change(site.bo, site.vela)
  })
}

test "other astronomers can't tell how many hours an approval held back" with scenarios {
  set_time_limit(5m)
  two_worlds.run(play, worlds => {
    site = set_up()
    _ = worlds.secretly_either(
      owner: site.ann,
      outsiders: [copy site.bo, anonymous()],
      () => approve_for_two(site, proposed(site.ann, "LMC", 10, span(2, 20, 4))),
      () => approve_for_two(site, proposed(site.ann, "LMC", 3, span(2, 20, 4))),
    )

    try_every_change(site.bo, site.vela)
  })
}

fn approve_for_two(site: Observatory, id: Str) -> scenarios.Reply {
  site.sam.send(approving(site.sam, id, 2))
  site.ann.post_call(Server.progress.report(id))
}

// The test can't make up arguments for these by itself.
fn try_every_change(outsider: TestClient, id: Str) {
  for call in [reserving(id, 22, 23), releasing(id, 22, 23), giving_back(id, 22, 23)] {
    _ = outsider.post_call(call)
  }

  _ = outsider.post_call(reserving(id, 23, 0))
  _ = outsider.post_call(moving(id, 23, 22))
  _ = outsider.post_call(answering(outsider, id, true))
  _ = outsider.post_call(canceling(outsider, id))
  _ = outsider.post_call(cutting(outsider, id, 1))
  _ = outsider.post_call(Server.plans.apply(Seen.of([Cut { id, total: 2, planned: 1 }]), Set()))
}

test "no request gets a 500" (seed: request_search.Seed) with scenarios {
  set_time_limit(5m)

  // The search can't get these to save, since they need staff or a mailed link.
  out_of_reach: [Str] = [
    "POST /_calls/people/set_role",
    "POST /_calls/people/withdraw",
    "POST /_calls/reset/set_password",
  ]
  request_search.run(play, seed, set_up_users, except: out_of_reach)
}

// List what a lower role may use after `except`, so that a route that's added later is refused too.
const only_for_admins = """
  /_calls/people/* except /_calls/people/list /_calls/people/invite /_calls/people/withdraw
  /_calls/people/set_disabled
  """

// This is called for each of two users, on one server. If the test can't make an export work, it
// prints a line to add here, and a release waits for that.
fn set_up_users(name: Str) -> Customer {
  (user, signed_out, admin) = (joined(name), joined("old-{name}"), signed_in("admin"))
  expect signed_out.post("/_calls/sign_out", "").status() == 204
  ((scheduler, _), (leaver, leaver_id)) =
    (invited("scheduler-{name}", :scheduler), invited("left-{name}", :scheduler))
  use_every_feature(name, user, admin)
  Customer {
    people: [user],
    staff: [copy admin, copy scheduler],  // They may see every user's data.
    staff_only: [
      "/_calls/people/*", "/_calls/darkness/*", "/_calls/requests/answer",
      "/_calls/reservations/release", "/_calls/allotments/*", "/_calls/plans/*",
    ],
    refused: [(signed_out, "/_calls/account/my_name"), (scheduler, only_for_admins)],
    leavers: [(leaver, admin.new_call(Server.people.set_disabled(leaver_id, true)))],
  }
}

// Each user has a night of their own, so that neither is in the other's way.
fn use_every_feature(name: Str, user: TestClient, admin: TestClient) {
  day = if name == access_test.names[0] { 10 } else { 11 }
  filled = Marks { ..adding(span(day, 20, 6)), from_almanac: Set.of(span(day, 21, 6)) }
  admin.send(Server.darkness.mark(filled))
  admin.send(Server.darkness.mark(removing(span(day, 4, 6))))
  id = proposed(user, "{name}'s star", 6, span(day, 19, 4))
  user.send(Server.proposals.mark_window(id, removing(span(day, 19, 20))))
  decide(user, id, :withdrawn)
  decide(user, id, :proposed)
  decide(admin, id, :declined)
  _ = admin.send(Server.allotments.hours_that_fit(id))
  decide(admin, id, :approved, note: "Good luck, {name}")
  user.send(Server.history.dismiss(user.send(Server.history.news()).map(item => item.entry.id)))

  // The test uses up a notice each time that it tries `dismiss`, and only a scheduler can make
  // more.
  decide(admin, id, :on_hold, note: "Wait, {name}")
  decide(admin, id, :approved, note: "Go on, {name}")
  decide(admin, id, :on_hold)
  admin.send(approving(admin, id, 5))

  set_total(user, id, 7)
  admin.send(answering(admin, id, true, note: "One more, {name}"))
  raise_total(user, admin, id, 10)
  admin.send(applying(admin, [id], note: "There are only eight, {name}"))
  admin.send(cutting(admin, id, 6, note: "Two less, {name}"))
  set_total(user, id, 8)
  user.send(canceling(user, id))
  set_total(user, id, 9)

  user.send(Server.reservations.reserve(id, Set.of(span(day, 20, 23))))
  user.send(Server.reservations.give_back(id, Set.of(span(day, 20, 21))))
  admin.send(Server.reservations.release(id, Set.of(span(day, 21, 22)), "Sorry, {name}", false))
  user.send(Server.reservations.reserve(id, Set.of(span(day, 20, 22))))
  user.send(Server.reservations.move(id, march(day, 22), march(day, 23)))
}
