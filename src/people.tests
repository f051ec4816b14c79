import calls { ExportCall }
import test_tabs { open_tab }
import server/scenarios { Checkpoint, TestClient, anonymous, checkpoint, wait }
import ./account { mailed_code, signed_in }
import ./helpers/actions { decide, proposed, refusal }
import ./helpers/observatory { Observatory, releasing, reserving, set_up }
import ./main { play }
import ./people
import ./progress
import ./reset
import ./roles { Role }

// Returns someone whom the admin has invited, and their account's id.
pub fn invited(name: Str, role: Role = :astronomer) -> (TestClient, Text) {
  (admin, since) = (signed_in("admin"), checkpoint())
  admin.send(Server.people.invite(name, "{name}@example.com", role))
  anonymous().send(accepting(name, since))
  (signed_in(name), id_of(admin, name))
}

// The call that uses the newest link that they were mailed.
pub fn accepting(name: Str, since: Checkpoint) -> ExportCall<()> {
  Server.reset.set_password(mailed_code(name, since), "a-password")
}

pub fn id_of(staff: TestClient, name: Str) -> Text {
  everyone = staff.send(Server.people.list())
  copy (everyone.first_where(it => it.email == "{name}@example.com") else panic("not listed")).id
}

test "an admin invites someone as a scheduler, demotes them, and disables them"
    with scenarios, test_tabs {
  play(() => {
    (office, since) = (signed_in("admin").open_tab("/account"), checkpoint())
    office.click("People")
    office.type("Their name", "ann")
    office.type("Their email", "ann@example.com")
    office.type("Their role", "scheduler")
    office.click("Invite")
    anonymous().send(Server.reset.set_password(mailed_code("ann", since), "a-password"))

    ann = signed_in("ann")
    expect ann.send(Server.people.list()).size == 2
    office.click("Make ann@example.com astronomer")
    expect ann.send(Server.people.list()) fails e and e.kind is :forbidden
    office.click("Disable ann@example.com")
    expect ann.send(Server.people.list()) fails e and e.kind is :signed_out
  })
}

test "schedulers can't give a role, or change their equals or an admin" with scenarios {
  play(() => {
    ((ann, _), _) = (invited("ann", :scheduler), invited("bo", :scheduler))
    inviting = Server.people.invite("cy", "cy@example.com", :scheduler)
    expect ann.send(inviting) fails e and e.kind is :forbidden
    for person in ann.send(Server.people.list()) {
      expect ann.send(Server.people.set_disabled(person.id, true)) fails e and e.kind is :forbidden
    }
  })
}

test "an admin can disable another, even the first, but not themselves" with scenarios {
  play(() => {
    ((ann, ann_id), first) = (invited("ann", :admin), signed_in("admin"))
    ann.send(Server.people.set_disabled(id_of(ann, "admin"), true))
    expect first.send(Server.people.list()) fails e and e.kind is :signed_out
    expect ann.send(Server.people.set_disabled(ann_id, true)) fails e and e.kind is :forbidden
  })
}

test "a scheduler who's demoted can no longer read proposals or release hours" with scenarios {
  play(() => {
    Observatory { sam, ann, crab, .. } = set_up()
    (admin, lmc) = (signed_in("admin"), proposed(ann, "LMC", 1, []))
    ann.send(reserving(crab, 20, 21))
    expect sam.send(Server.progress.report(lmc)).science_case is not none

    admin.send(Server.people.set_role(id_of(admin, "sam"), :astronomer))
    expect sam.send(Server.progress.report(lmc)) fails e and e.kind is :not_found
    expect sam.send(Server.progress.report(crab)).science_case is none
    expect sam.send(releasing(crab, 20, 21)) fails e and e.kind is :forbidden
  })
}

test "a scheduler disables an astronomer, whose project stays as it was" with scenarios {
  play(() => {
    Observatory { sam, ann, bo, crab, vela } = set_up()
    bo.send(reserving(vela, 22, 23))
    sam.send(Server.people.set_disabled(id_of(sam, "bo"), true))
    expect bo.send(reserving(vela, 23, 0)) fails e and e.kind is :signed_out
    expect refusal(ann, reserving(crab, 23, 1)).starts_with("That would leave Vela")

    decide(sam, vela, :on_hold)
    sam.send(releasing(vela, 22, 23))
    ann.send(reserving(crab, 22, 1))
  })
}

test "a scheduler invites an astronomer, but can't use that to rename or demote anyone"
    with scenarios {
  play(() => {
    Observatory { sam, .. } = set_up()
    signed_in("admin").send(Server.people.invite("di", "di@example.com", :admin))
    sam.send(Server.people.invite("cy", "cy@example.com", :astronomer))
    everyone = sam.send(Server.people.list())
    replies = ["ann", "admin", "di"].map(name => {
      sam.post_call(Server.people.invite("Nobody", "{name}@example.com", :astronomer))
    })

    expect replies.map(reply => reply.status()) == [409, 409, 403]
    expect sam.send(Server.people.list()) == everyone
  })
}

test "an invitation can be withdrawn, but an account can't" with scenarios {
  play(() => {
    (admin, (_, ann_id), since) = (signed_in("admin"), invited("ann"), checkpoint())
    everyone = admin.send(Server.people.list())
    admin.send(Server.people.invite("bo", "bo@example.com", :astronomer))
    link = accepting("bo", since)
    admin.send(Server.people.withdraw(id_of(admin, "bo")))
    expect anonymous().send(link) fails e and e.kind is :invalid
    expect admin.post_call(Server.people.withdraw(ann_id)).status() == 409
    expect admin.send(Server.people.list()) == everyone
  })
}

test "an admin who's disabled or demoted can't get back in by an invitation that they sent"
    with scenarios {
  play(() => {
    (admin, (eve, eve_id), since) = (signed_in("admin"), invited("eve", :admin), checkpoint())
    eve.send(Server.people.invite("fay", "fay@example.com", :admin))
    fays_link = accepting("fay", since)
    eve.send(Server.people.invite("gus", "gus@example.com", :scheduler))
    anonymous().send(accepting("gus", since))
    eve.send(Server.people.invite("hal", "hal@example.com", :astronomer))
    _ = mailed_code("hal", since)
    again = checkpoint()
    admin.send(Server.people.invite("hal", "hal@example.com", :astronomer))
    hals_link = accepting("hal", again)

    (removing, restoring) = each(
      (Server.people.set_disabled(eve_id, true), Server.people.set_disabled(eve_id, false)),
      (Server.people.set_role(eve_id, :scheduler), Server.people.set_role(eve_id, :admin)),
    )
    for call in [removing, restoring] {
      admin.send(call)
      expect anonymous().send(fays_link) fails e and e.kind is :invalid
      expect admin.send(Server.people.list()).map(it => it.name) == ["Admin", "eve", "gus", "hal"]

      wait(11m)  // Another link is only mailed after ten minutes.
      forgotten = checkpoint()
      anonymous().send(Server.reset.send_link("fay@example.com"))
      wait(1m)
      expect forgotten.outgoing_calls("MAIL fay@example.com").is_empty()
    }

    expect signed_in("gus").send(Server.account.is_scheduler())
    anonymous().send(hals_link)
    expect signed_in("hal").send(Server.account.my_name()) == "hal"
  })
}

// The search in access.tests can't reach these three.
test "an odd id or code gets a plain refusal" with scenarios {
  play(() => {
    admin = signed_in("admin")
    for odd in [Text(""), "\n", "x".repeat(9_000)] {
      expect admin.post_call(Server.people.set_role(odd, :scheduler)).status() == 404
      expect admin.post_call(Server.people.withdraw(odd)).status() == 404
      expect anonymous().post_call(Server.reset.set_password(odd, "a-password")).status() == 400
    }
  })
}
