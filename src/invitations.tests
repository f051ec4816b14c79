// Whose invitations still work, after any changes to the people who sent them.
import calls { ExportCall }
import sim
import tasks
import server/scenarios { anonymous, checkpoint, kill, set_disk_fault, start, wait }
import ./account { joined, signed_in }
import ./main { play }
import ./people { accepting, id_of, invited }
import ./roles { Role }

with scenarios

type Sender = eve | ida
type Guest = fay | gus

// The first admin takes the steps that name no sender of their own.
type Step =
  | invite(Sender, Guest, Role)
  | accept(Guest)
  | withdraw(Guest)
  | disable_guest(Guest)
  | set_role(Sender, Role)
  | disable_for_a_while(Sender)

// The plain model knows each guest's account. `sender` is none once they've accepted.
data Visit { sender: Sender?, is_disabled: Bool = false }

test "an invitation works until it's withdrawn, or its latest sender is disabled or demoted" (
  steps: [Step; 10],
) {
  set_time_limit(2m)
  play(() => {
    admin = signed_in("admin")
    var senders = Sender.all.map(sender => invited(sender.name, :admin).0)
    var sender_roles = List.filled(2, Role.admin)
    var visits = Map<Guest, Visit>(), links = Map<Guest, ExportCall<()>>()

    for step in steps.map(it => it) + Guest.all.map(guest => Step.accept(guest)) {
      match step {
        :invite(sender, guest, role) => {
          since = checkpoint()
          inviting = Server.people.invite(guest.name, "{guest.name}@example.com", role)
          if senders[Int(sender)].post_call(inviting).status() == 200 {
            visits[guest] = Visit { sender }
            links[guest] = accepting(guest.name, since)
          }
        }
        :accept(guest) => {
          link = links.swap_remove(guest) else continue
          should_work = visits.get(guest) is some(visit) and not visit.is_disabled
          expect (anonymous().post_call(link).status() == 200) == should_work
          if should_work { visits[guest].sender = none }
        }
        :withdraw(guest) => {
          if visits.get(guest)?.sender is none { continue }
          admin.send(Server.people.withdraw(id_of(admin, guest.name)))
          visits.swap_remove(guest)
        }
        :disable_guest(guest) => {
          if not visits.has(guest) { continue }
          admin.send(Server.people.set_disabled(id_of(admin, guest.name), true))
          visits[guest].is_disabled = true
        }
        :set_role(sender, role) => {
          if role == sender_roles[Int(sender)] { continue }
          admin.send(Server.people.set_role(id_of(admin, sender.name), role))
          if Int(role) < Int(sender_roles[Int(sender)]) {
            visits.retain((_, visit) => visit.sender != sender)
          }

          sender_roles[Int(sender)] = role
        }
        :disable_for_a_while(sender) => {
          for is_disabled in [true, false] {
            admin.send(Server.people.set_disabled(id_of(admin, sender.name), is_disabled))
          }

          senders[Int(sender)] = signed_in(sender.name)
          visits.retain((_, visit) => visit.sender != sender)
        }
      }

      listed = admin.send(Server.people.list())[3..].map(it => (it.name, it.is_invited))
      expected = visits.map((guest, visit) => (Text(guest.name), visit.sender is not none))
      expect listed.sorted() == expected.sorted()
    }
  })
}

fn removing(id: Str, is_demotion: Bool) -> ExportCall<()> {
  if is_demotion {
    Server.people.set_role(id, :scheduler)
  } else {
    Server.people.set_disabled(id, true)
  }
}

test "an invitation's sender is remembered after a restart, and the address is free once it ends" {
  play(() => {
    (eve, eve_id) = invited("eve", :admin)
    eve.send(Server.people.invite("fay", "fay@example.com", :admin))
    kill()
    start([])
    signed_in("admin").send(removing(eve_id, each(true, false)))
    wait(1m)
    expect not joined("fay").send(Server.account.is_scheduler())
  })
}

test "an invitation that races its sender's removal doesn't outlast it" (_order: sim.Seed) {
  (is_demotion, is_disk_slow) = (each(true, false), each(true, false))
  play(() => {
    (admin, (eve, eve_id)) = (signed_in("admin"), invited("eve", :admin))
    if is_disk_slow { set_disk_fault(:slow(1s)) }
    (removed, _) = tasks.all(
      () => admin.post_call(removing(eve_id, is_demotion)),
      () => {
        if is_disk_slow { wait(200ms) }  // so that the removal is on its way to the disk
        eve.post_call(Server.people.invite("fay", "fay@example.com", :admin))
      },
    )

    expect removed.status() == 200
    expect admin.send(Server.people.list()).map(it => it.name) == ["Admin", "eve"]
  })
}

test "a link that races its sender's removal only works if it's used first" (_order: sim.Seed) {
  is_demotion = each(true, false)
  play(() => {
    (admin, (eve, eve_id), since) = (signed_in("admin"), invited("eve", :admin), checkpoint())
    eve.send(Server.people.invite("fay", "fay@example.com", :admin))
    link = accepting("fay", since)
    (accepted, once_removed) = tasks.all(
      () => anonymous().post_call(link),
      () => {
        admin.send(removing(eve_id, is_demotion))
        admin.send(Server.people.list())
      },
    )

    expect once_removed.size == if accepted.status() == 200 { 3 } else { 2 }
    expect once_removed.all(it => not it.is_invited)
    expect admin.send(Server.people.list()) == once_removed
  })
}
