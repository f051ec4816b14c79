import server/scenarios { anonymous, kill, start, wait }
import ../share/hours { span }
import ./darkness
import ./helpers/actions { cutting, decide, proposed, raise_total, refusal, removing, set_total }
import ./helpers/observatory { Observatory, giving_back, releasing, reserving, set_up }
import ./helpers/readings { deeds }
import ./main { play }
import ./proposals

with scenarios

test "an hour has to be dark, inside the window, free and needed" {
  play(() => {
    Observatory { ann, bo, crab, vela, .. } = set_up()
    expect refusal(ann, reserving(crab, 19, 21)) == "Tue 2 Mar 2027, 19:00 isn't a dark hour."
    expect refusal(bo, reserving(vela, 0, 2))
      == "Tue 2 Mar 2027, 01:00 is outside this project's viewing window."
    expect refusal(bo, reserving(vela, 22, 1)) == "This project only needs 2 hours more."

    bo.send(reserving(vela, 23, 1))
    expect refusal(ann, reserving(crab, 22, 0))
      == "Tue 2 Mar 2027, 23:00 has already been reserved."
    expect refusal(bo, reserving(vela, 22, 23))
      == "This project already holds its total of 2 hours."
    ann.send(reserving(crab, 20, 23))
  })
}

test "a project that's been cut is told its new total, and not that it has what it asked for" {
  play(() => {
    Observatory { sam, ann, crab, .. } = set_up()
    (total, figure) = each((1, "1 hour"), (2, "2 hours"))
    ann.send(reserving(crab, 20, 20 + total))
    sam.send(cutting(sam, crab, total))
    expect refusal(ann, reserving(crab, 1, 2))
      == "This project already holds its total of {figure}."
  })
}

test "another project's spare hour can be taken, but no more" {
  play(() => {
    Observatory { ann, crab, .. } = set_up()
    why = "That would leave Vela with 1 usable hour, and it still needs 2."
    expect refusal(ann, reserving(crab, 22, 0)) == why
    ann.send(reserving(crab, 22, 23))
    expect refusal(ann, reserving(crab, 23, 0)) == why

    ann.send(giving_back(crab, 22, 23))
    ann.send(reserving(crab, 23, 0))
  })
}

test "a scheduler may approve their own project, but can't take another's last hours for it" {
  play(() => {
    Observatory { sam, .. } = set_up()
    lmc = proposed(sam, "LMC", 2, span(2, 20, 4))
    decide(sam, lmc, :approved)
    expect deeds(sam, lmc)[0] == "sam approved the project"
    expect refusal(sam, reserving(lmc, 22, 0)).starts_with("That would leave Vela")
    sam.send(reserving(lmc, 21, 23))
  })
}

type Squeezing = higher_total | narrower_window | less_darkness | new_approval | time_passing

test "whatever leaves a project with nothing to spare protects its hours at once" {
  play(() => {
    Observatory { sam, ann, bo, crab, vela } = set_up()
    match each(Squeezing.all) {
      :higher_total => raise_total(bo, sam, vela, 3)
      :narrower_window => bo.send(Server.proposals.mark_window(vela, removing(span(2, 22, 23))))
      :less_darkness => sam.send(Server.darkness.mark(removing(span(2, 22, 23))))
      :new_approval => decide(sam, proposed(ann, "LMC", 1, span(2, 0, 1)), :approved)
      :time_passing => wait(35h)  // until just after 22:00 on Tuesday
    }

    expect refusal(ann, reserving(crab, 0, 1)).starts_with("That would leave")
  })
}

test "a project that's short only blocks the hours that it could use" {
  play(() => {
    Observatory { sam, ann, bo, crab, vela } = set_up()
    raise_total(bo, sam, vela, 10)
    ann.send(reserving(crab, 21, 22))
    expect refusal(ann, reserving(crab, 22, 23)).starts_with("That would leave Vela")
    bo.send(reserving(vela, 22, 1))
  })
}

test "a project that isn't approved can't reserve, and isn't protected" {
  play(() => {
    Observatory { sam, ann, bo, crab, vela } = set_up()
    decide(sam, vela, :on_hold)
    for id in [vela, proposed(bo, "LMC", 3, span(2, 22, 1))] {
      expect refusal(bo, reserving(id, 22, 23)) == "Only an approved project can reserve hours."
    }

    ann.send(reserving(crab, 22, 1))
  })
}

test "only its astronomer reserves or gives back a project's hours, and only a scheduler releases" {
  play(() => {
    Observatory { sam, ann, bo, crab, .. } = set_up()
    ann.send(reserving(crab, 20, 21))
    for call in [reserving(crab, 21, 22), giving_back(crab, 20, 21)] {
      expect bo.send(call) fails e and e.kind is :forbidden
      expect sam.send(call) fails e and e.kind is :forbidden
      expect anonymous().send(call) fails e and e.kind is :signed_out
    }

    expect ann.send(releasing(crab, 20, 21)) fails e and e.kind is :forbidden
    sam.send(releasing(crab, 20, 21))
  })
}

test "an hour that has begun can only be released" {
  play(() => {
    Observatory { sam, ann, crab, .. } = set_up()
    ann.send(reserving(crab, 20, 21))
    wait(34h)
    expect refusal(ann, reserving(crab, 21, 22)) == "Tue 2 Mar 2027, 21:00 has already begun."
    expect refusal(ann, giving_back(crab, 20, 21))
      == "Once an hour has begun, only the scheduler can release it."
    sam.send(releasing(crab, 20, 21))
  })
}

test "a release from an old screen doesn't free another project's newer reservation" {
  play(() => {
    Observatory { sam, ann, bo, crab, vela } = set_up()
    ann.send(reserving(crab, 22, 23))
    ann.send(giving_back(crab, 22, 23))
    bo.send(reserving(vela, 22, 23))
    expect refusal(sam, releasing(crab, 22, 23))
      == "That project no longer holds Tue 2 Mar 2027, 22:00."
    expect refusal(ann, giving_back(crab, 22, 23)).contains("no longer holds")
  })
}

test "a released hour is free again, unless it was lost" {
  play(() => {
    Observatory { sam, ann, crab, .. } = set_up()
    ann.send(reserving(crab, 20, 22))
    sam.send(releasing(crab, 20, 21))
    sam.send(releasing(crab, 21, 22, is_lost: true))
    ann.send(reserving(crab, 20, 21))
    expect refusal(ann, reserving(crab, 21, 22)).contains("isn't a dark hour")
  })
}

test "a lost hour that has begun is released, but stays among the dark hours" {
  play(() => {
    Observatory { sam, ann, crab, .. } = set_up()
    ann.send(reserving(crab, 20, 22))
    wait(33h)  // until just after 20:00 on Tuesday
    sam.send(releasing(crab, 20, 22, is_lost: true))

    sheet = sam.send(Server.darkness.sheet())
    expect sheet.reserved.is_empty()
    expect sheet.marked.keys() == span(2, 20, 21) + span(2, 22, 4)
  })
}

test "the dark hours, a window and a total can't be cut from under a reservation" {
  play(() => {
    Observatory { sam, ann, crab, .. } = set_up()
    ann.send(reserving(crab, 20, 22))
    cut = removing(span(2, 21, 23))
    expect refusal(sam, Server.darkness.mark(cut))
      == "Tue 2 Mar 2027, 21:00 is reserved. Release it on the calendar first."
    expect refusal(ann, Server.proposals.mark_window(crab, cut)).contains("Give it back")
    expect set_total(ann, crab, 1) fails e and e.message.contains("already holds 2 hours")
    set_total(ann, crab, 2)
  })
}

test "withdrawing frees the hours to come, and keeps those that were observed" {
  play(() => {
    Observatory { sam, ann, crab, .. } = set_up()
    ann.send(reserving(crab, 20, 22))
    wait(33h)
    decide(ann, crab, :withdrawn)
    expect refusal(sam, releasing(crab, 21, 22)).contains("no longer holds")
    sam.send(releasing(crab, 20, 21))
  })
}

test "a reservation is saved once, even if the server crashes or its disk fails" {
  play(() => {
    Observatory { ann, crab, .. } = set_up()
    same_call = ann.with_header("idempotency-key", "first-reservation")
    _ = simulate(() => same_call.post_call(reserving(crab, 21, 23)))
    same_call.send(reserving(crab, 21, 23))

    kill()
    start([])
    expect deeds(ann, crab)[..2]
      == ["ann reserved Tue 2 Mar 2027, 21:00–23:00", "sam approved the project"]
    expect refusal(ann, reserving(crab, 23, 0)).starts_with("That would leave Vela")
  })
}
