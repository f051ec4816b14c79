// Moving an hour, in the observatory of helpers/observatory.tests.
import server/scenarios { anonymous, kill, start, wait }
import ../share/hours { march, span }
import ./helpers/actions { adding, cutting, decide, proposed, raise_total, refusal, removing }
import ./helpers/observatory { Observatory, moving, releasing, reserving, set_up, with_crab_booked }
import ./helpers/readings { deeds, held, notices, totals }
import ./main { play }
import ./proposals

with scenarios

// Returns why Ann's move of one of Crab's hours is refused, which must change nothing.
fn refused_move(site: Observatory, from: Int, to: Int) -> Text {
  before = (held(site.sam, site.crab), held(site.sam, site.vela), deeds(site.ann, site.crab))
  why = refusal(site.ann, moving(site.crab, from, to))
  expect (held(site.sam, site.crab), held(site.sam, site.vela), deeds(site.ann, site.crab))
    == before
  why
}

test "a move frees the old hour at once, and is one entry in the history" {
  play(() => {
    Observatory { sam, ann, bo, crab, vela } = with_crab_booked()
    (earlier, anns, bos) = (deeds(ann, crab), notices(ann), notices(bo))
    ann.send(moving(crab, 20, 22))
    expect held(sam, crab) == span(2, 21, 23) + span(2, 2, 4)
    expect deeds(ann, crab)
      == ["ann moved an hour from Tue 2 Mar 2027, 20:00 to Tue 2 Mar 2027, 22:00"] + earlier
    expect notices(ann) == anns and notices(bo) == bos

    ann.send(moving(crab, 22, 1))
    bo.send(reserving(vela, 22, 23))
  })
}

test "only its astronomer moves a project's hours" {
  play(() => {
    Observatory { sam, bo, crab, vela, .. } = with_crab_booked()
    before = (held(sam, crab), deeds(sam, crab))
    expect bo.send(moving(crab, 20, 1)) fails e and e.kind is :forbidden
    expect sam.send(moving(crab, 20, 1)) fails e and e.kind is :forbidden
    expect anonymous().send(moving(crab, 20, 1)) fails e and e.kind is :signed_out
    expect refusal(bo, moving(vela, 20, 22)) == "Vela no longer holds Tue 2 Mar 2027, 20:00."
    expect (held(sam, crab), deeds(sam, crab)) == before
  })
}

test "the new hour has to be free, dark and inside the window" {
  play(() => {
    site = with_crab_booked()
    site.bo.send(reserving(site.vela, 22, 23))
    site.ann.send(Server.proposals.mark_window(site.crab, removing(span(2, 1, 2))))
    expect refused_move(site, 20, 20) == "Tue 2 Mar 2027, 20:00 has already been reserved."
    expect refused_move(site, 20, 21) == "Tue 2 Mar 2027, 21:00 has already been reserved."
    expect refused_move(site, 20, 22) == "Tue 2 Mar 2027, 22:00 has already been reserved."
    expect refused_move(site, 20, 4) == "Tue 2 Mar 2027, 04:00 isn't a dark hour."
    expect refused_move(site, 20, 1)
      == "Tue 2 Mar 2027, 01:00 is outside this project's viewing window."
  })
}

test "the old hour has to be the project's own" {
  play(() => {
    site = with_crab_booked()
    site.sam.send(releasing(site.crab, 20, 21))
    site.bo.send(reserving(site.vela, 22, 23))
    expect refused_move(site, 20, 1) == "Crab no longer holds Tue 2 Mar 2027, 20:00."
    expect refused_move(site, 22, 1) == "Crab no longer holds Tue 2 Mar 2027, 22:00."
  })
}

test "neither hour may have begun" {
  play(() => {
    site = with_crab_booked()
    wait(35h)  // until just after 22:00 on Tuesday
    expect refused_move(site, 21, 1) == "Tue 2 Mar 2027, 21:00 has already begun."
    expect refused_move(site, 3, 22) == "Tue 2 Mar 2027, 22:00 has already begun."
    site.ann.send(moving(site.crab, 3, 1))
  })
}

test "a project on hold can't move its hours" {
  play(() => {
    site = with_crab_booked()
    decide(site.sam, site.crab, :on_hold)
    expect refused_move(site, 20, 1) == "Only an approved project can reserve hours."
  })
}

test "a move may take an hour that another project depends on, if that can use the old one" {
  play(() => {
    site = with_crab_booked()
    site.ann.send(moving(site.crab, 20, 22))
    expect refused_move(site, 21, 23)
      == "That would leave Vela with 1 usable hour, and it still needs 2."

    site.ann.send(moving(site.crab, 22, 23))
    site.bo.send(reserving(site.vela, 22, 23))
    site.bo.send(reserving(site.vela, 0, 1))
  })
}

test "a move that takes an hour from a short project is refused, even if it gives one back" {
  play(() => {
    site = with_crab_booked()
    site.ann.send(moving(site.crab, 20, 22))
    raise_total(site.bo, site.sam, site.vela, 3)
    expect refused_move(site, 22, 23)
      == "That would leave Vela with 2 usable hours, and it still needs 3."

    site.ann.send(moving(site.crab, 21, 1))
  })
}

test "a move into a standoff has to leave every project in it enough" {
  play(() => {
    site = with_crab_booked()
    Observatory { sam, ann, bo, crab, .. } = site
    ann.send(moving(crab, 20, 22))
    lmc = proposed(bo, "LMC", 1, span(2, 23, 0))
    decide(sam, lmc, :approved)
    expect refused_move(site, 22, 23)
      == "That would leave LMC with 0 usable hours, and it still needs 1."

    bo.send(Server.proposals.mark_window(lmc, adding(span(2, 22, 23))))
    ann.send(moving(crab, 22, 23))
  })
}

test "a project that's been cut can move an hour, and its request still waits" {
  play(() => {
    Observatory { sam, ann, crab, .. } = set_up()
    ann.send(reserving(crab, 20, 22))
    sam.send(cutting(sam, crab, 2))
    ann.send(moving(crab, 20, 1))
    expect held(sam, crab) == [march(2, 21), march(2, 1)] and totals(ann, crab) == (2, 4)
  })
}

test "a move is saved whole and once, even if the server crashes or its disk fails" {
  play(() => {
    site = with_crab_booked()
    entry_count = deeds(site.ann, site.crab).size
    same_call = site.ann.with_header("idempotency-key", "first-move")
    _ = simulate(() => same_call.post_call(moving(site.crab, 20, 1)))
    same_call.send(moving(site.crab, 20, 1))

    kill()
    start([])
    expect held(site.sam, site.crab) == span(2, 21, 22) + span(2, 1, 4)
    expect deeds(site.ann, site.crab).size == entry_count + 1
  })
}
