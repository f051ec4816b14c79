// Moving an hour on the calendar screen, in the observatory of helpers/observatory.tests.
import test_tabs { BrowserTab, css }
import server/scenarios { kill, start, wait }
import ../share/hours { Hour, march, span }
import ./darkness
import ./helpers/actions { adding, decide, proposed, removing }
import ./helpers/observatory { moving, releasing, reserving, set_up, with_crab_booked }
import ./helpers/readings { deeds, held, notices }
import ./main { play }
import ./proposals
import ./reservations

with scenarios, test_tabs

fn ask_to_move(tab: BrowserTab, to: Str) {
  tab.click(to)
  tab.click("Move an hour here")
}

fn choices(tab: BrowserTab) -> List<Text> { tab.texts(css("dialog option:not([value=''])")) }

fn choose(tab: BrowserTab, from: Str) { tab.type(css("dialog select"), from) }

// The buttons that one of Tuesday's hours offers.
fn offers(tab: BrowserTab, oclock: Str) -> List<Text> {
  tab.click("Tue 2 Mar 2027, {oclock}")
  found = tab.texts(css(".hour-panel button:not(.icon)"))
  tab.click("Close")
  found
}

test "a free hour asks which hour to move there, earliest first" {
  play(() => {
    site = with_crab_booked()
    (earlier, anns, bos) = (deeds(site.ann, site.crab), notices(site.ann), notices(site.bo))
    tab = site.ann.open_tab("/")
    ask_to_move(tab, "Tue 2 Mar 2027, 01:00")
    expect choices(tab) == [
      "Tue 2 Mar 2027, 20:00–21:00", "Tue 2 Mar 2027, 21:00–22:00",
      "Tue 2 Mar 2027, 02:00–03:00", "Tue 2 Mar 2027, 03:00–04:00",
    ]
    choose(tab, "Tue 2 Mar 2027, 20:00–21:00")
    tab.click("Move")
    expect tab.count(css("dialog[open]")) == 0 and tab.is_visible("Reserved for Crab by ann.")

    if each(false, true) {
      kill()
      start([])
      tab.reload()
    }

    expect tab.texts(css(".cell"))
      == ["Free", "Crab", "Vela +1", "Vela +1", "Vela +1", "Crab", "Crab", "Crab"]
    expect tab.is_visible("It has 4 of its 4 hours.")
    expect deeds(site.ann, site.crab)
      == ["ann moved an hour from Tue 2 Mar 2027, 20:00 to Tue 2 Mar 2027, 01:00"] + earlier
    expect notices(site.ann) == anns and notices(site.bo) == bos
  })
}

test "an hour can be moved to another week, even one on another page of the calendar" {
  play(() => {
    site = with_crab_booked()
    (weeks, label) = each((2, "Tue 16 Mar 2027, 21:00"), (9, "Tue 4 May 2027, 21:00"))
    later = march(2, 21) + weeks * 7 * 12
    site.sam.send(Server.darkness.mark(adding([later])))
    site.ann.send(Server.proposals.mark_window(site.crab, adding([later])))
    tab = site.ann.open_tab("/")
    for _ in 0..weeks { tab.click("Next week") }
    ask_to_move(tab, label)
    choose(tab, "Tue 2 Mar 2027, 03:00–04:00")
    tab.click("Move")
    expect held(site.sam, site.crab) == [march(2, 20), march(2, 21), march(2, 2), later]
    tab.click("Tonight")
    expect tab.texts(css(".cell")).last() == "Free"
  })
}

test "nothing is moved until an hour is chosen, or after Cancel" {
  play(() => {
    site = with_crab_booked()
    (earlier, tab) = (deeds(site.ann, site.crab), site.ann.open_tab("/"))
    ask_to_move(tab, "Tue 2 Mar 2027, 01:00")
    tab.click("Move")
    expect tab.count(css("dialog .field-error")) == 1
    choose(tab, "Tue 2 Mar 2027, 20:00–21:00")
    tab.click("Cancel")
    tab.click("Move an hour here")
    expect choices(tab).size == 4 and tab.value(css("dialog select")) == ""
    expect deeds(site.ann, site.crab) == earlier
  })
}

test "a move of an hour that has just been released fails, and says so" {
  play(() => {
    site = with_crab_booked()
    (earlier, tab) = (deeds(site.ann, site.crab), site.ann.open_tab("/"))
    ask_to_move(tab, "Tue 2 Mar 2027, 01:00")
    choose(tab, "Tue 2 Mar 2027, 20:00–21:00")
    site.sam.send(releasing(site.crab, 20, 21))
    if each(true, false) { wait(5s) }
    tab.click("Move")
    expect tab.has_text(css("dialog form"), "Crab no longer holds Tue 2 Mar 2027, 20:00.")
    expect held(site.sam, site.crab) == span(2, 21, 22) + span(2, 2, 4)
    expect deeds(site.ann, site.crab) == ["sam released Tue 2 Mar 2027, 20:00–21:00"] + earlier
  })
}

test "a move to an hour that has just gone fails, and says why, though its panel has changed" {
  play(() => {
    site = with_crab_booked()
    lmc = proposed(site.bo, "LMC", 1, span(2, 22, 2))
    decide(site.sam, lmc, :approved)
    (earlier, tab) = (deeds(site.ann, site.crab), site.ann.open_tab("/"))
    ask_to_move(tab, "Tue 2 Mar 2027, 01:00")
    choose(tab, "Tue 2 Mar 2027, 20:00–21:00")
    why = each("isn't a dark hour", "has already been reserved")
    if why == "isn't a dark hour" {
      site.sam.send(Server.darkness.mark(removing(span(2, 1, 2))))
    } else {
      site.bo.send(reserving(lmc, 1, 2))
    }

    if each(true, false) { wait(5s) }
    tab.click("Move")
    wait(5s)
    expect tab.has_text(css("dialog form"), "Tue 2 Mar 2027, 01:00 {why}.")
    expect held(site.sam, site.crab) == span(2, 20, 22) + span(2, 2, 4)
      and deeds(site.ann, site.crab) == earlier
  })
}

test "a move is only offered to the project's astronomer, while it's approved" {
  play(() => {
    site = with_crab_booked()
    for other in [copy site.bo, copy site.sam] {
      expect offers(other.open_tab("/?project={site.crab}"), "01:00").is_empty()
    }

    tab = site.ann.open_tab("/?project={site.crab}")
    expect offers(tab, "01:00") == ["Move an hour here"]
    decide(site.sam, site.crab, :on_hold)
    wait(5s)
    expect offers(tab, "01:00").is_empty()
  })
}

test "a move is offered beside Reserve, once the project holds an hour" {
  play(() => {
    site = set_up()
    tab = site.ann.open_tab("/")
    expect offers(tab, "01:00") == ["Reserve for Crab"]
    tab.click("Tue 2 Mar 2027, 20:00")
    tab.click("Reserve for Crab")
    expect offers(tab, "01:00") == ["Reserve for Crab", "Move an hour here"]

    ask_to_move(tab, "Tue 2 Mar 2027, 01:00")
    choose(tab, "Tue 2 Mar 2027, 20:00–21:00")
    tab.click("Move")
    expect held(site.sam, site.crab) == span(2, 1, 2)
    expect tab.is_visible("It has 1 of its 4 hours. It needs 3 more, from 7 usable.")
  })
}

test "no move is offered outside the window, or with an hour that has begun" {
  play(() => {
    site = set_up()
    site.ann.send(reserving(site.crab, 20, 21))
    site.ann.send(reserving(site.crab, 2, 3))
    site.ann.send(Server.proposals.mark_window(site.crab, removing(span(2, 1, 2))))
    wait(34h)  // until just after 21:00 on Tuesday
    tab = site.ann.open_tab("/")
    expect offers(tab, "01:00").is_empty() and offers(tab, "21:00").is_empty()
    ask_to_move(tab, "Tue 2 Mar 2027, 03:00")
    expect choices(tab) == ["Tue 2 Mar 2027, 02:00–03:00"]

    site.sam.send(releasing(site.crab, 2, 3))
    tab.reload()
    expect offers(tab, "03:00") == ["Reserve for Crab"]
  })
}

test "an hour that others depend on can be traded for, with one that they can use" {
  play(() => {
    site = with_crab_booked()
    site.ann.send(moving(site.crab, 20, 22))
    if each(false, true) {
      decide(site.sam, proposed(site.bo, "LMC", 2, span(2, 22, 1)), :approved)
    }

    tab = site.ann.open_tab("/")
    ask_to_move(tab, "Tue 2 Mar 2027, 23:00")
    expect tab.has_text(css(".hour-panel"), "You can still trade for it")
    choose(tab, "Tue 2 Mar 2027, 21:00–22:00")
    tab.click("Move")
    expect tab.has_text(css("dialog form"), "with 1 usable hour, and it still needs 2.")

    choose(tab, "Tue 2 Mar 2027, 22:00–23:00")
    tab.click("Move")
    expect held(site.sam, site.crab) == [march(2, 21), march(2, 23), march(2, 2), march(2, 3)]
  })
}

test "an hour is moved once, with no false refusal, whatever the network does" {
  play(() => {
    site = with_crab_booked()
    (earlier, tab) = (deeds(site.ann, site.crab), site.ann.open_tab("/"))
    ask_to_move(tab, "Tue 2 Mar 2027, 01:00")
    choose(tab, "Tue 2 Mar 2027, 20:00–21:00")
    tab.set_network(each(:lost_request(1), :lost_reply(1), :repeat(5s)))
    tab.click("Move")
    wait(45s)
    expect tab.is_visible("Reserved for Crab by ann.")
      and not tab.has_text(css("body"), "no longer")
    expect deeds(site.ann, site.crab).size == earlier.size + 1
  })
}

test "a slow move doesn't close the question about the next one" {
  play(() => {
    site = with_crab_booked()
    tab = site.ann.open_tab("/")
    ask_to_move(tab, "Tue 2 Mar 2027, 01:00")
    choose(tab, "Tue 2 Mar 2027, 20:00–21:00")
    tab.set_network(:late_request(5s), only: "/_calls/reservations/move")
    tab.click("Move")
    tab.press("escape")
    ask_to_move(tab, "Tue 2 Mar 2027, 22:00")
    wait(10s)
    expect held(site.sam, site.crab).has(march(2, 1))
    expect tab.is_visible("Move an hour to Tue 2 Mar 2027, 22:00–23:00")
  })
}

test "a project with the largest total can choose among all its hours" {
  set_time_limit(2m)
  play(() => {
    site = set_up()
    window = List.filled_by(4_381, passed => Hour(march(3, 19) + passed))
    site.sam.send(Server.darkness.mark(adding(window)))
    lmc = proposed(site.ann, "LMC", 4_380, window)
    decide(site.sam, lmc, :approved)
    site.ann.send(Server.reservations.reserve(lmc, Set.of(window[1..])))
    tab = site.ann.open_tab("/?project={lmc}")
    ask_to_move(tab, "Wed 3 Mar 2027, 19:00")
    choose(tab, "Thu 2 Mar 2028, 19:00–20:00")
    tab.click("Move")
    expect held(site.sam, lmc) == window[..4_380]
  })
}
