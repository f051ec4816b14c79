import test_tabs { css, open_tab }
import server/scenarios { wait }
import ../share/hours { march, span }
import ./account { joined, signed_in }
import ./helpers/actions { adding, refusal, removing }
import ./helpers/observatory { Observatory, reserving, set_up }
import ./helpers/readings { saved_hours }
import ./main { play }

test "an astronomer can't enter dark hours" with scenarios, test_tabs {
  play(() => {
    ann = joined("ann")
    expect not ann.open_tab("/").is_visible("Dark hours")
    expect ann.send(Server.darkness.mark(adding(span(2, 20, 22)))) fails e and e.kind is :forbidden
  })
}

test "dark hours can't be changed in the past, or over two years ahead" with scenarios {
  play(() => {
    sam = signed_in("admin")
    sam.send(Server.darkness.mark(adding(span(1, 20, 22))))
    wait(9h)  // It's now just after 20:00.
    expect refusal(sam, Server.darkness.mark(adding([march(1, 23), march(1, 19)])))
      == "Mon 1 Mar 2027, 19:00 has already begun, so it can't be changed."
    expect refusal(sam, Server.darkness.mark(removing(span(1, 20, 22))))
      == "Mon 1 Mar 2027, 20:00 has already begun, so it can't be changed."

    last = march(1, 6) + 730 * 12
    expect refusal(sam, Server.darkness.mark(adding([last + 1])))
      == "The calendar only goes two years ahead."

    sam.send(Server.darkness.mark(removing(span(1, 21, 22))))
    sam.send(Server.darkness.mark(adding([last])))
    expect saved_hours(sam) == [march(1, 20), last]
  })
}

test "a scheduler marks a block by dragging, and one hour by a click or a key"
    with scenarios, test_tabs {
  play(() => {
    sam = signed_in("admin")
    tab = sam.open_tab("/dark-hours")
    tab.hover("Thu 4 Mar 2027, 23:00")
    tab.pointer_down()
    tab.hover("Wed 3 Mar 2027, 01:00")
    tab.pointer_up()
    tab.click("Thu 4 Mar 2027, 01:00")
    tab.press("right")
    tab.press("space")
    expect tab.is_visible("6 hours to add, and 0 to remove")
    expect saved_hours(sam).is_empty()

    tab.click("Save")
    expect saved_hours(sam) == span(3, 23, 2) + span(4, 23, 1) + span(5, 1, 2)
    expect tab.count(css(".hour[aria-pressed=true]")) == 6 and not tab.is_visible("Save")
  })
}

test "the almanac replaces a night's hours, but leaves one that's reserved"
    with scenarios, test_tabs {
  play(() => {
    Observatory { sam, ann, crab, .. } = set_up()
    ann.send(reserving(crab, 3, 4))
    tab = sam.open_tab("/dark-hours")
    tab.type("First night", "2027-03-02")
    tab.type("Last night", "2027-03-01")
    tab.click("Fill in")
    expect tab.is_visible("This is before the first night.")

    tab.type("Last night", "2027-03-02")
    tab.click("Fill in")
    tab.click("Save")

    // Twilight ends after 20:30, and the waning Moon rises soon after 02:00.
    expect saved_hours(sam) == span(2, 21, 2) + span(2, 3, 4)
  })
}

test "two schedulers' changes to one night are both kept" with scenarios, test_tabs {
  play(() => {
    sam = set_up().sam
    (first, second) = (sam.open_tab("/dark-hours"), signed_in("admin").open_tab("/dark-hours"))
    first.click("Tue 2 Mar 2027, 20:00")
    second.click("Tue 2 Mar 2027, 04:00")
    first.click("Save")
    second.click("Save")
    expect saved_hours(sam) == span(2, 21, 5)
  })
}

test "a scheduler is told if an hour that they're removing has been reserved meanwhile"
    with scenarios, test_tabs {
  play(() => {
    Observatory { sam, ann, crab, .. } = set_up()
    tab = sam.open_tab("/dark-hours")
    tab.click("Tue 2 Mar 2027, 20:00")
    ann.send(reserving(crab, 20, 21))
    wait(5s)
    tab.click("Save")
    expect tab.has_text(css("body"), "Tue 2 Mar 2027, 20:00 is reserved.")
  })
}

test "an hour that another scheduler adds and then removes isn't put back by an open editor"
    with scenarios, test_tabs {
  play(() => {
    (sam, admin) = (set_up().sam, signed_in("admin"))
    tab = sam.open_tab("/dark-hours")
    tab.click("Tue 2 Mar 2027, 04:00")
    admin.send(Server.darkness.mark(adding(span(2, 4, 5))))
    wait(5s)
    expect not tab.is_visible("Save")

    admin.send(Server.darkness.mark(removing(span(2, 4, 5))))
    wait(5s)
    tab.click("Tue 2 Mar 2027, 19:00")
    tab.click("Save")
    expect saved_hours(sam) == span(2, 19, 4)
  })
}

test "a correction that's made during a save is kept" with scenarios, test_tabs {
  play(() => {
    tab = set_up().sam.open_tab("/dark-hours")
    tab.click("Tue 2 Mar 2027, 04:00")
    tab.set_network(:late_request(1s))
    tab.click("Save")
    tab.click("Tue 2 Mar 2027, 04:00")
    wait(5s)
    expect tab.is_visible("0 hours to add, and 1 to remove")
  })
}

type Move = click | save | click_during_save | failed_save | change_elsewhere

test "an hour is unsaved from a click until the server agrees, whatever happens in between"
    with scenarios, test_tabs {
  set_time_limit(5m)
  play(() => {
    sam = signed_in("admin")
    (tab, cell) = (sam.open_tab("/dark-hours"), "Tue 2 Mar 2027, 04:00")
    var is_dark = false, is_shown_dark = false
    for move in [Move.click, each(Move.all), each(Move.all), Move.change_elsewhere] {
      if move is :save | :click_during_save | :failed_save and is_dark == is_shown_dark { continue }
      match move {
        :click => {
          tab.click(cell)
          is_shown_dark = not is_shown_dark
        }
        :save => {
          tab.click("Save")
          is_dark = is_shown_dark
        }
        :click_during_save => {
          tab.set_network(each(:late_request(1s), :late_reply(1s)))
          tab.click("Save")
          tab.click(cell)
          (is_dark, is_shown_dark) = (is_shown_dark, not is_shown_dark)
        }
        :failed_save => {
          tab.set_network(:offline)
          tab.click("Save")
          wait(1m)
          tab.set_network(:ok)
        }
        :change_elsewhere => {
          marks = if is_dark { removing(span(2, 4, 5)) } else { adding(span(2, 4, 5)) }
          sam.send(Server.darkness.mark(marks))
          (is_dark, is_shown_dark) = (not is_dark, not is_dark)
        }
      }

      wait(10s)
      expect saved_hours(sam).has(march(2, 4)) == is_dark
      expect tab.attribute(cell, "aria-pressed") == "{is_shown_dark}"
      expect tab.is_visible("Save") == (is_dark != is_shown_dark)
    }
  })
}
