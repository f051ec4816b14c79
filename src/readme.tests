// The example in README.md, step by step. Change the two together.
import test_tabs { css, open_tab }
import server/scenarios { wait }
import ./account { sign_in_by_form }
import ./main { play }

test "a newcomer gets from an empty calendar to a reserved hour, at any time of year"
    with scenarios, test_tabs {
  set_time_limit(2m)
  play(() => {
    wait(24h * each(0, 110, 200, 295))
    tab = open_tab("/")
    sign_in_by_form(tab, "admin", "a-password")
    for button in ["Dark hours", "Fill in", "Save", "Projects", "Propose a project"] {
      tab.click(button)
    }

    tab.type("Title", "A first look")
    tab.type("Target", "South pole")
    tab.type("Hours needed in all", "1")
    tab.type("Right ascension (°)", "0")
    tab.type("Declination (°)", "-90")
    tab.click("Next: the viewing window")

    tab.type("Altitude", "Above 20°")
    for button in ["Fill in", "Save", "Go to the project", "Approve"] { tab.click(button) }
    tab.click(css("dialog button", text: "Approve"))

    tab.click("Show on the calendar")
    tab.click("Reserve all (1 hour)")
    expect tab.is_visible("Fully booked") and tab.is_visible("It has 1 of its 1 hour.")
  })
}
