// Whether the page fits its screen. These measure it, so they run in Chromium.
import calls { Edit }
import test_tabs { BrowserTab, css }
import server/scenarios
import ../share/hours { span }
import ./main { play }
import ./observatory { Observatory, reserving, set_up }
import ./proposals { Details }
import ./reservations

with scenarios, test_tabs

// Nothing that matches is cut off, or is off either side of the screen.
fn is_whole(tab: BrowserTab, target: Str, width: Int) -> Bool {
  boxes = tab.bounding_boxes(target)
  not boxes.is_empty()
    and boxes.all(box => box.x >= 0.0 and box.x + box.width <= F64(width))
    and not tab.overflows_horizontally(target)
}

const link = "https://logbook.example.org/operations/2027/01/12/camera_fault_report"

test "a link or a long word in a note or a science case can be read on a phone" {
  set_time_limit(2m)
  note = each(Text("Camera repairs, see {link}"), "m".repeat(500))
  play(() => {
    Observatory { sam, ann, crab, .. } = set_up()
    ann.send(reserving(crab, 20, 21))
    sam.send(Server.reservations.release(crab, Set.of(span(2, 20, 21)), note, false))
    seen = ann.send(Server.proposals.details(crab))
    _ = ann.send(Server.proposals.revise(crab, Edit.of(seen, Details {
      ..seen,
      science_case: note,
    })))

    (calendar, project) = (ann.open_tab("/"), ann.open_tab("/projects/{crab}"))
    for width in [320, 390, 820] {
      calendar.resize(width, 800)
      expect not calendar.overflows_horizontally(css("html"))
      expect calendar.has_text(css(".news"), note) and is_whole(calendar, css(".news p"), width)
      expect is_whole(calendar, "Got it", width)

      project.resize(width, 800)
      expect not project.overflows_horizontally(css("html"))
      expect project.is_visible(note) and project.has_text(css(".history"), note)
      expect is_whole(project, css(".science-case, .history li"), width)
    }
  })
}
