// Eight weeks at a glance, for finding the one with the hours that you want.
import time { Date }
import ../../share/hours
import ../../share/labels
import ../../share/weeks
import ../../src/calendar { Calendar }
import ./moon { Moon }
import ./project_parts { color_class }
import ./week_grid { holder_of }

pub view WeekStrip(calendar: Calendar, on.choose: Date) {
  live page = weeks.page_with(calendar.week, hours.tonight(calendar.now))

  <div class="strip" role="group" aria-label="Weeks">
    for monday in @page.0.through(@page.1).filter(night => night.weekday() == 1) key monday {
      <button
        class="plain"
        aria-label="Week of {labels.day(monday)}"
        aria-pressed={monday == calendar.week}
        on.click={on.choose(monday)}
      >
        <span>{labels.day(monday)} <Moon night={weeks.shifted(monday, 3)}/></span>
        <Thumbnail calendar={calendar} monday={monday}/>
      </button>
    }
  </div>
}

view Thumbnail(calendar: Calendar, monday: Date) {
  <span class="thumbnail">
    for dark in calendar.dark_hours if hours.night_of(dark.hour).monday() == monday {
      <i
        class="sky-{dark.prospect.name} {color_class(holder_of(calendar, dark)?.number else 0)}"
        style.grid-column="{hours.night_of(dark.hour).weekday()}"
        style.grid-row="{hours.slot_of(dark.hour) + 1}"
      ></i>
    }
  </span>
}
