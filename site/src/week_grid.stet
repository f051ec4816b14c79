// One week of the calendar. Each free hour lists the other projects that could use it.
import icons
import icons { Icon }
import time { Date }
import ../../share/hours
import ../../share/hours { Hour }
import ../../share/labels
import ../../share/weeks
import ../../src/calendar { Calendar, DarkHour }
import ../../src/standing { Standing }
import ./moon { Moon }
import ./project_parts { Dot, color_class, spare_text }

// The rest are in the hour's tooltip and its panel.
const max_rivals_in_cell = 3

pub view WeekGrid(calendar: Calendar, edit selected: Hour?) {
  live nights = weeks.nights_from(calendar.week)
  live by_hour = Map.of(calendar.dark_hours, dark => (dark.hour, dark))

  <div class="week">
    <span></span>
    for night in @nights key night {
      <NightHeading night={night} is_tonight={night == hours.tonight(calendar.now)}/>
    }
    for slot in 0..hours.per_night {
      <span class="clock">{labels.clock(slot)}</span>
      for night in @nights key night {
        if @by_hour.get(hours.at(night, slot)) is some(dark) {
          <HourCell
            dark={dark}
            holder={holder_of(calendar, dark)}
            rivals={rivals_for(calendar, dark)}
            aria-pressed={@selected == dark.hour}
            on.click={@selected = if @selected == dark.hour { none } else { dark.hour }}
          />
        } else {
          <span class="moonlit"></span>
        }
      }
    }
  </div>
}

pub fn holder_of(calendar: Calendar, dark: DarkHour) -> Standing? {
  calendar.projects.get(try dark.holder_id)
}

pub fn rivals_for(calendar: Calendar, dark: DarkHour) -> List<Standing> {
  dark.rival_ids.map(id => calendar.projects[id])
}

view NightHeading(night: Date, is_tonight: Bool) {
  <span class="night" aria-current={if is_tonight { "date" }}>
    <small>
      if is_tonight { "Tonight" } else { {labels.weekday(night)} }
    </small>
    <b>{night.day}</b>
    <Moon night={night}/>
  </span>
}

view HourCell(dark: DarkHour, holder: Standing?, rivals: List<Standing>, ...button) {
  live summary = rivals.map(rival => "{rival.target}: {spare_text(rival.spare)}").join(" · ")

  <button
    class="plain cell sky-{dark.prospect.name} {color_class(holder?.number else 0)}"
    aria-label={labels.hour(dark.hour)}
    aria-describedby="about-{dark.hour}"
    data-tip={if not rivals.is_empty() { @summary }}
    ...
  >
    <span id="about-{dark.hour}" class="lines">
      if holder is some(project) {
        <b class="name">{project.target}</b>
      } else if dark.prospect is :missed {
        <span class="name">"Unused"</span>
      } else if dark.prospect is :clear {
        <span class="name">"Free"</span>
      }
      <RivalLines rivals={rivals}/>
    </span>
  </button>
}

view RivalLines(rivals: List<Standing>) {
  live shown = if rivals.size > max_rivals_in_cell { max_rivals_in_cell - 1 } else { rivals.size }

  for rival in rivals[..@shown] {
    <span class="rival" class.dependent={rival.spare <= 0}>
      <Dot number={rival.number}/>
      <span class="name wide-only">"{rival.target} "</span>
      if rival.spare <= 0 { <Icon name={icons.lock} class="wide-only"/> }
      <b>
        if rival.spare > 0 { "+{rival.spare} " } else { "{rival.spare} " }
      </b>
    </span>
  }
  if @shown < rivals.size {
    <span class="name more">"{rivals.size - @shown} more"</span>
  }
}

pub view Legend(chosen: Standing?) {
  <p class="legend">
    <span>
      <i class="sky-clear"></i>
      if chosen is none { "No project needs it" } else { "Nobody else needs it" }
    </span>
    <span><i class="sky-shared"></i>"Can be spared"</span>
    <span><i class="sky-protected"></i>"Protected"</span>
    <span><i class="sky-standoff"></i>"Standoff"</span>
    if chosen is some(project) {
      <span><i class="sky-outside"></i>"Outside {project.target}'s window"</span>
    }
    <span><i class="moonlit"></i>"Not dark"</span>
    <span><b>"+3"</b>"Usable hours to spare"</span>
  </p>
}
