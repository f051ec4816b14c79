// The observing calendar, a week at a time, as it looks to one project or to all of them.
import icons
import icons { Icon }
import time { Date }
import ../../share/hours
import ../../share/hours { Hour }
import ../../share/labels
import ../../share/weeks
import ../../src/account
import ../../src/calendar { Calendar }
import ../../src/history
import ./calendar_panels { ChosenPanel, MarginsPanel, ProposePanel }
import ./history_views { NewsBanner }
import ./hour_panel { HourPanel }
import ./layout { Shell }
import ./move_dialog { Move, MoveDialog }
import ./week_grid { Legend, WeekGrid }
import ./week_strip { WeekStrip }

view CalendarScreen(edit night: Date? = none, edit project: Text? = none) at "/" in Shell {
  live shown = await Server.calendar.show(@night, @project)
  live is_scheduler = await Server.account.is_scheduler()
  live news = await Server.history.news()
  live this_week =
    @shown.dark_hours.filter(dark => hours.night_of(dark.hour).monday() == @shown.week)
  var selected: Hour? = none
  var move: Move? = none

  fn move_by(days: Int) { @night = weeks.shifted(@night else @shown.week, days) }

  <title>"Calendar"</title>
  <header>
    <h1>
      "{labels.day(@shown.week)} – {labels.day(weeks.shifted(@shown.week, 6))} {weeks.shifted(@shown.week, 6).year}"
    </h1>
    <div class="row">
      <button class="icon" aria-label="Previous week" on.click={move_by(-7)}>
        <Icon name={icons.chevron_left}/>
      </button>
      <button on.click={@night = none}>"Tonight"</button>
      <button class="icon" aria-label="Next week" on.click={move_by(7)}>
        <Icon name={icons.chevron_right}/>
      </button>
      <ProjectChooser shown={@shown} on.choose={@project = value}/>
    </div>
  </header>
  <NewsBanner news={@news} projects={@shown.projects}/>
  <div class="with-aside">
    <div class="stack">
      <WeekStrip calendar={@shown} on.choose={@night = value}/>
      if @this_week.is_empty() {
        <p class="alert">
          <span>
            "No dark hours have been entered for this week. "
            if @is_scheduler { <a href="/dark-hours">"Enter dark hours"</a> }
          </span>
        </p>
      }
      <WeekGrid calendar={@shown} selected={edit @selected}/>
      <Legend chosen={@shown.chosen}/>
      <small class="muted">
        "Times are Namibia's (CAT, UTC+2). A night is named for its evening."
      </small>
    </div>
    <aside class="stack">
      if @this_week.first_where(dark => dark.hour == @selected) is some(dark) {
        <HourPanel
          key={dark.hour}
          calendar={@shown}
          dark={dark}
          is_scheduler={@is_scheduler}
          on.move={@move = value}
          on.close={@selected = none}
        />
      }
      if @shown.chosen is some(chosen) {
        <ChosenPanel key={chosen.id} project={chosen}/>
      }
      <MarginsPanel projects={@shown.projects.values()}/>
      if not @shown.projects.any((_, it) => it.is_mine) { <ProposePanel/> }
    </aside>
  </div>
  if @move is some(move) { <MoveDialog move={move} on.close={@move = none}/> }
}

view ProjectChooser(shown: Calendar, on.choose: Text) {
  live chosen_id: Text = shown.chosen?.id else "all"
  live offered = shown.projects.values().filter(it => {
    it.id == @chosen_id
      or it.status is :approved
      or (it.is_mine and it.status is :proposed | :on_hold)
  })

  <select aria-label="Show the calendar for" value={@chosen_id} on.change={on.choose(value)}>
    <option value="all">"All projects"</option>
    for project in @offered.sorted_by(it => not it.is_mine) {
      <option value={project.id}>
        if project.is_mine { "{project.name} (yours)" } else { {project.name} }
      </option>
    }
  </select>
}
