// All about one dark hour, with the buttons to reserve it, move an hour to it or free it.
import icons
import icons { Icon }
import ../../share/hours { Hour }
import ../../share/labels
import ../../src/calendar { Calendar, DarkHour, Prospect }
import ../../src/reservations
import ../../src/standing { Standing }
import ./freeing { FreeingButtons }
import ./move_dialog { Move }
import ./project_parts { Dot, SpareBadge }
import ./week_grid { holder_of, rivals_for }

pub view HourPanel(
  calendar: Calendar,
  dark: DarkHour,
  is_scheduler: Bool,
  on.move: Move,
  on.close,
) {
  <section class="card stack hour-panel" aria-label="Selected hour" tabindex="-1" autofocus>
    <div class="row">
      <h3>{labels.run([dark.hour])}</h3>
      <button class="ghost icon small end" aria-label="Close" on.click={on.close()}>
        <Icon name={icons.x}/>
      </button>
    </div>
    if labels.morning_of(dark.hour) is some(morning) {
      <small class="muted">"That's early on {morning}."</small>
    }
    if holder_of(calendar, dark) is some(holder) {
      <p>
        "Reserved for "
        <a href="/projects/{holder.id}">{holder.name}</a>
        " by {holder.astronomer}."
      </p>
      <div class="row">
        <FreeingButtons
          holder={holder}
          held={[dark.hour]}
          now={calendar.now}
          is_scheduler={is_scheduler}
        />
      </div>
    } else {
      <FreeHour dark={dark} rivals={rivals_for(calendar, dark)} chosen={calendar.chosen}/>
      if calendar.chosen is some(project) and not calendar.movable.is_empty() {
        <MoveButton
          dark={dark}
          project={project}
          movable={calendar.movable}
          on.move={on.move(value)}
        />
      }
    }
  </section>
}

view FreeHour(dark: DarkHour, rivals: List<Standing>, chosen: Standing?) {
  <p>{explanation(dark.prospect, has_project: chosen is not none)}</p>
  if not rivals.is_empty() {
    <ul class="brief-list" aria-label="Projects that could use it">
      for rival in rivals {
        <li>
          <Dot number={rival.number}/>
          <a href="/projects/{rival.id}">"{rival.name} "</a>
          <SpareBadge spare={rival.spare}/>
        </li>
      }
    </ul>
  }
  if chosen is some(project) and project.is_mine and dark.prospect is :clear | :shared {
    if project.status is not :approved {
      <small class="muted">"{project.name} can't reserve hours until it's approved."</small>
    } else if project.still_needed == 0 {
      <small class="muted">"{project.name} has all its hours."</small>
    } else {
      <button
        class="primary"
        on.click={await Server.reservations.reserve(project.id, Set.of([dark.hour]))}
      >
        "Reserve for {project.name}"
      </button>
    }
  }
}

// An hour that others depend on is offered too, since the old one may make up for it.
view MoveButton(dark: DarkHour, project: Standing, movable: List<Hour>, on.move: Move) {
  if dark.prospect is :protected | :standoff {
    <small class="muted">
      "You can still trade for it, if the hour that you give up leaves the others enough."
    </small>
  }
  if dark.prospect is :clear | :shared | :protected | :standoff {
    <button on.click={on.move(Move { project, movable, to: dark.hour })}>
      "Move an hour here"
    </button>
  }
}

table explanation(prospect: Prospect, has_project: Bool) -> Str {
  :reserved  | _     => "This hour is reserved."
  :missed    | _     => "Nobody reserved this hour before it began."
  :outside   | _     => "This hour is outside the project's viewing window."
  :clear     | true  => "No other project could use this hour, so it's a good one to take."
  :clear     | false => "No approved project could use this hour."
  :shared    | true  => "Others could use this hour, but they can all spare it."
  :shared    | false => "These projects could use this hour, and can all spare it."
  :protected | _     => "A project depends on this hour, so nobody else may take it."
  :standoff  | _     => "Several projects depend on this hour, so nobody may take it until the scheduler makes room."
}
