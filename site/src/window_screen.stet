// Where an astronomer enters the hours when their target is high enough.
import ../../share/hours
import ../../share/sky
import ../../share/weeks
import ../../src/progress
import ../../src/proposals
import ../../src/standing { Standing }
import ./fill_notices { Warning }
import ./layout { Shell }
import ./sketch_editor { SketchEditor }

// About half a year, which is as long as most targets are up at night.
const nights_in_season = 182

view WindowScreen(id: Text) at "/projects/{id}/window" in Shell {
  live sheet = await Server.proposals.viewing_window(id)
  live report = await Server.progress.report(id)
  live project = @report.project
  live tonight = hours.tonight(@report.now)
  var least_altitude = 45

  <title>"{@project.name}'s viewing window"</title>
  <header>
    <hgroup>
      <h1>"When is {@project.name} high enough?"</h1>
      <p>
        "Usable hours in the saved window: {@project.usable}. Still needed: {@project.still_needed}."
      </p>
    </hgroup>
    <a class="button" href="/projects/{id}">"Go to the project"</a>
  </header>
  <SketchEditor
    sheet={@sheet}
    suits={
      hour => @report.position is some(target)
        and sky.stays_above(target, F64(@least_altitude), hour)
    }
    warning={too_low(@project)}
    can_fill={@report.position is not none}
    fill_range={(@tonight, weeks.shifted(@tonight, nights_in_season))}
    on.save={await Server.proposals.mark_window(id, value)}
  >
    <hgroup>
      <h3>"Start from the target's position"</h3>
      if @report.position is none {
        <p>"For this, first " <a href="/projects/{id}/edit">"enter its coordinates"</a> "."</p>
      } else {
        <p>"This marks each whole hour that it spends above the altitude you choose."</p>
      }
    </hgroup>
    <label>
      "Altitude"
      <select value={edit @least_altitude}>
        for degrees in 20..=70 by 5 { <option value={degrees}>"Above {degrees}°"</option> }
      </select>
    </label>
  </SketchEditor>
}

fn too_low(project: Standing) -> Warning {
  Warning {
    problem: "{project.name} is too low",
    stays: "in the window",
    // A project on hold can't move its hours.
    remedies: if project.status is :approved { [:move, :give_back] } else { [:give_back] },
  }
}
