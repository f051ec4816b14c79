// The small views that show a project, on any screen.
import ../../src/standing { Standing }

// The class that sets --project to a project's color.
pub fn color_class(number: Int) -> HtmlName { "project-{number % 8}" }

pub view Dot(number: Int) { <i class="dot {color_class(number)}"></i> }

pub fn spare_text(spare: Int) -> Text {
  if spare < 0 {
    "{-spare} short"
  } else if spare == 0 {
    "none to spare"
  } else {
    "{spare} to spare"
  }
}

pub view SpareBadge(spare: Int) {
  <span class="badge spare" class.danger={spare < 0} class.warning={spare == 0}>
    {spare_text(spare)}
  </span>
}

// What a project has to spare only matters while it's approved and needs more.
pub view Margin(project: Standing) {
  if project.status is not :approved {
    <span class="badge">{project.status.label}</span>
  } else if project.still_needed > 0 {
    <SpareBadge spare={project.spare}/>
  } else {
    <span class="badge success">
      if project.reserved > 0 { "Fully booked" } else { "Complete" }
    </span>
  }
}

pub view ProgressBar(project: Standing) {
  <span
    class="progress {color_class(project.number)}"
    role="img"
    aria-label="{project.observed} observed and {project.reserved} reserved, of {project.total}"
  >
    <span class="observed" style.width="{100 * project.observed / project.total}%"></span>
    <span
      class="booked"
      style.width="{100 * (project.total - project.still_needed) / project.total}%"
    ></span>
  </span>
}
