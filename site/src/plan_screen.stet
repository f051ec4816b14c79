// The plan that lets every approved project finish, for a scheduler to adjust and apply.
import calls
import icons
import icons { Icon }
import router
import extra/data_table
import widgets/toasts
import ../../share/hours
import ../../share/labels
import ../../src/plans { Line, Plan }
import ./form_dialog { NoteField }
import ./layout { Shell }
import ./project_parts { Dot }

view PlanScreen() at "/projects/plan" in Shell {
  var first_ids = Set<Text>()
  var note = ""
  live latest = Server.plans.show(@first_ids)
  live shown = calls.keep_previous(@latest)

  <title>"A plan that lets everyone finish"</title>
  <h1>"A plan that lets everyone finish"</h1>
  if @latest.failure is some(error) {
    <p class="alert danger">{error.message}</p>
  } else if @shown.value is some(plan) {
    if plan.cuts.is_empty() {
      <p class="empty">"There's no shortfall, so there's nothing to cut."</p>
    } else {
      <Horizon plan={plan}/>
      <PlanTable lines={plan.lines} first_ids={edit @first_ids}/>

      // A change that comes from the scheduler's own ticks mustn't stop their next press.
      <ApplyForm
        key={plan.first_ids.keys().join(" ")}
        plan={plan}
        is_stale={@shown.is_stale}
        note={edit @note}
      />
    }
  }
}

view Horizon(plan: Plan) {
  <p class="alert warning">
    <Icon name={icons.triangle_alert}/>
    <span>
      if plan.last_dark_hour is some(last) {
        "The last night with a dark hour is {labels.night(hours.night_of(last))}. Later nights count as not dark, so "
      } else {
        "No night has a dark hour yet. They all count as not dark, so "
      }
      <a href="/dark-hours">"enter the rest of the season"</a>
      " before you cut anything."
    </span>
  </p>
}

view PlanTable(lines: List<Line>, edit first_ids: Set<Text>) {
  live columns = [
    data_table.column("target", "Project", cell_class: "wrap", also_shows: ["title"]),
    data_table.column("astronomer", "Astronomer", cell_class: "wrap"),
    data_table.column("first", "Serve first", has_data: false),
    data_table.column("held", "Reserved or observed"),
    data_table.column("total", "Total now"),
    data_table.column("planned", "Under the plan"),
  ]
  live table = data_table.table(lines, line => line.id, @columns)

  <p class="muted">
    "Each hour goes to the project with the smallest share of its total so far. Those that you tick are served first."
  </p>
  <data_table.DataTable table={@table} label="The plan" class="plan-table">
    view cell(line, field) {
      match field {
        "target" => <span class="project-name">
          <b><Dot number={line.number}/>" {line.target} "</b>
          <small class="muted">{line.title}</small>
        </span>
        "first" => <input
          type="checkbox"
          aria-label="Serve {line.target} first"
          data-never-store=""
          checked={@first_ids.has(line.id)}
          on.change={
            if checked { @first_ids.add(line.id) } else { @first_ids.swap_remove(line.id) }
          }
        />
        "planned" => <Planned line={line}/>
        else => "{@table.cell_text(line, field)}"
      }
    }
  </data_table.DataTable>
}

view Planned(line: Line) {
  if line.planned == 0 {
    <span class="badge danger">"Put on hold"</span>
  } else {
    <span class.warning={line.planned < line.total}>{line.planned.with_commas()}</span>
  }
}

view ApplyForm(plan: Plan, is_stale: Bool, edit note: Text) {
  live decision = calls.deciding_on(plan.cuts)
  live put_on_hold = plan.lines.filter(line => line.planned == 0).map(line => line.target)

  <form
    class="card apply-plan"
    on.submit={
      await Server.plans.apply(@decision.seen, plan.first_ids, form)
      toasts.show("Plan applied", kind: :success)
      router.push("/projects")
    }
  >
    <hgroup>
      <h2>"It cuts {labels.count(plan.cuts.sum(cut => cut.total - cut.planned))} in all"</h2>
      if not @put_on_hold.is_empty() {
        <p>
          "It puts {labels.list(@put_on_hold)} on hold. A project on hold keeps its total and any request, and all its hours count as cut."
        </p>
      }
      <p>
        "No reservation is freed. Where a total is lowered, the rest stays asked for, as a request."
      </p>
    </hgroup>
    <NoteField value={edit @note}/>
    <footer><button class="primary" disabled={is_stale}>"Apply the plan"</button></footer>
  </form>
}
