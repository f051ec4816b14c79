// A project's request for a higher total, with the buttons that grant, refuse or cancel it.
import calls
import widgets/dialog
import ../../share/labels
import ../../src/changes { Version }
import ../../src/progress { Report }
import ../../src/requests
import ./layout { Field }
import ./project_parts { spare_text }
import ./total_field { TotalField }

pub view RequestBanner(report: Report, requested: Int, version: Version, is_scheduler: Bool) {
  live project = report.project
  live change = "from {@project.total.with_commas()} to {labels.count(requested)}"
  live decision = calls.deciding_on(version)
  var will_grant: Bool? = none
  var typed_total: Int? = none

  // A typed total that would be refused has no consequences to show.
  live given = if @typed_total is some(total) and @project.total < total <= requested {
    total
  } else {
    requested
  }

  fn ask_to_grant() {
    @typed_total = none
    @will_grant = true
  }

  <div class="alert primary request">
    <span>"A request to raise the total {@change} is waiting for a scheduler."</span>
    if @project.is_mine {
      <button class="small" on.click={await Server.requests.cancel(@decision.seen)}>
        "Cancel request"
      </button>
    }
    if is_scheduler {
      <button class="small" on.click={@will_grant = false}>"Refuse"</button>
      <button class="small primary" on.click={ask_to_grant()}>"Grant"</button>
    }
  </div>
  if @will_grant is some(is_granted) {
    verb = if is_granted { "Grant" } else { "Refuse" }
    <dialog.Dialog aria-label={verb} on.close={@will_grant = none}>
      <form
        on.submit={
          await Server.requests.answer(@decision.seen, is_granted, form)
          if @will_grant == is_granted { @will_grant = none }
        }
      >
        <hgroup>
          <h2>"{verb} more hours: {@project.name}"</h2>
          <p>"It asks to go {@change}."</p>
        </hgroup>
        if is_granted {
          <TotalField project_id={@project.id} whole="{requested}" typed={edit @typed_total}/>
          <Consequences report={report} extra={@given - @project.total}/>
        } else {
          <p>"Its total stays as it is, and its astronomer can ask again."</p>
        }
        <Field label="Note (optional)" name="note" autofocus/>
        <footer>
          <button type="button" on.click={@will_grant = none}>"Cancel"</button>
          <button class={if is_granted { "primary" } else { "danger" }}>
            {verb}
          </button>
        </footer>
      </form>
    </dialog.Dialog>
  }
}

// How the project would stand with `extra` more hours to find.
view Consequences(report: Report, extra: Int) {
  live project = report.project
  live spare = @project.spare - extra

  <p>
    "With {labels.count(@project.total + extra)} in all, it will have {@project.still_needed + extra} left to reserve, from {@project.usable} usable: {spare_text(@spare)}."
  </p>
  if @project.status is :approved and @spare <= 0 {
    <p class="alert warning">
      "Every hour that it could use will at once be closed to other projects."
    </p>
  }
}
