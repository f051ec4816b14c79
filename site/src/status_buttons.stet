// The buttons that approve, decline, hold or withdraw a project.
import calls
import widgets/dialog
import ../../share/labels
import ../../src/progress { Report }
import ../../src/project { Status }
import ../../src/reviews { Choices }
import ../../src/standing { Standing }
import ./layout { Field }
import ./total_field { TotalField }

pub view StatusButtons(report: Report, choices: Choices) {
  live project = report.project
  var typed_total: Int? = none
  live needed = @project.still_needed + given_total(@project, @typed_total) - @project.total
  live is_tight = @needed > 0 and @needed >= @project.usable
  live dependents = report.neighbors.filter(other => other.spare <= 0).map(other => other.target)
  live decision = calls.deciding_on(choices.version)
  var chosen: Status? = none

  fn ask(status: Status) {
    @typed_total = none
    @chosen = status
  }

  for status in choices.statuses key status {
    <button class.primary={status is :approved} on.click={ask(status)}>{verb(status)}</button>
  }
  if @chosen is some(status) {
    <dialog.Dialog aria-label={verb(status)} on.close={@chosen = none}>
      <form
        on.submit={
          await Server.reviews.set_status(@decision.seen, status, form)
          if @chosen == status { @chosen = none }
        }
      >
        <hgroup>
          <h2>"{verb(status)}: {@project.name}"</h2>
          <p>"It needs {labels.count(@needed)} more, from {@project.usable} usable."</p>
        </hgroup>
        if status is :approved {
          <TotalField project_id={@project.id} whole="{@project.total}" typed={edit @typed_total}/>
        }
        <p>{consequence(status, has_spare: not @is_tight)}</p>
        if status is :approved and @is_tight and not @dependents.is_empty() {
          <p class="alert danger">"This starts a standoff with {labels.list(@dependents)}."</p>
        }
        <Field label="Note (optional)" name="note" autofocus/>
        <footer>
          <button type="button" on.click={@chosen = none}>"Cancel"</button>
          <button class={if status is :withdrawn | :declined { "danger" } else { "primary" }}>
            {verb(status)}
          </button>
        </footer>
      </form>
    </dialog.Dialog>
  }
}

// A typed total that would be refused has no consequences to show.
fn given_total(project: Standing, typed: Int?) -> Int {
  least = max(1, project.reserved + project.observed)
  if typed is some(total) and least <= total <= project.total { total } else { project.total }
}

table verb(status: Status) -> Str {
  :proposed  => "Propose again"
  :approved  => "Approve"
  :on_hold   => "Put on hold"
  :declined  => "Decline"
  :withdrawn => "Withdraw"
}

table consequence(status: Status, has_spare: Bool) -> Str {
  :proposed  | _     => "It goes back to the scheduler for review."
  :approved  | true  => "It can then reserve hours, and every astronomer will see it."
  :approved  | false => "It has none to spare, so every hour that it could use will at once be closed to other projects."
  :on_hold   | _     => "It keeps its reservations, but can't make more, and no hours are protected for it."
  :declined  | _     => "Its astronomer can revise it and propose it again."
  :withdrawn | _     => "Its reservations that haven't begun will be freed for other projects."
}
