// The buttons that approve, decline, hold or withdraw a project.
import calls
import ../../share/labels
import ../../src/progress { Report }
import ../../src/project { Status }
import ../../src/reviews { Choices }
import ./form_dialog { FormDialog, NoteField, questions }
import ./total_field { TotalField, total_to_preview }

pub view StatusButtons(report: Report, choices: Choices) {
  live decision = calls.deciding_on(choices.version)
  live question = questions<Status>()

  for status in choices.statuses key status {
    <button class.primary={status is :approved} on.click={@question.ask(status)}>
      {verb(status)}
    </button>
  }
  if @question.open is some(status) {
    <StatusDialog
      report={report}
      status={status}
      on.close={@question.dismiss()}
      on.submit={
        await Server.reviews.set_status(@decision.seen, status, form)
        @question.finish(status)
      }
    />
  }
}

view StatusDialog(report: Report, status: Status, on.close, ...form) {
  live project = report.project
  var typed_total: Int? = none
  live held = @project.reserved + @project.observed
  live needed = total_to_preview(@typed_total, max(1, @held), @project.total) - @held
  live is_tight = @needed > 0 and @needed >= @project.usable
  live dependents = report.neighbors.filter(other => other.spare <= 0).map(other => other.target)

  <FormDialog
    label={verb(status)}
    heading="{verb(status)}: {@project.name}"
    summary="It needs {labels.count(@needed)} more, from {@project.usable} usable."
    verb={verb(status)}
    is_destructive={status is :withdrawn | :declined}
    on.close={on.close()}
    ...
  >
    if status is :approved {
      <TotalField project_id={@project.id} whole="{@project.total}" typed={edit @typed_total}/>
    }
    <p>{consequence(status, has_spare: not @is_tight)}</p>
    if status is :approved and @is_tight and not @dependents.is_empty() {
      <p class="alert danger">"This starts a standoff with {labels.list(@dependents)}."</p>
    }
    <NoteField autofocus/>
  </FormDialog>
}

table verb(status: Status) -> Str {
  :proposed  => "Propose again"
  :approved  => "Approve"
  :on_hold   => "Put on hold"
  :declined  => "Decline"
  :withdrawn => "Withdraw"
}

table consequence(status: Status, has_spare: Bool) -> Str {
  :proposed  | _     => "It goes back to the scheduler for review."
  :approved  | true  => "It can then reserve hours, and every astronomer will see it."
  :approved  | false => "It has none to spare, so every hour that it could use will at once be closed to other projects."
  :on_hold   | _     => "It keeps its reservations, but can't make more, and no hours are protected for it."
  :declined  | _     => "Its astronomer can revise it and propose it again."
  :withdrawn | _     => "Its reservations that haven't begun will be freed for other projects."
}
