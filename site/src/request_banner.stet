// A project's request for a higher total, with the buttons that grant, refuse or cancel it.
import calls
import ../../share/labels
import ../../src/changes { Version }
import ../../src/requests
import ../../src/standing { Standing }
import ./form_dialog { FormDialog, NoteField, questions }
import ./project_parts { spare_text }
import ./total_field { TotalField, total_to_preview }

table Answer | verb: Str {
  grant      | "Grant"
  refuse     | "Refuse"
}

pub view RequestBanner(project: Standing, requested: Int, version: Version, is_scheduler: Bool) {
  live change = "from {project.total.with_commas()} to {labels.count(requested)}"
  live decision = calls.deciding_on(version)
  live question = questions<Answer>()

  <div class="alert primary request">
    <span>"A request to raise the total {@change} is waiting for a scheduler."</span>
    if project.is_mine {
      <button class="small" on.click={await Server.requests.cancel(@decision.seen)}>
        "Cancel request"
      </button>
    }
    if is_scheduler {
      <button class="small" on.click={@question.ask(:refuse)}>"Refuse"</button>
      <button class="small primary" on.click={@question.ask(:grant)}>"Grant"</button>
    }
  </div>
  if @question.open is some(answer) {
    <FormDialog
      label={answer.verb}
      heading="{answer.verb} more hours: {project.name}"
      summary="It asks to go {@change}."
      verb={answer.verb}
      is_destructive={answer is :refuse}
      on.close={@question.dismiss()}
      on.submit={
        await Server.requests.answer(@decision.seen, answer is :grant, form)
        @question.finish(answer)
      }
    >
      match answer {
        :grant => <GrantedTotal project={project} requested={requested}/>
        :refuse => <p>"Its total stays as it is, and its astronomer can ask again."</p>
      }
      <NoteField autofocus/>
    </FormDialog>
  }
}

// The field for how much to grant, and how the project would stand with that.
view GrantedTotal(project: Standing, requested: Int) {
  var typed_total: Int? = none
  live total = total_to_preview(@typed_total, project.total + 1, requested)
  live extra = @total - project.total
  live spare = project.spare - @extra

  <TotalField project_id={project.id} whole="{requested}" typed={edit @typed_total}/>
  <p>
    "With {labels.count(@total)} in all, it will have {project.still_needed + @extra} left to reserve, from {project.usable} usable: {spare_text(@spare)}."
  </p>
  if project.status is :approved and @spare <= 0 {
    <p class="alert warning">
      "Every hour that it could use will at once be closed to other projects."
    </p>
  }
}
