// The button that lets a scheduler lower the total of a project that's approved or on hold.
import calls
import ../../share/labels
import ../../src/allotments
import ../../src/changes { Version }
import ../../src/standing { Standing }
import ./form_dialog { FormDialog, NoteField }
import ./layout { Field }

pub view CutButton(project: Standing, version: Version) {
  live decision = calls.deciding_on(version)
  var is_open = false

  <button on.click={@is_open = true}>"Cut total"</button>
  if @is_open {
    <FormDialog
      label="Cut total"
      heading="Cut total: {project.name}"
      summary="Its total is {labels.count(project.total)}, and it has reserved or observed {project.reserved + project.observed}."
      verb="Cut"
      is_destructive={true}
      on.close={@is_open = false}
      on.submit={
        await Server.allotments.cut(@decision.seen, form)
        @is_open = false
      }
    >
      <Field label="New total" name="total" type="number" required autofocus/>
      <p>"It keeps its reservations, and the hours that are cut stay asked for, as a request."</p>
      <NoteField/>
    </FormDialog>
  }
}
