// The button that lets a scheduler lower an approved or held project's total.
import calls
import widgets/dialog
import ../../share/labels
import ../../src/allotments
import ../../src/changes { Version }
import ../../src/standing { Standing }
import ./layout { Field }

pub view CutButton(project: Standing, version: Version) {
  live decision = calls.deciding_on(version)
  var is_open = false

  <button on.click={@is_open = true}>"Cut total"</button>
  if @is_open {
    <dialog.Dialog aria-label="Cut total" on.close={@is_open = false}>
      <form
        on.submit={
          await Server.allotments.cut(@decision.seen, form)
          @is_open = false
        }
      >
        <hgroup>
          <h2>"Cut total: {project.name}"</h2>
          <p>
            "Its total is {labels.count(project.total)}, and it has reserved or observed {project.reserved + project.observed}."
          </p>
        </hgroup>
        <Field label="New total" name="total" type="number" required autofocus/>
        <p>"It keeps its reservations, and the hours that are cut stay asked for, as a request."</p>
        <Field label="Note (optional)" name="note"/>
        <footer>
          <button type="button" on.click={@is_open = false}>"Cancel"</button>
          <button class="danger">"Cut"</button>
        </footer>
      </form>
    </dialog.Dialog>
  }
}
