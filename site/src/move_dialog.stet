// Asks which of a project's hours to move to a free one.
import widgets/toasts
import ../../share/hours { Hour }
import ../../share/labels
import ../../src/reservations
import ../../src/standing { Standing }
import ./form_dialog { FormDialog }

// The screen keeps this while the dialog is open, whatever happens to the hours. So the choices
// can't shift before a press, and a refusal still has somewhere to be shown.
pub data Move { project: Standing, movable: List<Hour>, to: Hour }

pub view MoveDialog(move: Move, on.close) {
  fn move_from(from: Hour) {
    await Server.reservations.move(move.project.id, from, move.to)
    toasts.show("Moved", kind: :success)
    on.close()
  }

  <FormDialog
    label="Move an hour"
    heading="Move an hour to {labels.run([move.to])}"
    summary="The hour that you give up is free for other projects at once."
    verb="Move"
    data-never-store=""
    on.close={on.close()}
    on.submit={await move_from(form)}
  >
    <label>
      "Which of {move.project.name}'s hours?"
      <select name="from" required autofocus>
        <option value="">"Choose an hour"</option>
        for hour in move.movable { <option value="{hour}">{labels.run([hour])}</option> }
      </select>
    </label>
  </FormDialog>
}
