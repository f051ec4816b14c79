// Asks which of a project's hours to move to a free one.
import widgets/dialog
import widgets/toasts
import ../../share/hours { Hour }
import ../../share/labels
import ../../src/reservations
import ../../src/standing { Standing }

// The screen keeps this while the dialog is open, whatever happens to the hours. So the choices
// can't shift before a press, and a refusal still has somewhere to be shown.
pub data Move { project: Standing, movable: List<Hour>, to: Hour }

pub view MoveDialog(move: Move, on.close) {
  fn move_from(from: Hour) {
    await Server.reservations.move(move.project.id, from, move.to)
    toasts.show("Moved", kind: :success)
    on.close()
  }

  <dialog.Dialog aria-label="Move an hour" on.close={on.close()}>
    <form data-never-store="" on.submit={await move_from(form)}>
      <hgroup>
        <h2>"Move an hour to {labels.run([move.to])}"</h2>
        <p>"The hour that you give up is free for other projects at once."</p>
      </hgroup>
      <label>
        "Which of {move.project.name}'s hours?"
        <select name="from" required autofocus>
          <option value="">"Choose an hour"</option>
          for hour in move.movable { <option value="{hour}">{labels.run([hour])}</option> }
        </select>
      </label>
      <footer>
        <button type="button" on.click={on.close()}>"Cancel"</button>
        <button class="primary">"Move"</button>
      </footer>
    </form>
  </dialog.Dialog>
}
