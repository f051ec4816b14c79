// What the dialogs that ask before a save have in common.
import widgets/dialog
import ./layout { Field }

// `label` names the dialog for a screen reader, and `verb` is on the button that sends the form.
pub view FormDialog(
  label: Str,
  heading: Str,
  summary: Str,
  verb: Str,
  is_destructive: Bool = false,
  on.close,
  children: view(),
  ...form,
) {
  <dialog.Dialog aria-label={label} on.close={on.close()}>
    <form ...>
      <hgroup><h2>{heading}</h2><p>{summary}</p></hgroup>
      children()
      <footer>
        <button type="button" on.click={on.close()}>"Cancel"</button>
        <button class={if is_destructive { "danger" } else { "primary" }}>
          {verb}
        </button>
      </footer>
    </form>
  </dialog.Dialog>
}

// The note that goes with a decision, into the project's history.
pub view NoteField(...input) {<Field label="Note (optional)" name="note" .../>}

// Which of its questions a view is asking, if any.
pub helper questions<Question: Owned + Copy + Equal>() {
  var asked: Question? = none
  pub live open = @asked

  pub fn ask(question: Question) { @asked = question }

  pub fn dismiss() { @asked = none }

  // While a slow answer is being saved, the person can dismiss its question and ask another. That
  // one has to stay open.
  pub fn finish(answered: Question) {
    if @asked == answered { @asked = none }
  }
}
