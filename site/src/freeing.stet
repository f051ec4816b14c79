// The two ways to free reserved hours: their astronomer gives them back, or a scheduler releases
// them.
import widgets/dialog
import widgets/toasts
import ../../share/hours
import ../../share/hours { Hour }
import ../../share/labels
import ../../src/reservations
import ../../src/standing { Standing }
import ./form_dialog { FormDialog }
import ./layout { Field }

// The dialog keeps its own copy of this, so that what it releases can't change while it's open.
data Release { holder: Standing, freed: List<Hour> }

pub view FreeingButtons(holder: Standing, held: List<Hour>, now: Moment, is_scheduler: Bool) {
  live upcoming = held.filter(hour => not hours.has_begun(hour, now))
  var release: Release? = none

  fn give_back() {
    (id, freed) = (copy holder.id, copy @upcoming)
    warning = "If another project comes to depend on that time, you won't be able to take it again."
    if await dialog.confirm(
      "Give back {labels.several(freed)}?",
      detail: warning,
      accept: "Give back",
    ) {
      await Server.reservations.give_back(id, Set.of(freed))
    }
  }

  if holder.is_mine and not @upcoming.is_empty() {
    <button
      class="small"
      aria-label="Give back {labels.several(@upcoming)}"
      on.click={await give_back()}
    >
      "Give back"
    </button>
  }
  if is_scheduler {
    <button
      class="small"
      aria-label="Release {labels.several(held)}"
      on.click={@release = Release { holder, freed: held }}
    >
      "Release"
    </button>
  }
  if @release is some(release) {
    <ReleaseDialog release={release} now={now} on.close={@release = none}/>
  }
}

view ReleaseDialog(release: Release, now: Moment, on.close) {
  <FormDialog
    label="Release a reservation"
    heading="Release {labels.count(release.freed.size)} from {release.holder.name}?"
    summary={labels.several(release.freed)}
    verb="Release"
    is_destructive={true}
    on.close={on.close()}
    on.submit={
      await Server.reservations.release(release.holder.id, Set.of(release.freed), form)
      toasts.show("Released", kind: :success)
      on.close()
    }
  >
    <Field label="Reason, for its astronomer" name="reason" autofocus/>
    <label hidden={release.freed.all(hour => hours.has_begun(hour, now))}>
      <input type="checkbox" name="is_lost"/> "Take this time off the dark hours too"
    </label>
  </FormDialog>
}
