// The editor for the dark hours and for a project's window. Changes wait for Save, since every
// saved one at once decides what other people may reserve.
import router
import time { Date }
import widgets/toasts
import ../../share/hours
import ../../share/hours { Hour }
import ../../share/labels
import ../../src/marking { Marks, Sheet }
import ./fill_form { FillForm, chosen_nights }
import ./fill_notices { LeftOutNotice, UnsuitableNotice, Warning }
import ./filling { Findings, fill_in }
import ./month_picker { MonthPicker }
import ./sketch { Sketch }
import ./sketch_grid { SketchGrid }

// All but `sheet` and `on.save` are for "Fill in", which marks each hour that `suits`.
pub view SketchEditor(
  sheet: Sheet,
  suits: fn(Hour) -> Bool,
  warning: Warning,
  can_fill: Bool = true,
  fill_range: (Date, Date),
  children: view(),
  on.save: Marks,
) {
  var month = hours.tonight(sheet.now).year_month()
  var draft = Sketch {}
  var findings = Findings()
  var is_saving = false
  live marks = @draft.marks(sheet)
  live has_changes = @marks.added.size + @marks.removed.size > 0
  live unsuitable_reservations = @findings.unsuitable_reservations(sheet, @draft)
  live left_out_count = @findings.left_out_count(sheet, @draft)

  task guard_changes {
    run while @has_changes

    await router.ask_before_leaving("Leave without saving these hours?")
  }

  // During a save, `sheet` is about to change, so an hour that agrees with it may be a correction.
  task settle {
    run while not @is_saving and @draft.can_settle(sheet)

    @draft.settle(sheet)
  }

  fn fill(first: Date, last: Date) {
    nights = chosen_nights(first, last, hours.tonight(sheet.now))
    judged = nights.flat_map(hours.of_night).map(hour => (hour, suits(hour)))

    // An earlier press that hasn't been saved keeps its warning.
    if not @has_changes { @findings = Findings() }
    fill_in(edit @draft, edit @findings, sheet, judged)
    @month = first.year_month()
    if not @has_changes { toasts.show("That leaves those nights as they are.") }
  }

  fn discard() {
    @draft = Sketch {}
    @findings = Findings()
  }

  fn save() {
    sent = copy @marks
    @is_saving = true
    await on.save(sent) catch error {
      @is_saving = false
      fail error
    }

    @is_saving = false
    @draft.forget(sent)
    toasts.show("Saved", kind: :success)
  }

  <FillForm range={fill_range} can_fill={can_fill} on.submit={fill(form)}>children()</FillForm>
  <UnsuitableNotice reservations={@unsuitable_reservations} warning={warning}/>
  <LeftOutNotice count={@left_out_count}/>
  <div class="stack">
    <MonthPicker month={edit @month}/>
    <SketchGrid key={@month} sheet={sheet} month={@month} draft={edit @draft}/>
  </div>
  if @has_changes {
    <div class="card row save-bar">
      <p role="status">
        "{labels.count(@marks.added.size)} to add, and {@marks.removed.size} to remove"
      </p>
      <button class="ghost end" on.click={discard()}>"Discard"</button>
      <button class="primary" on.click={await save()}>"Save"</button>
    </div>
  }
}
