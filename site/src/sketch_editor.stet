// The editor for the dark hours and for a project's window. Changes wait for Save, since every
// saved one at once decides what other people may reserve.
import calls
import icons
import icons { Icon }
import router
import time
import time { Date }
import widgets/toasts
import ../../share/hours
import ../../share/hours { Hour }
import ../../share/labels
import ../../src/marking { Marks, Sheet }
import ./layout { Field }
import ./sketch { Sketch, is_locked }
import ./sketch_grid { SketchGrid }

// "Fill in" marks the hours that `suits`, and clears the rest. It first offers `fill_range`, and
// `children` explains it. It can't clear a reserved hour, so it lists those under `warning`, which
// is given their number.
pub view SketchEditor(
  sheet: Sheet,
  backdrop: Set<Hour>? = none,
  suits: fn(Hour) -> Bool,
  warning: fn(Int) -> Text,
  can_fill: Bool = true,
  fill_range: (Date, Date),
  children: view(),
  on.save: Marks,
) {
  var month = hours.tonight(sheet.now).year_month()
  var draft = Sketch {}
  var is_saving = false
  var unsuitable = Set<Hour>()  // the hours that "Fill in" cleared, or would have
  live kept = sheet.reserved.intersection(@unsuitable).keys().sorted().filter(hour => {
    not hours.has_begun(hour, sheet.now) and @draft.is_marked(sheet, hour)
  })

  var left_out = List<Hour>()  // the hours that suited its last press, but had been taken off
  live still_left_out = @left_out.count(hour => not @draft.is_marked(sheet, hour))
  live marks = @draft.marks(sheet)
  live has_changes = @marks.added.size + @marks.removed.size > 0

  task guard_changes {
    run while @has_changes

    await router.ask_before_leaving("Leave without saving these hours?")
  }

  // During a save, `sheet` is about to change, so an hour that agrees with it may be a correction.
  task settle {
    run while not @is_saving and @draft.can_settle(sheet)

    @draft.settle(sheet)
  }

  fn fill(first: Date, last: Date) {
    check_range(first, last, hours.tonight(sheet.now))

    // An earlier press that hasn't been saved keeps its warning.
    if not @has_changes { @unsuitable = Set() }
    @left_out = []
    for hour in first.through(last).flat_map(hours.of_night) {
      is_suitable = suits(hour)
      if is_suitable { @unsuitable.swap_remove(hour) } else { @unsuitable.add(hour) }
      @draft.fill(sheet, hour, is_suitable)
      if is_suitable and not @draft.is_marked(sheet, hour) and not is_locked(sheet, hour) {
        @left_out.push(hour)
      }
    }

    @month = first.year_month()
    if not @has_changes { toasts.show("That leaves those nights as they are.") }
  }

  fn discard() {
    @draft = Sketch {}
    @unsuitable = Set()
    @left_out = []
  }

  fn save() {
    sent = copy @marks
    @is_saving = true
    await on.save(sent) catch error {
      @is_saving = false
      fail error
    }

    @is_saving = false
    @draft.forget(sent)
    toasts.show("Saved", kind: :success)
  }

  <form class="card fill" on.submit={fill(form)}>
    children()
    <Field label="First night" name="first" type="date" value={fill_range.0} required/>
    <Field label="Last night" name="last" type="date" value={fill_range.1} required/>
    <button disabled={not can_fill}><Icon name={icons.sparkles}/>"Fill in"</button>
  </form>
  if not @kept.is_empty() {
    // The focus brings it into view, where a phone would have it behind the bar with Save.
    <div class="alert warning unsuitable" role="alert" tabindex="-1" autofocus>
      <Icon name={icons.triangle_alert}/>
      <div>
        <p>{warning(@kept.size)}</p>
        <ul aria-label="Reserved hours that don't suit" tabindex="0">
          for hour in @kept { <li>{labels.hour(hour)}</li> }
        </ul>
      </div>
    </div>
  }
  if @still_left_out > 0 {
    <p class="alert left-out" role="status">
      "Left out {labels.count(@still_left_out)} that a scheduler took off the dark hours. To put one back, mark it by hand and save."
    </p>
  }
  <div class="stack">
    <div class="row">
      <button
        class="icon"
        aria-label="Previous month"
        on.click={@month = @month.plus_months(-1) else @month}
      >
        <Icon name={icons.chevron_left}/>
      </button>
      <button
        class="icon"
        aria-label="Next month"
        on.click={@month = @month.plus_months(1) else @month}
      >
        <Icon name={icons.chevron_right}/>
      </button>
      <h2>"{time.month_names[@month.month - 1]} {@month.year}"</h2>
      <small class="muted end wide-only">
        "Click an hour, or drag over a block. Times are CAT (UTC+2)."
      </small>
    </div>
    <SketchGrid key={@month} sheet={sheet} month={@month} backdrop={backdrop} draft={edit @draft}/>
  </div>
  if @has_changes {
    <div class="card row save-bar">
      <p role="status">
        "{labels.count(@marks.added.size)} to add, and {@marks.removed.size} to remove"
      </p>
      <button class="ghost end" on.click={discard()}>"Discard"</button>
      <button class="primary" on.click={await save()}>"Save"</button>
    </div>
  }
}

fn check_range(first: Date, last: Date, tonight: Date) {
  if first < tonight { fail calls.invalid("That night has passed.", field: "first") }
  if last < first {
    fail calls.invalid("This is before the first night.", field: "last")
  }

  if time.days_between(tonight, last) > hours.max_nights_ahead {
    fail calls.invalid("The calendar only goes two years ahead.", field: "last")
  }
}
