// A month of hours to mark, by clicking one or dragging over a block.
import time { YearMonth }
import ../../share/hours
import ../../share/hours { Hour }
import ../../share/labels
import ../../src/marking { Sheet }
import ./moon { Moon }
import ./sketch { Sketch, block, is_locked }

data Drag { start: Hour, end: Hour }

pub view SketchGrid(sheet: Sheet, month: YearMonth, edit draft: Sketch) {
  var drag: Drag? = none
  var focused = hours.at(month.first_day(), 0)
  live dragged = @drag.map(it => block(it.start, it.end)) else Set<Hour>()

  fn end_drag() {
    // One that never left its hour is followed by a click.
    if @drag is some(Drag { start, end }) and start != end {
      is_marking = not @draft.is_marked(sheet, start)
      for hour in block(start, end) { @draft.set(sheet, hour, is_marking) }
    }

    @drag = none
  }

  fn move_focus(steps: Int) {
    next = Hour.of(@focused + steps) else return
    Window.focus("hour-{next}")
  }

  <div
    class="sketch"
    class.of-darkness={sheet.subject is :darkness(_)}
    on.pointerup={end_drag()}
    on.pointerleave={end_drag()}
    on.keydown.up.prevent={move_focus(-1)}
    on.keydown.down.prevent={move_focus(1)}
    on.keydown.left.prevent={move_focus(-hours.per_night)}
    on.keydown.right.prevent={move_focus(hours.per_night)}
  >
    <div class="night" aria-hidden="true">
      <span></span>
      for slot in 0..hours.per_night {
        <span class="oclock">{hours.oclock(slot).zero_pad(2)}</span>
      }
    </div>
    for night in month.first_day().through(month.last_day()) key night {
      <div class="night" class.monday={night.weekday() == 1}>
        <span class="date">
          <small>{labels.weekday(night).first_bytes(2)}</small> <b>{night.day}</b> <Moon
            night={night}
          />
        </span>
        for hour in hours.of_night(night) {
          <button
            id="hour-{hour}"
            class="plain hour"
            class.is-dark={sheet.subject is :window(dark_hours) and dark_hours.has(hour)}
            class.reserved={sheet.reserved.has(hour)}
            class.changed={@draft.is_changed(sheet, hour)}
            class.dragged={@dragged.has(hour)}
            aria-label={labels.hour(hour)}
            aria-pressed={@draft.is_marked(sheet, hour)}
            aria-disabled={is_locked(sheet, hour) and not @draft.is_changed(sheet, hour)}
            tabindex={if hour == @focused { 0 } else { -1 }}
            on.focus={@focused = hour}
            on.click={@draft.set(sheet, hour, not @draft.is_marked(sheet, hour))}
            on.pointerdown={
              if not event.touch and event.button == 0 { @drag = Drag { start: hour, end: hour } }
            }
            on.pointerenter={@drag = @drag.map(it => Drag { ..it, end: hour })}
          ></button>
        }
      </div>
    }
  </div>
  <p class="legend" class.of-darkness={sheet.subject is :darkness(_)}>
    if sheet.subject is :window(_) {
      <span><i class="hour is-dark marked"></i>"Dark and in the window"</span>
      <span><i class="hour marked"></i>"In the window"</span>
    }
    <span><i class="hour is-dark"></i>"Dark"</span>
    <span><i class="hour"></i>"Not dark"</span>
    <span><i class="hour is-dark marked reserved"></i>"Reserved"</span>
    <span><i class="hour changed"></i>"Not saved yet"</span>
  </p>
}
