// A set of hours that's being edited, which is either the dark hours or a project's window.
import ../../share/hours
import ../../share/hours { Hour }
import ../../src/marking { Marks, Sheet }

pub type Stroke = marked | cleared | from_almanac

fn Stroke.leaves_marked(self, sheet: Sheet, hour: Hour) -> Bool {
  match self {
    :marked => true
    :cleared => false
    :from_almanac => not (sheet.subject is :darkness(taken_off) and taken_off.has(hour))
  }
}

// What was last done to each hour that the person has touched. The rest follow what's saved.
pub data Sketch { touched: Map<Hour, Stroke> = Map() }

pub fn Sketch.is_changed(self, sheet: Sheet, hour: Hour) -> Bool {
  stroke = @touched.get(hour) else return false
  not hours.has_begun(hour, sheet.now) and differs(sheet, hour, stroke)
}

pub fn Sketch.is_marked(self, sheet: Sheet, hour: Hour) -> Bool {
  sheet.marked.has(hour) != @is_changed(sheet, hour)
}

// This ignores a change that the server would refuse.
pub fn Sketch.set(edit self, sheet: Sheet, hour: Hour, is_marked: Bool) {
  if is_marked == sheet.marked.has(hour) or not is_locked(sheet, hour) {
    @touched[hour] = if is_marked { :marked } else { :cleared }
  }
}

// What "Fill in" does to one hour. The almanac gives way to what a scheduler has done by hand.
pub fn Sketch.fill(edit self, sheet: Sheet, hour: Hour, is_suitable: Bool) {
  if sheet.reserved.has(hour) {
    @set(sheet, hour, true)
  } else if not is_suitable or sheet.subject is :window(_) {
    @set(sheet, hour, is_suitable)
  } else if not @touched.has(hour) and not is_locked(sheet, hour) {
    @touched[hour] = :from_almanac
  }
}

pub fn Sketch.marks(self, sheet: Sheet) -> Marks {
  changed = Set.of(@touched.keys().filter(hour => @is_changed(sheet, hour)))
  added = changed.difference(sheet.marked)
  Marks {
    added,
    removed: changed.intersection(sheet.marked),
    from_almanac: added.filter(hour => @touched.get(hour) == :from_almanac),
  }
}

// This keeps whatever was changed while `saved` was on its way.
pub fn Sketch.forget(edit self, saved: Marks) {
  @touched.retain((hour, stroke) => {
    if stroke is :cleared { not saved.removed.has(hour) } else { not saved.added.has(hour) }
  })
}

// Lets each hour that's already as the person wants it follow what's saved again.
pub fn Sketch.settle(edit self, sheet: Sheet) {
  @touched.retain((hour, stroke) => differs(sheet, hour, stroke))
}

pub fn Sketch.can_settle(self, sheet: Sheet) -> Bool {
  @touched.any((hour, stroke) => not differs(sheet, hour, stroke))
}

fn differs(sheet: Sheet, hour: Hour, stroke: Stroke) -> Bool {
  stroke.leaves_marked(sheet, hour) != sheet.marked.has(hour)
}

pub fn is_locked(sheet: Sheet, hour: Hour) -> Bool {
  not hours.can_be_marked(hour, sheet.now) or sheet.reserved.has(hour)
}

// The block of nights and slots that has these two hours at its corners.
pub fn block(corner: Hour, opposite: Hour) -> Set<Hour> {
  (slot, other_slot) = (hours.slot_of(corner), hours.slot_of(opposite))
  var found = Set<Hour>()
  for night in hours.night_of(min(corner, opposite))
      .through(hours.night_of(max(corner, opposite))) {
    for at in min(slot, other_slot)..=max(slot, other_slot) { found.add(hours.at(night, at)) }
  }

  found
}
