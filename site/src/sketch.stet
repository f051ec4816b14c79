// A set of hours that's being edited, which is either the dark hours or a project's window.
import ../../share/hours
import ../../share/hours { Hour }
import ../../src/marking { Marks, Sheet }

// Whether each hour that the person has touched should be marked. The rest follow what's saved.
pub data Sketch { touched: Map<Hour, Bool> = Map() }

pub fn Sketch.is_changed(self, sheet: Sheet, hour: Hour) -> Bool {
  not hours.has_begun(hour, sheet.now) and @touched.get(hour) == some(not sheet.marked.has(hour))
}

pub fn Sketch.is_marked(self, sheet: Sheet, hour: Hour) -> Bool {
  sheet.marked.has(hour) != @is_changed(sheet, hour)
}

// This ignores a change that the server would refuse.
pub fn Sketch.set(edit self, sheet: Sheet, hour: Hour, is_marked: Bool) {
  if is_marked == sheet.marked.has(hour) or not is_locked(sheet, hour) {
    @touched[hour] = is_marked
  }
}

pub fn Sketch.marks(self, sheet: Sheet) -> Marks {
  changed = Set.of(@touched.keys().filter(hour => @is_changed(sheet, hour)))
  Marks { added: changed.difference(sheet.marked), removed: changed.intersection(sheet.marked) }
}

// This keeps whatever was changed while `saved` was on its way.
pub fn Sketch.forget(edit self, saved: Marks) {
  @touched.retain((hour, is_marked) => {
    if is_marked { not saved.added.has(hour) } else { not saved.removed.has(hour) }
  })
}

// Lets each hour that's already as the person wants it follow what's saved again.
pub fn Sketch.settle(edit self, sheet: Sheet) {
  @touched.retain((hour, is_marked) => is_marked != sheet.marked.has(hour))
}

pub fn Sketch.can_settle(self, sheet: Sheet) -> Bool {
  @touched.any((hour, is_marked) => is_marked == sheet.marked.has(hour))
}

pub fn is_locked(sheet: Sheet, hour: Hour) -> Bool {
  not hours.can_be_marked(hour, sheet.now) or sheet.reserved.has(hour)
}

// The block of nights and slots that has these two hours at its corners.
pub fn block(corner: Hour, opposite: Hour) -> Set<Hour> {
  (slot, other_slot) = (hours.slot_of(corner), hours.slot_of(opposite))
  var found = Set<Hour>()
  for night in hours.night_of(min(corner, opposite))
      .through(hours.night_of(max(corner, opposite))) {
    for at in min(slot, other_slot)..=max(slot, other_slot) { found.add(hours.at(night, at)) }
  }

  found
}
