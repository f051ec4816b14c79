// "Fill in", which marks the hours that suit and clears the rest, and what it couldn't do.
import ../../share/hours
import ../../share/hours { Hour }
import ../../src/marking { Sheet }
import ./sketch { Sketch, is_locked }

// What "Fill in" found. The notices follow later changes, so each is worked out afresh from this.
pub type Findings {
  unsuitable: Set<Hour> = Set(),  // Any of these may be reserved later.
  left_out: List<Hour> = [],      // by the last press, though they suited
}

pub fn Findings.new() -> Findings { Findings {} }

// The reserved hours that it would have cleared, earliest first.
pub fn Findings.unsuitable_reservations(self, sheet: Sheet, draft: Sketch) -> List<Hour> {
  sheet.reserved.intersection(@unsuitable).keys().sorted().filter(hour => {
    not hours.has_begun(hour, sheet.now) and draft.is_marked(sheet, hour)
  })
}

// How many hours it would have marked, had they not been taken off, and nobody has marked since.
pub fn Findings.left_out_count(self, sheet: Sheet, draft: Sketch) -> Int {
  @left_out.count(hour => not draft.is_marked(sheet, hour))
}

// `judged` has each hour of the chosen nights, and whether it suits.
pub fn fill_in(edit draft: Sketch, edit findings: Findings, sheet: Sheet, judged: [(Hour, Bool)]) {
  findings.left_out = []
  for (hour, is_suitable) in judged {
    if is_suitable { findings.unsuitable.swap_remove(hour) } else { findings.unsuitable.add(hour) }
    draft.fill(sheet, hour, is_suitable)
    if is_suitable and not draft.is_marked(sheet, hour) and not is_locked(sheet, hour) {
      findings.left_out.push(hour)
    }
  }
}
