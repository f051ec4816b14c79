// The field in which a scheduler chooses how many hours an approval or a grant gives.
import ../../share/labels
import ../../src/allotments
import ./layout { Field }

// It holds `whole`, and follows it, until something is typed. `typed` is none until then, and while
// the text isn't a number.
pub view TotalField(project_id: Text, whole: Text, edit typed: Int?) {
  live fitting = Server.allotments.hours_that_fit(project_id)

  <Field
    label="Hours in all"
    name="total"
    type="number"
    value={whole}
    on.input={@typed = value.to_int()}
    data-never-store=""
    required
  />
  <p class="muted fit" role="status">
    if @fitting is some(fitting) {
      "{labels.count(fitting)} {if fitting == 1 { "fits" } else { "fit" }}. A higher total adds to what the approved projects lack between them."
    }
  </p>
}

// The total whose consequences a dialog shows. One that would be refused has none, so that's
// `whole` unless what's typed lies between `least` and it.
pub fn total_to_preview(typed: Int?, least: Int, whole: Int) -> Int {
  if typed is some(total) and least <= total <= whole { total } else { whole }
}
