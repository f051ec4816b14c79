// The field in which a scheduler chooses how many hours an approval or a grant gives.
import ./layout { Field }

// It holds `whole`, and follows it, until something is typed. `typed` is none until then, and while
// the text isn't a number.
pub view TotalField(whole: Int, edit typed: Int?) {
  <Field
    label="Hours in all"
    name="total"
    type="number"
    value="{whole}"
    on.input={@typed = value.to_int()}
    data-never-store=""
    required
  />
}
