// The form that asks which nights to fill in.
import calls
import icons
import icons { Icon }
import time
import time { Date }
import ../../share/hours
import ./layout { Field }

// It starts with the nights in `range`, and `children` explains it. Its fields are `first` and
// `last`, for `chosen_nights`.
pub view FillForm(range: (Date, Date), can_fill: Bool, children: view(), ...form) {
  <form class="card fill" ...>
    children()
    <Field label="First night" name="first" type="date" value={range.0} required/>
    <Field label="Last night" name="last" type="date" value={range.1} required/>
    <button disabled={not can_fill}><Icon name={icons.sparkles}/>"Fill in"</button>
  </form>
}

// Fails with a message for the field that's wrong.
pub fn chosen_nights(first: Date, last: Date, tonight: Date) -> List<Date> {
  if first < tonight { fail calls.invalid("That night has passed.", field: "first") }
  if last < first {
    fail calls.invalid("This is before the first night.", field: "last")
  }

  if time.days_between(tonight, last) > hours.max_nights_ahead {
    fail calls.invalid("The calendar only goes two years ahead.", field: "last")
  }

  first.through(last)
}
