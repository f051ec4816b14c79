pub fn date(text: Str) -> Date { Date.parse(text) else panic("that isn't a date") }

pub fn moment(text: Str) -> Moment { time.parse(text) else panic("that isn't a time") }

// The hour that starts at `oclock` in the night of a day in March 2027, when scenes are set.
pub fn march(day: Int, oclock: Int) -> Hour {
  at(date("2027-03-{day.zero_pad(2)}"), (oclock + 5) % 24)
}

// The hours of that night from one time on the clock until another.
pub fn span(day: Int, from: Int, until: Int) -> List<Hour> {
  List.filled_by((until - from + 24) % 24, passed => march(day, from + passed))
}

test "a night runs from 19:00 to 07:00 in Namibia, which is two hours ahead of UTC" {
  night = of_night(date("2027-03-31"))
  expect night.size == 12
  expect start_of(night[0]) == moment("2027-03-31T19:00:00+02:00")
  expect start_of(night[11]) == moment("2027-04-01T06:00:00+02:00")
}

test "an hour has begun from its first instant" {
  expect not has_begun(march(1, 22), moment("2027-03-01T21:59:59.999+02:00"))
  expect has_begun(march(1, 22), moment("2027-03-01T22:00:00+02:00"))
}

test "tonight lasts until 07:00" {
  expect tonight(moment("2027-03-02T06:59:59+02:00")) == date("2027-03-01")
  expect tonight(moment("2027-03-02T07:00:00+02:00")) == date("2027-03-02")
}

test "an hour is known by its night and its slot" (hour: Hour) {
  expect at(night_of(hour), slot_of(hour)) == hour
}
