import ./hours { date, moment, span }

fn days_at(text: Str) -> F64 { days_since_2000(moment(text)) }

test "the Sun and the Moon are where Meeus's worked examples 25.a and 47.a put them" {
  october_sun = sun(days_at("1992-10-13T00:00:00Z"))
  expect october_sun.right_ascension.is_near(198.381, 0.02)
  expect october_sun.declination.is_near(-7.785, 0.02)

  april_moon = moon(days_at("1992-04-12T00:00:00Z"))
  expect april_moon.right_ascension.is_near(134.688, 0.3)
  expect april_moon.declination.is_near(13.768, 0.3)
}

test "the site is on the tropic, so the midsummer Sun passes overhead" {
  noon = days_at("2026-12-21T12:52:00+02:00")
  expect altitude(sun(noon), noon) > 89.5
}

test "the Moon is new and full at the eclipses of February 2027" {
  expect phase(date("2027-02-06")).lit < 0.01
  expect phase(date("2027-02-20")).lit > 0.99
  expect phase(date("2027-02-13")).is_waxing and not phase(date("2027-02-27")).is_waxing
}

test "a new Moon's night is dark between the twilights, and a full Moon's never is" {
  expect hours.of_night(date("2027-03-08")).filter(is_dark) == span(8, 21, 5)
  expect not hours.of_night(date("2027-03-21")).any(is_dark)
}

// By hand, it crosses the meridian at 03:14, and is above 45° for 3 h 17 min on each side of that.
test "Centaurus A is high after midnight in March" {
  target = Position { right_ascension: 201.365, declination: -43.019 }
  expect hours.of_night(date("2027-03-08")).filter(hour => stays_above(target, 45.0, hour))
    == span(8, 0, 6)
}
