// Where the Sun, the Moon and a target are, as seen from the Khomas Highland. These are the
// Astronomical Almanac's low-precision formulas, which are good to a few minutes of time. They only
// make suggestions, and no rule depends on them. Angles are in degrees.
import time { Date }
import ./hours
import ./hours { Hour }

const latitude = -23.27
const longitude = 16.50

// Astronomical twilight ends when the Sun sinks to this altitude.
const end_of_twilight = -18.0

// The altitude of the Moon's center as its edge sets, allowing for parallax and refraction.
const moonset = 0.125

pub data Position { right_ascension: F64, declination: F64 }

// Whether there's neither twilight nor Moon for the whole of the hour.
pub fn is_dark(hour: Hour) -> Bool {
  holds_throughout(
    hour,
    days => altitude(sun(days), days) < end_of_twilight and altitude(moon(days), days) < moonset,
  )
}

pub fn stays_above(target: Position, least_altitude: F64, hour: Hour) -> Bool {
  holds_throughout(hour, days => altitude(target, days) >= least_altitude)
}

// `lit` is the part of the disc that's sunlit, from 0 to 1.
pub data Phase { lit: F64, is_waxing: Bool }

// The Moon's phase in the middle of the night.
pub fn phase(night: Date) -> Phase {
  days = days_since_2000(hours.start_of(hours.at(night, hours.per_night / 2)))
  elongation = moon_longitude(days) - sun_longitude(days)
  Phase { lit: (1.0 - cos(elongation)) / 2.0, is_waxing: sin(elongation) > 0.0 }
}

fn holds_throughout(hour: Hour, holds: fn(F64) -> Bool) -> Bool {
  start = hours.start_of(hour)
  [0m, 30m, 60m].all(passed => holds(days_since_2000(start + passed)))
}

// The formulas count from noon UTC on 1 January 2000.
fn days_since_2000(moment: Moment) -> F64 { F64(moment.ms()) / 86_400_000.0 - 10_957.5 }

fn altitude(body: Position, days: F64) -> F64 {
  sidereal_time = 280.46061837 + 360.98564736629 * days + longitude
  hour_angle = sidereal_time - body.right_ascension
  asin(
    sin(latitude) * sin(body.declination) + cos(latitude) * cos(body.declination) * cos(hour_angle)
  )
}

fn sun(days: F64) -> Position { from_ecliptic(sun_longitude(days), 0.0) }

fn sun_longitude(days: F64) -> F64 {
  anomaly = 357.528 + 0.9856003 * days
  280.460 + 0.9856474 * days + 1.915 * sin(anomaly) + 0.020 * sin(2.0 * anomaly)
}

// Each term is a sine wave: its amplitude, its angle in 2000, and how far it turns in a century.
const moon_longitude_terms = [
  (6.29, 135.0, 477_198.87),
  (-1.27, 259.3, -413_335.36),
  (0.66, 235.7, 890_534.22),
  (0.21, 269.9, 954_397.74),
  (-0.19, 357.5, 35_999.05),
  (-0.11, 186.5, 966_404.03),
]

const moon_latitude_terms = [
  (5.13, 93.3, 483_202.02),
  (0.28, 228.2, 960_400.89),
  (-0.28, 318.3, 6_003.15),
  (-0.17, 217.6, -407_332.21),
]

fn moon(days: F64) -> Position {
  from_ecliptic(moon_longitude(days), sum_of_waves(moon_latitude_terms, days))
}

fn moon_longitude(days: F64) -> F64 {
  218.32 + 481_267.881 * centuries(days) + sum_of_waves(moon_longitude_terms, days)
}

fn sum_of_waves(terms: [(F64, F64, F64)], days: F64) -> F64 {
  terms.sum(((amplitude, start, speed)) => amplitude * sin(start + speed * centuries(days)))
}

fn centuries(days: F64) -> F64 { days / 36_525.0 }

// `along` and `above` are a longitude and a latitude on the ecliptic.
fn from_ecliptic(along: F64, above: F64) -> Position {
  tilt = 23.437
  x = cos(above) * cos(along)
  y = cos(tilt) * cos(above) * sin(along) - sin(tilt) * sin(above)
  z = sin(tilt) * cos(above) * sin(along) + cos(tilt) * sin(above)
  Position { right_ascension: y.atan2(x).to_degrees().floor_mod(360.0), declination: asin(z) }
}

fn sin(degrees: F64) -> F64 { degrees.floor_mod(360.0).to_radians().sin() }
fn cos(degrees: F64) -> F64 { degrees.floor_mod(360.0).to_radians().cos() }

// Rounding can take a sine just past 1.
fn asin(sine: F64) -> F64 { sine.clamp(-1.0, 1.0).asin().to_degrees() }
