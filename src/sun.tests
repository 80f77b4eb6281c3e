import time

fn day_of(date: Str) -> Int {
  (time.Date.parse(date) else panic("that's a date")).day_number()
}

// Published times are rounded to the nearest minute and ours outward, so they can differ by one.
fn expect_times(place: Place, date: Str, sunrise: Str, sunset: Str) {
  start = place.start_of_day(day_of(date))
  daylight = place.daylight(day_of(date))
  rises = time.parse(sunrise) else panic("that's a time")
  sets = time.parse(sunset) else panic("that's a time")
  expect rises - 1m <= start + 1m * daylight.from <= rises
  expect sets <= start + 1m * daylight.to <= sets + 1m
}

test "sunrise and sunset are at their well-known times" {
  london = Place { latitude: 51.5074, longitude: -0.1278 }
  expect_times(london, "2027-06-21", "2027-06-21T04:43:00+01:00", "2027-06-21T21:21:00+01:00")
  sydney = Place { latitude: -33.8688, longitude: 151.2093 }
  expect_times(sydney, "2027-06-21", "2027-06-21T07:00:00+10:00", "2027-06-21T16:54:00+10:00")
  new_york = Place { latitude: 40.7128, longitude: -74.006 }
  expect_times(new_york, "2027-12-21", "2027-12-21T07:16:00-05:00", "2027-12-21T16:32:00-05:00")
}

test "a sunset after midnight belongs to the day before" {
  reykjavik = Place { latitude: 64.1466, longitude: -21.9426 }
  expect_times(reykjavik, "2027-06-21", "2027-06-21T02:55:00Z", "2027-06-22T00:04:00Z")
}

test "Tromsø has a polar night and a midnight sun" {
  tromso = Place { latitude: 69.6492, longitude: 18.9553 }
  expect tromso.daylight(day_of("2027-11-25")).length() > 0
  expect tromso.daylight(day_of(each("2027-11-29", "2028-01-13"))) == Span { from: 720, to: 720 }
  expect tromso.daylight(day_of("2028-01-17")).length() > 0
  expect tromso.daylight(day_of("2028-06-21")) == Span { from: 0, to: 1440 }
}

// The sun's altitude in degrees, by NOAA's formulas, which take another route than the planner's.
fn noaa_altitude(place: Place, moment: Moment) -> F64 {
  t = (F64(moment.seconds()) / 86400.0 + 2440587.5 - 2451545.0) / 36525.0
  mean = (280.46646 + t * (36000.76983 + t * 0.0003032)).to_radians()
  anomaly = (357.52911 + t * (35999.05029 - t * 0.0001537)).to_radians()
  eccentricity = 0.016708634 - t * (0.000042037 + t * 0.0000001267)
  center = anomaly.sin() * (1.914602 - t * (0.004817 + t * 0.000014))
    + (2.0 * anomaly).sin() * (0.019993 - t * 0.000101)
    + (3.0 * anomaly).sin() * 0.000289
  node = (125.04 - 1934.136 * t).to_radians()
  apparent = mean + (center - 0.00569 - 0.00478 * node.sin()).to_radians()
  tilt = (23.4392911 - t * 0.0130042 + 0.00256 * node.cos()).to_radians()
  declination = (tilt.sin() * apparent.sin()).asin()
  y = (tilt / 2.0).tan().powi(2)
  equation_of_time = y * (2.0 * mean).sin()
    - 2.0 * eccentricity * anomaly.sin()
    + 4.0 * eccentricity * y * anomaly.sin() * (2.0 * mean).cos()
    - 0.5 * y * y * (4.0 * mean).sin()
    - 1.25 * eccentricity.powi(2) * (2.0 * anomaly).sin()
  utc_degrees = F64(moment.seconds().floor_mod(86400)) / 240.0
  hour_angle = (utc_degrees + place.longitude - 180.0).to_radians() + equation_of_time
  latitude = place.latitude.to_radians()
  (
    latitude.sin() * declination.sin() + latitude.cos() * declination.cos() * hour_angle.cos()
  ).asin().to_degrees()
}

// Looks at every minute of the day. The margin, in degrees, is what the sun climbs in 12 seconds at
// the equator.
fn expect_agrees_with_noaa(place: Place, day: Int) {
  margin = 0.05
  daylight = place.daylight(day)
  for point in 0..=1440 {
    altitude = noaa_altitude(place, place.start_of_day(day) + 1m * point)
    if point < daylight.from or point > daylight.to { expect altitude < -0.833 + margin }
    if daylight.length() > 1 {
      if daylight.from > 0 and point == daylight.from + 1 { expect altitude > -0.833 - margin }
      if daylight.to < 1440 and point == daylight.to - 1 { expect altitude > -0.833 - margin }
    }
  }

  if daylight.length() == 1440 {
    expect noaa_altitude(place, place.start_of_day(day) + 12h) > -0.833 - margin
  }
}

type Tenths = Int where -900 <= it <= 900
type DayUntil2100 = Int where 0 <= it <= 47_482

test "daylight agrees with NOAA's formulas" (north: Tenths, east: Tenths, day: DayUntil2100) {
  expect_agrees_with_noaa(Place { latitude: F64(north) / 10.0, longitude: F64(east) / 5.0 }, day)
}

test "daylight agrees with NOAA on every day of a year, from the polar circles to the poles" {
  place = Place { latitude: each(-90.0, -77.8, 66.0, 69.6, 89.9, 90.0), longitude: 166.7 }
  for day in day_of("2027-01-01")..day_of("2028-01-01") { expect_agrees_with_noaa(place, day) }
}

test "a solar day lasts until the next begins" (place: Place, day: i16) {
  start = place.start_of_day(day)
  expect place.start_of_day(Int(day) + 1) == start + 24h
  expect place.day_at(start) == day
  expect place.day_at(start - 1s) == Int(day) - 1
}

// A slow model of `daylight`, which looks at every minute and has no margin.
fn expect_covers_every_sunny_minute(place: Place, day: Int) {
  daylight = place.daylight(day)
  var sunny = List<Int>()
  for point in 0..=1440 {
    if place.is_sun_up(place.first_minute(day) + point) { sunny.push(point) }
  }

  expect daylight == match sunny {
    [] => Span { from: 720, to: 720 }
    else => Span { from: max(sunny[0] - 1, 0), to: min(sunny[sunny.size - 1] + 1, 1440) }
  }
}

test "daylight has every minute that the sun is up" (place: Place, day: DayUntil2100) {
  expect_covers_every_sunny_minute(place, day)
}

test "daylight has every sunny minute of the shortest days, at the edges of the polar night" {
  hemisphere = each(-1.0, 1.0)
  for tenths in 660..=900 {
    place = Place { latitude: hemisphere * F64(tenths) / 10.0, longitude: 19.0 }
    for day in day_of("2027-01-01")..day_of("2028-01-01") {
      if (place.daylight(day).length() == 0) != (place.daylight(day + 1).length() == 0) {
        expect_covers_every_sunny_minute(place, day)
        expect_covers_every_sunny_minute(place, day + 1)
      }
    }
  }
}

test "the extra light is split between morning and evening" {
  expect lights_around(Span { from: 400, to: 1000 }, 661) == Span { from: 370, to: 1031 }
}

test "light that doesn't fit at one end of the day goes to the other" {
  expect lights_around(Span { from: 10, to: 1400 }, 1430) == Span { from: 0, to: 1430 }
  expect lights_around(Span { from: 40, to: 1430 }, 1430) == Span { from: 10, to: 1440 }
}
