// Finds when the sun is up.
//
// Days here are solar days, which run from one mean midnight at the barn's longitude to the next.
// Each has exactly 1,440 minutes, with the daylight in its middle, whatever the local clocks do. So
// neither a clock change nor a sunset at half past midnight can alter the length of a day.
import ./minutes { Length, per_day, per_hour }

pub type Latitude = F64 where -90.0 <= it <= 90.0     // Degrees north.
pub type Longitude = F64 where -180.0 <= it <= 180.0  // Degrees east.
pub data Place { latitude: Latitude, longitude: Longitude }

// A point in a solar day, in minutes since it began.
pub type Point = Int where 0 <= it <= per_day

pub const noon = per_day / 2

// The part of a solar day in which there's light.
pub data Span { from: Point, to: Point } where from <= to

pub fn Span.length(self) -> Length { @to - @from }

// Adds half of the extra light before sunrise and half after sunset. The span stays inside its
// solar day, since a timer that got one day's "off" after the next day's "on" would leave that day
// dark.
pub fn lights_around(daylight: Span, lit: Length) -> Span {
  require lit >= daylight.length()

  claim result.length() == lit
  claim result.from <= daylight.from and daylight.to <= result.to

  extra = lit - daylight.length()
  on = (daylight.from - extra / 2).clamp(0, per_day - lit)
  Span { from: on, to: on + lit }
}

// The altitude of the sun's center, in degrees, when refraction shows its upper edge on the
// horizon.
const horizon = -0.833

// Returns when a solar day begins. Days are numbered like dates, from 1 January 1970.
pub fn Place.start_of_day(self, day: Int) -> Moment { Moment.from_seconds(@first_minute(day) * 60) }

// Returns the solar day that includes this moment.
pub fn Place.day_at(self, moment: Moment) -> Int {
  (moment.seconds().floor_div(60) - @first_minute(0)).floor_div(per_day)
}

// The same as `start_of_day`, in minutes since 1970.
fn Place.first_minute(self, day: Int) -> Int {
  ahead_of_utc = (@longitude * 4.0).round().to_int() else panic("a longitude is finite")
  day * per_day - ahead_of_utc
}

// Returns the span from sunrise to sunset, rounded outward to whole minutes. It begins at 0 if the
// sun is up as the day begins, and runs to the day's end if the sun is up then. In the polar night
// it's empty, and at noon.
pub fn Place.daylight(self, day: Int) -> Span {
  first = @first_minute(day)
  is_up_at_start = @is_sun_up(first)
  is_up_at_end = @is_sun_up(first + per_day)

  // On the shortest days the sun can rise and set on one side of mean noon. And beside a pole the
  // season moves it more than the hour does, so it may be highest as the day begins or ends.
  bright = if @is_sun_up(first + noon) {
    noon
  } else if @sunny_peak(first) is some(peak) {
    peak
  } else if is_up_at_start {
    0
  } else if is_up_at_end {
    per_day
  } else {
    return Span { from: noon, to: noon }
  }

  Span {
    from: if is_up_at_start { 0 } else { @edge_of_daylight(first, 0, bright) },
    to: if is_up_at_end { per_day } else { @edge_of_daylight(first, per_day, bright) },
  }
}

// Returns the point within six hours of noon at which the sun is highest, if it's up then.
fn Place.sunny_peak(self, first_minute: Int) -> Point? {
  // The peak is at most about a tenth of a degree above noon's sun, so most dark days need no
  // search.
  if @sine_of_altitude(first_minute + noon) < (horizon - 0.5).to_radians().sin() { return none }
  var early: Point = noon - 6 * per_hour, late: Point = noon + 6 * per_hour
  while early < late {
    middle = (early + late) / 2
    minute = first_minute + middle
    is_climbing = @sine_of_altitude(minute) < @sine_of_altitude(minute + 1)
    if is_climbing { early = middle + 1 } else { late = middle }
  }

  if @is_sun_up(first_minute + early) { early } else { none }
}

// Given a dark point and a bright one, returns the dark point between them that's beside daylight.
fn Place.edge_of_daylight(self, first_minute: Int, dark: Point, bright: Point) -> Point {
  var down = dark, up = bright
  while (up - down).abs() > 1 {
    middle = (down + up) / 2
    if @is_sun_up(first_minute + middle) { up = middle } else { down = middle }
  }

  down
}

fn Place.is_sun_up(self, minute: Int) -> Bool {
  @sine_of_altitude(minute) > horizon.to_radians().sin()
}

// Uses the Astronomical Almanac's short formulas, which are good to 0.01 degrees from 1950 to 2050,
// and drift slowly outside those years. The time is in minutes since 1970.
fn Place.sine_of_altitude(self, minute: Int) -> F64 {
  days = F64(minute) / F64(per_day) - 10957.5  // Since noon on 1 January 2000.
  anomaly = (357.528 + 0.9856003 * days).to_radians()
  mean_longitude = 280.460 + 0.9856474 * days
  ecliptic = (mean_longitude + 1.915 * anomaly.sin() + 0.020 * (2.0 * anomaly).sin()).to_radians()
  tilt = (23.439 - 0.0000004 * days).to_radians()

  declination = (tilt.sin() * ecliptic.sin()).asin()
  right_ascension = (tilt.cos() * ecliptic.sin()).atan2(ecliptic.cos())
  sidereal_time = (mean_longitude + 360.0 * days + @longitude).to_radians()
  hour_angle = sidereal_time - right_ascension

  latitude = @latitude.to_radians()
  latitude.sin() * declination.sin() + latitude.cos() * declination.cos() * hour_angle.cos()
}
