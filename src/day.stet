// One day of a flock's season, and the two ways in which its lights can be moved.
import time
import zone { LocalTime, Zone }
import ./minutes { Length, per_day }
import ./sun { Point, Span }

// How many minutes later the lights are moved, to keep a switch out of a repeated hour.
pub type Slide = Int where -per_day <= it <= per_day

// One solar day. The lights are on for a single span, so they leave no gap.
pub type Day {
  pub readonly start: Moment,
  pub readonly daylight: Span,
  pub readonly lights: Span,
  pub readonly slide: Slide = 0,
  // A weekly timer may leave the lights off. Then `lights` is just the daylight.
  pub readonly are_lights_off: Bool = false,
}
  claim if @are_lights_off { @lights == @daylight }
  // The lights come on no later than sunrise, and go off no earlier than sunset, if there's any
  // sun.
  claim @lights.from + @slide <= @daylight.from
  claim @daylight.to <= @lights.to + @slide or @daylight.length() == 0 and @lights.to < @daylight.to
  // They're off by the day's end, so the next day's lights can come on as soon as it begins.
  claim @lights.to + @slide <= per_day
  // It begins on a whole minute, since a timer has no seconds.
  claim @start.micros() % 60_000_000 == 0

// `lights` is none if a weekly timer leaves them off.
pub fn Day.new(start: Moment, daylight: Span, lights: Span?) -> Day {
  proved require start.micros() % 60_000_000 == 0
  proved require if lights is some(on) { on.from <= daylight.from and daylight.to <= on.to }

  Day { start, daylight, lights: lights else daylight, are_lights_off: lights is none }
}

pub fn Day.natural(self) -> Length { @daylight.length() }
pub fn Day.lit(self) -> Length { @lights.length() }
pub fn Day.moment_at(self, point: Point) -> Moment { @start + 1m * point }
pub fn Day.lights_on(self) -> Moment { @moment_at(@lights.from) + 1m * @slide }
pub fn Day.lights_off(self) -> Moment { @moment_at(@lights.to) + 1m * @slide }

// A timer could take the same time for on and off to mean all day, so a dark day has neither.
pub fn Day.has_switches(self) -> Bool { not @are_lights_off and @lit() > 0 }

// However the lights slide, they're on for the day's lit length.
pub proof fn lights_last_the_lit_length(day: Day) {
  require time.min_millis <= day.start.ms() <= time.max_millis  // The years 0 to 9999.

  claim day.lights_off() - day.lights_on() == 1m * day.lit()
}

pub fn Day.clock_at(self, point: Point, clocks: Zone) -> LocalTime {
  clocks.to_local(@moment_at(point))
}

pub fn Day.date(self, clocks: Zone) -> time.Date { @clock_at(sun.noon, clocks).date }

// Returns none if the sun stays down, or is already up as the day begins.
pub fn Day.sunrise(self) -> Point? {
  if @natural() == 0 or @daylight.from == 0 { none } else { @daylight.from }
}

// Returns none if the sun stays down, or is still up as the day ends.
pub fn Day.sunset(self) -> Point? {
  if @natural() == 0 or @daylight.to == per_day { none } else { @daylight.to }
}

// The lights come on by the old time and go off by the new.
pub fn Day.is_lit_as_clocks_change(self, clocks: Zone) -> Bool {
  @has_switches()
    and clocks.offset_at(@lights_on()).seconds != clocks.offset_at(@lights_off()).seconds
}

// Going off before this would cut into the daylight, of which the polar night has none.
pub fn Day.earliest_off(self) -> Point {
  if @natural() == 0 { 0 } else { @daylight.to }
}

// Moves the lights earlier until they go off at `wanted`, or come on as the day begins.
pub fn Day.moved_earlier(self, wanted: Int) -> Day {
  proved require wanted >= @earliest_off(), @slide == 0

  claim is_same_but_earlier(result, self)
  claim result.lights.to
    == if @has_switches() { min(@lights.to, max(wanted, @lit())) } else { @lights.to }

  off = max(wanted, @lit())
  if off >= @lights.to or not @has_switches() { return self }
  Day { ..self, lights: Span { from: off - @lit(), to: off } }
}

pub spec fn is_same_but_earlier(moved: Day, day: Day) -> Bool {
  moved.start == day.start
    and moved.daylight == day.daylight
    and moved.are_lights_off == day.are_lights_off
    and moved.slide == day.slide
    and moved.lit() == day.lit()
    and moved.lights.to <= day.lights.to
}

// Returns none if the lights would run past the solar day, or no longer cover the daylight. In the
// polar night noon stands for that, unless off_by has already moved them before it.
pub fn Day.slid_by(self, slide: Slide) -> Day? {
  (from, to) = (@lights.from + slide, @lights.to + slide)
  must_last_until = if @lights.to < @daylight.to { @earliest_off() } else { @daylight.to }
  if from <= @daylight.from and must_last_until <= to <= per_day {
    Day { ..self, slide }
  } else {
    none
  }
}
