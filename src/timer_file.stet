// Writes a flock's schedule as a CSV file, with times as the barn's clocks show them.
import csv
import time
import zone { Zone }
import ./day { Day }
import ./flocks { OffBy, Timer }
import ./minutes { per_hour }
import ./off_by { goes_off_late }
import ./repeated_hour { switches_at_repeated_time }
import ./stretch { Stretch }

// The switches have their own dates, because either can fall on the other side of midnight.
data ScheduleRow {
  date: Text,
  sunrise: Text?,
  sunset: Text?,
  natural: Text,
  lit: Text,
  on_date: Text? = none,
  on: Text? = none,
  off_date: Text? = none,
  off: Text? = none,
  until: Text? = none,  // Only a weekly timer's file has this column.
}

ScheduleRow is csv.Csv

pub fn format(days: [Day], clocks: Zone, timer: Timer) -> Text {
  columns = csv.column_names<ScheduleRow>().filter(name => name != "until" or timer is :weekly)
  var writer = csv.Writer.for_programs(',', line_ending: :lf)
  writer.write_row(columns)
  writer.use_header(columns)
  match timer {
    :daily => for day in days { write(edit writer, row_for(day, clocks)) }
    :weekly => for stretch in weekly_rows(days, clocks) {
      until = "{days[stretch.last].date(clocks)}"
      write(edit writer, ScheduleRow { ..row_for(days[stretch.first], clocks), until })
    }
  }

  writer.take_text()
}

fn write(edit writer: csv.Writer, row: ScheduleRow) {
  writer.write_record(row) catch e { panic("every cell is text: {e}") }
}

// Returns the days that each row of a weekly timer's file covers. A timer knows only the times that
// it's set to. So a change of the clocks needs a new row, though the lights keep their real hours,
// and a new week with the same times doesn't.
pub fn weekly_rows(days: [Day], clocks: Zone) -> List<Stretch> {
  // Each day is in just one of them, in order.
  claim every stretch in result { stretch.first <= stretch.last < days.size }
  claim if not days.is_empty() {
    not result.is_empty() and result[0].first == 0 and result[result.size - 1].last == days.size - 1
  }

  claim every k in 1..result.size { result[k].first == result[k - 1].last + 1 }

  // A timer that's left alone has each day's own times, and no row repeats the day before's.
  claim every stretch in result {
    every i in stretch.first..=stretch.last {
      timer_times(days[i], clocks) == timer_times(days[stretch.first], clocks)
    }
  }

  claim every stretch in result {
    stretch.first == 0
      or timer_times(days[stretch.first], clocks) != timer_times(days[stretch.first - 1], clocks)
  }

  times = days.map(day => timer_times(day, clocks))
  var found = List<Stretch>()
  for i in 0..days.size {
    if edit found.last() is some(latest) and times[i] == times[i - 1] {
      latest.last = i
    } else {
      found.push(Stretch { first: i, last: i })
    }
  }

  found
}

fn timer_times(day: Day, clocks: Zone) -> (Text?, Text?) {
  claim result.0 == row_for(day, clocks).on and result.1 == row_for(day, clocks).off

  if not day.has_switches() { return (none, none) }
  (hhmm(clocks.to_local(day.lights_on())), hhmm(clocks.to_local(day.lights_off())))
}

fn row_for(day: Day, clocks: Zone) -> ScheduleRow {
  claim result.date == time.date_text(day.date(clocks))
  claim result.natural == minutes.format_length(day.natural())
  claim result.lit == minutes.format_length(day.lit())
  claim (result.sunrise is none) == (day.sunrise() is none)
  claim (result.sunset is none) == (day.sunset() is none)
  claim if result.sunrise is some(text) {
    is_time_of(text, day.clock_at(day.daylight.from, clocks))
  }

  claim if result.sunset is some(text) { is_time_of(text, day.clock_at(day.daylight.to, clocks)) }

  claim if day.are_lights_off or day.lit() == 0 {
    result.on_date is none and result.on is none and result.off_date is none and result.off is none
  }

  // The clocks show the written "on" no later than sunrise.
  claim if not day.are_lights_off and day.lit() > 0 and can_be_written(day.lights_on(), clocks) {
    day.lights_on() <= day.moment_at(day.daylight.from)
      and trips_timer(result.on_date, result.on, day.lights_on(), clocks)
  }

  // They show the written "off" no earlier than sunset, if there's any sun.
  claim if not day.are_lights_off and day.lit() > 0 and can_be_written(day.lights_off(), clocks) {
    (day.lights_off() >= day.moment_at(day.daylight.to) or day.natural() == 0)
      and trips_timer(result.off_date, result.off, day.lights_off(), clocks)
  }

  // Nothing trips the timer before those moments, except on a day that the log warns of.
  claim if not switches_at_repeated_time(day, clocks) and can_be_written(day.lights_on(), clocks) {
    every t: Moment {
      if trips_timer(result.on_date, result.on, t, clocks) { t >= day.lights_on() }
    }
  }

  claim if not switches_at_repeated_time(day, clocks) and can_be_written(day.lights_off(), clocks) {
    every t: Moment {
      if trips_timer(result.off_date, result.off, t, clocks) { t >= day.lights_off() }
    }
  }

  var row = ScheduleRow {
    date: "{day.date(clocks)}",
    sunrise: day.sunrise().map(point => hhmm(day.clock_at(point, clocks))),
    sunset: day.sunset().map(point => hhmm(day.clock_at(point, clocks))),
    natural: minutes.format_length(day.natural()),
    lit: minutes.format_length(day.lit()),
  }

  if day.has_switches() {
    (row.on_date, row.on) = switch_cells(day.lights_on(), clocks)
    (row.off_date, row.off) = switch_cells(day.lights_off(), clocks)
  }

  row
}

// A day counts as late just if its row has an "off" that's after off_by on the row's date.
pub proof fn late_days_have_late_rows(day: Day, off_by: OffBy, clocks: Zone) {
  claim if row_for(day, clocks) returns row {
    goes_off_late(day, off_by, clocks) == is_late(row, off_by)
  }
}

spec fn is_late(row: ScheduleRow, off_by: Int) -> Bool {
  date = time.parsed_date(row.date) else return false
  off_date = time.parsed_date(row.off_date else "") else return false
  off = minutes.from_hhmm(row.off else "") else return false
  time.epoch_day(off_date) * 1440 + off > time.epoch_day(date) * 1440 + off_by
}

// By the clock, a row's "on" and "off" are `lit` apart, except on just the days that count as lit
// while the clocks change. So any other row can be set on a timer that has no dates.
pub proof fn other_rows_span_their_length(day: Day, clocks: Zone) {
  require day.has_switches()
  require can_be_written(day.lights_on(), clocks), can_be_written(day.lights_off(), clocks)

  claim if row_for(day, clocks) returns row {
    day.is_lit_as_clocks_change(clocks) == (minutes_by_the_clock(row) != day.lit())
  }
}

spec fn minutes_by_the_clock(row: ScheduleRow) -> Int {
  on_date = time.parsed_date(row.on_date else "") else return -1
  off_date = time.parsed_date(row.off_date else "") else return -1
  on = minutes.from_hhmm(row.on else "") else return -1
  off = minutes.from_hhmm(row.off else "") else return -1
  (time.epoch_day(off_date) - time.epoch_day(on_date)) * 1440 + off - on
}

// Returns the date and the time to write for a switch.
fn switch_cells(moment: Moment, clocks: Zone) -> (Text, Text) {
  claim if moment.micros() % 60_000_000 == 0 and can_be_written(moment, clocks) {
    trips_timer(result.0, result.1, moment, clocks)
  }

  claim if moment.micros() % 60_000_000 == 0 and can_be_written(moment, clocks) {
    every t: Moment {
      if trips_timer(result.0, result.1, t, clocks) { clocks.shows(t, clocks.to_local(moment)) }
    }
  }

  wall = clocks.to_local(moment)
  ("{wall.date}", hhmm(wall))
}

// Whether the clocks show this written date and time at `t`.
spec fn trips_timer(date_text: Text?, time_text: Text?, t: Moment, clocks: Zone) -> Bool {
  date = time.parsed_date(date_text else "") else return false
  minute = minutes.from_hhmm(time_text else "") else return false
  t.micros() + clocks.offset_at(t).seconds * 1_000_000
    == (time.epoch_day(date) * 1440 + minute) * 60_000_000
}

// HHMM can name `t` if the clocks are a whole number of minutes from UTC, as all have been since
// 1972. The zone library promises nothing about the calendar's first and last years.
spec fn can_be_written(t: Moment, clocks: Zone) -> Bool {
  clocks.offset_at(t).seconds % 60 == 0
    and time.min_millis <= t.ms() <= time.max_millis
    and 0 < clocks.to_local(t).date.year < 9999
}

spec fn is_time_of(text: Str, wall: zone.LocalTime) -> Bool {
  minutes.from_hhmm(text) == wall.time.hour * 60 + wall.time.minute
}

fn hhmm(wall: zone.LocalTime) -> Text {
  claim is_time_of(result, wall)

  minutes.to_hhmm(wall.time.hour * per_hour + wall.time.minute)
}
