// Tells the office about a flock's row and season. The caller tags these lines with the flock.
import logging
import ./day { Day }
import ./flocks { Flock }
import ./goal { week }
import ./off_by { goes_off_late }
import ./repeated_hour { switches_at_repeated_time }
import ./stretch { Stretch, stretches }
import ./sun
import ./timer_file

// What the office wants to know about a day.
table Event     | level: logging.Level | message: LogLine {
  weekly_limit  | :info                | "hit the weekly limit"
  polar_night   | :warn                | "no sunrise: polar night"
  midnight_sun  | :warn                | "no sunrise: midnight sun"
  repeated_time | :warn                | "the clocks go back, and a switch is at the second of two equal times"
  late_lights   | :warn                | "the lights go off later than off_by"
}

fn Event.happens_on(self, day: Day, flock: Flock) -> Bool {
  match self {
    // It's the limit that keeps a day short of its target, even if a weekly timer can't use it all.
    :weekly_limit => day.lit() < flock.goal.target
    :polar_night => day.sunrise() is none and day.natural() == 0
    :midnight_sun => day.sunrise() is none and day.natural() > 0
    :repeated_time => switches_at_repeated_time(day, flock.zone)
    :late_lights => flock.off_by is some(off_by) and goes_off_late(day, off_by, flock.zone)
  }
}

pub fn log_season(flock: Flock, days: [Day]) {
  require not days.is_empty()

  claim logging.info called

  warn_of_doubtful_details(flock, days[0])
  log_events(flock, days)
  weekly_rows: List<Stretch>? = match flock.timer {
    :daily => none
    :weekly => timer_file.weekly_rows(days, flock.zone)
  }

  if weekly_rows is some(rows) {
    warn_of_midweek_settings(rows, days, flock)
    warn_of_clock_changes(rows, days, flock)
  }

  log_planned(flock, days, settings: weekly_rows?.size)
}

// Logs a line for each stretch of days, since one for each day would bury the rest of the log.
fn log_events(flock: Flock, days: [Day]) {
  for event in Event.all {
    for stretch in stretches(days, day => event.happens_on(day, flock)) {
      logging.log(event.level, event.message, [
        ("from", "{days[stretch.first].date(flock.zone)}"),
        ("to", "{days[stretch.last].date(flock.zone)}"),
        ("days", "{stretch.last - stretch.first + 1}"),
      ])
    }
  }
}

// `settings` is the number of rows in a weekly timer's file, and is none for a daily one.
fn log_planned(flock: Flock, days: [Day], settings: Int?) {
  reached: LogLine = match days.first_where(day => day.lit() >= flock.goal.target) {
    some(day) => "{day.date(flock.zone)}"
    none => "never"
  }

  var fields: List<(LogLine, LogLine)> = [("days", "{days.size}")]
  if settings is some(count) { fields.push(("settings", "{count}")) }
  fields.push(("target_reached", reached))
  logging.info("planned", fields)
}

// A keeper who sees to the timer on one day of the week would miss these.
fn warn_of_midweek_settings(rows: [Stretch], days: [Day], flock: Flock) {
  for stretch in rows {
    if stretch.first % week == 0 { continue }
    logging.warn("the timer needs setting in midweek", [
      ("date", "{days[stretch.first].date(flock.zone)}"),
    ])
  }
}

// A timer that has no dates can't be set to both of such a row's times at once.
fn warn_of_clock_changes(rows: [Stretch], days: [Day], flock: Flock) {
  for stretch in rows {
    day = days[stretch.first]
    if not day.is_lit_as_clocks_change(flock.zone) { continue }
    logging.warn("the clocks change while the lights are on", [("date", "{day.date(flock.zone)}")])
  }
}

// Nothing in the list says whether the later lines are a note, or flocks between two stray quotes.
pub fn warn_of_several_lines(line: Int, last_line: Int) {
  claim logging.warn.calls.size == 1

  logging.warn("the row runs over several lines, so check that no flock is hidden in it", [
    ("line", "{line}"),
    ("last_line", "{last_line}"),
  ])
}

fn warn_of_doubtful_details(flock: Flock, first_day: Day) {
  if flock.goal.current > flock.goal.target {
    logging.warn("the current lighting is longer than the target, and is cut on the start date")
  }

  // Lights can't make a day shorter, so the list may have been cut off in this cell.
  if 0 < flock.goal.current < first_day.natural() {
    logging.warn("the current lighting is shorter than the daylight, so check it")
  }

  // Even in the far west of China, the sun is highest only a little after 15:00.
  noon = first_day.clock_at(sun.noon, flock.zone).time
  if noon.hour is not 8..=15 {
    logging.warn(
      "the sun is highest far from noon, so check the time zone and the longitude's sign"
    )
  }
}
