// Replays saved files on a timer that goes by their dates as well as their times. keeper.tests has
// the timer that knows only the time of day.
import time
import zone { Zone }
import ./day { Day }
import ./flocks { Flock }
import ./goal { Goal }
import ./minutes
import ./off_by { goes_off_late }
import ./repeated_hour { switches_at_repeated_time }
import ./samples {
  AnyFlock, AwkwardBarn, Barn, awkward_barns, on_weekly_timer, read_flock, with_off_by,
}
import ./saved { SavedRow, file_for, saved_rows }
import ./schedule
import ./sun
import ./timer_file

// Does what a timer would with a date and a time: it acts when the clock first shows them.
fn when_timer_acts(date: Str, time_text: Str, clocks: Zone) -> Moment {
  wall = zone.parse("%Y-%m-%d %H%M", "{date} {time_text}") else panic("that isn't a date and time")
  match wall.moment_in(clocks) {
    :unique(moment) | :ambiguous(moment, _) => moment
    :skipped(_, _) => panic("the clock never shows that time")
  }
}

// HHMM has no seconds, but until 1972 some clocks weren't a whole number of minutes from UTC.
fn start_of_minute(moment: Moment, clocks: Zone) -> Moment {
  moment - 1s * clocks.offset_at(moment).seconds.floor_mod(60)
}

// Noon stands for sunset in the polar night, but only for a flock with no off_by.
fn must_outlast(daylight: sun.Span, flock: Flock) -> Bool {
  daylight.length() > 0 or flock.off_by is none
}

// Checks rule 10 of NOTES.md, given the moment at which a timer turned the day's lights off.
fn expect_late_just_if_warned(off: Moment, day: Day, flock: Flock) {
  off_by = flock.off_by else return
  limit = "{flock.zone.format("%F", day.start + 12h)} {minutes.to_hhmm(off_by)}"
  expect (flock.zone.format("%F %H%M", off) > limit) == goes_off_late(day, off_by, flock.zone)
}

// Compares every cell of a season's file with the plan, and with the sun on the row's own date.
fn expect_file_follows(days: [Day], flock: Flock) {
  clocks = flock.zone
  saved = saved_rows(timer_file.format(days, clocks, :daily), :daily)
  expect saved.size == days.size
  for i, day in days {
    SavedRow { date, sunrise, sunset, natural, lit, on_date, on, off_date, off, .. } = saved[i]
    daylight = flock.place.daylight(flock.place.day_at(day.start))
    (rises, sets) = (day.start + 1m * daylight.from, day.start + 1m * daylight.to)
    is_dark = rises == sets
    expect date == clocks.format("%F", day.start + 12h)
    expect sunrise == if is_dark or daylight.from == 0 { "" } else { clocks.format("%H%M", rises) }
    expect sunset == if is_dark or daylight.to == 1440 { "" } else { clocks.format("%H%M", sets) }
    expect minutes.parse_length(natural) == (sets - rises).seconds() / 60
    expect minutes.parse_length(lit) == day.lit()
    if day.lit() == 0 {
      expect is_dark and on_date + on + off_date + off == ""
      continue
    }

    expect "{on_date} {on}" == clocks.format("%F %H%M", day.lights_on())
    expect "{off_date} {off}" == clocks.format("%F %H%M", day.lights_off())
    switched = (when_timer_acts(on_date, on, clocks), when_timer_acts(off_date, off, clocks))
    planned = (start_of_minute(day.lights_on(), clocks), start_of_minute(day.lights_off(), clocks))

    // The timer is wrong on just the days that the log warns of.
    expect (switched != planned) == switches_at_repeated_time(day, clocks)
    expect switched.0 <= rises
    if switched == planned and must_outlast(daylight, flock) {
      expect switched.1 >= start_of_minute(sets, clocks)
    }

    expect_late_just_if_warned(switched.1, day, flock)
  }
}

// Uses just the written cells. The sun's times have no date, so they're taken at the first moment
// that the clock shows them once the lights are on.
fn expect_written_lights_cover_written_daylight(text: Str, clocks: Zone) {
  for row in saved_rows(text, :daily) {
    SavedRow { sunrise, sunset, natural, lit, on_date, on, off_date, off, .. } = row
    if lit == "0:00" {
      expect natural == "0:00"
      continue
    }

    (from, to) = (when_timer_acts(on_date, on, clocks), when_timer_acts(off_date, off, clocks))
    expect minutes.parse_length(lit) == (to - from).seconds() / 60
    if sunrise.is_empty() or sunset.is_empty() { continue }
    rises = next_showing(sunrise, from, clocks)
    sets = next_showing(sunset, rises, clocks)
    expect sets <= to
    expect minutes.parse_length(natural) == (sets - rises).seconds() / 60
  }
}

fn next_showing(time_text: Str, earliest: Moment, clocks: Zone) -> Moment {
  same_date = when_timer_acts(clocks.format("%F", earliest), time_text, clocks)
  if same_date >= earliest { return same_date }
  next_date = clocks.to_local(earliest).date.plus_days(1) else panic("that's before the year 9999")
  when_timer_acts("{next_date}", time_text, clocks)
}

type UpTo23Hours = Int where 1 <= it <= 23 * 60

// Lights that are on for longer may have no room to avoid a repeated time. repeated_hour.tests has
// that case.
test "a daily timer that follows the file switches at the planned moments" (
  barn: AwkwardBarn,
  target: UpTo23Hours,
) {
  length = minutes.format_length(target)
  flock = barn.flock("2027-01-01", length, current: length)
  days = schedule.plan(flock, 365)
  expect not days.any(day => switches_at_repeated_time(day, flock.zone))
  expect_file_follows(days, flock)
  expect_written_lights_cover_written_daylight(
    timer_file.format(days, flock.zone, :daily),
    flock.zone,
  )
}

test "any flock's daily timer switches as planned, except on the days that the log warns of" (
  any_flock: AnyFlock,
) {
  flock = any_flock.flock()
  expect_file_follows(schedule.plan(flock, 365), flock)
}

test "a daily file is right with no room to slide, with odd seconds, and at the calendar's ends" {
  flock = read_flock(
    each(
      Barn.troll.row("2027-10-20", "16"),
      Barn.azores.row("2027-10-20", "24", "24"),
      Barn.sunset_at_night.row("2027-10-20", "10"),  // Sunset in the repeated hour.
      Barn.monrovia.row("1971-12-20", "16"),
      Barn.kiritimati.row("0000-01-02", "24", "24"),
      Barn.kiritimati.row("9999-12-01", "24", "24"),
    )
  )
  expect_file_follows(schedule.plan(flock, 30), flock)
}

// An "off" that reaches the timer after the next day's "on" would leave that day without lights.
// It's excused only if the sun alone is up for so long that there's too little light to slide.
fn expect_switches_in_order(flock: Flock, days: Int) {
  var latest: Moment? = none
  for row in saved_rows(file_for(flock, days), :daily) {
    if row.on.is_empty() { continue }
    if latest is some(last_off) and row.natural_length() <= 20 * 60 {
      expect last_off <= when_timer_acts(row.on_date, row.on, flock.zone)
    }

    latest = when_timer_acts(row.off_date, row.off, flock.zone)
  }
}

test "a timer gets each day's off before the next day's on, wherever solar midnight falls" {
  // These clocks go back on the season's third day, by an hour, half an hour or two hours.
  (clocks, start) = each(
    ("America/Anchorage", "2027-11-05"),
    ("America/Havana", "2027-11-05"),
    ("America/Santiago", "2027-04-02"),
    ("Australia/Lord_Howe", "2027-04-02"),
    ("Antarctica/Troll", "2027-10-29"),
  )
  flock = read_flock("a,0,0,{clocks},{start},24,24")
  latitude = each(-72.0, -33.0, 61.0)
  for longitude in -180..=180 {
    for length in 22 * 60..=24 * 60 by 10 {
      place = sun.Place { latitude, longitude: F64(longitude) }
      goal = Goal { target: length, current: length }
      expect_switches_in_order(Flock { ..flock, place, goal }, 4)
    }
  }
}

// A timer that's left alone acts on each date that its clock shows.
fn next_date(date: Str, clocks: Zone) -> Text {
  today = time.Date.read(date) else panic("that's a date")
  tomorrow = today.plus_days(1) else panic("that's before the year 9999")
  clocks.format("%F", clocks.start_of_day(tomorrow))
}

// Sets a timer as each row of a weekly file says, and leaves it alone until the next. Returns when
// it has the lights on in each of the days, which it uses only for their dates.
fn replay(file: Str, days: [Day], clocks: Zone) -> List<(Moment, Moment)?> {
  written = saved_rows(file, :weekly)
  dates = days.map(day => clocks.format("%F", day.start + 12h))
  var switched = List<(Moment, Moment)?>(), next = 0, timer = copy written[0]
  for i, date in dates {
    // Where noon is close to midnight, two days can have one date when the clocks go back.
    is_repeated = i > 0 and date == dates[i - 1]
    if written.get(next)?.date == date and (i == 0 or date > timer.until or is_repeated) {
      if i > 0 { expect timer.until == dates[i - 1] }
      timer = copy written[next]
      next += 1
    } else if not timer.on.is_empty() {
      timer.on_date = next_date(timer.on_date, clocks)
      timer.off_date = next_date(timer.off_date, clocks)
    }

    if timer.on.is_empty() {
      expect timer.on_date + timer.off_date + timer.off == ""
      switched.push(none)
    } else {
      on = when_timer_acts(timer.on_date, timer.on, clocks)
      switched.push((on, when_timer_acts(timer.off_date, timer.off, clocks)))
    }
  }

  expect next == written.size and timer.until == dates.last()
  switched
}

// Checks what the hens get from that timer against the sun, and rules 1 to 4 of NOTES.md.
fn expect_set_timer_keeps_the_rules(flock: Flock, season: Int) {
  (clocks, target) = (flock.zone, flock.goal.target)
  days = schedule.plan(flock, season)
  first = flock.place.day_at(days[0].start)
  var lit =
    List.filled_by(7, i => max(flock.place.daylight(first - 7 + i).length(), flock.goal.current))
  for i, switched in replay(timer_file.format(days, clocks, :weekly), days, clocks) {
    day = days[i]
    daylight = flock.place.daylight(first + i)
    var length = daylight.length()
    if switched is some((on, off)) {
      planned =
        (start_of_minute(day.lights_on(), clocks), start_of_minute(day.lights_off(), clocks))
      expect on <= planned.0 and off <= planned.1

      // An early switch is the one exception, and happens on just the days that the log warns of.
      expect ((on, off) != planned) == switches_at_repeated_time(day, clocks)
      expect day.lights_on() <= day.start + 1m * daylight.from
      if must_outlast(daylight, flock) { expect day.lights_off() >= day.start + 1m * daylight.to }
      expect_late_just_if_warned(off, day, flock)
      length = (day.lights_off() - day.lights_on()).seconds() / 60
    } else {
      expect not switches_at_repeated_time(day, clocks)
    }

    expect length == day.lit()
    expect length <= min(target, lit[i] + 15) or length == daylight.length()
    expect length >= lit[i + 6] or length >= target or length >= lit[i] + 15
    lit.push(length)
  }
}

test "a weekly timer that's set by the file keeps the rules on every day" (any_flock: AnyFlock) {
  expect_set_timer_keeps_the_rules(on_weekly_timer(any_flock.flock()), 365)
}

test "a weekly timer keeps the rules in the awkward barns, whenever the season starts" {
  start = "2027-{each(1..=12).zero_pad(2)}-11"
  (target, current) = each(("16", ""), ("14", "18"), ("24", "23"))
  flock = each(awkward_barns).flock(start, target, current)
  expect_set_timer_keeps_the_rules(on_weekly_timer(flock), 365)
}

test "a weekly timer keeps the rules where the clocks are odd, or leave no room to slide" {
  flock = read_flock(
    each(
      Barn.troll.row("2027-10-20", "22", "22"),
      Barn.azores.row("2027-10-20", "24", "24"),
      Barn.anchorage.row("2027-10-20", "23:30", "23:30"),
      Barn.sunset_at_night.row("2027-10-20", "10"),         // Sunset in the repeated hour.
      Barn.noon_at_midnight.row("2027-10-20", "16"),        // Two days with one date.
      Barn.noon_at_midnight.row("2028-03-01", "16", "16"),  // A date with no day.
      Barn.monrovia.row("1971-12-20", "16"),
      Barn.samoa.row("2011-12-20", "16", "16"),
      Barn.kiritimati.row("0000-01-02", "24", "24"),
      Barn.kiritimati.row("9999-12-01", "24", "24"),
    )
  )
  expect_set_timer_keeps_the_rules(on_weekly_timer(flock), 30)
}

fn expect_either_timer_keeps_the_rules(flock: Flock, season: Int) {
  expect_file_follows(schedule.plan(flock, season), flock)
  expect_set_timer_keeps_the_rules(on_weekly_timer(flock), season)
}

test "with off_by, either timer keeps the rules, and is late only on days that the log warns of" (
  any_flock: AnyFlock,
  off_by: flocks.OffBy,
) {
  expect_either_timer_keeps_the_rules(Flock { ..any_flock.flock(), off_by }, 365)
}

test "with off_by, either timer keeps the rules in the awkward barns" {
  (target, current) = each(("16", ""), ("17", "18"), ("24", "22"))
  flock = each(awkward_barns).flock("2027-{each("01", "08")}-11", target, current)
  expect_either_timer_keeps_the_rules(with_off_by(flock, each("12:00", "18:45", "23:30")), 365)
}

test "either timer keeps the rules if clocks change beside off_by, or as moved lights come on" {
  (barn, start) = each(
    (Barn.cairo, "2027-10-25"),
    (Barn.nuuk, "2027-03-24"),
    (Barn.nuuk, "2027-10-27"),
    (Barn.anchorage, "2027-11-03"),
    (Barn.madison, "2027-03-10"),
    (Barn.troll, "2027-10-27"),
  )
  off_by = each("18:30", "19:30", "23:15", "23:59")
  for length in 16 * 60..=24 * 60 by 20 {
    lit = minutes.format_length(length)
    flock = with_off_by(barn.flock(start, lit, current: lit), off_by)
    expect_either_timer_keeps_the_rules(flock, 10)
    expect_switches_in_order(flock, 10)
  }
}
