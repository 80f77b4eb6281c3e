import ./flocks { Flock }
import ./goal { Goal }
import ./samples {
  AnyFlock, AwkwardBarn, Barn, awkward_barns, on_weekly_timer, read_flock, with_off_by,
}
import ./saved { SavedRow, saved_rows }
import ./schedule
import ./sun

fn file_for(flock: Flock, days: Int) -> Text {
  format(schedule.plan(flock, days), flock.zone, flock.timer)
}

fn rows(flock: Flock, days: Int) -> List<Text> {
  file_for(flock, days).lines()[1..].map(line => "{line}")
}

test "the times follow the clocks when they change, and the day's length doesn't" {
  flock = Barn.madison.flock("2027-11-06", "16", current: "16")
  expect file_for(flock, 2) == """
    date,sunrise,sunset,natural,lit,on_date,on,off_date,off
    2027-11-06,0738,1744,10:06,16:00,2027-11-06,0441,2027-11-06,2041
    2027-11-07,0639,1643,10:04,16:00,2027-11-07,0341,2027-11-07,1941

    """
}

test "lights that go off after midnight have the next date" {
  expect rows(Barn.reykjavik.flock("2027-06-21", "16"), 1)
    == ["2027-06-21,0255,0005,21:10,21:10,2027-06-21,0255,2027-06-22,0005"]
}

test "the polar night has no sunrise, and a day with no light has no switches" {
  expect rows(Barn.tromso.flock("2027-12-15", "16"), 2)
    == ["2027-12-15,,,0:00,0:00,,,,", "2027-12-16,,,0:00,0:02,2027-12-16,1143,2027-12-16,1145"]
}

test "under the midnight sun each day ends as the next begins" {
  expect rows(Barn.tromso.flock("2027-06-21", "16"), 2) == [
    "2027-06-21,,,24:00,24:00,2027-06-21,0044,2027-06-22,0044",
    "2027-06-22,,,24:00,24:00,2027-06-22,0044,2027-06-23,0044",
  ]
}

test "a date that the zone skipped has no row" {
  flock = Barn.samoa.flock("2011-12-29", "16")
  expect rows(flock, 2).map(row => "{row[..10]}") == ["2011-12-29", "2011-12-31"]
}

test "lights that would come on in the repeated hour slide to its nearer end" {
  // Finland's clocks go back from 04:00 to 03:00. These would have come on at 03:44 and 03:14.
  expect rows(Barn.joensuu.flock("2027-10-31", "16", current: "16"), 1)[0]
    .ends_with(",16:00,2027-10-31,0400,2027-10-31,2000")
  expect rows(Barn.joensuu.flock("2027-10-31", "17", current: "17"), 1)[0]
    .ends_with(",17:00,2027-10-31,0359,2027-10-31,1959")
}

test "lights that have no other way out of it come on before solar midnight" {
  // Alaska's clocks go back from 02:00 to 01:00, which is when this barn's solar day begins.
  expect rows(Barn.anchorage.flock("2027-11-06", "23:30", current: "23:30"), 2) == [
    "2027-11-06,0941,1745,8:04,23:30,2027-11-06,0200,2027-11-07,0130",
    "2027-11-07,0844,1642,7:58,23:30,2027-11-07,0159,2027-11-08,0029",
  ]
}

// Does what a timer would with a date and a time: it acts when the clock first shows them.
fn when_timer_acts(date: Str, time_text: Str, clocks: Zone) -> Moment {
  wall = zone.parse("%Y-%m-%d %H%M", "{date} {time_text}") else panic("that isn't a date and time")
  match wall.moment_in(clocks) {
    :unique(moment) | :ambiguous(moment, _) => moment
    :skipped(_, _) => panic("the clock never shows that time")
  }
}

// HHMM has no seconds, but until 1972 some clocks weren't a whole number of minutes from UTC.
fn start_of_minute(moment: Moment, clocks: Zone) -> Moment {
  moment - 1s * clocks.offset_at(moment).seconds.floor_mod(60)
}

// Noon stands for sunset in the polar night, but only for a flock with no off_by.
fn must_outlast(daylight: sun.Span, flock: Flock) -> Bool {
  daylight.length() > 0 or flock.off_by is none
}

// Checks rule 10 of NOTES.md, given the moment at which a timer turned the day's lights off.
fn expect_late_just_if_warned(off: Moment, day: Day, flock: Flock) {
  off_by = flock.off_by else return
  limit = "{flock.zone.format("%F", day.start + 12h)} {minutes.to_hhmm(off_by)}"
  expect (flock.zone.format("%F %H%M", off) > limit) == goes_off_late(day, off_by, flock.zone)
}

// Compares every cell of a season's file with the plan, and with the sun on the row's own date.
fn expect_file_follows(days: [Day], flock: Flock) {
  clocks = flock.zone
  saved = saved_rows(format(days, clocks, :daily), :daily)
  expect saved.size == days.size
  for i, day in days {
    SavedRow { date, sunrise, sunset, natural, lit, on_date, on, off_date, off, .. } = saved[i]
    daylight = flock.place.daylight(flock.place.day_at(day.start))
    (rises, sets) = (day.start + 1m * daylight.from, day.start + 1m * daylight.to)
    is_dark = rises == sets
    expect date == clocks.format("%F", day.start + 12h)
    expect sunrise == if is_dark or daylight.from == 0 { "" } else { clocks.format("%H%M", rises) }
    expect sunset == if is_dark or daylight.to == 1440 { "" } else { clocks.format("%H%M", sets) }
    expect minutes.parse_length(natural) == (sets - rises).seconds() / 60
    expect minutes.parse_length(lit) == day.lit()
    if day.lit() == 0 {
      expect is_dark and on_date + on + off_date + off == ""
      continue
    }

    expect "{on_date} {on}" == clocks.format("%F %H%M", day.lights_on())
    expect "{off_date} {off}" == clocks.format("%F %H%M", day.lights_off())
    switched = (when_timer_acts(on_date, on, clocks), when_timer_acts(off_date, off, clocks))
    planned = (start_of_minute(day.lights_on(), clocks), start_of_minute(day.lights_off(), clocks))

    // The timer is wrong on just the days that the log warns of.
    expect (switched != planned) == switches_at_repeated_time(day, clocks)
    expect switched.0 <= rises
    if switched == planned and must_outlast(daylight, flock) {
      expect switched.1 >= start_of_minute(sets, clocks)
    }

    expect_late_just_if_warned(switched.1, day, flock)
  }
}

// Uses just the written cells. The sun's times have no date, so they're taken at the first moment
// that the clock shows them once the lights are on.
fn expect_written_lights_cover_written_daylight(text: Str, clocks: Zone) {
  for row in saved_rows(text, :daily) {
    SavedRow { sunrise, sunset, natural, lit, on_date, on, off_date, off, .. } = row
    if lit == "0:00" {
      expect natural == "0:00"
      continue
    }

    (from, to) = (when_timer_acts(on_date, on, clocks), when_timer_acts(off_date, off, clocks))
    expect minutes.parse_length(lit) == (to - from).seconds() / 60
    if sunrise.is_empty() or sunset.is_empty() { continue }
    rises = next_showing(sunrise, from, clocks)
    sets = next_showing(sunset, rises, clocks)
    expect sets <= to
    expect minutes.parse_length(natural) == (sets - rises).seconds() / 60
  }
}

fn next_showing(time_text: Str, earliest: Moment, clocks: Zone) -> Moment {
  same_date = when_timer_acts(clocks.format("%F", earliest), time_text, clocks)
  if same_date >= earliest { return same_date }
  next_date = clocks.to_local(earliest).date.plus_days(1) else panic("that's before the year 9999")
  when_timer_acts("{next_date}", time_text, clocks)
}

type UpTo23Hours = Int where 1 <= it <= 23 * 60

// Lights that are on for longer may have no room to avoid a repeated time. main.tests has that
// case.
test "a timer that follows the file switches at the planned moments" (
  barn: AwkwardBarn,
  target: UpTo23Hours,
) {
  length = minutes.format_length(target)
  flock = barn.flock("2027-01-01", length, current: length)
  days = schedule.plan(flock, 365)
  expect not days.any(day => switches_at_repeated_time(day, flock.zone))
  expect_file_follows(days, flock)
  expect_written_lights_cover_written_daylight(format(days, flock.zone, :daily), flock.zone)
}

test "so it does for any flock, except on the days that the log warns of" (any_flock: AnyFlock) {
  flock = any_flock.flock()
  expect_file_follows(schedule.plan(flock, 365), flock)
}

test "and in the odd cases: no room to slide, clocks with odd seconds, the calendar's ends" {
  flock = read_flock(
    each(
      Barn.troll.row("2027-10-20", "16"),
      Barn.azores.row("2027-10-20", "24", "24"),
      Barn.sunset_at_night.row("2027-10-20", "10"),  // Sunset in the repeated hour.
      Barn.monrovia.row("1971-12-20", "16"),
      Barn.kiritimati.row("0000-01-02", "24", "24"),
      Barn.kiritimati.row("9999-12-01", "24", "24"),
    )
  )
  expect_file_follows(schedule.plan(flock, 30), flock)
}

// An "off" that reaches the timer after the next day's "on" would leave that day without lights.
// It's excused only if the sun alone is up for so long that there's too little light to slide.
fn expect_switches_in_order(flock: Flock, days: Int) {
  var latest: Moment? = none
  for row in saved_rows(file_for(flock, days), :daily) {
    if row.on.is_empty() { continue }
    if latest is some(last_off) and row.natural_length() <= 20 * 60 {
      expect last_off <= when_timer_acts(row.on_date, row.on, flock.zone)
    }

    latest = when_timer_acts(row.off_date, row.off, flock.zone)
  }
}

test "a timer gets each day's off before the next day's on, wherever solar midnight falls" {
  // These clocks go back on the season's third day, by an hour, half an hour or two hours.
  (clocks, start) = each(
    ("America/Anchorage", "2027-11-05"),
    ("America/Havana", "2027-11-05"),
    ("America/Santiago", "2027-04-02"),
    ("Australia/Lord_Howe", "2027-04-02"),
    ("Antarctica/Troll", "2027-10-29"),
  )
  flock = read_flock("a,0,0,{clocks},{start},24,24")
  latitude = each(-72.0, -33.0, 61.0)
  for longitude in -180..=180 {
    for length in 22 * 60..=24 * 60 by 10 {
      place = sun.Place { latitude, longitude: F64(longitude) }
      goal = Goal { target: length, current: length }
      expect_switches_in_order(Flock { ..flock, place, goal }, 4)
    }
  }
}

test "a weekly timer's file has a row only where the times change" {
  flock = on_weekly_timer(Barn.madison.flock("2027-09-01", "16"))
  lines = file_for(flock, 365).lines().map(line => "{line}")
  expect lines.size == 1 + 14
  expect lines[..2] + lines[12..] == [
    "date,sunrise,sunset,natural,lit,on_date,on,off_date,off,until",
    "2027-09-01,0621,1933,13:12,13:30,2027-09-01,0612,2027-09-01,1942,2027-09-07",
    "2027-11-10,0643,1639,9:56,16:00,2027-11-10,0341,2027-11-10,1941,2028-03-11",
    "2028-03-12,0713,1902,11:49,16:00,2028-03-12,0441,2028-03-12,2041,2028-06-20",
    "2028-06-21,0518,2041,15:23,16:00,2028-06-21,0500,2028-06-21,2100,2028-08-30",
  ]
}

test "its switches are empty while the lights stay off" {
  expect rows(on_weekly_timer(Barn.fen.flock("2027-07-12", "16:00")), 28) == [
    "2027-07-12,0452,2118,16:26,16:26,,,,,2027-07-22",
    "2027-07-23,0506,2105,15:59,16:00,2027-07-23,0506,2027-07-23,2106,2027-08-08",
  ]
}

test "and when they'd be on for no time at all" {
  expect rows(on_weekly_timer(Barn.tromso.flock("2027-12-15", "0")), 10)
    == ["2027-12-15,,,0:00,0:00,,,,,2027-12-24"]
}

test "a switch that's moved out of a repeated hour has a row for that one day" {
  flock = on_weekly_timer(Barn.joensuu.flock("2027-10-29", "16", current: "16"))
  expect rows(flock, 7).map(row => "{row.last_bytes(42)}") == [
    "2027-10-29,0444,2027-10-29,2044,2027-10-30",
    "2027-10-31,0400,2027-10-31,2000,2027-10-31",
    "2027-11-01,0344,2027-11-01,1944,2027-11-04",
  ]
}

// A timer that's left alone acts on each date that its clock shows.
fn next_date(date: Str, clocks: Zone) -> Text {
  today = time.Date.read(date) else panic("that's a date")
  tomorrow = today.plus_days(1) else panic("that's before the year 9999")
  clocks.format("%F", clocks.start_of_day(tomorrow))
}

// Sets a timer as each row of a weekly file says, and leaves it alone until the next. Returns when
// it has the lights on in each of the days, which it uses only for their dates.
fn replay(file: Str, days: [Day], clocks: Zone) -> List<(Moment, Moment)?> {
  written = saved_rows(file, :weekly)
  dates = days.map(day => clocks.format("%F", day.start + 12h))
  var switched = List<(Moment, Moment)?>(), next = 0, timer = copy written[0]
  for i, date in dates {
    // Where noon is close to midnight, two days can have one date when the clocks go back.
    is_repeated = i > 0 and date == dates[i - 1]
    if written.get(next)?.date == date and (i == 0 or date > timer.until or is_repeated) {
      if i > 0 { expect timer.until == dates[i - 1] }
      timer = copy written[next]
      next += 1
    } else if not timer.on.is_empty() {
      timer.on_date = next_date(timer.on_date, clocks)
      timer.off_date = next_date(timer.off_date, clocks)
    }

    if timer.on.is_empty() {
      expect timer.on_date + timer.off_date + timer.off == ""
      switched.push(none)
    } else {
      on = when_timer_acts(timer.on_date, timer.on, clocks)
      switched.push((on, when_timer_acts(timer.off_date, timer.off, clocks)))
    }
  }

  expect next == written.size and timer.until == dates.last()
  switched
}

// Checks what the hens get from that timer against the sun, and rules 1 to 4 of NOTES.md.
fn expect_set_timer_keeps_the_rules(flock: Flock, season: Int) {
  (clocks, target) = (flock.zone, flock.goal.target)
  days = schedule.plan(flock, season)
  first = flock.place.day_at(days[0].start)
  var lit =
    List.filled_by(7, i => max(flock.place.daylight(first - 7 + i).length(), flock.goal.current))
  for i, switched in replay(format(days, clocks, :weekly), days, clocks) {
    day = days[i]
    daylight = flock.place.daylight(first + i)
    var length = daylight.length()
    if switched is some((on, off)) {
      planned =
        (start_of_minute(day.lights_on(), clocks), start_of_minute(day.lights_off(), clocks))
      expect on <= planned.0 and off <= planned.1

      // An early switch is the one exception, and happens on just the days that the log warns of.
      expect ((on, off) != planned) == switches_at_repeated_time(day, clocks)
      expect day.lights_on() <= day.start + 1m * daylight.from
      if must_outlast(daylight, flock) { expect day.lights_off() >= day.start + 1m * daylight.to }
      expect_late_just_if_warned(off, day, flock)
      length = (day.lights_off() - day.lights_on()).seconds() / 60
    } else {
      expect not switches_at_repeated_time(day, clocks)
    }

    expect length == day.lit()
    expect length <= min(target, lit[i] + 15) or length == daylight.length()
    expect length >= lit[i + 6] or length >= target or length >= lit[i] + 15
    lit.push(length)
  }
}

test "a weekly timer that's set by the file keeps the rules on every day" (any_flock: AnyFlock) {
  expect_set_timer_keeps_the_rules(on_weekly_timer(any_flock.flock()), 365)
}

test "so it does in the awkward barns, whenever the season starts" {
  start = "2027-{each(1..=12).zero_pad(2)}-11"
  (target, current) = each(("16", ""), ("14", "18"), ("24", "23"))
  flock = each(awkward_barns).flock(start, target, current)
  expect_set_timer_keeps_the_rules(on_weekly_timer(flock), 365)
}

test "and where the clocks are odd, or leave no room to slide" {
  flock = read_flock(
    each(
      Barn.troll.row("2027-10-20", "22", "22"),
      Barn.azores.row("2027-10-20", "24", "24"),
      Barn.anchorage.row("2027-10-20", "23:30", "23:30"),
      Barn.sunset_at_night.row("2027-10-20", "10"),         // Sunset in the repeated hour.
      Barn.noon_at_midnight.row("2027-10-20", "16"),        // Two days with one date.
      Barn.noon_at_midnight.row("2028-03-01", "16", "16"),  // A date with no day.
      Barn.monrovia.row("1971-12-20", "16"),
      Barn.samoa.row("2011-12-20", "16", "16"),
      Barn.kiritimati.row("0000-01-02", "24", "24"),
      Barn.kiritimati.row("9999-12-01", "24", "24"),
    )
  )
  expect_set_timer_keeps_the_rules(on_weekly_timer(flock), 30)
}

// Returns each row's `on` and `off`, as in 0300-1900.
fn switch_times(flock: Flock, days: Int) -> List<Text> {
  saved_rows(file_for(flock, days), flock.timer).map(row => "{row.on}-{row.off}")
}

test "off_by moves the lights earlier, to that time on the barn's clocks" {
  flock = with_off_by(Barn.madison.flock("2027-11-01", "16", current: "16"), "19:00")
  expect switch_times(flock, 28) == List.filled(28, "0300-1900")
}

test "it leaves lights that are already off by then" {
  flock = Barn.madison.flock("2027-11-06", "16", current: "16")
  expect switch_times(with_off_by(flock, "20:40"), 2) == ["0440-2040", "0341-1941"]
  expect file_for(with_off_by(flock, each("20:41", "23:59")), 2) == file_for(flock, 2)
}

test "the lights stop moving when they come on at solar midnight" {
  flock = with_off_by(Barn.madison.flock("2027-12-01", "20", current: "20"), "18:00")
  expect rows(flock, 7)[0] == "2027-12-01,0709,1624,9:15,20:00,2027-11-30,2358,2027-12-01,1958"
}

test "or when they go off at sunset" {
  flock = with_off_by(Barn.madison.flock("2027-09-01", "16", current: "16"), "19:00")
  expect rows(flock, 1) == ["2027-09-01,0621,1933,13:12,16:00,2027-09-01,0333,2027-09-01,1933"]
}

test "lights that would go off after midnight are moved back to their own date" {
  flock = with_off_by(Barn.kashgar.flock("2027-12-01", "20", current: "20"), "23:30")
  expect rows(flock, 1)[0].ends_with(",20:00,2027-12-01,0330,2027-12-01,2330")
}

test "only then is a switch moved out of a repeated hour, to the nearer end that's in time" {
  // These would have come on at 01:15 and 01:45, after the clocks went back from 02:00 to 01:00.
  flock = Barn.madison.flock("2027-11-07", "17", current: "17")
  expect switch_times(with_off_by(flock, "18:15"), 2) == ["0159-1759", "0115-1815"]
  expect switch_times(with_off_by(flock, "18:45"), 2) == ["0159-1759", "0145-1845"]
}

test "or just to the nearer end, if the day is late anyway" {
  // These would have come on at 01:43, and gone off at sunset.
  flock = Barn.madison.flock("2027-11-07", "15", current: "15")
  expect switch_times(with_off_by(flock, "16:00"), 1) == ["0200-1700"]
}

test "the file has the very time of off_by, even on clocks with odd seconds" {
  flock = Barn.monrovia.flock("1972-01-01", "16", "16")
  expect switch_times(with_off_by(flock, "19:00"), 14).all(times => times.ends_with("-1900"))
}

fn weekly_times(flock: Flock, off_by: Str, days: Int) -> List<Text> {
  switch_times(with_off_by(on_weekly_timer(flock), off_by), days)
}

test "a weekly timer that keeps to off_by needs no new row when the clocks change" {
  flock = on_weekly_timer(Barn.madison.flock("2027-11-01", "16", current: "16"))
  expect rows(with_off_by(flock, "19:00"), 28)
    == ["2027-11-01,0732,1750,10:18,16:00,2027-11-01,0300,2027-11-01,1900,2027-11-28"]
}

test "its day grows in the morning once it reaches off_by" {
  expect weekly_times(Barn.madison.flock("2027-11-15", "16", current: "12"), "18:00", 28)
    == ["0535-1750", "0529-1759", "0515-1800", "0500-1800"]
}

test "a setting's days stop together at their latest sunset, even one that's past the season" {
  flock = Barn.madison.flock("2027-04-01", "16", current: "16")
  expect schedule.plan(flock, 7).map(day => hhmm(day.clock_at(day.daylight.to, flock.zone)))
    == ["1924", "1926", "1927", "1928", "1929", "1930", "1931"]
  expect weekly_times(flock, each("18:00", "19:27"), each(1, 7)) == ["0331-1931"]
  expect weekly_times(flock, "19:27", 14) == ["0331-1931", "0339-1939"]
}

test "when the clocks change, the days on each side have their own latest sunset" {
  flock = Barn.madison.flock("2027-11-01", "16", current: "16")
  expect weekly_times(flock, "16:45", 7) == ["0150-1750", "0145-1645"]
}

test "lights that stay off aren't moved" {
  flock = Barn.fen.flock("2027-07-12", "16:00")
  expect weekly_times(flock, "19:00", 11) == ["-"]
}

test "the polar night has no sunset to stop the lights, even before solar noon, here at 13:27" {
  flock = Barn.utqiagvik.flock("2027-12-15", "8", "8")
  expect switch_times(with_off_by(flock, "12:30"), 2) == ["0430-1230", "0430-1230"]
  expect weekly_times(flock, "12:30", 14) == ["0430-1230"]
  expect weekly_times(Flock { ..flock, goal: Goal { target: 0 } }, "12:30", 14) == ["-"]
}

test "nor do they go back to noon to get out of a repeated hour" {
  // Solar noon is at 12:35, and the lights would have come on just after the clocks went back.
  flock = Barn.thule.flock("2027-11-06", "10:55", "10:55")
  expect switch_times(with_off_by(flock, "12:00"), 3) == ["0135-1230", "0159-1154", "0105-1200"]
}

fn expect_either_timer_keeps_the_rules(flock: Flock, season: Int) {
  expect_file_follows(schedule.plan(flock, season), flock)
  expect_set_timer_keeps_the_rules(on_weekly_timer(flock), season)
}

test "with off_by, either timer keeps the rules, and is late only on days that the log warns of" (
  any_flock: AnyFlock,
  off_by: flocks.OffBy,
) {
  expect_either_timer_keeps_the_rules(Flock { ..any_flock.flock(), off_by }, 365)
}

test "that goes for the awkward barns too" {
  (target, current) = each(("16", ""), ("17", "18"), ("24", "22"))
  flock = each(awkward_barns).flock("2027-{each("01", "08")}-11", target, current)
  expect_either_timer_keeps_the_rules(with_off_by(flock, each("12:00", "18:45", "23:30")), 365)
}

test "and for clocks that change beside off_by, or just as the moved lights come on" {
  (barn, start) = each(
    (Barn.cairo, "2027-10-25"),
    (Barn.nuuk, "2027-03-24"),
    (Barn.nuuk, "2027-10-27"),
    (Barn.anchorage, "2027-11-03"),
    (Barn.madison, "2027-03-10"),
    (Barn.troll, "2027-10-27"),
  )
  off_by = each("18:30", "19:30", "23:15", "23:59")
  for length in 16 * 60..=24 * 60 by 20 {
    lit = minutes.format_length(length)
    flock = with_off_by(barn.flock(start, lit, current: lit), off_by)
    expect_either_timer_keeps_the_rules(flock, 10)
    expect_switches_in_order(flock, 10)
  }
}

test "a day that's in time stays so as it leaves the repeated hour, on either timer" {
  // The lights would have come on at 01:30, after the clocks went back, and the sun sets at 16:43.
  flock = Flock { ..Barn.madison.flock("2027-11-07", "16", current: "16"), timer: each(Timer.all) }
  expect switch_times(with_off_by(flock, "17:30"), 2) == ["0159-1659", "0130-1730"]
}

test "unless it would then go off before sunset" {
  flock = Barn.madison.flock("2027-11-07", "15:30", current: "15:30")
  timed = with_off_by(Flock { ..flock, timer: each(Timer.all) }, "17:00")
  expect switch_times(timed, 2) == ["0200-1730", "0130-1700"]
}
