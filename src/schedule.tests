import zone { Zone }
import ./day { with_lights, with_slide }
import ./flocks { OffBy, Timer }
import ./goal { Goal }
import ./minutes
import ./repeated_hour { switches_at_repeated_time }
import ./samples {
  AnyFlock, AwkwardBarn, Barn, awkward_barns, barns_whose_clocks_change, on_weekly_timer,
  read_flock, with_off_by,
}
import ./sun { Span }

test "the season begins on the start date, on either side of the date line" {
  flock = each(Barn.madison, Barn.otago, Barn.kiritimati, Barn.kashgar).flock("2027-09-01", "16")
  day = plan(flock, 1)[0]
  expect flock.zone.to_local(day.moment_at(day.daylight.from)).date == flock.start
}

test "and where solar noon is at midnight, as on New Zealand's winter time at the South Pole" {
  flock = Barn.south_pole.flock("2027-06-01", "16")
  expect plan(flock, 2).map(day => "{day.date(flock.zone)}") == ["2027-06-01", "2027-06-02"]
}

test "an autumn flock climbs from 13:12 to 16:00 in eleven weeks and two days" {
  days = plan(Barn.madison.flock("2027-09-01", "16"), 365)
  expect days[0].lights == days[0].daylight
  expect days[0].lit() == 13 * 60 + 12  // 13:11, with both ends rounded outward.
  expect days.find_where(day => day.lit() == 960) == 79
  for i in 1..79 { expect days[i].lit() - days[i - 1].lit() is 2 | 3 }
}

test "a season has to fit the calendar" {
  expect plan(Barn.otago.flock("0000-01-01", "16"), 1) fails OffTheCalendar {}
  expect plan(Barn.otago.flock("9999-12-01", "16"), 31) fails OffTheCalendar {}
  expect plan(Barn.otago.flock("2027-01-01", "16"), Int.max_value()) fails OffTheCalendar {}
  expect plan(Barn.otago.flock(each("0000-01-02", "9999-12-01"), "16"), 30).size == 30
}

// The proofs compare days that are a week apart. This compares each day with the one before.
fn expect_no_day_shrinks(flock: Flock) {
  days = plan(flock, 700)
  for i in 1..days.size {
    expect days[i].lit() >= min(days[i - 1].lit(), flock.goal.target)
    expect days[i].lights_on() >= days[i - 1].lights_off()
  }

  expect days[699].lit() >= flock.goal.target
}

test "the day never shrinks below the target, and in the end reaches it" (
  barn: AwkwardBarn,
  days_later: u16,
  goal: Goal,
) {
  flock = barn.flock("2000-01-01", "16")
  start = flock.start.plus_days(days_later) else panic("that's before the year 2200")
  expect_no_day_shrinks(Flock { ..flock, start, goal })
}

test "nor does it at every third degree of latitude, whenever the season starts" {
  flock = Barn.madison.flock("2027-{each(1..=12).zero_pad(2)}-15", "24")
  for latitude in -90..=90 by 3 {
    expect_no_day_shrinks(Flock {
      ..flock,
      place: sun.Place { latitude: F64(latitude), longitude: 0.0 },
    })
  }
}

// Just short of the midnight sun, the natural day grows faster than the limit until midsummer, and
// then shrinks at once. Holding it would break the weekly limit, so rule 4 of NOTES.md gives way.
test "just short of the midnight sun, the weekly limit shortens a day after midsummer" {
  row = "a,65.7,22,Europe/Stockholm,2027-06-10,23:36,"
  days = plan(read_flock(row), 17)
  expect days[11..].map(day => minutes.format_length(day.lit()))
    == ["23:36", "23:35", "23:32", "23:34", "23:36", "23:36"]
}

test "the midsummer dip can come back every week until the day reaches the target" {
  flock = read_flock("a,-65.25,0,UTC,2027-09-01,24:00,")
  days = plan(flock, 365)
  var dips = List<Text>()
  for i in 1..days.size {
    if days[i].lit() < days[i - 1].lit() { dips.push("{days[i].date(flock.zone)}") }
  }

  expect dips.join(" ")
    == "2027-12-22 2027-12-29 2028-01-05 2028-01-12 2028-01-19 2028-01-26 2028-02-02"
}

fn expect_shrinks_only_beside_midnight_sun(flock: Flock) {
  days = plan(flock, 400)
  for i in 1..days.size {
    lit = days[i].lit()
    is_forced = 65.0 < flock.place.latitude.abs() < 66.0
      and lit > 22 * 60
      and (i < 7 or lit >= days[i - 7].lit() + 15)
    expect lit >= min(days[i - 1].lit(), flock.goal.target) or is_forced
  }
}

test "no other flock's day shrinks below its target" (any_flock: AnyFlock) {
  expect_shrinks_only_beside_midnight_sun(any_flock.flock())
}

test "even close to those latitudes" {
  flock = Barn.madison.flock("2027-{each("01", "06", "12")}-11", "24")
  hemisphere = each(-1.0, 1.0)
  for twentieths in 64 * 20..=67 * 20 {
    place = sun.Place { latitude: hemisphere * F64(twentieths) / 20.0, longitude: 0.0 }
    expect_shrinks_only_beside_midnight_sun(Flock { ..flock, place })
  }
}

test "on a weekly timer the autumn flock starts with added light, and gains it a week at a time" {
  days = plan(on_weekly_timer(Barn.madison.flock("2027-09-01", "16")), 365)
  for i, day in days[..77] { expect day.lit() == 13 * 60 + 30 + 15 * (i / 7) }
  expect days[77..].all(day => day.lit() == 960)
}

pub type UpToAYear = Int where 1 <= it <= 365

test "a shorter season has the same settings" (any_flock: AnyFlock, days: UpToAYear) {
  flock = on_weekly_timer(any_flock.flock())
  expect plan(flock, days) == plan(flock, 400)[..days]
}

test "the last week may run past the calendar, since it's cut" {
  expect plan(on_weekly_timer(Barn.otago.flock("9999-12-30", "16")), 1).size == 1
}

test "a weekly timer's switch is moved out of a repeated hour for that day alone" {
  // Finland's clocks go back on the third day.
  days = plan(on_weekly_timer(Barn.joensuu.flock("2027-10-29", "16", current: "16")), 7)
  expect days.all(day => day.lights == days[0].lights)
  expect days.map(day => day.slide != 0) == [false, false, true, false, false, false, false]
}

test "lights that stay off have no switch in a repeated hour, even if the sun rises in it" {
  flock = Barn.troll.flock("2027-10-31", "16")
  expect switches_at_repeated_time(plan(flock, 1)[0], flock.zone)
  expect not switches_at_repeated_time(plan(on_weekly_timer(flock), 1)[0], flock.zone)
}

// A rule that only kept the day from shrinking could leave it short of the target for good.
test "a weekly timer reaches the target in the end" (any_flock: AnyFlock) {
  flock = on_weekly_timer(any_flock.flock())
  expect plan(flock, 800)[799].lit() >= flock.goal.target
}

// A slow model of off_by, from the ticket's words and rule 3 of NOTES.md. This part watches the
// clocks, and returns the day's last minute before they first show a later time.
fn last_minute_in_time(day: Day, off_by: Int, clocks: Zone) -> Int {
  limit = (day.date(clocks), off_by / 60, off_by % 60)
  var minute = -120
  loop {
    wall = clocks.to_local(day.start + 1m * (minute + 1))
    if (wall.date, Int(wall.time.hour), Int(wall.time.minute)) > limit { return minute }
    minute += 1
  }
}

// Moves these days' lights a minute at a time, for as long as they're late and all of them can go.
fn model_move(days: [Day], last_minute: Int) -> List<Day> {
  var lights = days[0].lights
  while days[0].has_switches()
      and lights.to > last_minute
      and lights.from > 0
      and days.all(day => day.natural() == 0 or lights.to > day.daylight.to) {
    lights = Span { from: lights.from - 1, to: lights.to - 1 }
  }

  days.map(day => if day.has_switches() { with_lights(day, lights) } else { day })
}

// Whether the clocks showed this moment's time before they last went back.
fn model_is_repeat(moment: Moment, clocks: Zone) -> Bool {
  went_back = 1s * (clocks.offset_at(moment - 24h).seconds - clocks.offset_at(moment).seconds)
  went_back > 0s and clocks.to_local(moment - went_back) == clocks.to_local(moment)
}

fn model_has_repeat(day: Day, clocks: Zone) -> Bool {
  model_is_repeat(day.lights_on(), clocks) or model_is_repeat(day.lights_off(), clocks)
}

fn model_is_in_time(day: Day, off_by: Int, clocks: Zone) -> Bool {
  clocks.format("%F %H%M", day.lights_off()) <= "{day.date(clocks)} {minutes.to_hhmm(off_by)}"
}

// Lists every move that gets the lights out of the repeated hour, and then chooses among them.
fn model_way_out(day: Day, earliest: Moment, off_by: Int, clocks: Zone) -> Day {
  if not day.has_switches() or not model_has_repeat(day, clocks) { return day }
  may_pass_noon = day.natural() == 0 and day.lights.to < day.daylight.to
  var allowed = List<Day>()
  for slide in reverse -1440..=1440 {
    (on, off) = (day.lights.from + slide, day.lights.to + slide)
    if on > day.daylight.from or off > 1440 or off < day.daylight.to and not may_pass_noon {
      continue
    }

    moved = with_slide(day, slide)
    if moved.lights_on() >= earliest and not model_has_repeat(moved, clocks) { allowed.push(moved) }
  }

  in_time = allowed.filter(moved => model_is_in_time(moved, off_by, clocks))
  if model_is_in_time(day, off_by, clocks) and not in_time.is_empty() { allowed = in_time }
  allowed.min_by(moved => moved.slide.abs()) else day
}

fn expect_plan_matches_model(flock: Flock, season: Int) {
  off_by = flock.off_by else panic("the flock has a time")
  unmoved = plan(Flock { ..flock, off_by: none }, season + 7).map(day => with_slide(day, 0))
  var moved = List<Day>()
  for days in unmoved.chunks(if flock.timer is :weekly { 7 } else { 1 }) {
    for setting in days.chunks_by(day => (day.are_lights_off, day.lights)) {
      for together in setting.chunks_by(day => last_minute_in_time(day, off_by, flock.zone)) {
        moved.append(model_move(together, last_minute_in_time(together[0], off_by, flock.zone)))
      }
    }
  }

  for i in 0..season {
    earliest = if i == 0 { moved[0].start } else { moved[i - 1].lights_off() }
    moved[i] = model_way_out(moved[i], earliest, off_by, flock.zone)
  }

  expect plan(flock, season) == moved[..season]
}

type UpToTenWeeks = Int where 1 <= it <= 70

test "off_by moves any flock's lights as the model does" (
  any_flock: AnyFlock,
  timer: Timer,
  off_by: OffBy,
  days: UpToTenWeeks,
) {
  expect_plan_matches_model(Flock { ..any_flock.flock(), timer, off_by }, days)
}

test "and the awkward barns' lights, as their clocks change" {
  length = each("14", "21")
  flock = each(awkward_barns).flock(each("2027-03-10", "2027-10-01"), length, current: length)
  timed = Flock { ..flock, timer: each(Timer.all) }
  expect_plan_matches_model(with_off_by(timed, each("12:00", "18:00", "23:30")), 45)
}

test "and where the clocks repeat or skip off_by, skip a date, or have odd seconds" {
  (barn, start) = each(
    (Barn.cairo, "2027-10-25"),
    (Barn.nuuk, "2027-03-24"),
    (Barn.samoa, "2011-12-26"),
    (Barn.monrovia, "1972-01-03"),
    (Barn.utqiagvik, "2027-11-15"),
  )
  length = each("16", "22", "23:15", "24")
  flock = barn.flock(start, length, current: length)
  timed = Flock { ..flock, timer: each(Timer.all) }
  expect_plan_matches_model(with_off_by(timed, each("12:00", "22:59", "23:00", "23:45")), 10)
}

test "and where off_by has the lights come on, or go off, around a repeated hour" {
  barn = each(barns_whose_clocks_change)
  change = barn.clock_change(:back)
  start = time.date(change - 48h)
  flock = Flock { ..barn.flock("{start}", "16", current: "16"), timer: each(Timer.all) }
  for length in 10 * 60..=24 * 60 by 35 {
    for off_by in 12 * 60..24 * 60 by 25 {
      goal = Goal { target: length, current: length }
      expect_plan_matches_model(Flock { ..flock, goal, off_by }, 4)
    }
  }
}
