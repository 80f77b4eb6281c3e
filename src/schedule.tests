import ./goal { Goal }
import ./minutes
import ./samples { AnyFlock, AwkwardBarn, Barn, on_weekly_timer, read_flock }

test "the season begins on the start date, on either side of the date line" {
  flock = each(Barn.madison, Barn.otago, Barn.kiritimati, Barn.kashgar).flock("2027-09-01", "16")
  day = plan(flock, 1)[0]
  expect flock.zone.to_local(day.moment_at(day.daylight.from)).date == flock.start
}

test "the season begins on the start date where solar noon is at midnight, as at the South Pole" {
  flock = Barn.south_pole.flock("2027-06-01", "16")
  expect plan(flock, 2).map(day => "{day.date(flock.zone)}") == ["2027-06-01", "2027-06-02"]
}

test "an autumn flock climbs from 13:12 to 16:00 in eleven weeks and two days" {
  days = plan(Barn.madison.flock("2027-09-01", "16"), 365)
  expect days[0].lights == days[0].daylight
  expect days[0].lit() == 13 * 60 + 12  // 13:11, with both ends rounded outward.
  expect days.find_where(day => day.lit() == 960) == 79
  for i in 1..79 { expect days[i].lit() - days[i - 1].lit() is 2 | 3 }
}

test "a season has to fit the calendar" {
  expect plan(Barn.otago.flock("0000-01-01", "16"), 1) fails OffTheCalendar {}
  expect plan(Barn.otago.flock("9999-12-01", "16"), 31) fails OffTheCalendar {}
  expect plan(Barn.otago.flock("2027-01-01", "16"), Int.max_value()) fails OffTheCalendar {}
  expect plan(Barn.otago.flock(each("0000-01-02", "9999-12-01"), "16"), 30).size == 30
}

// The proofs compare days that are a week apart. This compares each day with the one before.
fn expect_no_day_shrinks(flock: Flock) {
  days = plan(flock, 700)
  for i in 1..days.size {
    expect days[i].lit() >= min(days[i - 1].lit(), flock.goal.target)
    expect days[i].lights_on() >= days[i - 1].lights_off()
  }

  expect days[699].lit() >= flock.goal.target
}

test "the day never shrinks below the target, and in the end reaches it" (
  barn: AwkwardBarn,
  days_later: u16,
  goal: Goal,
) {
  flock = barn.flock("2000-01-01", "16")
  start = flock.start.plus_days(days_later) else panic("that's before the year 2200")
  expect_no_day_shrinks(Flock { ..flock, start, goal })
}

test "the day never shrinks at any third degree of latitude, whenever the season starts" {
  flock = Barn.madison.flock("2027-{each(1..=12).zero_pad(2)}-15", "24")
  for latitude in -90..=90 by 3 {
    expect_no_day_shrinks(Flock {
      ..flock,
      place: sun.Place { latitude: F64(latitude), longitude: 0.0 },
    })
  }
}

// Just short of the midnight sun, the natural day grows faster than the limit until midsummer, and
// then shrinks at once. Holding it would break the weekly limit, so rule 4 of NOTES.md gives way.
test "just short of the midnight sun, the weekly limit shortens a day after midsummer" {
  row = "a,65.7,22,Europe/Stockholm,2027-06-10,23:36,"
  days = plan(read_flock(row), 17)
  expect days[11..].map(day => minutes.format_length(day.lit()))
    == ["23:36", "23:35", "23:32", "23:34", "23:36", "23:36"]
}

test "the midsummer dip can come back every week until the day reaches the target" {
  flock = read_flock("a,-65.25,0,UTC,2027-09-01,24:00,")
  days = plan(flock, 365)
  var dips = List<Text>()
  for i in 1..days.size {
    if days[i].lit() < days[i - 1].lit() { dips.push("{days[i].date(flock.zone)}") }
  }

  expect dips.join(" ")
    == "2027-12-22 2027-12-29 2028-01-05 2028-01-12 2028-01-19 2028-01-26 2028-02-02"
}

fn expect_shrinks_only_beside_midnight_sun(flock: Flock) {
  days = plan(flock, 400)
  for i in 1..days.size {
    lit = days[i].lit()
    is_forced = 65.0 < flock.place.latitude.abs() < 66.0
      and lit > 22 * 60
      and (i < 7 or lit >= days[i - 7].lit() + 15)
    expect lit >= min(days[i - 1].lit(), flock.goal.target) or is_forced
  }
}

test "a day shrinks below its target only just short of the midnight sun" (any_flock: AnyFlock) {
  expect_shrinks_only_beside_midnight_sun(any_flock.flock())
}

test "from 64 to 67 degrees, a day shrinks below its target only where the weekly limit forces it" {
  flock = Barn.madison.flock("2027-{each("01", "06", "12")}-11", "24")
  hemisphere = each(-1.0, 1.0)
  for twentieths in 64 * 20..=67 * 20 {
    place = sun.Place { latitude: hemisphere * F64(twentieths) / 20.0, longitude: 0.0 }
    expect_shrinks_only_beside_midnight_sun(Flock { ..flock, place })
  }
}

test "on a weekly timer the autumn flock starts with added light, and gains it a week at a time" {
  days = plan(on_weekly_timer(Barn.madison.flock("2027-09-01", "16")), 365)
  for i, day in days[..77] { expect day.lit() == 13 * 60 + 30 + 15 * (i / 7) }
  expect days[77..].all(day => day.lit() == 960)
}

pub type UpToAYear = Int where 1 <= it <= 365

test "a shorter season has the same weekly settings" (any_flock: AnyFlock, days: UpToAYear) {
  flock = on_weekly_timer(any_flock.flock())
  expect plan(flock, days) == plan(flock, 400)[..days]
}

test "a weekly timer's last week may run past the calendar, since it's cut" {
  expect plan(on_weekly_timer(Barn.otago.flock("9999-12-30", "16")), 1).size == 1
}

// A rule that only kept the day from shrinking could leave it short of the target for good.
test "a weekly timer reaches the target in the end" (any_flock: AnyFlock) {
  flock = on_weekly_timer(any_flock.flock())
  expect plan(flock, 800)[799].lit() >= flock.goal.target
}
