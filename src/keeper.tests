// A keeper who sets a weekly timer by README.md's steps. The timer knows only the time of day, and
// its clock is changed by hand. What's set comes from the saved file, and the plan only says when
// the keeper comes and what the hens should get.
import time
import zone { Zone }
import server/scenarios { read_file, run_command }
import ./day { Day }
import ./flocks
import ./goal { Goal }
import ./main { with_list }
import ./minutes { MinuteOfDay, per_day }
import ./report { clock_change_message, field, lines_of }
import ./samples {
  AnyFlock, Barn, Change, barns_whose_clocks_change, extended, list_of, read_flocks,
}
import ./saved { SavedRow, saved_rows }
import ./schedule
import ./sun
import ./timer_file

data Times { on: MinuteOfDay, off: MinuteOfDay }

// Its clock is in minutes ahead of UTC. With no times, it keeps the lights off.
data HandTimer { clock: Int, times: Times? }

fn time_of_day(moment: Moment, clock: Int) -> MinuteOfDay {
  (moment.seconds().floor_div(60) + clock).floor_mod(per_day)
}

fn HandTimer.is_on(self, now: Moment) -> Bool {
  Times { on, off } = @times else return false
  on == off or (time_of_day(now, @clock) - on).floor_mod(per_day) < (off - on).floor_mod(per_day)
}

fn clock_at(moment: Moment, clocks: Zone) -> Int { clocks.offset_at(moment).seconds.floor_div(60) }

fn SavedRow.times(self) -> Times? {
  Times { on: try minutes.from_hhmm(@on), off: try minutes.from_hhmm(@off) }
}

// A keeper can see this in the file: by the clock, `on` to `off` isn't as long as `lit`.
fn SavedRow.spans_a_change(self) -> Bool {
  Times { on, off } = @times() else return false
  [on_date, off_date] = [@on_date, @off_date].filter_map(date => time.Date.read(date)) else {
    panic("a row with times has their dates")
  }

  @lit_length() != time.days_between(on_date, off_date) * per_day + off - on
}

// Returns the dates of the rows that the log should warn of.
fn dates_that_span_a_change(file: Str) -> List<Text> {
  saved_rows(file, :weekly).filter(row => row.spans_a_change()).map(row => copy row.date)
}

// What the keeper knows of a day. If its lights stay off, `on` and `off` are just its midday.
data KeptDay { on: Moment, midday: Moment, off: Moment, times: Times?, is_warned: Bool }

fn unlit_day(noon: Moment) -> KeptDay {
  KeptDay { on: noon, midday: noon, off: noon, times: none, is_warned: false }
}

fn kept_day(day: Day, row: SavedRow, is_warned: Bool) -> KeptDay {
  noon = day.moment_at(sun.noon)
  times = row.times() else return unlit_day(noon)
  KeptDay { on: day.lights_on(), midday: noon, off: day.lights_off(), times, is_warned }
}

// Near the poles, midday may not be inside the hours of the rows on both sides of it.
fn time_to_come(yesterday: KeptDay, today: KeptDay, tomorrow: KeptDay) -> Moment {
  if today.times is none { return today.midday }
  var at = today.midday
  if tomorrow.times is not none { at = max(at, tomorrow.on - 24h) }
  if yesterday.times is not none { at = min(at, yesterday.off + 24h - 1m) }
  max(today.on, min(at, today.off - 1m))
}

// Begins with the eve of the start date, when the timer has no times yet.
fn kept_days(file: Str, warned_dates: [Text], days: [Day], clocks: Zone) -> List<KeptDay> {
  rows = saved_rows(file, :weekly)
  var kept: List<KeptDay> = [unlit_day(days[0].start - 12h)]
  for at, stretch in timer_file.weekly_rows(days, clocks) {
    // Where noon is close to midnight, two rows can have one date, so the row has to bear it out.
    is_warned = warned_dates.has(rows[at].date) and rows[at].spans_a_change()
    for i in stretch.first..=stretch.last {
      kept.push(kept_day(days[i], rows[at], is_warned and i == stretch.first))
    }
  }

  for i in 1..kept.size - 1 {
    kept[i].midday = time_to_come(kept[i - 1], kept[i], kept[i + 1])
  }

  kept
}

// The hour on the barn's clocks from which the keeper would rather not come.
type Bedtime = Int where 12 <= it <= 24

// How the keeper gets the timer from one day to the next.
type Way = leave_alone | evening(Moment) | two_middays

fn way_between(today: KeptDay, tomorrow: KeptDay, bedtime: Bedtime, clocks: Zone) -> Way {
  if today.is_warned or tomorrow.is_warned { return :two_middays }
  if today.times == tomorrow.times
      and clock_at(today.midday, clocks) == clock_at(tomorrow.midday, clocks) {
    return :leave_alone
  }

  // The lights have gone off, and the new `off` has passed too.
  evening = if tomorrow.times is none { today.off } else { max(today.off, tomorrow.off - 24h) }
  is_long = max(today.off - today.on, tomorrow.off - tomorrow.on) >= 12h
  is_too_late = not (12 <= clocks.to_local(evening).time.hour < bedtime)
    or evening >= min(today.on + 24h, tomorrow.on)
  if is_long and is_too_late { :two_middays } else { :evening(evening) }
}

// Sets `off` to today's and `on` to tomorrow's.
fn set_at_midday(today: KeptDay, tomorrow: KeptDay, clocks: Zone) -> HandTimer {
  // On a day that has the warning, the barn's clocks may not change until that night.
  clock = clock_at(if today.is_warned { today.midday + 24h } else { today.midday }, clocks)
  if today.times is none and tomorrow.times is none { return HandTimer { clock, times: none } }

  // With no warning, an `on` that comes after a change is on the new time.
  change = if tomorrow.is_warned { 0 } else { clock_at(tomorrow.midday, clocks) - clock }
  now = time_of_day(today.midday, clock)
  on = tomorrow.times.map(times => (times.on - change).floor_mod(per_day)) else now
  HandTimer { clock, times: Times { on, off: today.times?.off else now } }
}

data Visit { at: Moment, timer: HandTimer }

fn visits(kept: [KeptDay], bedtime: Bedtime, clocks: Zone) -> List<Visit> {
  var made = List<Visit>(), last_way = Way.leave_alone
  for i in 1..kept.size {
    (today, tomorrow) = (kept[i - 1], kept[i])
    way = way_between(today, tomorrow, bedtime, clocks)
    if way is :two_middays or last_way is :two_middays {
      made.push(Visit { at: today.midday, timer: set_at_midday(today, tomorrow, clocks) })
    }

    if way is :evening(at) {
      timer = HandTimer { clock: clock_at(tomorrow.midday, clocks), times: tomorrow.times }
      made.push(Visit { at, timer })
    }

    last_way = way
  }

  made
}

// Checks, a minute at a time, that the hens have light just when they're meant to. That leaves out
// the last day, which may need the next season's first row. Returns when the keeper came.
fn expect_hens_get_their_light(
  file: Str,
  warned_dates: [Text],
  days: [Day],
  bedtime: Bedtime,
  clocks: Zone,
) -> List<Moment> {
  made = visits(kept_days(file, warned_dates, days, clocks), bedtime, clocks)
  var timer = HandTimer { clock: 0, times: none }, next = 0
  for i, day in days[..days.size - 1] {
    var wrong_minutes = 0
    for point in 0..per_day {
      now = day.moment_at(point)
      while next < made.size and made[next].at <= now {
        timer = made[next].timer
        next += 1
      }

      if day.daylight.from <= point < day.daylight.to { continue }

      // To get out of a repeated hour, the next day's lights can come on before this one ends.
      is_meant = days[i..i + 2].any(lit => {
        lit.has_switches() and lit.lights_on() <= now < lit.lights_off()
      })

      if timer.is_on(now) != is_meant { wrong_minutes += 1 }
    }

    expect (day.date(clocks), wrong_minutes) == (day.date(clocks), 0)
  }

  made.map(visit => visit.at)
}

// Plans a list of weekly flocks, and has a keeper follow each one's file and log. Returns when the
// keepers came.
fn expect_hand_set_timers_work(rows: Str, season: Int, bedtime: Bedtime) -> List<Moment> {
  list = list_of(rows, "timer,off_by")
  var visits = List<Moment>()
  with_list(list, () => {
    log = run_command("flocks.csv out --days {season}").stderr
    for flock in read_flocks(list) {
      file = read_file("out/{flock.name}.csv") else panic("{flock.name} has no file")
      warned = lines_of(flock.name, log)
        .filter(line => line.starts_with(clock_change_message))
        .filter_map(line => field("date", line).map(date => "{date.trim_chars("\"")}"))
      days = schedule.plan(flock, season)
      visits.append(expect_hens_get_their_light(file, warned, days, bedtime, flock.zone))
      expect warned == dates_that_span_a_change(file)
    }
  })

  visits
}

fn off_by_cell(off_by: flocks.OffBy?) -> Text {
  off_by.map(time => minutes.format_length(time)) else ""
}

test "a timer that knows only the time of day, set as README.md says, gives each day its light" (
  any_flock: AnyFlock,
  off_by: flocks.OffBy?,
  bedtime: Bedtime,
) with scenarios {
  // The lights are seldom on as the clocks change, unless the day is long.
  long = Goal {
    target: 1440 - any_flock.goal.target / 6,
    current: 1440 - any_flock.goal.current / 6,
  }

  rows = [any_flock.row("drawn"), AnyFlock { ..any_flock, goal: long }.row("long")].map(
    row => "{row.trim()},weekly,{off_by_cell(off_by)}\n"
  )
  _ = expect_hand_set_timers_work(rows.join(""), 366, bedtime)
}

test "a timer that's set by hand lights a day of any length, with nobody up as clocks change"
    with scenarios {
  barn = each(barns_whose_clocks_change)
  change = barn.clock_change(each(Change.all))
  var rows = ""
  for length in [0, 10 * 60, 16 * 60, 19 * 60] + List.filled_by(13, i => 21 * 60 + 15 * i) {
    for off_by in ["", "12", "17", "23:30"] {
      lit = minutes.format_length(length)
      start = time.date(change - 72h)
      rows.add("{length} {off_by},{barn.cells},{start},{lit},{lit},weekly,{off_by}\n")
    }
  }

  for visit in expect_hand_set_timers_work(rows, 7, bedtime: 22) {
    expect visit <= change - 1h or visit >= change + 1h
  }
}

test "a timer that's set by hand copes with odd clocks, and lights that stop, start or move far"
    with scenarios {
  row = each(
    extended(Barn.samoa.row("2011-12-20", "24", "24"), "weekly,"),
    extended(Barn.monrovia.row("1971-12-20", "24", "24"), "weekly,"),
    extended(Barn.noon_at_midnight.row("2027-10-20", "16"), "weekly,"),  // Two days have one date.
    extended(Barn.noon_at_midnight.row("2028-03-01", "16", "16"), "weekly,"),  // A date has no day.
    extended(Barn.madison.row("2028-03-12", "23", "23"), "weekly,"),  // The first row is warned of.
    extended(Barn.tromso.row("2027-01-01", "23:50", "23"), "weekly,"),
    "beside the pole,89.9,-25,Europe/Ulyanovsk,2034-03-27,15:18,15:18,weekly,13:07\n",
  )
  _ = expect_hand_set_timers_work(row, 366, bedtime: each(12, 24))
}
