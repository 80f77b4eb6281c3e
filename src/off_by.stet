// Moves a season's lights earlier for a flock's off_by time, and tells which days are still late.
import time
import zone { LocalTime, Zone }
import ./day { Day, is_same_but_earlier }
import ./flocks { Flock, OffBy, Timer }
import ./goal { week }
import ./minutes { per_day, per_hour }

// A flock that has no off_by keeps its lights where they are.
pub fn move_for_off_by(take season: List<Day>, flock: Flock) -> List<Day> {
  proved require every day in season { day.slide == 0 }

  claim result.size == (old season).size
  claim every i in 0..result.size { is_same_but_earlier(result[i], (old season)[i]) }
  claim if flock.off_by is none {
    every i in 0..result.size { result[i].lights == (old season)[i].lights }
  }

  off_by = flock.off_by else return season
  deadlines = season.map(day => deadline_of(day, off_by, flock.zone))
  move_to_deadlines(season, deadlines, flock.timer)
}

// Returns when the lights should be off, in minutes since the day began, which may be after its
// end. It's rounded up since a time is written without its seconds.
fn deadline_of(day: Day, off_by: OffBy, clocks: Zone) -> Int {
  (deadline_on(day.date(clocks), off_by, clocks) - day.start).seconds().ceil_div(60)
}

// Returns when the lights should be off on this date. If the clocks show the time twice, a timer
// acts on the first. If they skip it, it's their last minute before they jump.
fn deadline_on(date: time.Date, off_by: OffBy, clocks: Zone) -> Moment {
  // If the clocks show that time on that date, this is the first moment that they do.
  claim every t: Moment {
    if 0 < date.year < 9999 and shows_off_by(t, date, off_by, clocks) {
      result <= t and shows_off_by(result, date, off_by, clocks)
    }
  }

  wall = LocalTime { date, time: time.TimeOfDay.from_ms_since_midnight(off_by * 60_000) }
  match clocks.to_moment(wall) {
    :unique(moment) | :ambiguous(moment, _) => moment
    :skipped(earlier, _) => (clocks.next_change(earlier) else panic("the clocks jump")) - 1m
  }
}

spec fn shows_off_by(t: Moment, date: time.Date, off_by: Int, clocks: Zone) -> Bool {
  t.micros() + clocks.offset_at(t).seconds * 1_000_000
    == (time.epoch_day(date) * 1440 + off_by) * 60_000_000
}

// Moves the lights earlier until they go off at their day's deadline. Days that have to share their
// times move together, and stop at the latest of their sunsets.
fn move_to_deadlines(season: [Day], deadlines: [Int], timer: Timer) -> List<Day> {
  proved require deadlines.size == season.size
  proved require every day in season { day.slide == 0 }

  claim result.size == season.size
  claim every i in 0..season.size { is_same_but_earlier(result[i], season[i]) }

  // Lights that are off in time stay where they are, and no others are moved past their deadline.
  claim every i in 0..season.size {
    result[i].lights.to >= min(season[i].lights.to, deadlines[i])
  }

  claim every i in 0..season.size {
    is_in_time_or_stopped(result[i], i, season, deadlines, timer)
  }

  claim every i in 1..season.size {
    if shares_times(i, season, deadlines, timer) { result[i].lights == result[i - 1].lights }
  }

  var moved = List<Day>()
  while moved.size < season.size {
    invariant every i in 0..moved.size {
      is_in_time_or_stopped(moved[i], i, season, deadlines, timer)
    }

    invariant if 0 < moved.size < season.size {
      not shares_times(moved.size, season, deadlines, timer)
    }

    first = moved.size
    var end = first + 1
    while end < season.size and moves_with_day_before(end, season, deadlines, timer) {
      invariant end == first + 1 or timer is :weekly and (end - 1) / 7 == first / 7
      invariant every i in first..end {
        deadlines[i] == deadlines[first] and season[i].lights == season[first].lights
      }

      end += 1
    }

    moved.append(move_together(season[first..end], deadlines[first]))
  }

  moved
}

// Days in a row of one week that have the same lights are one setting, since a setting covers all
// the days that it can. Their deadlines differ only if the clocks change.
fn moves_with_day_before(i: Int, season: [Day], deadlines: [Int], timer: Timer) -> Bool {
  timer is :weekly
    and i % week != 0
    and season[i].are_lights_off == season[i - 1].are_lights_off
    and season[i].lights == season[i - 1].lights
    and deadlines[i] == deadlines[i - 1]
}

// These days have the same lights, which stop at the latest of their sunsets.
fn move_together(days: [Day], due: Int) -> List<Day> {
  proved require every day in days { day.slide == 0 and day.lights == days[0].lights }

  claim result.size == days.size
  claim every i in 0..days.size {
    is_same_but_earlier(result[i], days[i]) and result[i].lights.to >= min(days[i].lights.to, due)
  }

  claim every day in result {
    if day.has_switches() and day.lights.to > due and day.lights.from > 0 {
      any other in days { other.natural() > 0 and day.lights.to == other.daylight.to }
    }
  }

  claim every i in 1..days.size {
    if days[i - 1].has_switches() and days[i].has_switches() {
      result[i].lights == result[i - 1].lights
    }
  }

  var off = due
  for i, day in days {
    invariant off >= due and every earlier in days[..i] { off >= earlier.earliest_off() }
    invariant off == due or any earlier in days[..i] { off == earlier.earliest_off() }

    off = max(off, day.earliest_off())
  }

  days.map(day => day.moved_earlier(off))
}

// Lights that are still late come on as the day begins, or go off at a sunset: the day's own, or on
// a weekly timer one in the same week.
spec fn is_in_time_or_stopped(
  moved: Day,
  i: Int,
  season: [Day],
  deadlines: [Int],
  timer: Timer,
) -> Bool {
  not moved.has_switches()
    or deadlines.get(i) is some(due) and moved.lights.to <= due
    or moved.lights.from == 0
    or any k in 0..season.size {
      (k == i or timer is :weekly and k / 7 == i / 7)
        and season[k].natural() > 0
        and moved.lights.to == season[k].daylight.to
    }
}

// A weekly timer has the same times as on the day before, in the same week and on the same clocks.
spec fn shares_times(i: Int, season: [Day], deadlines: [Int], timer: Timer) -> Bool {
  timer is :weekly
    and 0 < i < min(season.size, deadlines.size)
    and i % 7 != 0
    and season[i - 1].has_switches()
    and season[i].has_switches()
    and season[i].lights == season[i - 1].lights
    and deadlines[i] == deadlines[i - 1]
}

// This goes by the times that the timer is given, so it's right even for an early switch.
pub fn goes_off_late(day: Day, off_by: OffBy, clocks: Zone) -> Bool {
  day.has_switches() and is_missed_by(clocks.to_local(day.lights_off()), day.date(clocks), off_by)
}

// Returns whether a switch that's written as `wall`, without its seconds, is later than off_by on
// this date.
fn is_missed_by(wall: LocalTime, date: time.Date, off_by: OffBy) -> Bool {
  time.days_between(date, wall.date) * per_day + wall.time.hour * per_hour + wall.time.minute
    > off_by
}
