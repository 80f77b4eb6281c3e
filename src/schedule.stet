// Plans one flock's season: when the lights come on and go off on each day.
import time
import ./day { Day }
import ./flocks { Flock }
import ./off_by { move_for_off_by }
import ./repeated_hour { avoid_repeated_times, earliest_on, is_not_needlessly_late }
import ./season {
  SeasonDays, daily_season, first_day, lit_before_start, lit_week_before, weekly_season,
}
import ./sun

// The season doesn't fit in the years 0 to 9999, which are all that a date can have.
pub data OffTheCalendar {}

// Returns a Day for each day of the season, beginning with the flock's start date.
pub fn plan(flock: Flock, days: SeasonDays) -> List<Day> {
  claim fails == not fits_calendar(flock.start, days)
  claim if succeeds { result.size == days }
  claim if succeeds {
    every i in 0..days {
      result[i].daylight == flock.place.daylight(first_day(flock) + i)
        and result[i].start == flock.place.start_of_day(first_day(flock) + i)
    }
  }

  // The first day's noon is the first one since the start date began. No day is skipped or repeated
  // after it, and none has its lights switched off by the day before.
  claim if succeeds {
    0s <= result[0].moment_at(sun.noon) - flock.zone.start_of_day(flock.start) < 24h
  }

  claim if succeeds {
    every i in 1..days {
      result[i].start - result[i - 1].start == 24h
        and result[i - 1].lights_off() <= result[i].lights_on()
    }
  }

  // The weekly limit. The first week is compared with the light that the flock had before it.
  claim if succeeds {
    every i in 7..days {
      result[i].lit() <= result[i - 7].lit() + 15 or result[i].lit() == result[i].natural()
    }
  }

  claim if succeeds {
    every i in 0..min(days, 7) {
      result[i].lit() <= lit_before_start(flock, i - 7) + 15
        or result[i].lit() == result[i].natural()
    }
  }

  // A daily timer never leaves the lights off. Its start date has no added light, unless the flock
  // is already lit.
  claim if succeeds and flock.timer is :daily {
    every day in result { not day.are_lights_off }
  }

  claim if succeeds and flock.timer is :daily {
    result[0].lit() == max(result[0].natural(), min(flock.goal.current, flock.goal.target))
  }

  // The first week's fifteen minutes are spread evenly over its days, as far as the target and the
  // weekly limit allow.
  claim if succeeds and flock.timer is :daily {
    every i in 1..min(days, 7) {
      spec spread = result[0].lit() + 15 * i / 7
      spec limit = lit_before_start(flock, i - 7) + 15
      result[i].lit() == max(result[i].natural(), min(flock.goal.target, min(spread, limit)))
    }
  }

  // So the hens get neither a jump nor a pause. If they're on their way to the target, have added
  // light, and weren't lit for less in the week before, each day gains two or three minutes.
  claim if succeeds
      and flock.timer is :daily
      and every i in -7..0 { lit_before_start(flock, i) >= result[0].lit() } {
    every i in 1..min(days, 8) {
      if result[i].natural() < result[i].lit() < flock.goal.target
          and (i == 1 or result[i - 1].natural() < result[i - 1].lit()) {
        2 <= result[i].lit() - result[i - 1].lit() <= 3
      }
    }
  }

  // The target is never passed, and a daily timer approaches it as fast as the limit allows.
  claim if succeeds {
    every day in result { day.lit() <= flock.goal.target or day.lit() == day.natural() }
  }

  claim if succeeds and flock.timer is :daily {
    every i in 7..days {
      result[i].lit() >= min(flock.goal.target, result[i - 7].lit() + 15)
    }
  }

  // On a weekly timer, a day that's short of the target is no shorter than the one before, unless
  // it already has all that the weekly limit allows.
  claim if succeeds and flock.timer is :weekly {
    every i in 0..days {
      spec day_before = if i >= 1 { result[i - 1].lit() } else { lit_before_start(flock, -1) }
      spec week_before = lit_week_before(i, result, flock)
      result[i].lit() >= min(flock.goal.target, min(day_before, week_before + 15))
    }
  }

  claim if succeeds {
    every day in result { day.lit() >= min(flock.goal.current, flock.goal.target) }
  }

  // Moving the lights changes no day's length.
  claim if succeeds and flock.timer is :daily {
    every i in 0..days { result[i].lit() == daily_season(flock, days)[i].lit() }
  }

  claim if succeeds and flock.timer is :weekly {
    every i in 0..days { result[i].lit() == weekly_season(flock, days)[i].lit() }
  }

  // In the polar night, only off_by can have the lights go off before noon.
  claim if succeeds and flock.off_by is none {
    every day in result { day.daylight.to <= day.lights.to + day.slide }
  }

  // Leaving the repeated hour makes no day late if an allowed move would keep it in time.
  claim if succeeds and flock.off_by is some(off_by) {
    every i in 0..days {
      is_not_needlessly_late(result[i], earliest_on(result, i), off_by, flock.zone)
    }
  }

  if not fits_calendar(flock.start, days) { fail OffTheCalendar {} }
  season = match flock.timer {
    :daily => daily_season(flock, days)
    :weekly => weekly_season(flock, days)
  }

  spec unmoved = season

  // A weekly timer's last week is cut only once it's moved, so that `days` changes no setting.
  var moved = move_for_off_by(season, flock)
  moved.truncate(days)
  planned = avoid_repeated_times(moved, flock.off_by, flock.zone)
  prove every i in 0..days { planned[i].lit() == moved[i].lit() }
  prove every i in 0..days {
    planned[i].lit() == unmoved[i].lit()
      and planned[i].daylight == unmoved[i].daylight
      and planned[i].start == unmoved[i].start
  }

  prove every i in 0..min(days, 7) {
    unmoved[i].lit() <= lit_before_start(flock, i - 7) + 15
      or unmoved[i].lit() == unmoved[i].natural()
  }

  planned
}

pub proof fn off_by_changes_no_length(flock: Flock, days: SeasonDays) {
  require fits_calendar(flock.start, days)

  claim if plan(flock, days) returns moved
      and plan(Flock { ..flock, off_by: none }, days) returns unmoved {
    every i in 0..days { moved[i].lit() == unmoved[i].lit() }
  }
}

// The lights can come on the day before a date or go off the day after, so each end needs a spare.
fn fits_calendar(start: time.Date, days: SeasonDays) -> Bool {
  start.plus_days(-1) is not none and start.plus_days(days) is not none
}
