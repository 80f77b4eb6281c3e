// Plans one flock's season: when the lights come on and go off on each day. `plan` makes the
// promises of SPEC.md, and the proofs below it have the finer rules.
import time
import ./day { Day }
import ./flocks { Flock }
import ./off_by { move_for_off_by }
import ./repeated_hour { avoid_repeated_times, earliest_on, is_not_needlessly_late }
import ./season { SeasonDays, first_day, lit_before_start, lit_week_before, unmoved_season }
import ./sun

// The season doesn't fit in the years 0 to 9999, which are all that a date can have.
pub data OffTheCalendar {}

// Returns a Day for each day of the season, beginning with the flock's start date.
pub fn plan(flock: Flock, days: SeasonDays) -> List<Day> {
  claim fails == not fits_calendar(flock.start, days)
  claim if succeeds { result.size == days }

  // Only the sun may break the weekly limit. The first week is compared with the light that the
  // flock had before it.
  claim if succeeds {
    every i in 0..days {
      result[i].lit() <= lit_week_before(i, result, flock) + 15
        or result[i].lit() == result[i].natural()
    }
  }

  // Only the sun may pass the target.
  claim if succeeds {
    every day in result { day.lit() <= flock.goal.target or day.lit() == day.natural() }
  }

  // There's no dark gap. A Day's lights cover its daylight, each has the barn's own daylight, and
  // none has its lights switched off by the day before.
  claim if succeeds {
    every i in 0..days {
      result[i].daylight == flock.place.daylight(first_day(flock) + i)
        and result[i].start == flock.place.start_of_day(first_day(flock) + i)
    }
  }

  claim if succeeds {
    every i in 1..days { result[i - 1].lights_off() <= result[i].lights_on() }
  }

  if not fits_calendar(flock.start, days) { fail OffTheCalendar {} }

  // A weekly timer's last week is cut only once it's moved, so that `days` changes no setting.
  var moved = move_for_off_by(unmoved_season(flock, days), flock)
  moved.truncate(days)
  avoid_repeated_times(moved, flock.off_by, flock.zone)
}

// The lights can come on the day before a date or go off the day after, so each end needs a spare.
fn fits_calendar(start: time.Date, days: SeasonDays) -> Bool {
  start.plus_days(-1) is not none and start.plus_days(days) is not none
}

// The first day's noon is the first one since the start date began, and no day is skipped or
// repeated after it.
pub proof fn days_run_on_from_the_start_date(flock: Flock, days: SeasonDays) {
  claim if plan(flock, days) returns planned {
    0s <= planned[0].moment_at(sun.noon) - flock.zone.start_of_day(flock.start) < 24h
  }

  claim if plan(flock, days) returns planned {
    every i in 1..days { planned[i].start - planned[i - 1].start == 24h }
  }
}

pub proof fn current_lighting_is_kept_up_to_the_target(flock: Flock, days: SeasonDays) {
  claim if plan(flock, days) returns planned {
    every day in planned { day.lit() >= min(flock.goal.current, flock.goal.target) }
  }
}

pub proof fn daily_timer_climbs_steadily(flock: Flock, days: SeasonDays) {
  require flock.timer is :daily

  // It never leaves the lights off.
  claim if plan(flock, days) returns planned {
    every day in planned { not day.are_lights_off }
  }

  // The start date has no added light, unless the flock is already lit.
  claim if plan(flock, days) returns planned {
    planned[0].lit() == max(planned[0].natural(), min(flock.goal.current, flock.goal.target))
  }

  // The first week's fifteen minutes are spread evenly over its days, as far as the target and the
  // weekly limit allow.
  claim if plan(flock, days) returns planned {
    every i in 1..min(days, 7) {
      spec spread = planned[0].lit() + 15 * i / 7
      spec limit = lit_before_start(flock, i - 7) + 15
      planned[i].lit() == max(planned[i].natural(), min(flock.goal.target, min(spread, limit)))
    }
  }

  // So the hens get neither a jump nor a pause. If they're on their way to the target, have added
  // light, and weren't lit for less in the week before, each day gains two or three minutes.
  claim if plan(flock, days) returns planned
      and every i in -7..0 { lit_before_start(flock, i) >= planned[0].lit() } {
    every i in 1..min(days, 8) {
      if planned[i].natural() < planned[i].lit() < flock.goal.target
          and (i == 1 or planned[i - 1].natural() < planned[i - 1].lit()) {
        2 <= planned[i].lit() - planned[i - 1].lit() <= 3
      }
    }
  }

  // After that, it approaches the target as fast as the limit allows.
  claim if plan(flock, days) returns planned {
    every i in 7..days {
      planned[i].lit() >= min(flock.goal.target, planned[i - 7].lit() + 15)
    }
  }

  // The unmoved season claims these of its lengths, which the plan shares.
  moving_the_lights_changes_no_length(flock, days)
}

// A day that's short of the target is no shorter than the one before, unless it already has all
// that the weekly limit allows.
pub proof fn weekly_timer_keeps_what_it_has_gained(flock: Flock, days: SeasonDays) {
  require flock.timer is :weekly

  claim if plan(flock, days) returns planned {
    every i in 0..days {
      spec day_before = if i >= 1 { planned[i - 1].lit() } else { lit_before_start(flock, -1) }
      spec week_before = lit_week_before(i, planned, flock)
      planned[i].lit() >= min(flock.goal.target, min(day_before, week_before + 15))
    }
  }

  // The unmoved season claims this of its lengths, which the plan shares.
  moving_the_lights_changes_no_length(flock, days)
}

pub proof fn moving_the_lights_changes_no_length(flock: Flock, days: SeasonDays) {
  claim if plan(flock, days) returns planned {
    every i in 0..days { planned[i].lit() == unmoved_season(flock, days)[i].lit() }
  }
}

pub proof fn off_by_changes_no_length(flock: Flock, days: SeasonDays) {
  require fits_calendar(flock.start, days)

  claim if plan(flock, days) returns moved
      and plan(Flock { ..flock, off_by: none }, days) returns unmoved {
    every i in 0..days { moved[i].lit() == unmoved[i].lit() }
  }

  // Both plans have the lengths of one unmoved season.
  moving_the_lights_changes_no_length(flock, days)
  moving_the_lights_changes_no_length(Flock { ..flock, off_by: none }, days)
}

// In the polar night, only off_by can have the lights go off before noon.
pub proof fn lights_outlast_noon_without_off_by(flock: Flock, days: SeasonDays) {
  require flock.off_by is none

  claim if plan(flock, days) returns planned {
    every day in planned { day.daylight.to <= day.lights.to + day.slide }
  }
}

// Leaving the repeated hour makes no day late if an allowed move would keep it in time.
pub proof fn no_day_is_needlessly_late(flock: Flock, days: SeasonDays) {
  claim if flock.off_by is some(off_by) and plan(flock, days) returns planned {
    every i in 0..days {
      is_not_needlessly_late(planned[i], earliest_on(planned, i), off_by, flock.zone)
    }
  }
}
