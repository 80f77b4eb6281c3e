// Builds a flock's season for its kind of timer, before any lights are moved.
import ./daily
import ./day { Day }
import ./flocks { Flock }
import ./goal { week }
import ./sun
import ./weekly

pub type SeasonDays = Int where it >= 1, "must be at least 1"

// Returns at least `days` days, since a weekly timer's season has whole weeks.
pub fn unmoved_season(flock: Flock, days: SeasonDays) -> List<Day> {
  match flock.timer {
    :daily => daily_season(flock, days)
    :weekly => weekly_season(flock, days)
  }
}

fn daily_season(flock: Flock, days: SeasonDays) -> List<Day> {
  claim is_ready_to_move(result, flock, days)
  claim every day in result { not day.are_lights_off }
  claim result[0].lit() == max(result[0].natural(), min(flock.goal.current, flock.goal.target))
  claim every i in 1..min(days, 7) {
    spec allowed = min(result[0].lit() + 15 * i / 7, lit_before_start(flock, i - 7) + 15)
    result[i].lit() == max(result[i].natural(), min(flock.goal.target, allowed))
  }

  claim every i in 7..days {
    result[i].lit() >= min(flock.goal.target, result[i - 7].lit() + 15)
  }

  first = first_day(flock)
  daylight = List.filled_by(week + days, i => flock.place.daylight(first - week + i))
  lit = daily.lit_lengths(daylight.map(span => span.length()), flock.goal)
  season = List.filled_by(days, i => {
    lights = sun.lights_around(daylight[week + i], lit[week + i])
    Day(flock.place.start_of_day(first + i), daylight[week + i], lights)
  })

  // `lit` begins a week before the season, so these steps carry its claims over to the days.
  prove every i in 0..week { lit[i] == lit_before_start(flock, i - 7) }
  prove every i in 0..days { season[i].lit() == lit[week + i] }
  prove every i in 0..days { lit_week_before(i, season, flock) == lit[i] }
  season
}

fn weekly_season(flock: Flock, days: SeasonDays) -> List<Day> {
  claim is_ready_to_move(result, flock, days)
  claim every i in 0..days {
    spec day_before = if i >= 1 { result[i - 1].lit() } else { lit_before_start(flock, -1) }
    spec week_before = lit_week_before(i, result, flock)
    result[i].lit() >= min(flock.goal.target, min(day_before, week_before + 15))
  }

  first = first_day(flock)
  whole_weeks = days.round_up(week)
  daylight = List.filled_by(week + whole_weeks, i => flock.place.daylight(first - week + i))
  lighting = weekly.lighting(daylight, flock.goal)
  season = List.filled_by(whole_weeks, i => {
    Day(flock.place.start_of_day(first + i), daylight[week + i], lighting[week + i].lights)
  })

  // `lighting` begins a week before the season, so these steps carry its claims over to the days.
  prove every i in 0..week { lighting[i].length == lit_before_start(flock, i - 7) }
  prove every i in 0..whole_weeks { season[i].lit() == lighting[week + i].length }
  prove every i in 0..days { lit_week_before(i, season, flock) == lighting[i].length }
  season
}

// Returns the first solar day whose noon isn't before the start date, by the barn's clocks. That's
// the one that's under way just short of twelve hours into the date.
pub fn first_day(flock: Flock) -> Int {
  claim if flock.place.start_of_day(result) returns start {
    0s <= start + 12h - flock.zone.start_of_day(flock.start) < 24h
  }

  flock.place.day_at(flock.zone.start_of_day(flock.start) + (12h - 1us))
}

// What `plan` needs to know of either timer's season, before any lights are moved.
spec fn is_ready_to_move(season: [Day], flock: Flock, days: Int) -> Bool {
  season.size >= days
    and (every day in season { day.slide == 0 and day.daylight.to <= day.lights.to })
    and (every i in 1..days { season[i].start - season[i - 1].start == 24h })
    and every i in 0..days {
      spec day = season[i]
      spec week_before = lit_week_before(i, season, flock)
      day.daylight == flock.place.daylight(first_day(flock) + i)
        and day.start == flock.place.start_of_day(first_day(flock) + i)
        and (day.lit() <= min(flock.goal.target, week_before + 15) or day.lit() == day.natural())
        and day.lit() >= min(flock.goal.current, flock.goal.target)
    }
}

// How long the flock was lit a week before day `i` of its season.
pub spec fn lit_week_before(i: Int, season: [Day], flock: Flock) -> Int {
  require 0 <= i < season.size

  if i >= 7 { season[i - 7].lit() } else { lit_before_start(flock, i - 7) }
}

// How long the flock was lit on a day before its season. Day -1 is the eve of the start date.
pub spec fn lit_before_start(flock: Flock, day: Int) -> Int {
  opaque  // Otherwise proofs get lost in the sun's arithmetic.

  max(flock.place.daylight(first_day(flock) + day).length(), flock.goal.current)
}
