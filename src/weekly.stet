// Chooses the settings of a timer that's set by hand, so that each lasts as much of a week as it
// can.
import ./goal { Goal, week, weekly_limit }
import ./minutes { Length }
import ./sun { Span }

// How long a day is lit, and when its lights are on. They're none if they stay off. They're also
// none before the start date, since the list doesn't say when the current lighting comes on.
pub data Lighting { length: Length, lights: Span? = none }

// A day that has no setting yet. Its allowance is the longest that the lights may make it.
data OpenDay { daylight: Span, allowance: Length }

// The lights are on for the same span on each of the days, or else they're off.
data TimerSetting { days: Size, lights: Span? }

// Returns the lighting of each day. Both lists are whole weeks, and begin with the week before the
// start date, which the planner can't change.
pub fn lighting(daylight: [Span], goal: Goal) -> List<Lighting> {
  require daylight.size >= week, daylight.size % week == 0

  claim result.size == daylight.size
  claim every day in 0..7 {
    result[day].length == max(daylight[day].length(), goal.current)
  }

  // Lights that are on cover the daylight, and keep to the target and the weekly limit.
  claim every day in 7..result.size {
    is_lit_within(result[day], daylight[day], min(goal.target, result[day - 7].length + 15))
  }

  // Only the target or the weekly limit can make a day shorter than the one before.
  claim every day in 7..result.size {
    result[day].length >= min(result[day - 1].length, min(goal.target, result[day - 7].length + 15))
  }

  claim every day in 0..result.size { result[day].length >= min(goal.current, goal.target) }

  var planned = daylight[..week].map(span => Lighting { length: max(span.length(), goal.current) })
  while planned.size < daylight.size {
    first = planned.size
    rest_of_week = List.filled_by(week - first % week, i => OpenDay {
      daylight: daylight[first + i],
      allowance: min(Int(goal.target), planned[first + i - week].length + weekly_limit),
    })

    setting = longest_setting(rest_of_week, planned[first - 1])
    for day in rest_of_week[..setting.days] {
      length = (setting.lights else day.daylight).length()
      planned.push(Lighting { length, lights: setting.lights })
    }
  }

  planned
}

spec fn is_lit_within(day: Lighting, daylight: Span, allowance: Int) -> Bool {
  match day.lights {
    some(lights) => day.length == lights.length() and suits(lights, daylight, allowance)
    none => day.length == daylight.length()
  }
}

spec fn suits(lights: Span, daylight: Span, allowance: Int) -> Bool {
  lights.from <= daylight.from and daylight.to <= lights.to and lights.length() <= allowance
}

// Returns the setting that covers the most of these days, from the first. Lights on wins a tie.
fn longest_setting(days: [OpenDay], day_before: Lighting) -> TimerSetting {
  proved require not days.is_empty()

  // There's always a setting for at least one day.
  claim never panics
  claim 1 <= result.days <= days.size
  claim if result.lights is some(lights) {
    lights.length() >= min(days[0].allowance, day_before.length)
      and every i in 0..result.days { suits(lights, days[i].daylight, days[i].allowance) }
  } else {
    daylight_is_enough(days[..result.days], day_before)
  }

  for count in reverse 1..=days.size {
    if lights_for(days[..count], day_before) is some(lights) {
      return TimerSetting { days: count, lights }
    }

    if can_stay_off(days[..count], day_before) { return TimerSetting { days: count, lights: none } }
  }

  panic("one day's daylight either fits in its allowance, or is longer and needs no lights")
}

// Returns when to have the lights on for all of these days, or none if no one span will do.
fn lights_for(days: [OpenDay], day_before: Lighting) -> Span? {
  require not days.is_empty()

  claim if result is some(lights) {
    lights.length() >= min(days[0].allowance, day_before.length)
      and every day in days { suits(lights, day.daylight, day.allowance) }
  }

  claim if days.size == 1 and days[0].daylight.length() <= days[0].allowance { result is not none }

  var length = days[0].allowance, reach = days[0].daylight
  for i, day in days {
    invariant every earlier in days[..i] {
      length <= earlier.allowance
        and reach.from <= earlier.daylight.from
        and earlier.daylight.to <= reach.to
    }

    length = min(length, day.allowance)
    reach = Span { from: min(reach.from, day.daylight.from), to: max(reach.to, day.daylight.to) }
  }

  // The later days are as long as the first, so only that one can be cut short.
  if length < reach.length() or days[0].is_cut_short(length, day_before.length) { return none }
  if day_before.lights is some(kept)
      and kept.length() == length
      and kept.from <= reach.from
      and reach.to <= kept.to {
    return kept
  }

  sun.lights_around(reach, length)
}

spec fn daylight_is_enough(days: [OpenDay], day_before: Lighting) -> Bool {
  every i in 0..days.size {
    spec previous = if i == 0 { day_before.length } else { days[i - 1].daylight.length() }
    days[i].daylight.length() >= min(days[i].allowance, previous)
  }
}

fn can_stay_off(days: [OpenDay], day_before: Lighting) -> Bool {
  claim result == daylight_is_enough(days, day_before)

  for i, day in days {
    previous = if i == 0 { day_before.length } else { days[i - 1].daylight.length() }
    if day.is_cut_short(day.daylight.length(), previous) { return false }
  }

  true
}

// Hens go off lay when their day shrinks, so it may only shrink as far as its allowance.
fn OpenDay.is_cut_short(self, length: Length, previous: Length) -> Bool {
  length < @allowance and length < previous
}
