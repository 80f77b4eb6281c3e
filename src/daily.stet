// Decides how long each day is lit on a timer that takes new times every day.
import ./goal { Goal, week, weekly_limit }
import ./minutes { Length }

// Returns the lit length of each day. The weekly limit looks back seven days, so both lists begin
// with the week before the start date, which the planner can't change.
pub fn lit_lengths(natural: [Length], goal: Goal) -> List<Length> {
  require natural.size >= week

  claim result.size == natural.size
  claim every day in 0..7 { result[day] == max(natural[day], goal.current) }

  // Only the sun may break the weekly limit or pass the target, and then the lights add nothing.
  claim every day in 7..result.size {
    result[day] >= natural[day]
      and (result[day] <= result[day - 7] + 15 or result[day] == natural[day])
      and (result[day] <= goal.target or result[day] == natural[day])
  }

  // The climb starts from the light that the flock has, and then takes all that the limit allows.
  claim if result.size > 7 { result[7] == max(natural[7], min(goal.current, goal.target)) }
  claim every day in 8..min(result.size, 14) {
    spec spread = result[7] + 15 * (day - 7) / 7
    result[day] == max(natural[day], min(goal.target, min(spread, result[day - 7] + 15)))
  }

  claim every day in 14..result.size { result[day] >= min(goal.target, result[day - 7] + 15) }

  // Hens go off lay when their day shrinks, so none loses lighting that its target has room for.
  claim every day in 7..result.size { result[day] >= min(goal.current, goal.target) }

  var lit = List<Length>()
  for day, daylight in natural {
    if day < week {
      lit.push(max(daylight, goal.current))
      continue
    }

    var allowed = min(Int(goal.target), lit[day - week] + weekly_limit)
    if day < 2 * week {
      allowed = min(allowed, first_week_limit(max(natural[week], goal.current), day - week))
    }

    lit.push(max(Int(daylight), allowed))
  }

  lit
}

// Spreads the first week's gain over its days. Each later week repeats that pattern, so the day
// grows by two or three minutes at a time, and not by a quarter of an hour at once.
fn first_week_limit(starting_length: Length, days_since_start: Int) -> Int {
  starting_length + weekly_limit * days_since_start / week
}
