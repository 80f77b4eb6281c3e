import ./samples { AnyFlock }

// Returns the weeks from the start date on, when sunrise and sunset each move at a steady rate.
fn season(weeks: Int, at_start: Span, rates: (Int, Int), goal: Goal) -> List<Lighting> {
  daylight = List.filled_by(7 + 7 * weeks, i => Span {
    from: at_start.from + rates.0 * (i - 7),
    to: at_start.to + rates.1 * (i - 7),
  })

  copy lighting(daylight, goal)[7..]
}

fn lit_for(days: Size, from: Int, to: Int) -> List<Lighting> {
  List.filled(days, Lighting { length: to - from, lights: Span { from, to } })
}

const ten_hours = Span { from: 420, to: 1020 }

test "the day grows in weekly steps from the start date, and stops at the target" {
  expect season(4, ten_hours, (0, 0), Goal { target: 640 })
    == lit_for(7, 413, 1028) + lit_for(7, 405, 1035) + lit_for(14, 400, 1040)
}

test "in autumn a week has the least of its allowances, around its longest day" {
  expect season(1, ten_hours, (2, -2), Goal { target: 960 }) == lit_for(7, 411, 1030)
}

test "in spring the lights stay off, if that lasts longer" {
  expect season(1, ten_hours, (-1, 1), Goal { target: 960 })
    == List.filled_by(7, i => Lighting { length: 600 + 2 * i })
}

test "lights that would last as long are on, even if they add nothing" {
  expect season(1, ten_hours, (0, 0), Goal { target: 600 }) == lit_for(7, 420, 1020)
}

test "the lights come on in midweek when the daylight falls to the target" {
  expect season(1, Span { from: 236, to: 1204 }, (1, -1), Goal { target: 961 })
    == List.filled_by(4, i => Lighting { length: 968 - 2 * i }) + lit_for(3, 240, 1201)
}

test "the lights stay where they are until the sun gets past them" {
  expect season(3, ten_hours, (1, 1), Goal { target: 620, current: 620 })
    == lit_for(14, 413, 1033) + lit_for(7, 427, 1047)
}

test "current lighting is climbed from, or cut to the target" {
  expect season(1, ten_hours, (0, 0), Goal { target: 960, current: 840 }) == lit_for(7, 293, 1148)
  expect season(1, ten_hours, (0, 0), Goal { target: 960, current: 1080 }) == lit_for(7, 240, 1200)
}

test "in the polar night the light grows around noon" {
  expect season(2, Span { from: 720, to: 720 }, (0, 0), Goal { target: 960 })
    == lit_for(7, 713, 728) + lit_for(7, 705, 735)
}

// A slow model of "A weekly timer's settings" in NOTES.md. It returns the plan with one more
// setting, which ends before `end`, or none if that isn't allowed.
fn with_setting(
  plan: [Lighting],
  end: Int,
  is_on: Bool,
  daylight: [Span],
  goal: Goal,
) -> List<Lighting>? {
  first = plan.size
  allowances =
    List.filled_by(end - first, i => min(Int(goal.target), plan[first + i - 7].length + 15))
  var longer = copy plan
  if is_on {
    length = try allowances.min()
    sunrise = try daylight[first..end].map(span => span.from).min()
    sunset = try daylight[first..end].map(span => span.to).max()
    if sunset - sunrise > length { return none }
    var on = sunrise - (length - (sunset - sunrise)) / 2
    while on < 0 { on += 1 }
    while on + length > 1440 { on -= 1 }
    if plan[first - 1].lights is some(had) and had.to - had.from == length {
      if had.from <= sunrise and had.to >= sunset { on = had.from }
    }

    longer.append(lit_for(end - first, on, on + length))
  } else {
    longer.append(daylight[first..end].map(span => Lighting { length: span.to - span.from }))
  }

  for day in first..end {
    if longer[day].length < min(allowances[day - first], longer[day - 1].length) { return none }
  }

  longer
}

fn model_lighting(daylight: [Span], goal: Goal) -> List<Lighting> {
  var plan = daylight[..7].map(span => Lighting { length: max(span.to - span.from, goal.current) })
  for week_end in 14..=daylight.size by 7 {
    while plan.size < week_end {
      var best = List<Lighting>()
      for is_on in [true, false] {
        for end in plan.size + 1..=week_end {
          longer = with_setting(plan, end, is_on, daylight, goal) else continue
          if longer.size > best.size { best = longer }
        }
      }

      expect best.size > plan.size

      // The move for off_by tells a week's settings apart by their lights.
      if plan.size % 7 != 0 { expect best[plan.size].lights != plan[plan.size - 1].lights }
      plan = best
    }
  }

  plan
}

test "any flock's year has the model's settings" (any_flock: AnyFlock) {
  flock = any_flock.flock()
  daylight = List.filled_by(54 * 7, i => flock.place.daylight(any_flock.start + i))
  expect lighting(daylight, flock.goal) == model_lighting(daylight, flock.goal)
}

// How far sunrise and sunset move from one day to the next.
data Drift { sunrise: Shift, sunset: Shift }

type Shift = Int where -6 <= it <= 6
type Margin = Int where -40 <= it <= 40

// The goal is close to the daylight, so that ties and near misses are common.
test "a sun that wanders gets the model's settings" (
  drifts: List<Drift>,
  target: Margin,
  current: Margin,
) {
  var daylight = List<Span>()
  var span = each(ten_hours, Span { from: 0, to: 1400 }, Span { from: 720, to: 720 })
  goal = Goal { target: max(span.length() + target, 0), current: max(span.length() + current, 0) }

  for day in 0..35 {
    if not drifts.is_empty() {
      drift = drifts[day % drifts.size]
      from = max(span.from + drift.sunrise, 0)
      span = Span { from, to: (span.to + drift.sunset).clamp(from, 1440) }
    }

    daylight.push(span)
  }

  expect lighting(daylight, goal) == model_lighting(daylight, goal)
}
