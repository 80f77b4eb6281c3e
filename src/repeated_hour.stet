// Slides a season's lights out of the hour that repeats when the clocks go back.
import zone { Zone }
import ./day { Day }
import ./flocks { OffBy }
import ./minutes { per_day }
import ./off_by { goes_off_late }

// When the clocks go back, an hour's times come twice, and a timer acts on the first. So HHMM can't
// name a moment in the second pass: the lights would switch an hour early.
pub fn switches_at_repeated_time(day: Day, clocks: Zone) -> Bool {
  day.has_switches() and (is_repeat(day.lights_on(), clocks) or is_repeat(day.lights_off(), clocks))
}

// Returns whether the clocks have already shown the time that they show at this moment.
fn is_repeat(moment: Moment, clocks: Zone) -> Bool {
  clocks.to_moment(clocks.to_local(moment)) is :ambiguous(first, _) and first != moment
}

// A day's lights may slide back into the day before, as far as the moment that its lights go off.
// Otherwise an "on" could be stuck in the second pass, and reach the timer before that "off".
pub fn avoid_repeated_times(season: [Day], off_by: OffBy?, clocks: Zone) -> List<Day> {
  proved require every day in season { day.slide == 0 }
  proved require every i in 1..season.size { season[i].start - season[i - 1].start == 24h }

  claim result.size == season.size
  claim every i in 0..season.size { is_same_but_for_slide(result[i], season[i]) }
  claim every i in 1..season.size { result[i - 1].lights_off() <= result[i].lights_on() }
  claim if off_by is some(due) {
    every i in 0..season.size {
      is_not_needlessly_late(result[i], earliest_on(result, i), due, clocks)
    }
  }

  var slid = List<Day>()
  for day in season {
    earliest = slid.last()?.lights_off() else day.start
    slid.push(avoiding_repeated_times(day, earliest, off_by, clocks))
  }

  slid
}

// Slides the lights as little as it can to keep both switches out of that second pass, and to keep
// a day that's in time from being late. If they have no room to slide, they stay where they are,
// and the log warns of it.
fn avoiding_repeated_times(day: Day, earliest: Moment, off_by: OffBy?, clocks: Zone) -> Day {
  proved require day.slide == 0

  claim is_same_but_for_slide(result, day)
  claim if day.lights_on() >= earliest { result.lights_on() >= earliest }
  claim if off_by is some(due) { is_not_needlessly_late(result, earliest, due, clocks) }

  if not switches_at_repeated_time(day, clocks) { return day }
  if off_by is some(due)
      and not goes_off_late(day, due, clocks)
      and nearest_way_out(day, earliest, due, clocks) is some(in_time) {
    return in_time
  }

  nearest_way_out(day, earliest, none, clocks) else day
}

// Returns the lights after the smallest slide that gets them out of the second pass, and has them
// off by `off_by` if there's one. The later slide wins a tie.
fn nearest_way_out(day: Day, earliest: Moment, off_by: OffBy?, clocks: Zone) -> Day? {
  claim if result is some(slid) {
    is_same_but_for_slide(slid, day) and is_way_out(slid, earliest, off_by, clocks)
  } else {
    every slide in 1 - per_day..per_day {
      if slide != 0 and day.slid_by(slide) is some(slid) {
        not is_way_out(slid, earliest, off_by, clocks)
      }
    }
  }

  for distance in 1..per_day {
    for slide in [distance, -distance] {
      slid = day.slid_by(slide) else continue
      if is_way_out(slid, earliest, off_by, clocks) { return slid }
    }
  }

  none
}

fn is_way_out(day: Day, earliest: Moment, off_by: OffBy?, clocks: Zone) -> Bool {
  day.lights_on() >= earliest
    and not switches_at_repeated_time(day, clocks)
    and not (off_by is some(due) and goes_off_late(day, due, clocks))
}

spec fn is_same_but_for_slide(a: Day, b: Day) -> Bool {
  a.start == b.start
    and a.daylight == b.daylight
    and a.lights == b.lights
    and a.are_lights_off == b.are_lights_off
}

// The day is in time, or would be late where it was, or has no way out that's in time.
pub spec fn is_not_needlessly_late(
  day: Day,
  earliest: Moment,
  off_by: OffBy,
  clocks: Zone,
) -> Bool {
  not goes_off_late(day, off_by, clocks)
    or day.slid_by(0) is some(unslid) and goes_off_late(unslid, off_by, clocks)
    or every slide in 1 - per_day..per_day {
      if day.slid_by(slide) is some(other) {
        other.lights_on() < earliest
          or switches_at_repeated_time(other, clocks)
          or goes_off_late(other, off_by, clocks)
      }
    }
}

// A day's lights can't come on before the last day's go off, or before the season begins.
pub spec fn earliest_on(season: [Day], i: Int) -> Moment {
  require 0 <= i < season.size

  if i == 0 { season[0].start } else { season[i - 1].lights_off() }
}
