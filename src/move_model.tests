// A slow model of the move for off_by and the move out of a repeated hour, from their sections of
// NOTES.md. Keep it apart from off_by.stet and repeated_hour.stet, which it checks.
import time
import zone { Zone }
import ./day { Day, with_lights, with_slide }
import ./flocks { Flock, OffBy, Timer }
import ./goal { Goal }
import ./minutes
import ./samples { AnyFlock, Barn, awkward_barns, barns_whose_clocks_change, with_off_by }
import ./schedule
import ./sun { Span }

// Watches the clocks, and returns the day's last minute before they first show a later time.
fn last_minute_in_time(day: Day, off_by: Int, clocks: Zone) -> Int {
  limit = (day.date(clocks), off_by / 60, off_by % 60)
  var minute = -120
  loop {
    wall = clocks.to_local(day.start + 1m * (minute + 1))
    if (wall.date, Int(wall.time.hour), Int(wall.time.minute)) > limit { return minute }
    minute += 1
  }
}

// Moves these days' lights a minute at a time, for as long as they're late and all of them can go.
fn model_move(days: [Day], last_minute: Int) -> List<Day> {
  var lights = days[0].lights
  while days[0].has_switches()
      and lights.to > last_minute
      and lights.from > 0
      and days.all(day => day.natural() == 0 or lights.to > day.daylight.to) {
    lights = Span { from: lights.from - 1, to: lights.to - 1 }
  }

  days.map(day => if day.has_switches() { with_lights(day, lights) } else { day })
}

// Whether the clocks showed this moment's time before they last went back.
fn model_is_repeat(moment: Moment, clocks: Zone) -> Bool {
  went_back = 1s * (clocks.offset_at(moment - 24h).seconds - clocks.offset_at(moment).seconds)
  went_back > 0s and clocks.to_local(moment - went_back) == clocks.to_local(moment)
}

fn model_has_repeat(day: Day, clocks: Zone) -> Bool {
  model_is_repeat(day.lights_on(), clocks) or model_is_repeat(day.lights_off(), clocks)
}

fn model_is_in_time(day: Day, off_by: Int, clocks: Zone) -> Bool {
  clocks.format("%F %H%M", day.lights_off()) <= "{day.date(clocks)} {minutes.to_hhmm(off_by)}"
}

// Lists every move that gets the lights out of the repeated hour, and then chooses among them.
fn model_way_out(day: Day, earliest: Moment, off_by: Int, clocks: Zone) -> Day {
  if not day.has_switches() or not model_has_repeat(day, clocks) { return day }
  may_pass_noon = day.natural() == 0 and day.lights.to < day.daylight.to
  var allowed = List<Day>()
  for slide in reverse -1440..=1440 {
    (on, off) = (day.lights.from + slide, day.lights.to + slide)
    if on > day.daylight.from or off > 1440 or off < day.daylight.to and not may_pass_noon {
      continue
    }

    moved = with_slide(day, slide)
    if moved.lights_on() >= earliest and not model_has_repeat(moved, clocks) { allowed.push(moved) }
  }

  in_time = allowed.filter(moved => model_is_in_time(moved, off_by, clocks))
  if model_is_in_time(day, off_by, clocks) and not in_time.is_empty() { allowed = in_time }
  allowed.min_by(moved => moved.slide.abs()) else day
}

fn expect_plan_matches_model(flock: Flock, season: Int) {
  off_by = flock.off_by else panic("the flock has a time")
  unmoved =
    schedule.plan(Flock { ..flock, off_by: none }, season + 7).map(day => with_slide(day, 0))
  var moved = List<Day>()
  for days in unmoved.chunks(if flock.timer is :weekly { 7 } else { 1 }) {
    for setting in days.chunks_by(day => (day.are_lights_off, day.lights)) {
      for together in setting.chunks_by(day => last_minute_in_time(day, off_by, flock.zone)) {
        moved.append(model_move(together, last_minute_in_time(together[0], off_by, flock.zone)))
      }
    }
  }

  for i in 0..season {
    earliest = if i == 0 { moved[0].start } else { moved[i - 1].lights_off() }
    moved[i] = model_way_out(moved[i], earliest, off_by, flock.zone)
  }

  expect schedule.plan(flock, season) == moved[..season]
}

type UpToTenWeeks = Int where 1 <= it <= 70

test "off_by moves any flock's lights as the model does" (
  any_flock: AnyFlock,
  timer: Timer,
  off_by: OffBy,
  days: UpToTenWeeks,
) {
  expect_plan_matches_model(Flock { ..any_flock.flock(), timer, off_by }, days)
}

test "off_by moves the awkward barns' lights as the model does, as their clocks change" {
  length = each("14", "21")
  flock = each(awkward_barns).flock(each("2027-03-10", "2027-10-01"), length, current: length)
  timed = Flock { ..flock, timer: each(Timer.all) }
  expect_plan_matches_model(with_off_by(timed, each("12:00", "18:00", "23:30")), 45)
}

test "the model agrees where the clocks repeat or skip off_by, skip a date, or have odd seconds" {
  (barn, start) = each(
    (Barn.cairo, "2027-10-25"),
    (Barn.nuuk, "2027-03-24"),
    (Barn.samoa, "2011-12-26"),
    (Barn.monrovia, "1972-01-03"),
    (Barn.utqiagvik, "2027-11-15"),
  )
  length = each("16", "22", "23:15", "24")
  flock = barn.flock(start, length, current: length)
  timed = Flock { ..flock, timer: each(Timer.all) }
  expect_plan_matches_model(with_off_by(timed, each("12:00", "22:59", "23:00", "23:45")), 10)
}

test "the model agrees where off_by has the lights come on, or go off, around a repeated hour" {
  barn = each(barns_whose_clocks_change)
  change = barn.clock_change(:back)
  start = time.date(change - 48h)
  flock = Flock { ..barn.flock("{start}", "16", current: "16"), timer: each(Timer.all) }
  for length in 10 * 60..=24 * 60 by 35 {
    for off_by in 12 * 60..24 * 60 by 25 {
      goal = Goal { target: length, current: length }
      expect_plan_matches_model(Flock { ..flock, goal, off_by }, 4)
    }
  }
}
