// Finds a flock's off_by time on the barn's clocks.
import time
import zone { LocalTime, Zone }
import ./flocks { OffBy }
import ./minutes { per_day, per_hour }

// Returns when the lights should be off on this date. If the clocks show the time twice, a timer
// acts on the first. If they skip it, it's their last minute before they jump.
pub fn on_date(date: time.Date, off_by: OffBy, clocks: Zone) -> Moment {
  // If the clocks show that time on that date, this is the first moment that they do.
  claim every t: Moment {
    if 0 < date.year < 9999 and shows_off_by(t, date, off_by, clocks) {
      result <= t and shows_off_by(result, date, off_by, clocks)
    }
  }

  wall = LocalTime { date, time: time.TimeOfDay.from_ms_since_midnight(off_by * 60_000) }
  match clocks.to_moment(wall) {
    :unique(moment) | :ambiguous(moment, _) => moment
    :skipped(earlier, _) => (clocks.next_change(earlier) else panic("the clocks jump")) - 1m
  }
}

spec fn shows_off_by(t: Moment, date: time.Date, off_by: Int, clocks: Zone) -> Bool {
  t.micros() + clocks.offset_at(t).seconds * 1_000_000
    == (time.epoch_day(date) * 1440 + off_by) * 60_000_000
}

// Returns whether a switch that's written as `wall`, without its seconds, is later than off_by on
// this date.
pub fn is_missed_by(wall: LocalTime, date: time.Date, off_by: OffBy) -> Bool {
  time.days_between(date, wall.date) * per_day + wall.time.hour * per_hour + wall.time.minute
    > off_by
}
