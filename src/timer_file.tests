import ./flocks { Flock }
import ./samples { Barn }

fn rows(flock: Flock, days: Int) -> List<Text> {
  format(schedule.plan(flock, days), flock.zone).lines()[1..].map(line => "{line}")
}

test "the times follow the clocks when they change, and the day's length doesn't" {
  flock = Barn.madison.flock("2027-11-06", "16", current: "16")
  expect format(schedule.plan(flock, 2), flock.zone) == """
    date,sunrise,sunset,natural,lit,on_date,on,off_date,off
    2027-11-06,0738,1744,10:06,16:00,2027-11-06,0441,2027-11-06,2041
    2027-11-07,0639,1643,10:04,16:00,2027-11-07,0341,2027-11-07,1941

    """
}

test "lights that go off after midnight have the next date" {
  expect rows(Barn.reykjavik.flock("2027-06-21", "16"), 1)
    == ["2027-06-21,0255,0005,21:10,21:10,2027-06-21,0255,2027-06-22,0005"]
}

test "the polar night has no sunrise, and a day with no light has no switches" {
  expect rows(Barn.tromso.flock("2027-12-15", "16"), 2)
    == ["2027-12-15,,,0:00,0:00,,,,", "2027-12-16,,,0:00,0:02,2027-12-16,1143,2027-12-16,1145"]
}

test "under the midnight sun each day ends as the next begins" {
  expect rows(Barn.tromso.flock("2027-06-21", "16"), 2) == [
    "2027-06-21,,,24:00,24:00,2027-06-21,0044,2027-06-22,0044",
    "2027-06-22,,,24:00,24:00,2027-06-22,0044,2027-06-23,0044",
  ]
}

test "a date that the zone skipped has no row" {
  samoa = "samoa,-13.83,-171.77,Pacific/Apia,2011-12-29,16,"
  flock = flocks.read_rows(samples.header + samoa)[0].flock()
  expect rows(flock, 2).map(row => "{row[..10]}") == ["2011-12-29", "2011-12-31"]
}

test "lights that would come on in the repeated hour slide to its nearer end" {
  // Finland's clocks go back from 04:00 to 03:00. These would have come on at 03:44 and 03:14.
  expect rows(Barn.joensuu.flock("2027-10-31", "16", current: "16"), 1)[0]
    .ends_with(",16:00,2027-10-31,0400,2027-10-31,2000")
  expect rows(Barn.joensuu.flock("2027-10-31", "17", current: "17"), 1)[0]
    .ends_with(",17:00,2027-10-31,0359,2027-10-31,1959")
}

// Does what a timer would with a date and a time: it acts when the clock first shows them.
fn when_timer_acts(date: Str, time_text: Str, clocks: Zone) -> Moment {
  wall = zone.parse("%Y-%m-%d %H%M", "{date} {time_text}") else panic("that isn't a date and time")
  match wall.moment_in(clocks) {
    :unique(moment) | :ambiguous(moment, _) => moment
    :skipped(_, _) => panic("the clock never shows that time")
  }
}

type UpTo23Hours = Int where 1 <= it <= 23 * 60

// Lights that are on for longer may have no room to avoid a repeated time. main.tests has that
// case.
test "a timer that follows the file switches at the planned moments" (
  barn: Barn,
  target: UpTo23Hours,
) {
  length = minutes.format_length(target)
  flock = barn.flock("2027-01-01", length, current: length)
  days = schedule.plan(flock, 365)
  var file = csv.named_reader(format(days, flock.zone), ',')
  for day in days {
    expect file.next()
    [_, _, _, _, lit, on_date, on, off_date, off] = file.row else panic("a row has nine cells")
    expect minutes.parse_length(lit) == day.lit()
    expect when_timer_acts(on_date, on, flock.zone) == day.moment_at(day.lights.from)
    expect when_timer_acts(off_date, off, flock.zone) == day.moment_at(day.lights.to)
  }

  expect not file.next()
}
