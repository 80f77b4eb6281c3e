import ./flocks { Flock }
import ./samples { Barn }

fn rows(flock: Flock, days: Int) -> List<Text> {
  format(schedule.plan(flock, days), flock.zone).lines()[1..].map(line => "{line}")
}

test "the times follow the clocks when they change, and the day's length doesn't" {
  flock = Barn.madison.flock("2027-11-06", "16", current: "16")
  expect format(schedule.plan(flock, 2), flock.zone) == """
    date,sunrise,sunset,natural,lit,on_date,on,off_date,off
    2027-11-06,0738,1744,10:06,16:00,2027-11-06,0441,2027-11-06,2041
    2027-11-07,0639,1643,10:04,16:00,2027-11-07,0341,2027-11-07,1941

    """
}

test "lights that go off after midnight have the next date" {
  expect rows(Barn.reykjavik.flock("2027-06-21", "16"), 1)
    == ["2027-06-21,0255,0005,21:10,21:10,2027-06-21,0255,2027-06-22,0005"]
}

test "the polar night has no sunrise, and a day with no light has no switches" {
  expect rows(Barn.tromso.flock("2027-12-15", "16"), 2)
    == ["2027-12-15,,,0:00,0:00,,,,", "2027-12-16,,,0:00,0:02,2027-12-16,1143,2027-12-16,1145"]
}

test "under the midnight sun each day ends as the next begins" {
  expect rows(Barn.tromso.flock("2027-06-21", "16"), 2) == [
    "2027-06-21,,,24:00,24:00,2027-06-21,0044,2027-06-22,0044",
    "2027-06-22,,,24:00,24:00,2027-06-22,0044,2027-06-23,0044",
  ]
}

test "a date that the zone skipped has no row" {
  samoa = "samoa,-13.83,-171.77,Pacific/Apia,2011-12-29,16,"
  flock = flocks.read_rows(samples.header + samoa)[0].flock()
  expect rows(flock, 2).map(row => "{row[..10]}") == ["2011-12-29", "2011-12-31"]
}
