import ./samples { Barn, on_weekly_timer }
import ./saved { file_for, file_rows }

test "the times follow the clocks when they change, and the day's length doesn't" {
  flock = Barn.madison.flock("2027-11-06", "16", current: "16")
  expect file_for(flock, 2) == """
    date,sunrise,sunset,natural,lit,on_date,on,off_date,off
    2027-11-06,0738,1744,10:06,16:00,2027-11-06,0441,2027-11-06,2041
    2027-11-07,0639,1643,10:04,16:00,2027-11-07,0341,2027-11-07,1941

    """
}

test "lights that go off after midnight have the next date" {
  expect file_rows(Barn.reykjavik.flock("2027-06-21", "16"), 1)
    == ["2027-06-21,0255,0005,21:10,21:10,2027-06-21,0255,2027-06-22,0005"]
}

test "the polar night has no sunrise, and a day with no light has no switches" {
  expect file_rows(Barn.tromso.flock("2027-12-15", "16"), 2)
    == ["2027-12-15,,,0:00,0:00,,,,", "2027-12-16,,,0:00,0:02,2027-12-16,1143,2027-12-16,1145"]
}

test "under the midnight sun each day ends as the next begins" {
  expect file_rows(Barn.tromso.flock("2027-06-21", "16"), 2) == [
    "2027-06-21,,,24:00,24:00,2027-06-21,0044,2027-06-22,0044",
    "2027-06-22,,,24:00,24:00,2027-06-22,0044,2027-06-23,0044",
  ]
}

test "a date that the zone skipped has no row" {
  flock = Barn.samoa.flock("2011-12-29", "16")
  expect file_rows(flock, 2).map(row => "{row[..10]}") == ["2011-12-29", "2011-12-31"]
}

test "a weekly timer's file has a row only where the times change" {
  flock = on_weekly_timer(Barn.madison.flock("2027-09-01", "16"))
  lines = file_for(flock, 365).lines().map(line => "{line}")
  expect lines.size == 1 + 14
  expect lines[..2] + lines[12..] == [
    "date,sunrise,sunset,natural,lit,on_date,on,off_date,off,until",
    "2027-09-01,0621,1933,13:12,13:30,2027-09-01,0612,2027-09-01,1942,2027-09-07",
    "2027-11-10,0643,1639,9:56,16:00,2027-11-10,0341,2027-11-10,1941,2028-03-11",
    "2028-03-12,0713,1902,11:49,16:00,2028-03-12,0441,2028-03-12,2041,2028-06-20",
    "2028-06-21,0518,2041,15:23,16:00,2028-06-21,0500,2028-06-21,2100,2028-08-30",
  ]
}

test "a weekly row's switches are empty while the lights stay off" {
  expect file_rows(on_weekly_timer(Barn.fen.flock("2027-07-12", "16:00")), 28) == [
    "2027-07-12,0452,2118,16:26,16:26,,,,,2027-07-22",
    "2027-07-23,0506,2105,15:59,16:00,2027-07-23,0506,2027-07-23,2106,2027-08-08",
  ]
}

test "a weekly row's switches are empty when the lights would be on for no time at all" {
  expect file_rows(on_weekly_timer(Barn.tromso.flock("2027-12-15", "0")), 10)
    == ["2027-12-15,,,0:00,0:00,,,,,2027-12-24"]
}
