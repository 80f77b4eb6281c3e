import ./flocks { Flock }
import ./samples { Barn, on_weekly_timer, with_off_by }
import ./saved { file_for, file_rows, switch_times }

test "the times follow the clocks when they change, and the day's length doesn't" {
  flock = Barn.madison.flock("2027-11-06", "16", current: "16")
  expect file_for(flock, 2) == """
    date,sunrise,sunset,natural,lit,on_date,on,off_date,off
    2027-11-06,0738,1744,10:06,16:00,2027-11-06,0441,2027-11-06,2041
    2027-11-07,0639,1643,10:04,16:00,2027-11-07,0341,2027-11-07,1941

    """
}

test "lights that go off after midnight have the next date" {
  expect file_rows(Barn.reykjavik.flock("2027-06-21", "16"), 1)
    == ["2027-06-21,0255,0005,21:10,21:10,2027-06-21,0255,2027-06-22,0005"]
}

test "the polar night has no sunrise, and a day with no light has no switches" {
  expect file_rows(Barn.tromso.flock("2027-12-15", "16"), 2)
    == ["2027-12-15,,,0:00,0:00,,,,", "2027-12-16,,,0:00,0:02,2027-12-16,1143,2027-12-16,1145"]
}

test "under the midnight sun each day ends as the next begins" {
  expect file_rows(Barn.tromso.flock("2027-06-21", "16"), 2) == [
    "2027-06-21,,,24:00,24:00,2027-06-21,0044,2027-06-22,0044",
    "2027-06-22,,,24:00,24:00,2027-06-22,0044,2027-06-23,0044",
  ]
}

test "a date that the zone skipped has no row" {
  flock = Barn.samoa.flock("2011-12-29", "16")
  expect file_rows(flock, 2).map(row => "{row[..10]}") == ["2011-12-29", "2011-12-31"]
}

test "lights that would come on in the repeated hour slide to its nearer end" {
  // Finland's clocks go back from 04:00 to 03:00. These would have come on at 03:44 and 03:14.
  expect file_rows(Barn.joensuu.flock("2027-10-31", "16", current: "16"), 1)[0]
    .ends_with(",16:00,2027-10-31,0400,2027-10-31,2000")
  expect file_rows(Barn.joensuu.flock("2027-10-31", "17", current: "17"), 1)[0]
    .ends_with(",17:00,2027-10-31,0359,2027-10-31,1959")
}

test "lights that have no other way out of it come on before solar midnight" {
  // Alaska's clocks go back from 02:00 to 01:00, which is when this barn's solar day begins.
  expect file_rows(Barn.anchorage.flock("2027-11-06", "23:30", current: "23:30"), 2) == [
    "2027-11-06,0941,1745,8:04,23:30,2027-11-06,0200,2027-11-07,0130",
    "2027-11-07,0844,1642,7:58,23:30,2027-11-07,0159,2027-11-08,0029",
  ]
}

test "a weekly timer's file has a row only where the times change" {
  flock = on_weekly_timer(Barn.madison.flock("2027-09-01", "16"))
  lines = file_for(flock, 365).lines().map(line => "{line}")
  expect lines.size == 1 + 14
  expect lines[..2] + lines[12..] == [
    "date,sunrise,sunset,natural,lit,on_date,on,off_date,off,until",
    "2027-09-01,0621,1933,13:12,13:30,2027-09-01,0612,2027-09-01,1942,2027-09-07",
    "2027-11-10,0643,1639,9:56,16:00,2027-11-10,0341,2027-11-10,1941,2028-03-11",
    "2028-03-12,0713,1902,11:49,16:00,2028-03-12,0441,2028-03-12,2041,2028-06-20",
    "2028-06-21,0518,2041,15:23,16:00,2028-06-21,0500,2028-06-21,2100,2028-08-30",
  ]
}

test "its switches are empty while the lights stay off" {
  expect file_rows(on_weekly_timer(Barn.fen.flock("2027-07-12", "16:00")), 28) == [
    "2027-07-12,0452,2118,16:26,16:26,,,,,2027-07-22",
    "2027-07-23,0506,2105,15:59,16:00,2027-07-23,0506,2027-07-23,2106,2027-08-08",
  ]
}

test "and when they'd be on for no time at all" {
  expect file_rows(on_weekly_timer(Barn.tromso.flock("2027-12-15", "0")), 10)
    == ["2027-12-15,,,0:00,0:00,,,,,2027-12-24"]
}

test "a switch that's moved out of a repeated hour has a row for that one day" {
  flock = on_weekly_timer(Barn.joensuu.flock("2027-10-29", "16", current: "16"))
  expect file_rows(flock, 7).map(row => "{row.last_bytes(42)}") == [
    "2027-10-29,0444,2027-10-29,2044,2027-10-30",
    "2027-10-31,0400,2027-10-31,2000,2027-10-31",
    "2027-11-01,0344,2027-11-01,1944,2027-11-04",
  ]
}

test "only then is a switch moved out of a repeated hour, to the nearer end that's in time" {
  // These would have come on at 01:15 and 01:45, after the clocks went back from 02:00 to 01:00.
  flock = Barn.madison.flock("2027-11-07", "17", current: "17")
  expect switch_times(with_off_by(flock, "18:15"), 2) == ["0159-1759", "0115-1815"]
  expect switch_times(with_off_by(flock, "18:45"), 2) == ["0159-1759", "0145-1845"]
}

test "or just to the nearer end, if the day is late anyway" {
  // These would have come on at 01:43, and gone off at sunset.
  flock = Barn.madison.flock("2027-11-07", "15", current: "15")
  expect switch_times(with_off_by(flock, "16:00"), 1) == ["0200-1700"]
}

test "nor do they go back to noon to get out of a repeated hour" {
  // Solar noon is at 12:35, and the lights would have come on just after the clocks went back.
  flock = Barn.thule.flock("2027-11-06", "10:55", "10:55")
  expect switch_times(with_off_by(flock, "12:00"), 3) == ["0135-1230", "0159-1154", "0105-1200"]
}

test "a day that's in time stays so as it leaves the repeated hour, on either timer" {
  // The lights would have come on at 01:30, after the clocks went back, and the sun sets at 16:43.
  flock = Flock { ..Barn.madison.flock("2027-11-07", "16", current: "16"), timer: each(Timer.all) }
  expect switch_times(with_off_by(flock, "17:30"), 2) == ["0159-1659", "0130-1730"]
}

test "unless it would then go off before sunset" {
  flock = Barn.madison.flock("2027-11-07", "15:30", current: "15:30")
  timed = with_off_by(Flock { ..flock, timer: each(Timer.all) }, "17:00")
  expect switch_times(timed, 2) == ["0200-1730", "0130-1700"]
}
