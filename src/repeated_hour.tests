import server/scenarios { run_command }
import ./flocks { Flock, Timer }
import ./main { with_flocks }
import ./off_by { late_warning }
import ./report { expect_log, lines_of }
import ./samples { Barn, on_weekly_timer, with_off_by }
import ./saved { file_rows, switch_times }
import ./schedule

test "lights that would come on in the repeated hour slide to its nearer end" {
  // Finland's clocks go back from 04:00 to 03:00. These would have come on at 03:44 and 03:14.
  expect file_rows(Barn.joensuu.flock("2027-10-31", "16", current: "16"), 1)[0]
    .ends_with(",16:00,2027-10-31,0400,2027-10-31,2000")
  expect file_rows(Barn.joensuu.flock("2027-10-31", "17", current: "17"), 1)[0]
    .ends_with(",17:00,2027-10-31,0359,2027-10-31,1959")
}

test "lights that have no other way out of the repeated hour come on before solar midnight" {
  // Alaska's clocks go back from 02:00 to 01:00, which is when this barn's solar day begins.
  expect file_rows(Barn.anchorage.flock("2027-11-06", "23:30", current: "23:30"), 2) == [
    "2027-11-06,0941,1745,8:04,23:30,2027-11-06,0200,2027-11-07,0130",
    "2027-11-07,0844,1642,7:58,23:30,2027-11-07,0159,2027-11-08,0029",
  ]
}

test "a switch that's moved out of a repeated hour has a row for that one day" {
  flock = on_weekly_timer(Barn.joensuu.flock("2027-10-29", "16", current: "16"))
  expect file_rows(flock, 7).map(row => "{row.last_bytes(42)}") == [
    "2027-10-29,0444,2027-10-29,2044,2027-10-30",
    "2027-10-31,0400,2027-10-31,2000,2027-10-31",
    "2027-11-01,0344,2027-11-01,1944,2027-11-04",
  ]
}

test "a weekly timer's switch is moved out of a repeated hour for that day alone" {
  // Finland's clocks go back on the third day.
  days = schedule.plan(on_weekly_timer(Barn.joensuu.flock("2027-10-29", "16", current: "16")), 7)
  expect days.all(day => day.lights == days[0].lights)
  expect days.map(day => day.slide != 0) == [false, false, true, false, false, false, false]
}

test "lights that stay off have no switch in a repeated hour, even if the sun rises in it" {
  flock = Barn.troll.flock("2027-10-31", "16")
  expect switches_at_repeated_time(schedule.plan(flock, 1)[0], flock.zone)
  expect not switches_at_repeated_time(schedule.plan(on_weekly_timer(flock), 1)[0], flock.zone)
}

test "the log warns when lights that are on all day can't avoid a repeated time" with scenarios {
  with_flocks(Barn.azores.row("2027-10-31", "24", "24"), () => {
    run = run_command("flocks.csv out --days 2")
    expect (run.exit_code, run.stdout) == (0, "planned 1 of 1 flock\n")
    expect lines_of("azores", run.stderr)[0]
      == "warn: the clocks go back, and a switch is at the second of two equal times "
        + `from="2027-10-31" to="2027-10-31" days=1`
  })
}

// With off_by, which moves the lights first.

test "after off_by's move, a switch leaves the repeated hour by the nearer end that's in time" {
  // These would have come on at 01:15 and 01:45, after the clocks went back from 02:00 to 01:00.
  flock = Barn.madison.flock("2027-11-07", "17", current: "17")
  expect switch_times(with_off_by(flock, "18:15"), 2) == ["0159-1759", "0115-1815"]
  expect switch_times(with_off_by(flock, "18:45"), 2) == ["0159-1759", "0145-1845"]
}

test "a day that's late anyway leaves the repeated hour by its nearer end" {
  // These would have come on at 01:43, and gone off at sunset.
  flock = Barn.madison.flock("2027-11-07", "15", current: "15")
  expect switch_times(with_off_by(flock, "16:00"), 1) == ["0200-1700"]
}

test "a day that's in time stays so as it leaves the repeated hour, on either timer" {
  // The lights would have come on at 01:30, after the clocks went back, and the sun sets at 16:43.
  flock = Flock { ..Barn.madison.flock("2027-11-07", "16", current: "16"), timer: each(Timer.all) }
  expect switch_times(with_off_by(flock, "17:30"), 2) == ["0159-1659", "0130-1730"]
}

test "leaving the repeated hour makes a day late if staying in time would cut into the daylight" {
  flock = Barn.madison.flock("2027-11-07", "15:30", current: "15:30")
  timed = with_off_by(Flock { ..flock, timer: each(Timer.all) }, "17:00")
  expect switch_times(timed, 2) == ["0200-1730", "0130-1700"]
}

test "in the polar night, lights that off_by moved before noon needn't go back to it as they slide" {
  // Solar noon is at 12:35, and the lights would have come on just after the clocks went back.
  flock = Barn.thule.flock("2027-11-06", "10:55", "10:55")
  expect switch_times(with_off_by(flock, "12:00"), 3) == ["0135-1230", "0159-1154", "0105-1200"]
}

test "a day that stays in time as it leaves the repeated hour gets no warning" with scenarios {
  expect_log(Barn.madison.row("2027-11-05", "16", "16"), off_by: "17:30", days: 7, lines: [
    late_warning("2027-11-05", "2027-11-06", 2),
    `info: planned days=7 target_reached="2027-11-05"`,
  ])
  expect_log(Barn.madison.row("2027-11-06", "17", "17"), off_by: "18:45", days: 3, lines: [
    `info: planned days=3 target_reached="2027-11-06"`,
  ])
}
