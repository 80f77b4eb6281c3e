import tzdata
import server/scenarios { read_file, run_command }
import ./goal { Goal }
import ./main { with_flocks }
import ./report { expect_log, lines_of, stretch_lines }
import ./samples { AnyFlock, Barn, extended, on_weekly_timer, with_off_by }
import ./saved { file_for, file_rows, saved_rows, switch_times }
import ./schedule { UpToAYear }

// The deadline.

// Returns the deadline for 23:30, as the clocks show it and with their offset from UTC.
fn half_past_eleven(zone_name: Str, date_text: Str) -> Text {
  clocks = tzdata.load(zone_name) else panic("that's a zone")
  date = time.Date.parse(date_text) else panic("that's a date")
  clocks.format("%F %R %z", deadline_on(date, 23 * 60 + 30, clocks))
}

test "the deadline follows the clocks" {
  expect half_past_eleven("America/Chicago", "2027-11-06") == "2027-11-06 23:30 -0500"
  expect half_past_eleven("America/Chicago", "2027-11-07") == "2027-11-07 23:30 -0600"
}

test "the deadline is the first of two equal times, as when Egypt's clocks go back" {
  expect half_past_eleven("Africa/Cairo", "2027-10-28") == "2027-10-28 23:30 +0300"
}

test "a skipped deadline is just before the jump, as in Greenland at 23:00" {
  expect half_past_eleven("America/Nuuk", "2027-03-27") == "2027-03-27 22:59 -0200"
}

// The move on a daily timer.

test "off_by moves the lights earlier, to that time on the barn's clocks" {
  flock = with_off_by(Barn.madison.flock("2027-11-01", "16", current: "16"), "19:00")
  expect switch_times(flock, 28) == List.filled(28, "0300-1900")
}

test "off_by leaves lights that are already off by then" {
  flock = Barn.madison.flock("2027-11-06", "16", current: "16")
  expect switch_times(with_off_by(flock, "20:40"), 2) == ["0440-2040", "0341-1941"]
  expect file_for(with_off_by(flock, each("20:41", "23:59")), 2) == file_for(flock, 2)
}

test "off_by stops moving the lights when they come on at solar midnight" {
  flock = with_off_by(Barn.madison.flock("2027-12-01", "20", current: "20"), "18:00")
  expect file_rows(flock, 7)[0] == "2027-12-01,0709,1624,9:15,20:00,2027-11-30,2358,2027-12-01,1958"
}

test "off_by stops moving the lights when they go off at sunset" {
  flock = with_off_by(Barn.madison.flock("2027-09-01", "16", current: "16"), "19:00")
  expect file_rows(flock, 1) == ["2027-09-01,0621,1933,13:12,16:00,2027-09-01,0333,2027-09-01,1933"]
}

test "lights that would go off after midnight are moved back to their own date" {
  flock = with_off_by(Barn.kashgar.flock("2027-12-01", "20", current: "20"), "23:30")
  expect file_rows(flock, 1)[0].ends_with(",20:00,2027-12-01,0330,2027-12-01,2330")
}

test "the file has the very time of off_by, even on clocks with odd seconds" {
  flock = Barn.monrovia.flock("1972-01-01", "16", "16")
  expect switch_times(with_off_by(flock, "19:00"), 14).all(times => times.ends_with("-1900"))
}

// The move on a weekly timer.

fn weekly_times(flock: Flock, off_by: Str, days: Int) -> List<Text> {
  switch_times(with_off_by(on_weekly_timer(flock), off_by), days)
}

test "a weekly timer that keeps to off_by needs no new row when the clocks change" {
  flock = on_weekly_timer(Barn.madison.flock("2027-11-01", "16", current: "16"))
  expect file_rows(with_off_by(flock, "19:00"), 28)
    == ["2027-11-01,0732,1750,10:18,16:00,2027-11-01,0300,2027-11-01,1900,2027-11-28"]
}

test "a weekly timer's day grows in the morning once it reaches off_by" {
  expect weekly_times(Barn.madison.flock("2027-11-15", "16", current: "12"), "18:00", 28)
    == ["0535-1750", "0529-1759", "0515-1800", "0500-1800"]
}

test "a setting's days stop together at their latest sunset, even one that's past the season" {
  flock = Barn.madison.flock("2027-04-01", "16", current: "16")
  expect schedule.plan(flock, 7)
      .map(day => flock.zone.format("%H%M", day.moment_at(day.daylight.to)))
    == ["1924", "1926", "1927", "1928", "1929", "1930", "1931"]
  expect weekly_times(flock, each("18:00", "19:27"), each(1, 7)) == ["0331-1931"]
  expect weekly_times(flock, "19:27", 14) == ["0331-1931", "0339-1939"]
}

test "a setting's days on each side of a clock change stop at their own latest sunset" {
  flock = Barn.madison.flock("2027-11-01", "16", current: "16")
  expect weekly_times(flock, "16:45", 7) == ["0150-1750", "0145-1645"]
}

test "off_by doesn't move lights that stay off" {
  flock = Barn.fen.flock("2027-07-12", "16:00")
  expect weekly_times(flock, "19:00", 11) == ["-"]
}

// A keeper who sets the timer by hand shouldn't have to do so in midweek for off_by's sake.
test "while the clocks stay as they are, off_by splits no setting" (
  any_flock: AnyFlock,
  off_by: OffBy,
) {
  flock = Flock { ..on_weekly_timer(any_flock.flock()), zone: Zone.new_utc() }
  (unmoved, moved) = (schedule.plan(flock, 365), schedule.plan(Flock { ..flock, off_by }, 365))
  for i in 1..365 {
    if i % 7 != 0 and unmoved[i].lights == unmoved[i - 1].lights {
      expect moved[i].lights == moved[i - 1].lights
        or not (moved[i].has_switches() and moved[i - 1].has_switches())
    }
  }
}

// The move on either timer.

test "the polar night has no sunset to stop the lights, even before solar noon, here at 13:27" {
  flock = Barn.utqiagvik.flock("2027-12-15", "8", "8")
  expect switch_times(with_off_by(flock, "12:30"), 2) == ["0430-1230", "0430-1230"]
  expect weekly_times(flock, "12:30", 14) == ["0430-1230"]
  expect weekly_times(Flock { ..flock, goal: Goal { target: 0 } }, "12:30", 14) == ["-"]
}

test "a season with off_by can begin and end with the calendar" {
  flock = Barn.kiritimati.flock(each("0000-01-02", "9999-12-28"), "16", current: "16")
  timed = with_off_by(Flock { ..flock, timer: each(Timer.all) }, "19:00")
  expect schedule.plan(timed, 3).all(day => not goes_off_late(day, 19 * 60, flock.zone))
}

test "off_by changes no day's length, and --days changes no day" (
  any_flock: AnyFlock,
  timer: Timer,
  off_by: OffBy,
  days: UpToAYear,
) {
  flock = Flock { ..any_flock.flock(), timer, off_by }
  planned = schedule.plan(flock, days)
  expect planned == schedule.plan(flock, 400)[..days]
  expect planned.map(day => day.lit())
    == schedule.plan(Flock { ..flock, off_by: none }, days).map(day => day.lit())
}

// The warning of late days.

const late_message = "warn: the lights go off later than off_by"

pub fn late_warning(from: Str, to: Str, days: Int) -> Text {
  "{late_message} from=\"{from}\" to=\"{to}\" days={days}"
}

test "lights that are off in time get no warning, and the settings are the moved ones"
    with scenarios {
  expect_log(Barn.madison.row("2027-11-01", "16", "16"), off_by: "19:00", days: 28, lines: [
    `info: planned days=28 target_reached="2027-11-01"`,
  ])
  expect_log(
    Barn.madison.row("2027-11-01", "16", "16"),
    timer: "weekly",
    off_by: "19:00",
    days: 28,
    lines: [`info: planned days=28 settings=1 target_reached="2027-11-01"`],
  )
  expect_log(
    Barn.madison.row("2027-11-15", "16", "12"),
    timer: "weekly",
    off_by: "18:00",
    days: 28,
    lines: [
      `info: hit the weekly limit from="2027-11-15" to="2027-12-12" days=28`,
      `info: planned days=28 settings=4 target_reached=never`,
    ],
  )
}

test "the log warns of lights kept late by solar midnight, the sun or a repeated hour"
    with scenarios {
  expect_log(Barn.madison.row("2027-12-01", "20", "20"), off_by: "18:00", days: 7, lines: [
    late_warning("2027-12-01", "2027-12-07", 7),
    `info: planned days=7 target_reached="2027-12-01"`,
  ])
  expect_log(Barn.madison.row("2027-04-01", "16", "16"), off_by: "19:27", days: 7, lines: [
    late_warning("2027-04-04", "2027-04-07", 4),
    `info: planned days=7 target_reached="2027-04-01"`,
  ])
  expect_log(Barn.madison.row("2027-11-07", "15:30", "15:30"), off_by: "17:00", days: 7, lines: [
    late_warning("2027-11-07", "2027-11-07", 1),
    `info: planned days=7 target_reached="2027-11-07"`,
  ])
}

test "a setting is late on all its days, but lights that stay off never are" with scenarios {
  expect_log(
    Barn.madison.row("2027-04-01", "16", "16"),
    timer: "weekly",
    off_by: "19:27",
    days: 7,
    lines: [
      late_warning("2027-04-01", "2027-04-07", 7),
      `info: planned days=7 settings=1 target_reached="2027-04-01"`,
    ],
  )
  expect_log(Barn.fen.row("2027-07-12", "16"), timer: "weekly", off_by: "19:00", days: 14, lines: [
    late_warning("2027-07-23", "2027-07-25", 3),
    `warn: the timer needs setting in midweek date="2027-07-23"`,
    `info: planned days=14 settings=2 target_reached="2027-07-12"`,
  ])
}

// Reads a saved file as a keeper would, and returns the warnings that its late rows call for.
fn late_lines(file: Str, off_by: Int) -> List<Text> {
  rows = saved_rows(file, :daily)
  late = rows.map(row => {
    not row.off.is_empty() and "{row.off_date} {row.off}" > "{row.date} {minutes.to_hhmm(off_by)}"
  })

  stretch_lines(late_message, rows, late)
}

fn expect_late_rows_are_logged(row: Str, off_by: OffBy) {
  with_flocks(extended(row, minutes.format_length(off_by)), "off_by", () => {
    log = lines_of("barn", run_command("flocks.csv out").stderr)
    file = read_file("out/barn.csv") else panic("it was planned")
    expect log.filter(line => line.contains("off_by")) == late_lines(file, off_by)
  })
}

test "the log warns of just the late rows in the saved file" (any_flock: AnyFlock, off_by: OffBy)
    with scenarios {
  expect_late_rows_are_logged(any_flock.row("barn"), off_by)
}

test "the log's late rows are right where clocks repeat or skip off_by, or have odd seconds"
    with scenarios {
  (barn, start) = each(
    (Barn.cairo, "2027-01-01"),
    (Barn.nuuk, "2027-01-01"),
    (Barn.monrovia, "1971-06-01"),
    (Barn.samoa, "2011-06-01"),
  )
  length = each("20", "22:30", "23:45", "24")
  expect_late_rows_are_logged(
    "barn,{barn.cells},{start},{length},{length}",
    each(23 * 60, 23 * 60 + 45),
  )
}
