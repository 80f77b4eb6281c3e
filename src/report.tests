// What the log tells the office, by running the real main. off_by.tests has the late days.
import time
import server/scenarios { read_file, run_command, write_file }
import ./main { with_flocks, with_list }
import ./minutes
import ./off_by { late_warning }
import ./samples {
  AnyFlock, AwkwardBarn, Barn, awkward_barns, extended, header, list_of, read_flocks,
}
import ./saved { SavedRow, saved_rows }
import ./schedule

// Returns one flock's lines, without their tag. Only these have a fixed order, since flocks are
// planned at once.
pub fn lines_of(flock: Str, log: Str) -> List<Text> {
  log.lines().filter_map(line => line.strip_suffix(" flock=\"{flock}\"").map(rest => "{rest}"))
}

pub fn warnings(log: Str) -> List<Str> { log.lines().filter(line => line.starts_with("warn: ")) }

pub fn field(name: Str, log_line: Str) -> Str? {
  log_line.words().filter_map(word => word.strip_prefix("{name}=")).first()
}

// Plans one flock for this many days, and expects just these lines in the log.
pub fn expect_log(row: Str, timer: Str = "", off_by: Str = "", days: Int, lines: [Text]) {
  with_flocks(extended(row, "{timer},{off_by}"), "timer,off_by", () => {
    run = run_command("flocks.csv out --days {days}")
    expect (run.exit_code, run.stdout) == (0, "planned 1 of 1 flock\n")
    expect lines_of(row.cut(',').0, run.stderr).join("\n") == lines.join("\n")
  })
}

test "the log says who hit the weekly limit, and who had no sunrise" with scenarios {
  rows = Barn.madison.row("2027-09-01", "16")
    + Barn.tromso.row("2027-09-01", "16")
    + Barn.quito.row("2027-09-01", "14", current: "14")
    + "Fjord Farm,{Barn.tromso.cells},2027-10-15,16:00,14:00\n"
  with_flocks(rows, () => {
    log = run_command("flocks.csv out").stderr
    expect lines_of("madison", log) == [
      `info: hit the weekly limit from="2027-09-01" to="2027-11-18" days=79`,
      `info: planned days=365 target_reached="2027-11-19"`,
    ]
    expect lines_of("quito", log) == [`info: planned days=365 target_reached="2027-09-01"`]
    expect lines_of("tromso", log) == [
      `info: hit the weekly limit from="2027-09-01" to="2027-09-16" days=16`,
      `warn: no sunrise: polar night from="2027-11-28" to="2028-01-14" days=48`,
      `warn: no sunrise: midnight sun from="2028-05-18" to="2028-07-25" days=69`,
      `info: planned days=365 target_reached="2027-09-17"`,
    ]
    expect lines_of("Fjord Farm", log) == [
      `info: hit the weekly limit from="2027-10-15" to="2027-12-09" days=56`,
      `warn: no sunrise: polar night from="2027-11-28" to="2028-01-14" days=48`,
      `warn: no sunrise: midnight sun from="2028-05-18" to="2028-07-25" days=69`,
      `info: planned days=365 target_reached="2027-12-10"`,
    ]
  })
}

test "the log says when the season is too short for the target" with scenarios {
  with_flocks(Barn.madison.row("2027-09-01", "16"), () => {
    expect lines_of("madison", run_command("flocks.csv out --days 7").stderr) == [
      `info: hit the weekly limit from="2027-09-01" to="2027-09-07" days=7`,
      `info: planned days=7 target_reached=never`,
    ]
  })
}

test "among many flocks, each logs just the lines that it would alone" with scenarios {
  rows = awkward_barns.map(barn => barn.row("2027-09-01", if barn is :otago { "?" } else { "16" }))
  with_flocks(rows.join(""), () => {
    log = run_command("flocks.csv out").stderr
    expect awkward_barns.sum(barn => lines_of(barn.name, log).size) == log.lines().size
    for i, barn in awkward_barns {
      write_file("alone.csv", header + "\n".repeat(i) + rows[i])
      alone = lines_of(barn.name, run_command("alone.csv out").stderr)
      expect not alone.is_empty()
      expect lines_of(barn.name, log) == alone
    }
  })
}

// A slow model of the log's lines about one event, given whether it happens on each day.
pub fn stretch_lines(message: Str, saved: [SavedRow], happens: [Bool]) -> List<Text> {
  var lines = List<Text>()
  for first in 0..saved.size {
    if not happens[first] or first > 0 and happens[first - 1] { continue }
    days = happens[first..].find(false) else saved.size - first
    lines.push(
      "{message} from=\"{saved[first].date}\" to=\"{saved[first + days - 1].date}\" days={days}"
    )
  }

  lines
}

// Returns what the log should say about a flock's season, going by its saved file. The file can't
// show a repeated time, so those come from the plan, which replay.tests compares with a timer.
fn season_lines(flock: flocks.Flock, file: Str) -> List<Text> {
  saved = saved_rows(file, :daily)
  limited = saved.map(day => day.lit_length() < flock.goal.target)
  dark = saved.map(day => day.sunrise == "" and day.natural == "0:00")
  bright = saved.map(day => day.sunrise == "" and day.natural != "0:00")
  repeated = schedule.plan(flock, saved.size).map(day => switches_at_repeated_time(day, flock.zone))
  reached = limited.find(false).map(i => "\"{saved[i].date}\"") else "never"
  repeat_warning = "warn: the clocks go back, and a switch is at the second of two equal times"
  stretch_lines("info: hit the weekly limit", saved, limited)
    + stretch_lines("warn: no sunrise: polar night", saved, dark)
    + stretch_lines("warn: no sunrise: midnight sun", saved, bright)
    + stretch_lines(repeat_warning, saved, repeated)
    + ["info: planned days={saved.size} target_reached={reached}"]
}

// Plans these rows together, and compares each flock's file with its plan, and its log with its
// file.
fn expect_log_matches_files(rows: Str, days: Int) {
  with_flocks(rows, () => {
    run = run_command("flocks.csv out --days {days}")
    expect run.exit_code == 0
    listed = read_flocks(list_of(rows))
    expect listed.sum(flock => lines_of(flock.name, run.stderr).size) == run.stderr.lines().size
    for flock in listed {
      file = read_file("out/{flock.name}.csv") else panic("{flock.name} has no file")
      expect file == timer_file.format(schedule.plan(flock, days), flock.zone, flock.timer)

      // The warnings about a flock's details name no days, and have their own test.
      expect lines_of(flock.name, run.stderr).filter(line => line.contains(" days="))
        == season_lines(flock, file)
    }
  })
}

type FewFlocks = List<AnyFlock> where 1 <= it.size <= 3
type UpToTwoYears = Int where 1 <= it <= 731

test "the log's stretches are those in the saved files" (few: FewFlocks, days: UpToTwoYears)
    with scenarios {
  expect_log_matches_files(List.filled_by(few.size, i => few[i].row("barn-{i}")).join(""), days)
}

test "the log is right where a season starts or ends in a stretch, or has several or short ones"
    with scenarios {
  var rows = Barn.azores.row("2027-10-31", "24", "24")
  for latitude in ["-90", "-77.8", "65.7", "65.73", "67.39", "67.4", "78.2", "89.9"] {
    for month in ["01", "06", "12"] {
      rows.add("at {latitude} in {month},{latitude},15,Europe/Oslo,2027-{month}-15,23:30,\n")
    }
  }

  expect_log_matches_files(rows, each(1, 731))
}

test "the log warns of a cut in the lighting, and of a longitude with the wrong sign"
    with scenarios {
  rows = Barn.madison.row("2027-09-01", "16", current: "18")
    + "flipped,43.07,89.4,America/Chicago,2027-09-01,16,16\n"
    + Barn.kashgar.row("2027-09-01", "16", current: "16")
  with_flocks(rows, () => {
    log = run_command("flocks.csv out").stderr
    expect lines_of("madison", log)[0]
      == "warn: the current lighting is longer than the target, and is cut on the start date"
    expect lines_of("flipped", log)[0]
      == "warn: the sun is highest far from noon, so check the time zone and the longitude's sign"
    expect lines_of("kashgar", log) == [`info: planned days=365 target_reached="2027-09-01"`]
  })
}

test "current lighting above the target is cut on the start date, with a warning" with scenarios {
  with_flocks(Barn.madison.row("2027-12-01", "16:00", current: "18:00"), () => {
    run = run_command("flocks.csv out --days 7")
    expect (run.exit_code, run.stdout) == (0, "planned 1 of 1 flock\n")
    expect lines_of("madison", run.stderr) == [
      "warn: the current lighting is longer than the target, and is cut on the start date",
      `info: planned days=7 target_reached="2027-12-01"`,
    ]
    expect read_file("out/madison.csv")?.lines().get(1)
      == "2027-12-01,0709,1624,9:15,16:00,2027-12-01,0347,2027-12-01,1947"
  })
}

test "a flock whose longitude has the wrong sign is planned, with a warning" with scenarios {
  with_flocks("Hill Barn,43.07,89.40,America/Chicago,2027-09-01,16:00,\n", () => {
    run = run_command("flocks.csv out --days 7")
    expect (run.exit_code, run.stdout) == (0, "planned 1 of 1 flock\n")
    expect lines_of("Hill Barn", run.stderr)[0]
      == "warn: the sun is highest far from noon, so check the time zone and the longitude's sign"
  })
}

const short_current_warning = "warn: the current lighting is shorter than the daylight, so check it"

test "a list that's cut off in its current lighting gets a warning, and is planned as it is"
    with scenarios {
  with_flocks("Hill Barn,{Barn.madison.cells},2027-12-01,16:00,1", () => {
    run = run_command("flocks.csv out --days 7")
    expect (run.exit_code, run.stdout) == (0, "planned 1 of 1 flock\n")
    expect warnings(run.stderr) == ["{short_current_warning} flock=\"Hill Barn\""]
    expect read_file("out/Hill Barn.csv")?.lines().get(1)
      == "2027-12-01,0709,1624,9:15,9:15,2027-12-01,0709,2027-12-01,1624"
  })
}

// Plans a flock whose row ends with this text for `current`, and checks the warning against the
// first row of its file.
fn expect_short_current_is_warned(row_start: Str, current: Str, timer: flocks.Timer) {
  with_list("timer,{header}{timer.name},{row_start}{current}", () => {
    run = run_command("flocks.csv out --days 9")
    length = if current.is_empty() { 0 } else { minutes.parse_length(current) }
    expect run.exit_code == if length is none { 1 } else { 0 }
    lit_before = length else return
    file = read_file("out/barn.csv") else panic("it was planned")
    natural = saved_rows(file, timer)[0].natural_length()
    expect lines_of("barn", run.stderr).count(line => line == short_current_warning)
      == if 0 < lit_before < natural { 1 } else { 0 }
  })
}

test "wherever current is cut, one warning comes if it's left above 0:00 and under the daylight" (
  any_flock: AnyFlock,
  timer: flocks.Timer,
) with scenarios {
  (row_start, some(current)) = any_flock.row("barn").trim().cut_last(',') else panic("it has cells")
  for size in 0..=current.size {
    expect_short_current_is_warned("{row_start},", current[..size], timer)
  }
}

test "a short current is judged by the start date's daylight, here 13:12, whatever the target"
    with scenarios {
  current = each("0", "0:01", "13:11", "13:12", "13:13")
  row_start = "barn,{Barn.madison.cells},2027-09-01,{each("10", "16")},"
  expect_short_current_is_warned(row_start, current, each(flocks.Timer.all))
}

test "a weekly flock's log counts its settings, and warns of those in midweek" with scenarios {
  row = Barn.madison.row("2027-09-01", "16")
  expect_log(row, timer: "weekly", days: 365, lines: [
    `info: hit the weekly limit from="2027-09-01" to="2027-11-09" days=70`,
    `warn: the timer needs setting in midweek date="2027-11-07"`,
    `warn: the timer needs setting in midweek date="2028-03-12"`,
    `info: planned days=365 settings=14 target_reached="2027-11-10"`,
  ])
  expect_log(row, timer: "weekly", days: 10, lines: [
    `info: hit the weekly limit from="2027-09-01" to="2027-09-10" days=10`,
    `info: planned days=10 settings=2 target_reached=never`,
  ])
}

test "the log warns of midweek settings for lights that come back on, and for a clock change"
    with scenarios {
  expect_log(Barn.fen.row("2027-07-12", "16"), timer: "weekly", days: 28, lines: [
    `warn: the timer needs setting in midweek date="2027-07-23"`,
    `info: planned days=28 settings=2 target_reached="2027-07-12"`,
  ])
  expect_log(Barn.madison.row("2027-11-01", "16", "16"), timer: "weekly", days: 28, lines: [
    `warn: the timer needs setting in midweek date="2027-11-07"`,
    `info: planned days=28 settings=2 target_reached="2027-11-01"`,
  ])
}

test "a weekly flock's log describes the days that have no row too" with scenarios {
  expect_log(Barn.tromso.row("2027-12-01", "16", "15"), timer: "weekly", days: 35, lines: [
    `info: hit the weekly limit from="2027-12-01" to="2027-12-21" days=21`,
    `warn: no sunrise: polar night from="2027-12-01" to="2028-01-04" days=35`,
    `info: planned days=35 settings=4 target_reached="2027-12-22"`,
  ])
  expect_log(Barn.fen.row("2027-01-12", "16"), timer: "weekly", days: 365, lines: [
    `info: hit the weekly limit from="2027-01-12" to="2027-05-20" days=129`,
    `warn: the timer needs setting in midweek date="2027-07-23"`,
    `warn: the timer needs setting in midweek date="2027-10-31"`,
    `info: planned days=365 settings=3 target_reached="2027-05-21"`,
  ])
}

test "a weekly flock's count of settings and its midweek warnings are those of its saved file" (
  barn: AwkwardBarn,
  days_later: u16,
  target: minutes.Length,
  days: UpToTwoYears,
) with scenarios {
  start = time.Date.from_day_number(10_000 + Int(days_later))
  row = barn.row("{start}", minutes.format_length(target))
  with_flocks(extended(row, "weekly"), "timer", () => {
    log = lines_of(barn.name, run_command("flocks.csv out --days {days}").stderr)
    file = read_file("out/{barn.name}.csv") else panic("it was planned")
    dates =
      saved_rows(file, :weekly).map(saved => time.Date.read(saved.date) else panic("it's a date"))
    midweek = dates.filter(date => time.days_between(start, date) % 7 != 0)
    expect log.filter(line => line.contains("midweek"))
      == midweek.map(date => "warn: the timer needs setting in midweek date=\"{date}\"")
    expect log[log.size - 1].starts_with("info: planned days={days} settings={dates.size} ")
  })
}

pub const clock_change_message = "warn: the clocks change while the lights are on"

fn clock_change_warning(date: Str) -> Text { "{clock_change_message} date=\"{date}\"" }

test "the log warns of a weekly row whose lights are on as the clocks go forward" with scenarios {
  length = each("24:00", "23:00")
  expect_log(Barn.madison.row("2028-03-01", length, length), timer: "weekly", days: 28, lines: [
    `warn: the timer needs setting in midweek date="2028-03-12"`,
    `warn: the timer needs setting in midweek date="2028-03-13"`,
    clock_change_warning("2028-03-12"),
    `info: planned days=28 settings=3 target_reached="2028-03-01"`,
  ])
}

test "the log warns of a weekly row whose lights are on as the clocks go back" with scenarios {
  expect_log(
    Barn.madison.row("2027-11-01", "16", "16"),
    timer: "weekly",
    off_by: "17:00",
    days: 14,
    lines: [
      late_warning("2027-11-01", "2027-11-06", 6),
      `warn: the timer needs setting in midweek date="2027-11-07"`,
      clock_change_warning("2027-11-07"),
      `info: planned days=14 settings=3 target_reached="2027-11-01"`,
    ],
  )
}

test "a daily timer goes by the dates, so it gets no warning as the clocks change" with scenarios {
  expect_log(Barn.madison.row("2028-03-01", "24", "24"), timer: "daily", days: 28, lines: [
    `info: planned days=28 target_reached="2028-03-01"`,
  ])
}
