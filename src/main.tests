// These tests run the real main on a simulated machine.
import server/scenarios { CommandResult, check_concurrent, read_file, run_command, write_file }
import ./report { lines_of }
import ./samples { Barn, header, list_of }

// Runs a test's commands on a machine whose flocks.csv is this list.
pub fn with_list(list: [u8], scene: fn()) {
  scenarios.run(main, autostart: false, files: [("flocks.csv", list)], scene)
}

// The same, for a list that has the usual header, any more columns, and these rows.
pub fn with_flocks(rows: Str, more_columns: Str = "", scene: fn()) {
  with_list(list_of(rows, more_columns), scene)
}

pub fn count_days(file: Str) -> Int? { read_file(file).map(text => text.lines().size - 1) }

test "each flock gets a file, for a year unless --days says otherwise" with scenarios {
  with_flocks(
    Barn.madison.row("2027-11-06", "16", "16") + Barn.otago.row("2027-03-01", "15"),
    () => {
      expect run_command("flocks.csv out").stdout == "planned 2 of 2 flocks\n"
      expect count_days(each("out/madison.csv", "out/otago.csv")) == 365
      expect run_command("flocks.csv out --days 1").exit_code == 0
      expect read_file("out/madison.csv") == """
        date,sunrise,sunset,natural,lit,on_date,on,off_date,off
        2027-11-06,0738,1744,10:06,16:00,2027-11-06,0441,2027-11-06,2041

        """
    },
  )
}

test "a mistake in one flock doesn't stop the others" with scenarios {
  rows = Barn.madison.row("2027-09-01", "26")
    + Barn.otago.row("2027-03-01", "15")
    + Barn.quito.row("9999-09-01", "16")
  with_flocks(rows, () => {
    run = run_command("flocks.csv out")
    expect run.exit_code == 1
    expect run.stdout == "planned 1 of 3 flocks\n"
    expect lines_of("madison", run.stderr)
      == ["error: not planned: target must be a length from 0:00 to 24:00, such as 16:00 line=2"]
    expect lines_of("quito", run.stderr)
      == ["error: not planned: the season has to fit in the years 0000 to 9999 line=4"]
    expect count_days("out/otago.csv") == 365
    expect read_file(each("out/madison.csv", "out/quito.csv")) is none
  })
}

test "a row that leaves off its last comma, or has a stray quote, doesn't stop the others"
    with scenarios {
  rows = "A,43,-89,America/Chicago,2027-09-01,16\n\""
    + Barn.quito.row("2027-09-01", "16")
    + Barn.otago.row("2027-03-01", "15")
  with_flocks(rows, () => {
    run = run_command("flocks.csv out")
    expect run.exit_code == 1
    expect run.stdout == "planned 1 of 3 flocks\n"
    expect lines_of("A", run.stderr)
      == ["error: not planned: a row has a different number of cells than the header line=2"]
    expect lines_of("quito", run.stderr) == ["error: not planned: a quote isn't closed line=3"]
    expect count_days("out/otago.csv") == 365
    expect read_file(each("out/A.csv", "out/quito.csv")) is none
  })
}

test "a letter that isn't UTF-8 refuses just its own flock, and only in a cell that's used"
    with scenarios {
  o_slash: List<u8> = [0xf8]  // ø in Latin-1.
  rest = ",59.9,10.7,Europe/Oslo,2027-09-01,16,,"
  list =
    concat([list_of("H", "owner"), o_slash, "ns{rest}Ann\nb{rest}Bj", o_slash, "\nc{rest}Cy\n"])
  with_list(list, () => {
    run = run_command("flocks.csv out")
    expect run.stdout == "planned 2 of 3 flocks\n"
    expect lines_of("H\u{fffd}ns", run.stderr)
      == ["error: not planned: the name isn't UTF-8 text, so save the list as CSV UTF-8 line=2"]
    expect count_days(each("out/b.csv", "out/c.csv")) == 365
  })
}

test "a file that can't be saved doesn't stop the other flocks" with scenarios {
  with_flocks(Barn.madison.row("2027-09-01", "16") + Barn.otago.row("2027-03-01", "15"), () => {
    write_file("out/madison.csv/in the way", "")
    run = run_command("flocks.csv out")
    expect run.exit_code == 1
    expect lines_of("madison", run.stderr)
      == ["error: not planned: \"out/madison.csv\": it's a folder line=2"]
    expect count_days("out/otago.csv") == 365
  })
}

test "a schedule never replaces the list" with scenarios {
  rows = "flocks,{Barn.madison.cells},2027-09-01,16:00,\nHill Barn,{Barn.madison.cells},2027-09-01,16:00,\n"
  with_flocks(rows, () => {
    run = run_command("flocks.csv . --days 7")
    expect (run.exit_code, run.stdout) == (1, "planned 1 of 2 flocks\n")
    expect lines_of("flocks", run.stderr)
      == ["error: not planned: its schedule would replace the list of flocks line=2"]
    expect read_file("flocks.csv") == header + rows
  })
}

pub fn refusal(message: Str) -> CommandResult {
  CommandResult { exit_code: 2, stderr: "coop-lights: {message}\n" }
}

test "a run that can't start says why, and exits with 2" with scenarios {
  with_flocks("", () => {
    write_file("empty.csv", "")
    write_file("broken.csv", "\"" + header)
    write_file(
      "short.csv",
      "{header.replace(",current", "")}Hill Barn,{Barn.madison.cells},2027-09-01,16:00\n",
    )
    expect run_command("missing.csv out") == refusal("\"missing.csv\": no such file or folder")
    expect run_command("empty.csv out") == refusal("the first line has no column called flock")
    expect run_command("short.csv out") == refusal("the first line has no column called current")
    expect run_command("broken.csv out") == refusal("a quote isn't closed, on line 1")
    expect run_command("flocks.csv out --days 0")
      == refusal("--days: must be at least 1 (see --help)")
  })
}

test "a list with no flocks is no mistake" with scenarios {
  with_flocks("", () => {
    expect run_command("flocks.csv out") == CommandResult { stdout: "planned 0 of 0 flocks\n" }
  })
}

test "whatever fails, a schedule is the old one or the new one" with scenarios {
  with_flocks(Barn.madison.row("2027-09-01", "16"), () => {
    expect run_command("flocks.csv out --days 2").exit_code == 0
    scenarios.check_all_or_nothing("flocks.csv out --days 3")
  })
}

test "two runs that save one flock at once leave the whole schedule of either" with scenarios {
  with_flocks(Barn.madison.row("2027-09-01", "16"), () => {
    check_concurrent("flocks.csv out --days 2", "flocks.csv out --days 3")
  })
}
