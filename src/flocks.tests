import server/scenarios { read_file, run_command, write_file }
import ./main { count_days, refusal, with_flocks, with_list }
import ./off_by { late_warning }
import ./report { lines_of, warnings }
import ./samples { Barn, Note, header, list_of, read_flock, read_flocks, with_cell }

// A row and its cells.

test "a row is a flock" {
  flock = read_flock("Hill Barn,43.07,-89.4,America/Chicago,2027-09-01,16:00,14:30")
  expect flock.name == "Hill Barn"
  expect flock.place == Place { latitude: 43.07, longitude: -89.4 }
  expect flock.zone.name() == "America/Chicago"
  expect "{flock.start}" == "2027-09-01"
  expect flock.goal == Goal { target: 960, current: 870 }
}

test "a mistake names its column" {
  expect read_flock(
    "a,{each("90.1", "NaN", "inf", "43N", "")},0,UTC,2027-09-01,16,"
  ) fails Mistake.latitude
  expect read_flock("a,0,-180.1,UTC,2027-09-01,16,") fails Mistake.longitude
  expect read_flock("a,0,0,Central,2027-09-01,16,") fails Mistake.time_zone
  expect read_flock("a,0,0,UTC,2027-02-29,16,") fails Mistake.start
  expect read_flock("a,0,0,UTC,2027-09-01,,") fails Mistake.target
  expect read_flock("a,0,0,UTC,2027-09-01,16,25") fails Mistake.current
}

test "spaces are ignored around a quoted cell too" {
  flock = read_flock(` "Hill, east" , 43, -89, "America/Chicago", 2027-09-01, 16, `)
  expect (flock.name, flock.zone.name()) == ("Hill, east", "America/Chicago")
}

test "no-break spaces around a cell are ignored, as they come with text from a web page" {
  expect read_flock("Hill\u{a0},0,0,UTC,2027-09-01,16,").name == "Hill"
  expect read_flock("a,43\u{a0},0,UTC,2027-09-01,16,").place.latitude == 43.0
  expect read_flock("\u{a0},0,0,UTC,2027-09-01,16,") fails Mistake.name
}

test "a no-break space outside a cell's quotes refuses the flock" {
  rest = ",0,0,UTC,2027-09-01,16,"
  expect read_flock("\u{a0}\"Hill\"{rest}") fails BrokenRow { flaw: :bare_quote }
  expect read_flock("\"Hill\"\u{a0}{rest}") fails BrokenRow { flaw: :text_after_quote }
}

// Names.

test "a name has to suit a file" {
  name = each("", "..", ".hidden", "a/b", "a\\b", "\"a\nb\"")
  expect read_flock("{name},0,0,UTC,2027-09-01,16,") fails Mistake.name
}

test "flocks that share a name are both refused, and the others aren't" {
  rest = ",0,0,UTC,2027-09-01,16,\n"
  entries = read_entries("{header}North{rest}South{rest}north{rest}")
  expect entries[each(0, 2)].flock() fails Mistake.shared_name
  expect entries[1].flock().name == "South"
}

test "flocks whose names differ only in case get no file, and the others do" with scenarios {
  rows = ["North", "South", "north"].map(name => "{name},{Barn.madison.cells},2027-09-01,16:00,\n")
  with_flocks(rows.join(""), () => {
    run = run_command("flocks.csv out --days 7")
    expect (run.exit_code, run.stdout) == (1, "planned 1 of 3 flocks\n")
    refused = "error: not planned: another flock has the same name"
    expect lines_of("North", run.stderr) == ["{refused} line=2"]
    expect lines_of("north", run.stderr) == ["{refused} line=4"]
    expect read_file(each("out/North.csv", "out/north.csv")) is none
    expect count_days("out/South.csv") == 7
  })
}

test "a broken row's name isn't held against another flock" {
  rest = ",0,0,UTC,2027-09-01,16,\n"
  entries = read_entries("{header}Hill, east{rest}Hill{rest}")
  expect entries[0].flock() fails BrokenRow { flaw: :wrong_cell_count }
  expect entries[1].flock().name == "Hill"
}

// Time zones.

test "just EST, MST and GMT are refused, and every other IANA name gives its own zone" {
  for name in tzdata.names() {
    row = "a,0,0,{name},2027-09-01,16,"
    match name {
      "EST" => expect read_flock(row) fails MisleadingZone.est
      "MST" => expect read_flock(row) fails MisleadingZone.mst
      "GMT" => expect read_flock(row) fails MisleadingZone.gmt
      else => expect read_flock(row).zone.name() == name
    }
  }

  expect read_flock(
    "a,0,0,{each("est", "CST", "PST", "GMT+5")},2027-09-01,16,"
  ) fails Mistake.time_zone
}

// People write the abbreviation that their clocks show, such as CST, whatever it means to IANA.
test "a barn whose clocks change is never an hour off for being listed by their abbreviation" {
  seasons = ["2027-01-15T12:00:00Z", "2027-07-15T12:00:00Z"].map(
    text => time.parse(text) else panic("that's a time")
  )
  var misread = Set<Text>()
  for place in tzdata.names() {
    clocks = tzdata.load(place) else panic("that's one of its names")
    shown = seasons.map(moment => clocks.offset_at(moment))
    if shown[0].seconds == shown[1].seconds { continue }
    for offset in shown {
      flock = read_flock("a,0,0,{offset.name},2027-01-01,16,") catch _ { continue }
      used = seasons.map(moment => flock.zone.offset_at(moment).seconds)
      if used != shown.map(right => right.seconds) { misread.add(offset.name) }
    }
  }

  // The owner keeps HST, which is right for Hawaii. Only the western Aleutians change from it.
  expect misread.keys().sorted() == ["HST"]
}

test "a barn that's listed as EST, MST or GMT is refused, and told what to write" with scenarios {
  rows = "NY,42.44,-76.50,EST,2027-09-01,16:00,\n"
    + "Denver,39.74,-104.99, MST ,2027-09-01,16:00,\n"
    + "Norfolk,52.63,1.30,GMT,2027-09-01,16:00,\n"
    + "Ithaca,42.44,-76.50,America/New_York,2027-09-01,16:00,\n"
  with_flocks(rows, () => {
    run = run_command("flocks.csv out --days 2")
    expect (run.exit_code, run.stdout) == (1, "planned 1 of 4 flocks\n")
    expect lines_of("NY", run.stderr) == [
      "error: not planned: EST has no daylight saving, so name a place, such as America/New_York,"
        + " or use Etc/GMT+5 for a timer that's never changed line=2",
    ]
    expect lines_of("Denver", run.stderr) == [
      "error: not planned: MST has no daylight saving, so name a place, such as America/Denver,"
        + " or use Etc/GMT+7 for a timer that's never changed line=3",
    ]
    expect lines_of("Norfolk", run.stderr) == [
      "error: not planned: GMT has no daylight saving, so name a place, such as Europe/London,"
        + " or use Etc/GMT for a timer that's never changed line=4",
    ]
    expect read_file(each("out/NY.csv", "out/Denver.csv", "out/Norfolk.csv")) is none
    expect count_days("out/Ithaca.csv") == 2
  })
}

test "a timer that stays on standard time can still be listed" with scenarios {
  rows = "Ithaca,42.44,-76.50,Etc/GMT+5,2027-09-01,16:00,\n"
    + "Denver,39.74,-104.99,Etc/GMT+7,2027-09-01,16:00,\n"
    + "Norfolk,52.63,1.30,Etc/GMT,2027-09-01,16:00,\n"
    + "Accra,5.6,-0.2,UTC,2027-09-01,16:00,\n"
    + "Albany,42.65,-73.75,EST5EDT,2027-09-01,16:00,\n"
    + "Hilo,19.7,-155.1,HST,2027-09-01,16:00,\n"
  with_flocks(rows, () => {
    run = run_command("flocks.csv out --days 2")
    expect (run.exit_code, run.stdout) == (0, "planned 6 of 6 flocks\n")
    expect read_file("out/Ithaca.csv")?.lines().get(1)
      == "2027-09-01,0530,1841,13:11,13:11,2027-09-01,0530,2027-09-01,1841"
  })
}

// The columns that may be left out.

// Reads a flock whose list has one more column, at this position.
fn flock_with_cell(heading: Str, cell: Str, column: Int) -> Flock {
  row = with_cell("a,0,0,UTC,2027-09-01,16,", column, cell)
  read_flocks(with_cell(header.trim(), column, heading) + row)[0]
}

fn read_timer(cell: Str, column: Int = 7) -> Timer { flock_with_cell(" Timer", cell, column).timer }

test "a timer is daily unless its column says weekly" {
  expect read_flock("a,0,0,UTC,2027-09-01,16,").timer == :daily
  expect read_timer(each("", " ", "daily", "DAILY")) == :daily
  expect read_timer(each("weekly", "Weekly", " wEEKLY "), column: each(0..=7)) == :weekly
}

test "a timer that isn't empty, daily or weekly is a mistake" {
  expect read_timer(each("monthly", "week", "weekly timer", "7")) fails Mistake.timer
}

test "a list may mix timers, and a daily flock gets what it would without the column"
    with scenarios {
  rest = ",43,-89,America/Chicago,2027-09-01,16:00,"
  with_flocks("North{rest}\nEast{rest}\n", () => {
    rows = "North{rest},\nSouth{rest},monthly\nEast{rest},DAILY\nWest{rest}, weekly \n"
    write_file("mixed.csv", list_of(rows, "timer"))
    run = run_command("mixed.csv out --days 14")
    expect (run.exit_code, run.stdout) == (1, "planned 3 of 4 flocks\n")
    expect lines_of("South", run.stderr)
      == ["error: not planned: timer must be empty, daily or weekly line=3"]
    expect read_file("out/South.csv") is none
    expect count_days("out/West.csv") == 2

    without = run_command("flocks.csv without --days 14")
    for daily in ["North", "East"] {
      expect count_days("out/{daily}.csv") == 14
      expect read_file("out/{daily}.csv") == read_file("without/{daily}.csv")
      expect lines_of(daily, run.stderr) == lines_of(daily, without.stderr)
    }
  })
}

fn read_off_by(cell: Str, column: Int = 7) -> OffBy? {
  flock_with_cell("Off_By ", cell, column).off_by
}

test "a flock has no off_by unless its column gives one, written as a target is" {
  expect read_flock("a,0,0,UTC,2027-09-01,16,").off_by is none
  expect read_off_by(each("", " ")) is none
  expect read_off_by(each("19", "19:00", " 19 "), column: each(0..=7)) == 19 * 60
}

test "off_by runs from 12:00 to 23:59, and anything else is a mistake" {
  expect (read_off_by("12:00"), read_off_by("23:59")) == (720, 1439)
  expect read_off_by(
    each("0", "7:00", "11:59", "24:00", "1900", "19:0", "19:60", "7pm", "dusk")
  ) fails Mistake.off_by
}

test "a mistake in off_by refuses just that flock" with scenarios {
  cells = ["", "23:59", " 19 ", "7:00", "11:59", "24:00", "1900", "dusk"]
  rows = List.filled_by(cells.size, i => {
    "barn-{i},43.07,-89.40,America/Chicago,2027-12-01,16:00,16:00,{cells[i]}\n"
  })

  with_flocks(rows.join(""), "off_by", () => {
    run = run_command("flocks.csv out --days 7")
    expect (run.exit_code, run.stdout) == (1, "planned 3 of 8 flocks\n")
    for i in 3..8 {
      expect lines_of("barn-{i}", run.stderr) == [
        "error: not planned: off_by must be empty, or a time from 12:00 to 23:59, such as 19:00"
          + " line={i + 2}",
      ]
    }
  })
}

// The header.

test "a file with a missing column or a broken header is refused whole" {
  expect read_entries("") fails MissingColumn { name: "flock" }
  expect read_entries(header.replace("current", "curent")) fails MissingColumn { name: "current" }
  expect read_entries("\"{header}") fails csv.ParseError { line: 1, kind: :unclosed_quote }
}

test "an empty row may come before the header" {
  entries = read_entries("{each(",,,,,,", " ")}\n{header}a,0,0,UTC,2027-09-01,16,\n")
  expect entries.map(entry => (entry.line, entry.flock().name)) == [(3, "a")]
}

test "a heading may not have a line break, even around it or where it hides a column" {
  expect read_entries(
    each(
      "\n\"Our\nnotes\",{header}",
      header.replace("flock", "\"flock\r\n\""),
      header.replace("time_zone", "\"time\nzone\""),
    )
  ) fails sheet.MultilineHeader {}
}

test "columns that aren't used may share a heading" {
  entries = read_entries(list_of("a,0,0,UTC,2027-09-01,16,,old,barn\n", "Notes,notes"))
  expect entries.map(entry => entry.flock().name) == ["a"]
}

test "columns that are used may not share a heading" {
  expect read_entries(list_of("", " Target")) fails RepeatedColumn { name: "target" }
}

test "the timer's column may not come twice" {
  expect read_entries(list_of("", "timer,Timer")) fails RepeatedColumn { name: "timer" }
}

test "two columns for the timer stop the run" with scenarios {
  row = "North,43,-89,America/Chicago,2027-09-01,16:00,,weekly,daily\n"
  with_flocks(row, "timer,Timer", () => {
    expect run_command("flocks.csv out --days 14") == refusal("two columns are called timer")
  })
}

test "two columns for off_by stop the run" with scenarios {
  row = "Hill Barn,43.07,-89.40,America/Chicago,2027-11-01,16:00,16:00,19:00,20:00\n"
  with_flocks(row, "off_by,{each("OFF_BY", "Off By")}", () => {
    expect run_command("flocks.csv out --days 7") == refusal("two columns are called off_by")
  })
}

// What someone might type between the words of a heading.
table Joiner    | text: Str | is_underscore: Bool {
  underscore    | "_"       | true
  space         | " "       | true
  no_break      | "\u{a0}"  | true
  hyphen        | "-"       | true
  nothing       | ""        | false
  dot           | "."       | false
  two_spaces    | "  "      | false
  spaced_hyphen | " - "     | false
}

fn Joiner.heading(self, column: Str) -> Text { column.replace("_", @text) }

// The columns come from the program, so that one that's added later is tried too.
const columns_of_several_words: List<Text> =
  csv.column_names<Cells>().filter(name => name.has('_')).map(name => "{name}")

test "in any heading, a space or a hyphen is an underscore, and other spellings are ignored" {
  (column, joiner) = (each(columns_of_several_words), each(Joiner.all))
  names = csv.column_names<Cells>().join(",")
  heading = each(joiner.heading(column), " {joiner.heading(column).upper_ascii()} ")

  // Each cell has its column's name.
  text = "{names.replace(column, heading)}\n{names}\n"
  if joiner.is_underscore {
    expect read_entries(text)[0].cells == read_entries("{names}\n{names}\n")[0].cells
  } else if may_be_left_out(column) {
    expect read_entries(text)[0].cells
      == read_entries("{names}\n{names.replace(column, "")}\n")[0].cells
  } else {
    expect read_entries(text) fails MissingColumn { name: column }
  }
}

test "two headings stop the run just if they name one of the program's columns" {
  (column, first, second) = (each(columns_of_several_words), each(Joiner.all), each(Joiner.all))
  if not first.is_underscore { return }
  names = csv.column_names<Cells>().join(",").replace(column, first.heading(column))
  text =
    "{names},{first.heading("our_notes")},{second.heading("our_notes")},{second.heading(column)}\n"
  if second.is_underscore {
    expect read_entries(text) fails RepeatedColumn { name: column }
  } else {
    expect read_entries(text).is_empty()
  }
}

test "a column that's headed off by, with a space, is off_by" with scenarios {
  list = "flock,latitude,longitude,Time-Zone,start,target,current,off by\n"
    + "Hill Barn,{Barn.madison.cells},2027-12-01,16:00,16:00,19:00\n"
    + "Long Day,{Barn.madison.cells},2027-12-01,20:00,20:00,18:00\n"
  with_list(list, () => {
    run = run_command("flocks.csv out --days 7")
    expect (run.exit_code, run.stdout) == (0, "planned 2 of 2 flocks\n")
    expect warnings(run.stderr)
      == ["{late_warning("2027-12-01", "2027-12-07", 7)} flock=\"Long Day\""]
    expect read_file("out/Hill Barn.csv")?.lines().get(1)
      == "2027-12-01,0709,1624,9:15,16:00,2027-12-01,0300,2027-12-01,1900"
  })
}

// Layouts.

test "a spreadsheet's file is read, with its own order, extra columns and empty rows" {
  entries = read_entries(
    "\u{feff}Owner, Flock,Current,Target,Start,Time_Zone,Longitude,Latitude\r\n"
      + ",,,,,,,\r\nAnn,\"Høns, east\", ,16, 2027-09-01,Europe/Oslo,10.7,59.9\r\n"
  )
  expect entries.map(entry => entry.line) == [3]
  expect entries[0].flock().name == "Høns, east"
  expect entries[0].flock().goal == Goal { target: 960, current: 0 }
}

// The ways in which two lists can differ and still mean the same.
data Layout {
  has_byte_order_mark: Bool,
  columns: List<ExtraColumn>,
  first_column: u8,
  is_upper_case: Bool,
  is_quoted: Bool,
  before: Padding,
  after: Padding,
  empty_rows: List<EmptyRow>,
}

type ExtraColumn = notes | owner | unnamed

table Padding | text: Str {
  nothing     | ""
  space       | " "
  tab         | "\t"
  no_break    | "\u{a0}"
}

data EmptyRow { commas: u8, padding: Padding }

// The empty rows come before every row. A no-break space goes inside quotes, as a spreadsheet would
// save it.
fn Layout.write(self, cells: [Text]) -> Text {
  var text = ""
  for row in @empty_rows { text.add("{row.padding.text}{",".repeat(row.commas)}\n") }
  first = Int(@first_column) % cells.size
  written = (cells[first..] + cells[..first]).map(cell => {
    padded = "{@before.text}{cell}{@after.text}"
    if not @is_quoted {
      padded
    } else if @before is :no_break or @after is :no_break {
      "\"{padded}\""
    } else {
      "{@before.text}\"{cell}\"{@after.text}"
    }
  })

  "{text}{written.join(",")}\n"
}

test "a list means the same in any layout" (layout: Layout) {
  headings = header.trim().split(',').map(name => "{name}")
    + layout.columns.map(column => if column is :unnamed { "" } else { "{column.name}" })
  plain_row = "Hill Barn,43.07,-89.4,America/Chicago,2027-09-01,16:00,14:30"
  cells = plain_row.split(',').map(cell => "{cell}") + layout.columns.map(_ => "x")
  text = layout.write(headings.map(name => if layout.is_upper_case {
    name.upper_ascii()
  } else {
    name
  })) + layout.write(cells)

  entries = read_entries(if layout.has_byte_order_mark { "\u{feff}{text}" } else { text })
  expect entries.map(entry => entry.line) == [text.lines().size]
  expect entries[0].cells == read_entries(header + plain_row)[0].cells
  expect entries[0].flock().name == "Hill Barn"
}

// Broken rows and stray quotes.

test "a row with too few or too many cells is refused, since they may have shifted" {
  row = each("a,0,0", "a,0,0,UTC,2027-09-01,16", "a,0,0,UTC,2027-09-01,15,30,")
  expect read_flock(row) fails BrokenRow { flaw: :wrong_cell_count }
}

test "a note may have line breaks" {
  rest = ",0,0,UTC,2027-09-01,16,\n"
  entries = read_entries("\n\"Our notes\",{header}\"old\nbarn\",a{rest},b{rest}")
  expect entries.map(entry => (entry.line, entry.last_line, entry.flock().name))
    == [(3, 4, "a"), (5, 5, "b")]
}

test "two ditto marks don't hide the second flock in the first one's note" {
  rest = ",0,0,UTC,2027-09-01,16,,"
  entries = read_entries(list_of("a{rest}old barn\nb{rest}\"\nc{rest}\"\nd{rest}\n", "notes"))
  expect entries.map(entry => entry.name()) == ["a", "b", "c", "d"]
  expect entries[each(1, 2)].flock() fails BrokenRow { flaw: :unclosed_quote }
}

const harmless_notes: List<Note> = Note.all.filter(note => not note.can_hide_a_flock)

test "whatever the notes, each flock has its own row, refused only for its own mistake" {
  column = each(0..=7)
  name = each("barn", "\"barn\"")
  notes = [each(harmless_notes), each(harmless_notes), each(harmless_notes)]
  var text = with_cell(header.trim(), column, "notes"), expected = List<(Int, Bool)>()
  for note in notes {
    expected.push((text.lines().size + 1, note.is_valid))
    text.add(with_cell("{name},43,-89,UTC,2027-09-01,16,", column, note.cell))
  }

  expect read_entries(text).map(entry => (entry.line, entry.flaw is none)) == expected
}

// A slip of the keyboard, which replaces `removed` characters of a row with what was typed.
data Slip { at: u8, removed: u8, typed: Typed }

table Typed   | text: Str {
  nothing     | ""
  comma       | ","
  quote       | "\""
  open_quote  | ",\""
  close_quote | "\","
  line_break  | "\n"
  bare_cr     | "\r"
}

fn Slip.made_in(self, row: Str) -> Text {
  from = Int(@at) % (row.size + 1)
  "{row[..from]}{@typed.text}{row[min(from + Int(@removed), row.size)..]}"
}

fn expect_others_are_read(slips_by_row: [List<Slip>]) {
  var text = "{header}"
  for i, slips in slips_by_row {
    var row = "barn-{i}-a,43,-89,America/Chicago,2027-09-01,16,"
    for slip in slips { row = slip.made_in(row) }
    text.add("{row}\n")
  }

  entries = read_entries(text)
  for i, slips in slips_by_row {
    if not slips.is_empty() { continue }
    namesakes = entries.filter(entry => entry.name() == "barn-{i}-a" and entry.flaw is none)
    if namesakes.size > 1 {
      // A slip gave another row this name, which is the exception to rule 7 of NOTES.md.
      for entry in namesakes { expect entry.flock() fails Mistake.shared_name }
    } else {
      expect namesakes.map(entry => entry.flock().place)
        == [Place { latitude: 43.0, longitude: -89.0 }]
    }
  }
}

test "whatever slips are made in some rows, the others are read" (slips_by_row: List<List<Slip>>) {
  expect_others_are_read(slips_by_row)
}

test "a slip that turns one flock's name into another's refuses just those two" {
  var slips_by_row = List.filled(10, List<Slip>())
  slips_by_row.push([Slip { at: 5, removed: 1, typed: :nothing }])  // barn-10-a becomes barn-0-a.
  expect_others_are_read(slips_by_row)
}
