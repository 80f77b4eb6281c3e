// Reads the co-op's list of flocks, which is a CSV file with a row for each.
import csv
import time
import tzdata
import unicode
import zone { Zone }
import ./goal { Goal }
import ./minutes
import ./sheet
import ./sun { Latitude, Longitude, Place }

// A daily timer has new times every day. A weekly one is set by hand, so its times have to last.
pub type Timer = daily | weekly

// The time on the barn's clocks by which its lights should be off, in minutes since midnight.
pub type OffBy = Int where 12 * minutes.per_hour <= it < minutes.per_day

pub data Flock {
  name: Text,
  place: Place,
  zone: Zone,
  start: time.Date,
  goal: Goal,
  timer: Timer,
  off_by: OffBy?,
}

// A row's cells stay as text until `Entry.flock`, so that a mistake affects only that row.
data Cells {
  flock: Text,
  latitude: Text,
  longitude: Text,
  time_zone: Text,
  start: Text,
  target: Text,
  current: Text,
  timer: Text,
  off_by: Text,
}

Cells is csv.Csv

fn may_be_left_out(column: Str) -> Bool { column is "timer" | "off_by" }

// One flock's row of the list, with its cells found by their headings, but not yet checked.
pub type Entry {
  pub readonly line: Int,
  pub readonly last_line: Int,
  cells: Cells,
  flaw: csv.ErrorKind?,
  has_shared_name: Bool = false,
}

pub data MissingColumn { name: Text }

pub MissingColumn is Shown {
  fn text(self) -> LogLine { "the first line has no column called {@name}" }
}

pub data RepeatedColumn { name: Text }

pub RepeatedColumn is Shown {
  fn text(self) -> LogLine { "two columns are called {@name}" }
}

// The row isn't valid CSV, or has the wrong number of cells, so any cell may be in the wrong
// column.
pub data BrokenRow { flaw: csv.ErrorKind }

// Why a row's cells aren't a flock.
pub table Mistake | message: LogLine {
  name            | "the flock needs a name, with no slash or control character, and no dot first"
  name_encoding   | "the name isn't UTF-8 text, so save the list as CSV UTF-8"
  shared_name     | "another flock has the same name"
  latitude        | "latitude must be degrees north, from -90 to 90"
  longitude       | "longitude must be degrees east, from -180 to 180"
  time_zone       | "time_zone must be an IANA name, such as America/Chicago"
  start           | "start must be a date, such as 2027-09-01"
  target          | "target must be a length from 0:00 to 24:00, such as 16:00"
  current         | "current must be empty, or a length from 0:00 to 24:00, such as 14:00"
  timer           | "timer must be empty, daily or weekly"
  off_by          | "off_by must be empty, or a time from 12:00 to 23:59, such as 19:00"
}

// People write these for clocks that change, but to IANA they're zones whose clocks never do.
pub table MisleadingZone | written: LogLine | place: LogLine     | unchanging: LogLine {
  est                    | "EST"            | "America/New_York" | "Etc/GMT+5"
  mst                    | "MST"            | "America/Denver"   | "Etc/GMT+7"
  gmt                    | "GMT"            | "Europe/London"    | "Etc/GMT"
}

pub fn MisleadingZone.message(self) -> LogLine {
  advice: LogLine = "name a place, such as {@place}, or use {@unchanging}"
  "{@written} has no daylight saving, so {advice} for a timer that's never changed"
}

// Fails only if the header can't be understood. It skips rows in which every cell is empty, which
// spreadsheets often leave at the end.
pub fn read_entries(text: Str) -> List<Entry> {
  // Each of the sheet's rows that isn't empty is kept, with its lines.
  claim if succeeds {
    spec top = sheet.header(text)
    every row in sheet.rows(text.lines(), top.last_line, top.cells.size) {
      row.is_empty()
        or any entry in result { entry.line == row.line and entry.last_line == row.last_line }
    }
  }

  header = sheet.header(text)
  columns: List<Text> = header.cells.map(heading => column_name(heading))
  for name in csv.column_names<Cells>() {
    if not columns.has(name) and not may_be_left_out(name) { fail MissingColumn { name } }
    if columns.count(column => column == name) > 1 { fail RepeatedColumn { name } }
  }

  var entries = sheet.rows(text.lines(), header.last_line, columns.size)
    .filter(row => not row.is_empty())
    .map(row => Entry {
      line: row.line,
      last_line: row.last_line,
      cells: by_column(row.cells, columns),
      flaw: row.flaw,
    })

  mark_shared_names(edit entries)
  entries
}

// A space or a hyphen between words is an underscore. So is a no-break space, which looks the same.
fn column_name(heading: Str) -> Text {
  unicode.trim(heading).lower_ascii().replace(" ", "_").replace("\u{a0}", "_").replace("-", "_")
}

fn by_column(cells: [Text], columns: [Text]) -> Cells {
  Cells {
    flock: cell_under("flock", cells, columns),
    latitude: cell_under("latitude", cells, columns),
    longitude: cell_under("longitude", cells, columns),
    time_zone: cell_under("time_zone", cells, columns),
    start: cell_under("start", cells, columns),
    target: cell_under("target", cells, columns),
    current: cell_under("current", cells, columns),
    timer: cell_under("timer", cells, columns),
    off_by: cell_under("off_by", cells, columns),
  }
}

// Returns an empty text if the list leaves the column out, or the row is too short to reach it.
fn cell_under(column: Str, cells: [Text], columns: [Text]) -> Text {
  if may_be_left_out(column) and not columns.has(column) { return "" }
  position = columns.find(column) else panic("the header has every column")
  unicode.trim(cells.get(position) else return "")
}

// Names are compared loosely, because on many disks "North" and "north" would be one file. A broken
// row's name is only a guess, so it isn't held against another flock.
fn mark_shared_names(edit entries: [Entry]) {
  var uses = Map<Text, Int>()
  for entry in entries {
    if entry.flaw is none { uses.increment(unicode.name_key(entry.name())) }
  }

  for edit entry in entries {
    entry.has_shared_name = uses.get(unicode.name_key(entry.name())) != 1
  }
}

pub fn Entry.name(self) -> Str { @cells.flock }

pub fn Entry.flock(self) -> Flock {
  if @flaw is some(flaw) { fail BrokenRow { flaw } }
  if not can_name_a_file(@name()) { fail Mistake.name }
  if @name().contains("\u{fffd}") { fail Mistake.name_encoding }
  if @has_shared_name { fail Mistake.shared_name }
  latitude = parse_latitude(@cells.latitude) else fail Mistake.latitude
  longitude = parse_longitude(@cells.longitude) else fail Mistake.longitude
  if misleading_zone(@cells.time_zone) is some(misleading) { fail misleading }
  clocks = tzdata.load(@cells.time_zone) else fail Mistake.time_zone
  start = time.Date.parse(@cells.start) else fail Mistake.start
  target = minutes.parse_length(@cells.target) else fail Mistake.target
  current = parse_current(@cells.current) else fail Mistake.current
  timer = parse_timer(@cells.timer) else fail Mistake.timer
  off_by = parse_off_by(@cells.off_by)
  if off_by is none and not @cells.off_by.is_empty() { fail Mistake.off_by }
  Flock {
    name: @name(),
    place: Place { latitude, longitude },
    zone: clocks,
    start,
    goal: Goal { target, current },
    timer,
    off_by,
  }
}

fn can_name_a_file(name: Str) -> Bool {
  not name.is_empty()
    and not name.starts_with(".")
    and not name.char_list().any(c => c is '/' | '\\' or c.is_unsafe_to_print())
}

fn parse_latitude(text: Str) -> Latitude? { Latitude.of(try text.to_float()) }
fn parse_longitude(text: Str) -> Longitude? { Longitude.of(try text.to_float()) }

fn misleading_zone(name: Str) -> MisleadingZone? {
  MisleadingZone.all.first_where(misleading => misleading.written.unquoted() == name)
}

fn parse_current(text: Str) -> minutes.Length? {
  if text.is_empty() { 0 } else { minutes.parse_length(text) }
}

fn parse_timer(text: Str) -> Timer? {
  if text.is_empty() { :daily } else { Timer.from_name(text.lower_ascii()) }
}

fn parse_off_by(text: Str) -> OffBy? { OffBy.of(try minutes.parse_length(text)) }
