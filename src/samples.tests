// Flocks that several modules' tests share.
import time
import tzdata
import ./flocks { Flock }
import ./goal { Goal }
import ./minutes

pub const header = "flock,latitude,longitude,time_zone,start,target,current\n"

// Returns a list with these rows. `more_columns` has any headings that follow the usual seven.
pub fn list_of(rows: Str, more_columns: Str = "") -> Text {
  if more_columns.is_empty() { header + rows } else { "{header.trim()},{more_columns}\n{rows}" }
}

pub fn read_flocks(list: Str) -> List<Flock> {
  flocks.read_entries(list).map(entry => entry.flock())
}

pub fn read_flock(row: Str) -> Flock { flocks.read_entries(list_of(row))[0].flock() }

// Returns the row as a line, with these cells at its end.
pub fn extended(row: Str, more_cells: Str) -> Text { "{row.trim()},{more_cells}\n" }

// Returns the row as a line, with one more cell.
pub fn with_cell(row: Str, column: Int, cell: Str) -> Text {
  var cells = row.split(',').map(old_cell => "{old_cell}")
  cells.insert(column, cell)
  "{cells.join(",")}\n"
}

// Every barn that the tests name, with its latitude, longitude and time zone.
pub table Barn     | cells: Str {
  madison          | "43.07,-89.4,America/Chicago"
  fen              | "52.20,0.10,Europe/London"
  quito            | "-0.18,-78.47,America/Guayaquil"
  otago            | "-45.87,170.5,Pacific/Auckland"

  // The summer sun sets late or never.
  reykjavik        | "64.15,-21.94,Atlantic/Reykjavik"
  tromso           | "69.65,18.96,Europe/Oslo"
  utqiagvik        | "71.29,-156.79,America/Anchorage"
  thule            | "76.53,-68.7,America/Thule"
  svalbard         | "78.22,15.65,Arctic/Longyearbyen"

  // The clocks are hours from the sun, or a whole day. The last two have the wrong time zone.
  kashgar          | "39.47,75.99,Asia/Shanghai"
  kiritimati       | "1.87,-157.43,Pacific/Kiritimati"
  south_pole       | "-90,0,Antarctica/South_Pole"
  noon_at_midnight | "43,85,America/Chicago"
  sunset_at_night  | "43,140,America/Chicago"

  // The clocks change at different hours of the night, and by different amounts.
  joensuu          | "62.6,29.76,Europe/Helsinki"
  anchorage        | "61.22,-149.9,America/Anchorage"
  azores           | "37.74,-25.67,Atlantic/Azores"
  cairo            | "30.04,31.24,Africa/Cairo"
  nuuk             | "64.18,-51.72,America/Nuuk"
  santiago         | "-33.45,-70.67,America/Santiago"
  lord_howe        | "-31.55,159.08,Australia/Lord_Howe"
  troll            | "-72.01,2.53,Antarctica/Troll"

  // Monrovia's clocks had odd seconds until 7 January 1972, and Samoa's skipped 30 December 2011.
  monrovia         | "6.3,-10.8,Africa/Monrovia"
  samoa            | "-13.83,-171.77,Pacific/Apia"
}

// Their sky or clocks are awkward in different ways, but leave room to avoid a repeated hour.
pub const awkward_barns: List<Barn> = [
  :madison,
  :quito,
  :otago,
  :joensuu,
  :reykjavik,
  :tromso,
  :kashgar,
  :kiritimati,
  :lord_howe,
  :south_pole,
]

pub type AwkwardBarn = Barn where awkward_barns.has(it)

// Their clocks go forward and back every year, each in its own way.
pub const barns_whose_clocks_change: List<Barn> = [
  :madison,
  :anchorage,
  :joensuu,
  :svalbard,
  :azores,
  :cairo,
  :nuuk,
  :santiago,
  :lord_howe,
  :troll,
]

pub fn Barn.row(self, start: Str, target: Str, current: Str = "") -> Text {
  "{@name},{@cells},{start},{target},{current}\n"
}

pub fn Barn.flock(self, start: Str, target: Str, current: Str = "") -> Flock {
  read_flock(@row(start, target, current))
}

pub type Change = forward | back

// Returns when the barn's clocks change that way in 2027.
pub fn Barn.clock_change(self, change: Change) -> Moment {
  clocks = tzdata.load(@cells.cut_last(',').1 else "") else panic("that's a zone")
  var moment = time.parse("2027-01-01T00:00:00Z") else panic("that's a time")
  loop {
    moment = clocks.next_change(moment) else panic("its clocks change")
    goes_back = clocks.offset_at(moment).seconds < clocks.offset_at(moment - 1s).seconds
    if goes_back == (change is :back) { return moment }
  }
}

// Any flock that can be planned, even one whose time zone is wrong for its longitude.
pub data AnyFlock { north: Tenths, east: Tenths, zone: u16, start: DayUntil2150, goal: Goal }

type Tenths = Int where -900 <= it <= 900
type DayUntil2150 = Int where 0 <= it <= 65_744

const zone_names: List<Text> = tzdata.names().filter(name => name is not "EST" | "MST" | "GMT")

pub fn AnyFlock.row(self, name: Str) -> Text {
  cells: List<Text> = [
    name,
    "{F64(@north) / 10.0}",
    "{F64(@east) / 5.0}",
    zone_names[Int(@zone) % zone_names.size],
    "{time.Date.from_day_number(@start)}",
    minutes.format_length(@goal.target),
    minutes.format_length(@goal.current),
  ]

  "{cells.join(",")}\n"
}

pub fn AnyFlock.flock(self) -> Flock { read_flock(@row("any")) }

pub fn on_weekly_timer(flock: Flock) -> Flock { Flock { ..flock, timer: :weekly } }

pub fn with_off_by(flock: Flock, off_by: Str) -> Flock {
  Flock { ..flock, off_by: minutes.parse_length(off_by) else panic("that's a time") }
}

// What someone might type in a column of notes, or as its heading. A stray quote with a comma
// beside it can make a row that's whole with another stray quote's, and so hide a flock.
pub table Note    | cell: Str                    | is_valid: Bool | can_hide_a_flock: Bool {
  plain           | "old barn"                   | true           | false
  quoted          | "\"a, \"\"b\"\"\""           | true           | false
  two_lines       | "\"new roof\ncall first\""   | true           | false
  two_with_commas | "\"a, b\nc, d\""             | true           | false
  with_blank_line | "\"new roof\n\ncall first\"" | true           | false
  break_first     | "\"\nnote\""                 | true           | false
  break_last      | "\"note\n\""                 | true           | false
  comma_first     | "\",\nnote\""                | true           | false
  ditto           | "\""                         | false          | false
  opens           | "\"old barn"                 | false          | false
  opens_comma     | "\"old, barn"                | false          | true
  closes          | "vent 12\""                  | false          | false
  closes_comma    | "vent, 12\""                 | false          | true
}
