// Writes a schedule and reads it back, for every test that looks at its cells.
import csv
import ./flocks { Flock, Timer }
import ./minutes { Length }
import ./schedule
import ./timer_file

pub data SavedRow {
  date: Text,
  sunrise: Text,
  sunset: Text,
  natural: Text,
  lit: Text,
  on_date: Text,
  on: Text,
  off_date: Text,
  off: Text,
  until: Text = "",  // Only a weekly timer's file has this column.
}

SavedRow is csv.Csv

const daily_header = "date,sunrise,sunset,natural,lit,on_date,on,off_date,off"

pub fn saved_rows(file: Str, timer: Timer) -> List<SavedRow> {
  expect file.starts_with(
    if timer is :weekly { "{daily_header},until\n" } else { "{daily_header}\n" }
  )
  csv.decode<SavedRow>(file, ',', csv.RecordOptions { allow_missing: ["until"] })
}

pub fn SavedRow.natural_length(self) -> Length {
  minutes.parse_length(@natural) else panic("that's a length")
}

pub fn SavedRow.lit_length(self) -> Length {
  minutes.parse_length(@lit) else panic("that's a length")
}

pub fn file_for(flock: Flock, days: Int) -> Text {
  timer_file.format(schedule.plan(flock, days), flock.zone, flock.timer)
}

pub fn file_rows(flock: Flock, days: Int) -> List<Text> {
  file_for(flock, days).lines()[1..].map(line => "{line}")
}

// Returns each row's `on` and `off`, as in 0300-1900.
pub fn switch_times(flock: Flock, days: Int) -> List<Text> {
  saved_rows(file_for(flock, days), flock.timer).map(row => "{row.on}-{row.off}")
}
