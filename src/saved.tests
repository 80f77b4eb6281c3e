// Reads a saved schedule back, for every test that looks at its cells.
import csv
import ./flocks { Timer }
import ./minutes { Length }

pub data SavedRow {
  date: Text,
  sunrise: Text,
  sunset: Text,
  natural: Text,
  lit: Text,
  on_date: Text,
  on: Text,
  off_date: Text,
  off: Text,
  until: Text = "",  // Only a weekly timer's file has this column.
}

SavedRow is csv.Csv

const daily_header = "date,sunrise,sunset,natural,lit,on_date,on,off_date,off"

pub fn saved_rows(file: Str, timer: Timer) -> List<SavedRow> {
  expect file.starts_with(
    if timer is :weekly { "{daily_header},until\n" } else { "{daily_header}\n" }
  )
  csv.decode<SavedRow>(file, ',', csv.RecordOptions { allow_missing: ["until"] })
}

pub fn SavedRow.natural_length(self) -> Length {
  minutes.parse_length(@natural) else panic("that's a length")
}

pub fn SavedRow.lit_length(self) -> Length {
  minutes.parse_length(@lit) else panic("that's a length")
}
