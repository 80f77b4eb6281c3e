// Writes a flock's schedule as a CSV file, with times as the barn's clocks show them.
import csv
import zone { Zone }
import ./minutes { per_hour }
import ./schedule { Day }

// The switches have their own dates, because either can fall on the other side of midnight.
data Row {
  date: Text,
  sunrise: Text?,
  sunset: Text?,
  natural: Text,
  lit: Text,
  on_date: Text? = none,
  on: Text? = none,
  off_date: Text? = none,
  off: Text? = none,
}

Row is csv.Csv

pub fn format(days: [Day], clocks: Zone) -> Text {
  var writer = csv.Writer.for_programs(',', line_ending: :lf)
  writer.write_header<Row>()
  for day in days {
    writer.write_record(row_for(day, clocks)) catch e { panic("every cell is text: {e}") }
  }

  writer.take_text()
}

fn row_for(day: Day, clocks: Zone) -> Row {
  var row = Row {
    date: "{day.date(clocks)}",
    sunrise: day.sunrise().map(point => hhmm(day.clock_at(point, clocks))),
    sunset: day.sunset().map(point => hhmm(day.clock_at(point, clocks))),
    natural: minutes.format_length(day.natural()),
    lit: minutes.format_length(day.lit()),
  }

  // A timer could take the same time for on and off to mean all day, so a dark day has neither.
  if day.lit() > 0 {
    on = day.clock_at(day.lights.from, clocks)
    off = day.clock_at(day.lights.to, clocks)
    row.on_date = "{on.date}"
    row.on = hhmm(on)
    row.off_date = "{off.date}"
    row.off = hhmm(off)
  }

  row
}

fn hhmm(wall: zone.LocalTime) -> Text {
  minutes.to_hhmm(wall.time.hour * per_hour + wall.time.minute)
}
