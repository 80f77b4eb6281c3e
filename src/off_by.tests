import tzdata

// Returns the deadline for 23:30, as the clocks show it and with their offset from UTC.
fn half_past_eleven(zone_name: Str, date_text: Str) -> Text {
  clocks = tzdata.load(zone_name) else panic("that's a zone")
  date = time.Date.parse(date_text) else panic("that's a date")
  clocks.format("%F %R %z", deadline_on(date, 23 * 60 + 30, clocks))
}

test "the deadline follows the clocks" {
  expect half_past_eleven("America/Chicago", "2027-11-06") == "2027-11-06 23:30 -0500"
  expect half_past_eleven("America/Chicago", "2027-11-07") == "2027-11-07 23:30 -0600"
}

test "it's the first of two equal times, as when Egypt's clocks go back from midnight" {
  expect half_past_eleven("Africa/Cairo", "2027-10-28") == "2027-10-28 23:30 +0300"
}

test "it's just before a jump, as when Greenland's clocks go from 23:00 to midnight" {
  expect half_past_eleven("America/Nuuk", "2027-03-27") == "2027-03-27 22:59 -0200"
}
