test "every minute is written as two digits of hours and two of minutes" {
  for hour in 0..24 {
    for minute in 0..60 {
      text = "{hour.zero_pad(2)}{minute.zero_pad(2)}"
      expect to_hhmm(hour * 60 + minute) == text
      expect from_hhmm(text) == hour * 60 + minute
    }
  }
}

test "text that isn't four digits from 0000 to 2359 isn't a time for the timer" {
  expect from_hhmm(each("", "545", "05450", "2400", "0560", "5:45", "+545", " 545", "éé")) is none
}

test "a length is hours, with or without minutes" {
  expect parse_length("16") == 960
  expect parse_length("15:30") == 930
  expect parse_length("09:05") == 545
  expect format_length(545) == "9:05"
}

test "every length reads back" {
  for length in 0..=1440 { expect parse_length(format_length(length)) == length }
}

test "text that isn't hours, or hours and minutes, up to 24:00 isn't a length" {
  expect parse_length(each("", ":30", "16:", "16:5", "16:60", "16.5", "-1", "16:00:00")) is none
  expect parse_length(each("24:01", "25", "1600", "9223372036854775807")) is none
}
