// The two ways that the planner counts minutes, and their texts: a time on the timer's clock, and
// the length of a day.

pub const per_hour = 60
pub const per_day = 24 * per_hour

// A time on a clock, in minutes since midnight.
pub type MinuteOfDay = Int where 0 <= it < per_day

// How long there's light in one day.
pub type Length = Int where 0 <= it <= per_day

// Returns the timer's text for a minute, such as 0545.
pub fn to_hhmm(minute: MinuteOfDay) -> Text {
  hours = minute / per_hour
  rest = minute % per_hour
  var text = ""
  text.push(digit(hours / 10))
  text.push(digit(hours % 10))
  text.push(digit(rest / 10))
  text.push(digit(rest % 10))
  text
}

fn digit(value: Int) -> u8 {
  require 0 <= value <= 9

  u8(Int('0') + value)
}

// Reads the timer's text, which is exactly four digits, from 0000 to 2359.
pub fn from_hhmm(text: Str) -> MinuteOfDay? {
  if text.size != 4 { return none }
  hours = try two_digits(text[0], text[1])
  rest = try two_digits(text[2], text[3])
  if rest >= per_hour { return none }
  MinuteOfDay.of(hours * per_hour + rest)
}

fn two_digits(tens: u8, ones: u8) -> Int? {
  if not tens.is_digit() or not ones.is_digit() { return none }
  (Int(tens) - Int('0')) * 10 + Int(ones) - Int('0')
}

pub proof fn hhmm_reads_back(minute: MinuteOfDay) { claim from_hhmm(to_hhmm(minute)) == minute }

// Returns a length as hours and minutes, such as 9:05.
pub fn format_length(length: Length) -> Text {
  "{length / per_hour}:{(length % per_hour).zero_pad(2)}"
}

// Reads a length that's written as whole hours, such as 16, or as hours and minutes, such as 15:30.
pub fn parse_length(text: Str) -> Length? {
  (hours_text, rest_text) = text.cut(':')
  hours = try hours_text.parse_digits(10)
  digits = rest_text else "00"
  if hours > 24 or digits.size != 2 { return none }
  rest = try two_digits(digits[0], digits[1])
  if rest >= per_hour { return none }
  Length.of(hours * per_hour + rest)
}
