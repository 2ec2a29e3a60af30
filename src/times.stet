// Simulated times, which count from the start of a run. Their hours go on past 24.

// Over a century, and far enough inside a Duration's range that adding a delay is always exact.
const max_hours = 1_000_000

// Reads H:MM or H:MM:SS.
pub fn parse(text: Str) -> Duration? {
  match text.split(':').list() {
    [hours, minutes] => from_parts(hours, minutes, "00")
    [hours, minutes, seconds] => from_parts(hours, minutes, seconds)
    else => none
  }
}

// Reads a whole number of seconds, such as 30s.
pub fn parse_seconds(text: Str) -> Duration? {
  1s * (try parse_up_to(try text.strip_suffix("s"), max_hours * 3600))
}

pub fn format(time: Duration) -> Text {
  seconds = time.seconds()
  [seconds / 3600, seconds / 60 % 60, seconds % 60].map(part => part.zero_pad(2)).join(":")
}

fn from_parts(hours: Str, minutes: Str, seconds: Str) -> Duration? {
  if minutes.size != 2 or seconds.size != 2 { return none }
  1h * (try parse_up_to(hours, max_hours))
    + 1m * (try parse_up_to(minutes, 59))
    + 1s * (try parse_up_to(seconds, 59))
}

fn parse_up_to(digits: Str, limit: Int) -> Int? {
  number = try digits.parse_digits(10)
  if number <= limit { number } else { none }
}

expect parse("9:05") == 9h + 5m
expect parse("100:00:59") == 100h + 59s
expect format(26h + 3m + 4s) == "26:03:04"
expect parse_seconds("90s") == 90s

test "a malformed or huge time is refused" {
  expect parse(each("", "9", "9:5", "9:60", "-1:00", "1:00:60", "1:00:00:00", "1000001:00")) is none
  expect parse_seconds(each("5", "s", "-1s", "1.5s", "3600000001s")) is none
}
