// The quantities in a day's work. All are whole numbers inside the program, so that a plan can be
// checked exactly. The ranges are far beyond any dairy's, and small enough for a run's times, load
// and length to fit an Int, up to billions of farms.

pub type Litres = Int where 0 <= it <= 1_000_000_000
pub type Metres = Int where 0 <= it <= 1_000_000_000
pub type Minutes = Int where 0 <= it <= 1_000_000_000

// Its `units` are metres.
pub type Km = Decimal(3)

// Minutes since the midnight that begins the day. Hours go past 23 for a run through the night.
pub type ClockTime = Int where 0 <= it < 100 * 60

// Reads a time such as "05:30" or "5:30".
pub fn parse_clock(text: Str) -> ClockTime? {
  (hour_digits, some(minute_digits)) = text.cut(':') else return none
  if hour_digits.size > 2 or minute_digits.size != 2 { return none }
  hours = try hour_digits.parse_digits(10)
  minutes = try minute_digits.parse_digits(10)
  if minutes >= 60 { return none }
  ClockTime.of(hours * 60 + minutes)
}

pub fn clock_text(minutes: Int) -> Text {
  "{(minutes / 60).zero_pad(2)}:{(minutes % 60).zero_pad(2)}"
}

pub fn km_text(metres: i128) -> Text {
  (sign, length) = (if metres < 0 { "-" } else { "" }, metres.abs())
  "{sign}{length / 1000}.{Int(length % 1000).zero_pad(3)}".with_commas()
}

test "a time reads back as it was printed" (time: ClockTime) {
  expect parse_clock(clock_text(time)) == time
}

test "only H:MM and HH:MM are times" {
  expect parse_clock("5:30") == 330 and parse_clock("25:00") == 1500
  expect parse_clock(each("", "5", ":30", "5:3", "5:60", "-1:00", "100:00", "05:30:00")) is none
}

expect km_text(1_234_500) == "1,234.500" and km_text(-7) == "-0.007"
expect km_text(i128(Int.min_value()) * 10) == "-92,233,720,368,547,758.080"

test "a distance is printed as its exact kilometres" (metres: Int) {
  expect km_text(metres) == Km.units(metres).text().with_commas()
}
