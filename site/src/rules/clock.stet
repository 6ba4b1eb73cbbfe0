// Times of day, which are counted in minutes from midnight.

// The railway's day runs from 4:00 to 27:59. As on Japanese timetables, a quarter past midnight is
// 24:15, so that the last train sorts after all the others.
pub const day_start = 4 * 60
pub const day_end = 28 * 60
pub const day_length = 24 * 60

pub type Minute = Int where day_start <= it < day_end, "must be from 4:00 to 27:59"

pub fn at(hour: Int, minute: Int) -> Minute { Minute(hour * 60 + minute) }

pub fn show(time: Int) -> Text { "{time / 60}:{(time % 60).zero_pad(2)}" }

// Reads a time such as "7:05", "7.05", "705" or "0705".
pub fn parse(text: Str) -> Minute? {
  plain = to_half_width(text).trim().replace(".", ":")
  if plain.cut(':') is (hour, some(minute)) { return from_parts(hour, minute) }
  number = try plain.parse_digits(10)

  // "121" is on its way to being "1215", so it isn't taken for a time in the small hours.
  if plain.size > 4 or (plain.size < 4 and number < 400) { return none }
  from_parts(plain[..plain.size - 2], plain[plain.size - 2..])
}

fn from_parts(hour_text: Str, minute_text: Str) -> Minute? {
  if hour_text.size > 2 or minute_text.size != 2 { return none }
  (hour, minute) = (try hour_text.parse_digits(10), try minute_text.parse_digits(10))
  if minute >= 60 { return none }
  time = hour * 60 + minute
  Minute.of(if time < day_start { time + day_length } else { time })
}

// A Japanese keyboard often types digits and colons in their full-width forms.
fn to_half_width(text: Str) -> Text {
  var plain = text.replace("：", ":")
  for digit, wide in ["０", "１", "２", "３", "４", "５", "６", "７", "８", "９"] {
    plain = plain.replace(wide, "{digit}")
  }

  plain
}
