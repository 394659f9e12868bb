// Reads and writes times and lengths of time.

import time
import ./stops { Second }

// A time as it was written. One with no offset is on the plant's own clock, and is kept as if that
// were UTC, so it can't be compared with one that has an offset.
pub data Time { moment: Moment, offset: time.Offset? }

pub const expected_form = "a time such as 2027-01-06 08:30:00"

// Reads 2027-01-06 08:30:00, where the space may be a T, and a fraction and an offset may follow.
pub fn Time.read(text: Str) -> Time? {
  standard = text.replace(" ", "T")
  if time.parse("{standard}Z") is some(moment) { return Time { moment, offset: none } }
  (stamp, offset) = time.Timestamp.parse_zoned(standard) catch _ { return none }
  Time { moment: stamp.moment(), offset }
}

// The second that this time falls in.
pub fn Time.second(self) -> Second {
  claim result * 1_000_000 <= @moment.micros() < (result + 1) * 1_000_000

  @moment.round_down(1s).seconds()
}

pub fn Time.is_comparable_with(self, other: Time) -> Bool {
  (@offset is none) == (other.offset is none)
}

// How a report writes its times: all with one offset, and with dates only if they differ.
pub type Style { offset: time.Offset?, has_dates: Bool }

pub fn Style.new(start: Second, end: Second, offset: time.Offset?) -> Style {
  style = Style { offset, has_dates: true }
  Style { offset, has_dates: time.date(style.local(start)) != time.date(style.local(end)) }
}

fn Style.local(self, second: Second) -> Moment {
  Moment.from_seconds(second + (@offset else 0) * 60)
}

fn Style.time_of_day(self, second: Second) -> Text {
  at = time.time_of_day(@local(second))
  "{at.hour.zero_pad(2)}:{at.minute.zero_pad(2)}:{at.second.zero_pad(2)}"
}

pub fn Style.with_date(self, second: Second) -> Text {
  "{time.date(@local(second))} {@time_of_day(second)}"
}

pub fn Style.show(self, second: Second) -> Text {
  if @has_dates { @with_date(second) } else { @time_of_day(second) }
}

// Such as UTC+01:00, or none on the plant's own clock.
pub fn Style.zone(self) -> Text? {
  offset = try @offset
  sign = if offset < 0 { "-" } else { "+" }
  "UTC{sign}{(offset.abs() / 60).zero_pad(2)}:{(offset.abs() % 60).zero_pad(2)}"
}

spec fn two_digits(number: Int) -> [u8] {
  signed_decimal(number / 10) + signed_decimal(number % 10)
}

// The hours, minutes and seconds in the text add up to `total`.
pub spec fn shows_duration(text: [u8], total: Int) -> Bool {
  if total < 60 { return text == signed_decimal(total) + "s" }
  seconds = "m" + two_digits(total % 60) + "s"
  if total < 3600 { return text == signed_decimal(total / 60) + seconds }
  text == signed_decimal(total / 3600) + "h" + two_digits(total % 3600 / 60) + seconds
}

// Such as 45s, 4m05s or 26h00m05s.
pub fn duration(total: Size) -> Text {
  claim shows_duration(result, total)

  hours = total / 3600
  minutes = total / 60 % 60
  seconds = total % 60
  if hours > 0 {
    return "{hours}h{minutes.zero_pad(2)}m{seconds.zero_pad(2)}s"
  }

  if minutes > 0 { "{minutes}m{seconds.zero_pad(2)}s" } else { "{seconds}s" }
}
