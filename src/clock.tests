fn second_of(text: Str) -> Second? { Time.read(text).map(at => at.second()) }

test "times are read with or without a T, a fraction and an offset" {
  expect second_of("1970-01-01 00:01:05") == 65
  expect second_of("1970-01-01T00:01:05.999") == 65
  expect second_of("1969-12-31 23:59:59.5") == -1
  expect second_of("1970-01-01 01:01:05+01:00") == 65
  expect second_of("1970-01-01T00:01:05Z") == 65
}

test "a time needs its date and its seconds" {
  expect Time.read(each("", "65", "08:30:00", "2027-01-06 08:30", "2027-02-30 08:30:00")) is none
}

test "dates are shown if the log crosses a local midnight" {
  expect Style.new(0, 86_399, none).show(3725) == "01:02:05"
  expect Style.new(0, 86_400, none).show(3725) == "1970-01-01 01:02:05"
  expect Style.new(0, 3600, -30).show(0) == "1969-12-31 23:30:00"
}

expect Style.new(0, 0, -210).zone() == "UTC-03:30"
expect Style.new(0, 0, 60).zone() == "UTC+01:00"
expect Style.new(0, 0, none).zone() is none

expect [0, 59, 60, 245, 3600, 93_605].map(seconds => duration(seconds))
  == ["0s", "59s", "1m00s", "4m05s", "1h00m00s", "26h00m05s"]
