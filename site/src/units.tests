import ./reading { figure, shows_time }

test "a size or a speed is written exactly, in the unit that suits it" {
  expect size_text(999) == "999 B" and size_text(65_536) == "65.536 KB"
  expect size_text(3_000_000) == "3 MB" and size_text(1_000_001) == "1.000001 MB"
  expect speed_text(56_000) == "56 kbps" and speed_text(2_500_000_000) == "2.5 Gbps"
  expect delay_text(0) == "0 ms" and delay_text(50) == "0.05 ms"
}

test "throughput is rounded down, and a size that has to be enough is rounded up" {
  expect throughput_text(9_999_999) == "9.99 Mbps" and throughput_text(12) == "0.012 kbps"
  expect throughput_text(0) == "under 1 bps"
  expect ample_size_text(152_001) == "153 KB" and ample_size_text(999_001) == "1 MB"
}

test "a time has three digits, and carries into the next unit" {
  expect time_text(84_240 * microsecond) == "84.2 ms" and time_text(3200) == "3.2 ns"
  expect time_text(999_600 * microsecond) == "1 s" and time_text(40 * microsecond) == "40 µs"
  expect time_text(59_960 * millisecond) == "1 min 0 s" and time_text(0) == "0 ms"
  expect time_text(125 * second) == "2 min 5 s" and time_text(7199 * second) == "2 h 0 min"
  expect time_text(90_000 * second) == "1 day 1 h"
  expect seconds_text(84_200 * microsecond) == "0.084200 s"
}

test "a percentage is 0 or 100 only when that's exact" {
  expect percent_text(0, 1000) == "0%" and percent_text(1, 1000) == "<1%"
  expect percent_text(999, 1000) == ">99%" and percent_text(1000, 1000) == "100%"
  expect percent_text(2, 3) == "67%"
}

// Generated numbers lean small, so this gives every length of number its turn.
data AnyLength {
  digits: Int where 0 <= it < 1_000_000,
  zeros: Int where 0 <= it <= 7,
  is_nines: Bool,
}

fn AnyLength.number(self) -> Int { (@digits + 1) * 10.pow(@zeros) - Int(@is_nines) }

test "any size, speed or delay reads back exactly" (any_length: AnyLength) {
  number = any_length.number()
  expect figure(size_text(number)) == number and figure(bytes_text(number)) == number
  expect figure(speed_text(number)) == number and figure(packets_text(number)) == number
  expect figure(delay_text(number)) == i128(number) * microsecond
}

test "any time reads back to within its rounding" (any_length: AnyLength, is_long: Bool) {
  time = i128(any_length.number()) * if is_long { millisecond } else { 1 }
  expect shows_time(time_text(time), time)
  expect 2 * (figure(seconds_text(time)) - time).abs() <= microsecond
}
