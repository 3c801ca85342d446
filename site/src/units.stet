// Numbers with units, as people type and read them. Prefixes are decimal, so 1 KB is 1,000 bytes.
import ./picos { Picos, microsecond, millisecond, second }

// `scale` is how many bytes, bits per second, microseconds or packets are in one of the unit.
pub table Unit | label: Str | scale: Int {
  bytes        | "B"        | 1
  kilobytes    | "KB"       | 1000
  megabytes    | "MB"       | 1_000_000
  gigabytes    | "GB"       | 1_000_000_000
  kbps         | "kbps"     | 1000
  mbps         | "Mbps"     | 1_000_000
  gbps         | "Gbps"     | 1_000_000_000
  milliseconds | "ms"       | 1000
  packets      | "packets"  | 1
  plain        | ""         | 1
}

pub const size_units: List<Unit> = [:bytes, :kilobytes, :megabytes, :gigabytes]
pub const speed_units: List<Unit> = [:kbps, :mbps, :gbps]

// The largest of the units in which the value is at least 1, or else the smallest.
pub fn best_unit(value: Int, units: [Unit]) -> Unit {
  units.last_where(unit => unit.scale <= value) else units[0]
}

// `value / scale` with every digit that it needs, where the scale is a power of ten.
pub fn decimal_text(value: Int, scale: Int) -> Text {
  var places = "{scale + value % scale}"[1..]
  while places.strip_suffix("0") is some(shorter) { places = shorter }
  whole = (value / scale).with_commas()
  if places.is_empty() { whole } else { "{whole}.{places}" }
}

pub fn exact_text(value: Int, units: [Unit]) -> Text {
  unit = best_unit(value, units)
  number = decimal_text(value, unit.scale)
  if unit == :plain { number } else { "{number} {unit.label}" }
}

pub fn size_text(bytes: Int) -> Text { exact_text(bytes, size_units) }
pub fn speed_text(bits_per_second: Int) -> Text { exact_text(bits_per_second, speed_units) }
pub fn delay_text(microseconds: Int) -> Text { exact_text(microseconds, [:milliseconds]) }
pub fn bytes_text(bytes: Int) -> Text { "{bytes.with_commas()} B" }

pub fn count_text(count: Int, one: Str, many: Str) -> Text {
  "{count.with_commas()} {if count == 1 { one } else { many }}"
}

pub fn packets_text(count: Int) -> Text { count_text(count, "packet", "packets") }

// It's rounded down, so that it never reads as more than the slowest link's speed.
pub fn throughput_text(bits_per_second: Int) -> Text {
  if bits_per_second == 0 { return "under 1 bps" }
  speed_text(rounded_down(bits_per_second))
}

// A number to three digits.
pub fn rounded_down(number: Int) -> Int {
  require number >= 0
  claim result <= number and 100 * (number - result) <= number

  number - number % Int(third_digit(number))
}

// It's rounded up, for a size that has to be enough.
pub fn ample_size_text(bytes: Int) -> Text {
  step = Int(third_digit(bytes))
  size_text(bytes.ceil_div(step) * step)
}

// What the third digit of a number is worth.
fn third_digit(number: i128) -> i128 {
  claim result == 1 or 100 <= 100 * result <= number

  var worth: i128 = 1
  while number / worth >= 1000 { worth *= 10 }
  worth
}

// A time to three digits, or from a minute up in the two largest units that it has.
pub fn time_text(time: Picos) -> Text {
  // It always ends with its unit.
  claim result.ends_with("s") or result.ends_with("min") or result.ends_with("h")

  step = third_digit(time)
  rounded = (time + step / 2) / step * step
  if time == 0 { return "0 ms" }
  if rounded < microsecond { return "{decimal_text(Int(rounded), 1000)} ns" }
  if rounded < millisecond { return "{decimal_text(Int(rounded), Int(microsecond))} µs" }
  if rounded < second { return "{decimal_text(Int(rounded), Int(millisecond))} ms" }
  if rounded < 60 * second { return "{decimal_text(Int(rounded), Int(second))} s" }
  long_time_text(Int((time + second / 2) / second))
}

fn long_time_text(seconds: Int) -> Text {
  if seconds < 3600 { return "{seconds / 60} min {seconds % 60} s" }
  minutes = (seconds + 30) / 60
  if minutes < 24 * 60 { return "{minutes / 60} h {minutes % 60} min" }
  hours = (seconds + 1800) / 3600
  "{count_text(hours / 24, "day", "days")} {hours % 24} h"
}

// A time to the microsecond, to check homework against.
pub fn seconds_text(time: Picos) -> Text {
  microseconds = (time + microsecond / 2) / microsecond
  "{Int(microseconds / 1_000_000).with_commas()}.{Int(microseconds % 1_000_000).zero_pad(6)} s"
}

// Only nothing reads as 0%, and only the whole as 100%.
pub fn percent_text(part: i128, whole: i128) -> Text {
  percent = Int((part * 200 + whole) / (whole * 2))
  if percent == 0 and part > 0 { return "<1%" }
  if percent == 100 and part < whole { return ">99%" }
  "{percent.with_commas()}%"
}

// For drawing, where it needn't be exact.
pub fn fraction(part: i128, whole: i128) -> F64 { F64(part) / F64(whole) }
