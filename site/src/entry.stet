// One number that a student types, and what it has to be.
import ./setup { header_bytes }
import ./units { Unit, best_unit, decimal_text, exact_text, size_units, speed_units }

const tera = 1_000_000_000_000

// A packet's number may be far past the last packet, so this only keeps it inside an Int.
const largest_number = 100_000 * tera

// The limits are far beyond any real network's, and keep every sum well inside its type.
pub table Quantity | least: Int       | most: Int      | whole: Str {
  size             | 1                | tera           | "bytes"
  speed            | 1000             | tera           | "bits per second"
  delay            | 0                | 3_600_000_000  | "microseconds"
  packet           | header_bytes + 1 | 65_535         | "bytes"
  count            | 1                | 1000           | "packets"
  packet_number    | 1                | largest_number | "packets"
  period           | 2                | largest_number | "packets"
  timeout          | 0                | 60_000_000     | "microseconds"
}

pub fn Quantity.units(self) -> List<Unit> {
  match self {
    :size => size_units
    :speed => speed_units
    :delay | :timeout => [:milliseconds]
    :packet => [:bytes]
    :count | :period => [:packets]
    :packet_number => [:plain]
  }
}

pub data Entry { text: Text, unit: Unit }

pub type Mistake = not_a_number | too_precise | too_small | too_large

pub fn Quantity.entry(self, value: Int) -> Entry {
  unit = best_unit(value, @units())
  Entry { text: decimal_text(value, unit.scale).replace(",", ""), unit }
}

// An entry that already holds the value stays as it was typed.
pub fn Quantity.set(self, edit entry: Entry, value: Int) {
  holds_value = (@read(entry) == value) catch _ { false }
  if not holds_value { entry = @entry(value) }
}

// The digits are read one by one, since a float would make 1.1 MB a little more or less than that.
pub fn Quantity.read(self, entry: Entry) -> Int fails Mistake {
  claim if succeeds { @least <= result <= @most }

  text = entry.text.trim()
  if text.starts_with("-") { fail Mistake.too_small }
  (grouped, decimals) = text.cut('.')
  whole = without_commas(grouped) else fail Mistake.not_a_number
  digits = whole + (decimals else "")
  if digits.is_empty() or not digits.bytes.all(byte => byte.is_digit()) {
    fail Mistake.not_a_number
  }

  var value = 0
  for digit in whole.bytes {
    value = value * 10 + Int(digit - '0') * entry.unit.scale
    if value > @most { fail Mistake.too_large }
  }

  var worth = entry.unit.scale
  for digit in (decimals else "").bytes {
    worth /= 10
    if worth == 0 and digit != '0' { fail Mistake.too_precise }
    value += Int(digit - '0') * worth
  }

  if value < @least { fail Mistake.too_small }
  if value > @most { fail Mistake.too_large }
  value
}

// Commas may only set off thousands, so that 1,5 isn't taken for 15.
fn without_commas(text: Str) -> Text? {
  (first, some(rest)) = text.cut(',') else return text
  if not 1 <= first.size <= 3 or first.starts_with("0") { return none }
  if rest.split(',').list().any(group => group.size != 3) { return none }
  text.replace(",", "")
}

// What to tell the student about an entry, or none if it's fine.
pub fn Quantity.problem(self, entry: Entry) -> Text? {
  _ = @read(entry) catch mistake { return @advice(mistake) }
  none
}

fn Quantity.advice(self, mistake: Mistake) -> Text {
  match mistake {
    :not_a_number => "Enter a number, in digits."
    :too_precise => "That isn't a whole number of {@whole}."
    :too_small if self == :packet => "A packet must be larger than its header of {header_bytes} B."
    :too_small if self == :count => "Enter at least 1 packet."
    :too_small if self == :packet_number => "Packets are numbered from 1."
    :too_small => "Enter at least {exact_text(@least, @units())}."
    :too_large => "Enter at most {exact_text(@most, @units())}."
  }
}
