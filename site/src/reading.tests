// Reads figures back from the text that the page shows, as a student would. It shares no code with
// what writes them.
import ./setup { Setup }
import ./simulations/either { Received }

// How many bytes, bits per second, packets or picoseconds a unit is.
fn worth(unit: Str) -> i128 {
  match unit {
    "B" | "packet" | "packets" => 1
    "KB" | "kbps" | "ns" => 1000
    "MB" | "Mbps" | "µs" => 1_000_000
    "GB" | "Gbps" | "ms" => 1_000_000_000
    "s" => 1_000_000_000_000
    "min" => 60 * worth("s")
    "h" => 60 * worth("min")
    "day" | "days" => 24 * worth("h")
    else => panic("that isn't a unit")
  }
}

pub fn whole_number(text: Str) -> i128 {
  text.replace(",", "").parse_digits(10) else panic("that isn't a number")
}

// Reads a figure such as "1,000.5 Mbps" or "2 min 5 s".
pub fn figure(text: Str) -> i128 {
  var sum: i128 = 0
  for pair in text.words().list().chunks(2) {
    (whole, decimals) = pair[0].cut('.')
    var place = worth(pair[1])
    sum += whole_number(whole) * place
    for digit in (decimals else "").bytes {
      place /= 10
      sum += i128(digit - '0') * place
    }
  }

  sum
}

test "figures are read as they're meant" {
  expect figure("1,000.5 Mbps") == 1_000_500_000 and figure("0.012 kbps") == 12
  expect figure("2 min 5 s") == 125_000_000_000_000 and figure("3.2 ns") == 3200
}

// Whether a time is shown to three digits, or else to the nearest of its second unit.
pub fn shows_time(text: Str, time: i128) -> Bool {
  error = (figure(text) - time).abs()
  match text.words().list() {
    [_, _, _, unit] => 2 * error <= worth(unit) + worth("s")
    else => 200 * error <= time
  }
}

// Whether a speed is what a file got in some time, or up to 1% less.
pub fn shows_throughput(text: Str, file_bytes: Int, total: i128) -> Bool {
  exact = i128(file_bytes) * 8 * worth("s") / total
  if text == "under 1 bps" { exact == 0 } else { 99 * exact <= 100 * figure(text) <= 100 * exact }
}

// Whether a speed is what came after the first packet, or the slowest link's if that's less.
pub fn shows_flow(text: Str, setup: Setup, simulated: Received) -> Bool {
  if simulated.contents.size == 1 { return text == "Too short to measure" }
  slowest = setup.links.map(link => link.bits_per_second).min() else panic("there's a link")
  (bytes, time) = (simulated.contents[1..].sum(), simulated.total - simulated.arrivals[0])
  if i128(bytes) * 8 * worth("s") / time <= slowest { return shows_throughput(text, bytes, time) }
  99 * slowest <= 100 * figure(text) <= 100 * slowest
}

// Each packet's contents, and their total, from a text such as "2 × 960 B + 80 B = 2,000 B".
pub fn listed_contents(text: Str) -> (List<Int>, Int) {
  if text.strip_prefix("holding ") is some(all) { return ([Int(figure(all))], Int(figure(all))) }
  (sum, some(total)) = text.cut_text(" = ") else panic("it has no total")
  (times, some(sizes)) = sum.cut_text(" × ") else panic("it has no product")
  (full, short) = sizes.cut_text(" + ")
  var contents = List.filled(Int(whole_number(times)), Int(figure(full)))
  if short is some(last) { contents.push(Int(figure(last))) }
  (contents, Int(figure(total)))
}
