// Puts the throughputs and the packets' contents into the words that the page shows.
import ./packets { Packets }
import ./picos { second }
import ./transfer { Transfer }
import ./units { bytes_text, rounded_down, speed_text, throughput_text }

pub fn throughput_of(transfer: Transfer) -> Text {
  // The speed that's shown is never above a link's, or the true throughput, or over 1% below that.
  spec exact = transfer.setup.file_bytes * 8 * second / transfer.total()
  spec shown = rounded_down(transfer.throughput())
  claim result == (if exact == 0 { "under 1 bps" } else { speed_text(shown) })
    and 99 * exact <= 100 * shown <= 100 * exact
    and every link in transfer.setup.links { shown <= link.bits_per_second }

  throughput_text(transfer.throughput())
}

// The throughput after the first packet, and whether it had to be held to the slowest link's speed.
pub data Flow { speed: Text, is_capped: Bool = false }

pub fn once_started(transfer: Transfer) -> Flow {
  // It's rounded as the throughput is, and is never shown as above a link's speed.
  claim if transfer.sender.packets.count == 1 {
    result == Flow { speed: "Too short to measure" }
  } else {
    exact = transfer.throughput_once_started()
    shown = rounded_down(exact)
    result.speed == (if exact == 0 { "under 1 bps" } else { speed_text(shown) })
      and 99 * exact <= 100 * shown <= 100 * exact
      and (every link in transfer.setup.links { shown <= link.bits_per_second })
      and result.is_capped == (transfer.arrival_rate() > transfer.setup.slowest().bits_per_second)
  }

  if transfer.sender.packets.count == 1 { return Flow { speed: "Too short to measure" } }
  Flow {
    speed: throughput_text(transfer.throughput_once_started()),
    is_capped: transfer.arrival_rate() > transfer.throughput_once_started(),
  }
}

spec fn written(bytes: Int) -> [u8] { decimal_with_commas(bytes) + " B".bytes }

// Whether a text shows so many packets of one size, and perhaps a shorter one, as adding up.
spec fn shows_sum(text: [u8], times: Int, full: Int, short: Int, total: Int) -> Bool {
  product = decimal_with_commas(times) + " × ".bytes + written(full)
  sum = if short == 0 { product } else { product + " + ".bytes + written(short) }
  text == sum + " = ".bytes + written(total)
}

// The sum that shows where every byte of the file goes.
pub fn contents_text(packets: Packets) -> Text {
  // A lone packet holds the file. Otherwise, the sum that's shown is true, comes to the file's
  // size, and counts every packet.
  spec file = packets.file_bytes
  spec times = file / packets.full_bytes
  spec short = file % packets.full_bytes
  claim if packets.count == 1 {
    result.bytes == "holding ".bytes + written(file)
  } else {
    shows_sum(result.bytes, times, packets.full_bytes, short, file)
      and times * packets.full_bytes + short == file
      and times + min(short, 1) == packets.count
  }

  if packets.count == 1 { return "holding {bytes_text(packets.last_bytes)}" }
  full = bytes_text(packets.full_bytes)
  sum = if packets.last_bytes == packets.full_bytes {
    "{packets.count.with_commas()} × {full}"
  } else {
    "{(packets.count - 1).with_commas()} × {full} + {bytes_text(packets.last_bytes)}"
  }

  "{sum} = {bytes_text(packets.file_bytes)}"
}

// The pieces of that sum that a line may break between. A number stays with its unit.
pub fn unbroken_pieces(sum: Str) -> List<Text> {
  var pieces = List<Text>()
  for word in sum.split(' ') {
    if word == "B" { pieces[pieces.size - 1].add(" B") } else { pieces.push(word) }
  }

  pieces
}
