// Cuts a file into packets. They're counted and never listed, since there may be billions.
import ./setup { Positive, Setup, header_bytes }

pub type Packets {
  pub readonly file_bytes: Positive,
  pub readonly count: Positive,
  // What every packet but the last holds, not counting its header.
  pub readonly full_bytes: Positive,
  pub readonly last_bytes: Positive,
}
  claim (@count - 1) * @full_bytes + @last_bytes == @file_bytes
  claim @last_bytes <= @full_bytes

pub fn Packets.new(setup: Setup) -> Packets {
  claim result.file_bytes == setup.file_bytes

  // A packet is as large as both its own size and the window allow.
  claim result.full_bytes == min(setup.packet_bytes - header_bytes, setup.window_bytes)

  full_bytes = min(setup.packet_bytes - header_bytes, setup.window_bytes)
  count = (setup.file_bytes - 1) / full_bytes + 1
  last_bytes = setup.file_bytes - (count - 1) * full_bytes
  Packets { file_bytes: setup.file_bytes, count, full_bytes, last_bytes }
}

// Packets are numbered from 0.
pub fn Packets.last(self) -> Int { @count - 1 }

pub fn Packets.bytes_in(self, packet: Int) -> Positive {
  if packet == @count - 1 { @last_bytes } else { @full_bytes }
}

// The packets from one on, numbered from 0 again.
pub fn Packets.starting_at(self, first: Int) -> Packets {
  require 0 <= first < @count

  Packets { ..self, file_bytes: @file_bytes - first * @full_bytes, count: @count - first }
}

// How much of the file the first `count` packets hold between them.
pub fn Packets.bytes_in_first(self, count: Int) -> Int {
  require 0 <= count <= @count
  claim result == range_list(0, count).sum(packet => @bytes_in(packet))

  if count == @count { @file_bytes } else { count * @full_bytes }
}

// The packets' contents add up to the file's size, to the byte.
pub proof fn contents_add_up(packets: Packets) {
  claim range_list(0, packets.count).sum(packet => packets.bytes_in(packet)) == packets.file_bytes
}
