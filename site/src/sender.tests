import ./picos { millisecond }
import ./samples { simple }
import ./setup { Setup }

// It sends a packet of 960 bytes each millisecond, and a reply takes 20 ms to come back.
fn sender(file_bytes: Positive, window_bytes: Int, starting_packets: Positive = 1000) -> Sender {
  Sender {
    packets: Packets(Setup { ..simple(), file_bytes }),
    window_bytes,
    starting_packets,
    turn: millisecond,
    round_trip: 20 * millisecond,
  }
}

fn milliseconds_sent(sender: Sender) -> List<Int> {
  List.filled_by(sender.packets.count, packet => Int(sender.sent_at(packet) / millisecond))
}

test "the sender stops when the window is full, and goes on as replies come" {
  stalling = sender(9600, 3840)
  expect milliseconds_sent(stalling) == [0, 1, 2, 3, 20, 21, 22, 23, 40, 41]
  expect stalling.idle_gap(4) == 16 * millisecond and stalling.idle_gap(5) == 0
  expect stalling.idle() == 32 * millisecond
}

test "slow start doubles the window with each round until it's full" {
  growing = sender(960 * 13, 960 * 5, starting_packets: 1)
  expect milliseconds_sent(growing) == [0, 20, 21, 40, 41, 42, 43, 60, 61, 62, 63, 64, 80]
}

test "a window that lasts a whole round trip never leaves the sender idle" {
  expect sender(96_000, 960 * 20).idle() == 0
  expect sender(96_000, 960 * 19).idle() == 5 * millisecond
}

test "a file as large as the window needs no reply, even with a short last packet" {
  expect milliseconds_sent(sender(2000, 2000)) == [0, 1, 2]
  expect milliseconds_sent(sender(2001, 2000)) == [0, 1, 20]
}
