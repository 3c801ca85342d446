// Lays out a stretch of the ladder. Time runs down from 0 to 100, and the route runs across from
// the server at 0 to the student at 100.
import ./picos { Picos }
import ./rounds { Round, rounds_between }
import ./stretch { Stretch }
import ./timeline { Timeline }

// More packets than this in a stretch would run together, so only some get lines.
const most_lines = 150

// The messages of a handshake, in turn. A shorter handshake has just the first few.
const greetings: List<Text> = [
  "SYN", "SYN-ACK", "ClientHello", "ServerHello", "Key exchange", "Finished",
]

// How far down a message is at each stop.
pub type Line = List<F64>

// A message that comes before the file.
pub data Opener { name: Text, is_from_server: Bool, line: Line }

// What's in view of one round. The first and last packets in view always have lines.
pub data Burst { round: Round, top: F64, packets: List<Line>, replies: List<Line> }

// A time for which the server sits idle.
pub data Pause { length: Picos, top: F64, bottom: F64 }

pub data Ladder {
  openers: List<Opener>,
  bursts: List<Burst>,
  pauses: List<Pause>,
  // Whether the packets are so close that only some have lines.
  is_thinned: Bool,
}

pub fn Ladder.new(timeline: Timeline, stretch: Stretch) -> Ladder {
  sender = timeline.transfer.sender
  stride = Int((stretch.length() - 1) / (most_lines * sender.pace)) + 1
  first = timeline.acknowledged_by(stretch.from)

  // One more packet is taken, since the pause before it may begin in view.
  end = min(timeline.sent_by(stretch.to) + 1, sender.packets.count)
  rounds = rounds_between(sender, first, end)
  bursts = rounds.map(round => {
    drawn = sample(max(round.first, first), min(round.end, end), stride)
    burst(timeline, stretch, round, drawn)
  })

  Ladder {
    openers: openers(timeline, stretch),
    bursts,
    pauses: rounds.filter_map(round => pause_before(timeline, stretch, round.first)),
    is_thinned: bursts.sum(shown => shown.packets.size) < end - first,
  }
}

fn line(stretch: Stretch, times: [Picos]) -> Line { times.map(time => stretch.y(time)) }

fn openers(timeline: Timeline, stretch: Stretch) -> List<Opener> {
  transfer = timeline.transfer
  if stretch.from >= transfer.started_at() { return [] }
  greeting_count = 2 * transfer.setup.handshake.round_trips

  List.filled_by(greeting_count + 1, turn => {
    start = turn * transfer.route.bare_trip
    is_from_server = turn % 2 == 1
    times = if is_from_server { timeline.times_down(start) } else { timeline.times_up(start) }
    name = if turn == greeting_count { "Request" } else { greetings[turn] }
    Opener { name, is_from_server, line: line(stretch, times) }
  })
}

// Every so many of the packets from `first` up to `end`, and the last of them.
fn sample(first: Int, end: Int, stride: Int) -> List<Int> {
  List.filled_by((end - 1 - first).ceil_div(stride) + 1, at => min(first + at * stride, end - 1))
}

fn burst(timeline: Timeline, stretch: Stretch, round: Round, drawn: [Int]) -> Burst {
  Burst {
    round,
    top: stretch.y(timeline.sent_at(round.first)),
    packets: drawn.map(packet => line(stretch, timeline.packet_times(packet))),
    replies: drawn.map(packet => line(stretch, timeline.reply_times(packet))),
  }
}

fn pause_before(timeline: Timeline, stretch: Stretch, packet: Int) -> Pause? {
  length = timeline.transfer.sender.idle_before(packet)
  end = timeline.sent_at(packet)
  (from, to) = (max(end - length, stretch.from), min(end, stretch.to))
  if from >= to { return none }
  Pause { length, top: stretch.y(from), bottom: stretch.y(to) }
}
