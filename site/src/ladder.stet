// Lays out a stretch of the ladder. Time runs down from 0 to 100, and the route runs across from
// the server at 0 to the student at 100.
import ./picos { Picos }
import ./rounds { Round, rounds_between }
import ./stretch { Stretch }
import ./timeline { Timeline }

// More packets than this in a stretch would run together, so only some get lines.
const most_lines = 150

// The messages of a handshake, in order. A shorter handshake has just the first few.
const greetings: List<Text> = [
  "SYN", "SYN-ACK", "ClientHello", "ServerHello", "Key exchange", "Finished",
]

// How far down a message is at each stop.
pub type Line = List<F64>

// A message that comes before the file.
pub data Opener { name: Text, is_from_server: Bool, line: Line }

pub type Fate = kept | lost | thrown_away

// Copies in a row that fare alike. The first and last of them in view always have lines.
pub data Band { fate: Fate, is_resent: Bool, lines: List<Line> }

// What's in view of one round. Rounds are counted afresh after each timeout.
pub data Burst { attempt: Int, round: Round, top: F64, bands: List<Band>, replies: List<Line> }

pub fn Burst.packets(self) -> List<Line> { @bands.flat_map(band => band.lines) }

// A time for which the server sits idle.
pub data Pause { length: Picos, top: F64, bottom: F64 }

pub data Ladder {
  openers: List<Opener>,
  bursts: List<Burst> = [],
  // The waits for replies that come, and those for timeouts.
  pauses: List<Pause> = [],
  timeouts: List<Pause> = [],
  // How far down each lost copy ends.
  crosses: List<F64> = [],
  // Whether the packets are so close that only some have lines.
  is_thinned: Bool = false,
}

pub fn Ladder.new(timeline: Timeline, stretch: Stretch) -> Ladder {
  var ladder = Ladder { openers: openers(timeline, stretch) }

  // The last copies of one attempt may still be on their way when the next begins.
  first = max(timeline.during(stretch.from).number - 1, 0)
  for number in first..=timeline.during(stretch.to).number {
    ladder.add(timeline.of_attempt(number), stretch)
  }

  ladder
}

fn Ladder.add(edit self, timeline: Timeline, stretch: Stretch) {
  attempt = timeline.attempt
  stride = Int((stretch.length() - 1) / (most_lines * attempt.sender.turn)) + 1
  first = timeline.ended_by(stretch.from)

  // One more packet is taken, since the pause before it may begin in view.
  end = min(timeline.sent_by(stretch.to) + 1, attempt.sent)
  for round in rounds_between(attempt.sender, first, end) {
    (from, to) = (max(round.first, first), min(round.end, end))
    shown = burst(
      timeline,
      stretch,
      Round { ..round, end: min(round.end, attempt.sent) },
      from,
      to,
      stride,
    )
    if shown.packets().size < to - from { @is_thinned = true }
    @bursts.push(shown)

    idle = attempt.sender.idle_gap(round.first)
    if pause_until(stretch, timeline.sent_at(round.first), idle) is some(pause) {
      @pauses.push(pause)
    }
  }

  lost_at = timeline.lost_at() else return
  if stretch.from < lost_at <= stretch.to { @crosses.push(stretch.y(lost_at)) }
  wait = attempt.length - attempt.finished_at
  if pause_until(stretch, timeline.began_at + attempt.length, wait) is some(pause) {
    @timeouts.push(pause)
  }
}

fn line(stretch: Stretch, times: [Picos]) -> Line { times.map(time => stretch.y(time)) }

fn openers(timeline: Timeline, stretch: Stretch) -> List<Opener> {
  transfer = timeline.transfer
  if stretch.from >= transfer.started_at() { return [] }
  greeting_count = 2 * transfer.setup.handshake.round_trips

  List.filled_by(greeting_count + 1, at => {
    start = at * transfer.route.bare_trip
    is_from_server = at % 2 == 1
    times = if is_from_server { timeline.times_down(start) } else { timeline.times_up(start) }
    name = if at == greeting_count { "Request" } else { greetings[at] }
    Opener { name, is_from_server, line: line(stretch, times) }
  })
}

// Every so many of the packets from `first` up to `end`, and the last of them.
fn sample(first: Int, end: Int, stride: Int) -> List<Int> {
  List.filled_by((end - 1 - first).ceil_div(stride) + 1, at => min(first + at * stride, end - 1))
}

// Draws a round's packets from `first` up to `end`.
fn burst(
  timeline: Timeline,
  stretch: Stretch,
  round: Round,
  first: Int,
  end: Int,
  stride: Int,
) -> Burst {
  kept = timeline.attempt.kept
  resent = timeline.transfer.losses.sent_before(timeline.number)
  edges = [first, kept, kept + 1, resent, end].map(edge => edge.clamp(first, end)).sorted()

  var bands = List<Band>(), replies = List<Line>()
  for at in 1..edges.size {
    (from, to) = (edges[at - 1], edges[at])
    if from == to { continue }
    drawn = sample(from, to, stride)
    fate = if from < kept { Fate.kept } else if from == kept { :lost } else { :thrown_away }
    lines = drawn.map(packet => line(stretch, timeline.packet_times(packet)))
    bands.push(Band { fate, is_resent: from < resent, lines })
    if fate == :kept {
      replies += drawn.map(packet => line(stretch, timeline.reply_times(packet)))
    }
  }

  top = stretch.y(timeline.sent_at(round.first))
  Burst { attempt: timeline.number, round, top, bands, replies }
}

fn pause_until(stretch: Stretch, end: Picos, length: Picos) -> Pause? {
  (from, to) = (max(end - length, stretch.from), min(end, stretch.to))
  if from >= to { return none }
  Pause { length, top: stretch.y(from), bottom: stretch.y(to) }
}
