import ./examples { Example }
import ./generated { Lifelike, LifelikeLossy, Small, SmallLossy }
import ./picos { millisecond }
import ./setup { Setup }
import ./simulations/go_back_n { Span, simulate_losses }
import ./stretch { last_stretch }
import ./transfer { Transfer }
import ./units { fraction }

test "a crowded round is thinned out, but keeps its ends" {
  expect sample(10, 20, 4) == [10, 14, 18, 19] and sample(10, 11, 4) == [10]
}

test "each stretch shades just the time that the server is idle in it" (small: Small) {
  set_time_limit(120s)
  transfer = Transfer(small.setup())
  timeline = Timeline(transfer)
  for number in 0..=last_stretch(transfer) { check_shading(timeline, Stretch(transfer, number)) }
}

test "a stretch shades just the idle time, at real sizes" (lifelike: Lifelike, number: Size) {
  transfer = Transfer(lifelike.setup())
  check_shading(Timeline(transfer), Stretch(transfer, number % (last_stretch(transfer) + 1)))
}

fn check_shading(timeline: Timeline, stretch: Stretch) {
  sender = timeline.transfer.sender
  var idle: Picos = 0
  for packet in 1..sender.packets.count {
    free_at = timeline.sent_at(packet - 1) + sender.turn
    idle += max(min(timeline.sent_at(packet), stretch.to) - max(free_at, stretch.from), 0)
  }

  var shaded = 0.0
  for pause in Ladder(timeline, stretch).pauses { shaded += pause.bottom - pause.top }
  expect (shaded - 100.0 * fraction(idle, stretch.length())).abs() < 0.000001
}

test "a long download's ladder stays small" {
  for example in Example.all {
    var setup = example.setup()
    setup.file_bytes = 1_000_000_000_000
    transfer = Transfer(setup)
    ladder = Ladder(Timeline(transfer), Stretch(transfer, last_stretch(transfer) / 2))
    expect 0 < ladder.bursts.sum(burst => burst.packets().size) < 200
  }
}

test "a packet that's in flight as a stretch begins is drawn in it" {
  // At 90 ms, the first packet is between the router and the student.
  timeline = Timeline(Transfer(Example.blackboard.setup()))
  ladder = Ladder(timeline, Stretch { from: 90 * millisecond, to: 190 * millisecond })
  expect ladder.bursts[0].packets()[0].map(y => y.to_fixed(2)) == ["-14.28", "-2.20", "16.96"]
}

test "a ladder is called thinned just when a packet in view has no line" (
  small: Small,
  number: Size,
) {
  transfer = Transfer(small.setup())
  timeline = Timeline(transfer)
  stretch = Stretch(transfer, number % (last_stretch(transfer) + 1))
  ladder = Ladder(timeline, stretch)
  lines = ladder.bursts.flat_map(burst => burst.packets())

  var is_any_missing = false
  for packet in 0..transfer.sender.packets.count {
    (sent_at, replied_at) = (timeline.sent_at(packet), timeline.reply_times(packet)[0])
    is_in_view = sent_at <= stretch.to and replied_at > stretch.from
    has_line = lines.has(line(stretch, timeline.packet_times(packet)))
    if is_in_view and not has_line { is_any_missing = true }
  }

  expect ladder.is_thinned == is_any_missing
}

test "with losses, a stretch draws what the simulation does in it" (
  lossy: SmallLossy,
  place: Size,
) {
  check_losses(lossy.setup(), place)
}

test "with losses, a stretch draws what the simulation does, at real sizes" (
  lossy: LifelikeLossy,
  place: Size,
) {
  check_losses(lossy.setup(), place)
}

// Looks at the stretch in which some copy leaves.
fn check_losses(setup: Setup, place: Int) {
  (transfer, played) = (Transfer(setup), simulate_losses(setup))
  time = played.copies[place % played.copies.size].sent_at
  stretch = Stretch(transfer, Int(time / Stretch(transfer, 0).length()))
  ladder = Ladder(Timeline(transfer), stretch)
  expect ladder.pauses == shaded(stretch, played.reply_waits)
  expect ladder.timeouts == shaded(stretch, played.timeout_waits)
  expect ladder.crosses
    == played.copies
      .filter(sent => sent.end == :lost and stretch.from < sent.arrived_at <= stretch.to)
      .map(sent => stretch.y(sent.arrived_at))

  // Each line is some copy's, in order, and only a thinned ladder leaves out one that's in view.
  var lines = Deque<(F64, F64, Text, Bool)>(), replies = 0
  for band in ladder.bursts.flat_map(burst => burst.bands) {
    for drawn in band.lines {
      lines.push_back((drawn[0], drawn[drawn.size - 1], band.fate.name, band.is_resent))
    }

    if band.fate == :kept { replies += band.lines.size }
  }

  var next = lines.pop_front()
  for sent in played.copies {
    if next
        == (
          stretch.y(sent.sent_at),
          stretch.y(sent.arrived_at),
          Text(sent.end.name),
          sent.is_again,
        ) {
      next = lines.pop_front()
    } else if sent.sent_at <= stretch.to and sent.arrived_at > stretch.from {
      expect ladder.is_thinned and sent.end != :lost
    }
  }

  expect next is none and ladder.bursts.sum(burst => burst.replies.size) == replies
}

fn shaded(stretch: Stretch, waits: [Span]) -> List<Pause> {
  waits.filter(wait => wait.from < stretch.to and wait.to > stretch.from).map(wait => Pause {
    length: wait.to - wait.from,
    top: stretch.y(max(wait.from, stretch.from)),
    bottom: stretch.y(min(wait.to, stretch.to)),
  })
}
