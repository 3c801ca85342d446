import ./doubling { doublings_of, effect_text }
import ./facts { contents_text, once_started, throughput_of }
import ./generated { Small, SmallLossy }
import ./ladder { Ladder }
import ./packets { Packets }
import ./shares { Shares }
import ./snapshot { Snapshot }
import ./stretch { Stretch, last_stretch, stretch_after, stretch_before }
import ./timeline { Timeline }
import ./transfer { Transfer }
import ./units { time_text }
import ./verdict { Verdict, gap_text }
import ./examples { Example }
import ./samples { losing, simple }

test "a setup comes back from its form unchanged" (small: Small, example: Example) {
  expect Draft(small.setup()).setup() == small.setup()
  expect Draft(example.setup()).setup() == example.setup()
}

test "a form that's given a doubling's numbers makes that very download" (lossy: SmallLossy) {
  setup = each(lossy.small.setup(), lossy.setup())
  for row in doublings_of(setup) {
    var draft = Draft(setup)
    draft.set_numbers(row.setup)
    expect draft.setup() == row.setup
  }
}

test "the starting window's mistake counts only while slow start is on" {
  var draft = Draft(simple())
  draft.starting.text = ""
  expect draft.setup() == simple()
  draft.has_slow_start = true
  expect draft.setup() is none
}

test "a loss comes back from its form unchanged" (lossy: SmallLossy) {
  expect Draft(lossy.setup()).setup() == lossy.setup()
}

test "a loss's mistakes count only while their fields are shown" {
  var draft = Draft(losing(:only(3)))
  draft.loss.period.text = "1"
  expect draft.setup() == losing(:only(3))
  draft.loss.kind = :one_in
  expect draft.setup() is none
  (draft.loss.kind, draft.loss.timeout.text) = (:off, "")
  expect draft.setup() == losing(:only(3)).without_loss()
}

test "100,000 packets may be lost, and no more" {
  // One packet short of 100,001 periods, and then a byte of that packet.
  most = Setup { ..losing(:one_in(3)), file_bytes: 300_002 * 960 }
  expect can_enter(most) and Draft(most).excess_loss() is none
  expect not can_enter(Setup { ..most, file_bytes: most.file_bytes + 1 })

  // Packets that shrink to fit the window are counted.
  expect not can_enter(Setup { ..most, window_bytes: 959 })
}

test "a chain has from one link to eight, each with its own id" {
  var draft = Draft(simple())
  for _ in 0..20 { draft.add_link() }
  draft.remove_link(3)
  draft.add_link()
  expect draft.links.map(link => link.id) == [0, 1, 2, 4, 5, 6, 7, 8]
  for id in 0..20 { draft.remove_link(id) }
  expect draft.setup()?.links[0].name == "Link 1"
}

// A place between a quantity's limits, which is as likely to be near the least as near the most.
data Place { halvings: Int where 0 <= it <= 42 }

fn Place.of(self, quantity: Quantity) -> Int { max(quantity.most >> @halvings, quantity.least) }

test "anything that the form allows can be worked out and drawn" (
  sizes: (Place, Place, Place),
  first_link: (Place, Place),
  other_links: List<(Place, Place)>,
  starting: Place?,
  handshake: Handshake,
  loss: (Place, Bool, Place)?,
) {
  links = ([first_link] + other_links[..min(other_links.size, max_links - 1)]).map(
    ((speed, delay)) => Link {
      name: "Link",
      bits_per_second: speed.of(:speed),
      delay_microseconds: delay.of(:delay),
    }
  )
  setup = Setup {
    file_bytes: sizes.0.of(:size),
    links,
    packet_bytes: sizes.1.of(:packet),
    window_bytes: sizes.2.of(:size),
    starting_packets: starting.map(place => place.of(:count)),
    handshake,
  }

  work_out_and_draw(setup)
  if loss is some((number, is_repeated, timeout)) {
    period = max(Packets(setup).count >> number.halvings, least_period(setup))
    chosen = if is_repeated { Chosen.one_in(period) } else { :only(period - 1) }
    work_out_and_draw(Setup {
      ..setup,
      loss: Loss { chosen, timeout_microseconds: timeout.of(:timeout) },
    })
  }
}

// The N that loses as many packets as the form allows.
fn least_period(setup: Setup) -> Int { max(Packets(setup).count / (max_lost + 1) + 1, 2) }

// An overflow needs several limits at once, which drawn values seldom reach.
test "every mix of the form's limits can be worked out and drawn" { work_out_and_draw(at_limits()) }

test "every mix of the form's limits can be worked out and drawn, with losses" {
  set_time_limit(120s)
  setup = at_limits()
  chosen = each(
    Chosen.only(1),
    :only(Packets(setup).count),
    :one_in(least_period(setup)),
    :one_in(Quantity.period.most),
  )
  work_out_and_draw(Setup { ..setup, loss: Loss { chosen, timeout_microseconds: limit(:timeout) } })
}

test "a stretch with a loss in every round trip can be drawn" {
  fast = Link {
    name: "Link",
    bits_per_second: Quantity.speed.most,
    delay_microseconds: Quantity.delay.most,
  }

  work_out_and_draw(Setup {
    ..losing(:one_in(3)),
    file_bytes: 238_418,
    links: [fast, fast, Link { ..fast, bits_per_second: 1000 }],
    packet_bytes: 41,
    window_bytes: Quantity.size.most,
    handshake: :tls12,
  })
}

fn at_limits() -> Setup {
  link = Link { name: "Link", bits_per_second: limit(:speed), delay_microseconds: limit(:delay) }
  others = List.filled(each(0, max_links - 1), Link { ..link, bits_per_second: limit(:speed) })
  Setup {
    file_bytes: limit(:size),
    links: [link] + others,
    packet_bytes: limit(:packet),
    window_bytes: limit(:size),
    starting_packets: if each(false, true) { Positive(limit(:count)) } else { none },
    handshake: each(Handshake.open, :tls12),
  }
}

fn limit(quantity: Quantity) -> Int { each(quantity.least, quantity.most) }

fn work_out_and_draw(setup: Setup) {
  expect can_enter(setup)

  transfer = Transfer(setup)
  expect not Verdict(transfer).reason.is_empty() and transfer.throughput() >= 0
  expect transfer.extra_copies() >= transfer.losses.count and not gap_text(transfer).is_empty()
  expect not throughput_of(transfer).is_empty()
  expect not once_started(transfer).speed.is_empty()
  expect not time_text(transfer.until_first_packet()).is_empty()
  expect not time_text(transfer.after_first_packet()).is_empty()
  expect not contents_text(transfer.sender.packets).is_empty()
  expect Shares(Transfer(setup.sped_up(16))).total <= transfer.total()
  for row in doublings_of(setup) {
    expect not time_text(row.total).is_empty() and not row.input.value_text(row.setup).is_empty()
    expect not effect_text(transfer.total(), row.total).is_empty()
  }

  for number in [0, last_stretch(transfer) / 2, last_stretch(transfer)] {
    stretch = Stretch(transfer, number)
    ladder = Ladder(Timeline(transfer), stretch)
    lines = ladder.bursts.sum(burst => burst.packets().size)

    // A timeout can fill a whole stretch.
    expect lines > 0 or not ladder.timeouts.is_empty()

    // A stretch has room for 150 lines, and an eighth more may be in flight as it begins. Besides
    // those, both ends of each band are drawn. It holds up to 16 attempts, of about five bands.
    bands = ladder.bursts.sum(burst => burst.bands.size)
    expect lines < 175 + 2 * bands and bands < 80
    expect Timeline(transfer).next_loss(stretch.to).map(time => time > stretch.to) != false
    labels = stretch.ticks().map(tick => stretch.clock_text(tick))
    expect 3 <= labels.size <= 11 and Set.of(labels).size == labels.size
    expect Snapshot(Timeline(transfer), stretch.to).arrived_bytes <= setup.file_bytes
    expect -1 <= stretch_before(Timeline(transfer), number) < number
    expect number < stretch_after(Timeline(transfer), number) <= last_stretch(transfer) + 1
  }
}
