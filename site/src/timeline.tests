import ./examples { Example }
import ./generated { Lifelike, LifelikeLossy, Small, SmallLossy }
import ./picos { microsecond }
import ./setup { Setup }
import ./simulations/go_back_n { simulate_losses }
import ./simulations/lossless { simulate_lossless }

fn microseconds(times: [Picos]) -> List<Int> { times.map(time => Int(time / microsecond)) }

test "a packet and its reply pass each stop when a hand count says" {
  timeline = Timeline(Transfer(Example.blackboard.setup()))
  expect microseconds(timeline.times_up(0)) == [25_240, 15_160, 0]
  expect microseconds(timeline.times_down(0)) == [0, 10_080, 25_240]
  expect microseconds(timeline.packet_times(0)) == [75_720, 87_800, 106_960]
  expect microseconds(timeline.reply_times(0)) == [132_200, 122_120, 106_960]
}

test "every packet arrives just when it does in the simulation" (small: Small) {
  timeline = Timeline(Transfer(small.setup()))
  for packet, time in simulate_lossless(small.setup()).arrivals {
    expect timeline.packet_times(packet).last() == time
    expect timeline.arrived_by(time - 1) == packet and timeline.arrived_by(time) == packet + 1
  }
}

test "every packet arrives just when it does in the simulation, at real sizes" (
  lifelike: Lifelike,
) {
  timeline = Timeline(Transfer(lifelike.setup()))
  for packet, time in simulate_lossless(lifelike.setup()).arrivals {
    expect timeline.arrived_at(packet) == time
  }
}

test "every copy leaves and arrives just when it does in the simulation" (lossy: SmallLossy) {
  check_copies(lossy.setup())
}

test "every copy leaves and arrives just when it does in the simulation, at real sizes" (
  lossy: LifelikeLossy,
) {
  check_copies(lossy.setup())
}

fn check_copies(setup: Setup) {
  (timeline, copies) = (Timeline(Transfer(setup)), simulate_losses(setup).copies)
  losses = timeline.transfer.losses
  var at = 0
  for number in 0..=losses.count {
    current = timeline.of_attempt(number)
    repeated = losses.sent_before(number)
    for packet in 0..current.attempt.sent {
      sent = copies[at + packet]
      expect losses.first_of(number) + packet + 1 == sent.packet
      expect current.sent_at(packet) == sent.sent_at
        and current.arrived_at(packet) == sent.arrived_at
      expect (packet < current.attempt.kept) == (sent.end == :kept)
      expect (packet < repeated) == sent.is_again
    }

    at += current.attempt.sent
  }

  expect at == copies.size

  var time: Picos = 0
  for sent in copies.filter(sent => sent.end == :lost) {
    expect timeline.next_loss(time) == sent.arrived_at
    expect timeline.next_loss(sent.arrived_at - 1) == sent.arrived_at
    time = sent.arrived_at
  }

  expect timeline.next_loss(time) is none
}
