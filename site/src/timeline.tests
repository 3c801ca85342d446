import ./examples { Example }
import ./lifelike { Lifelike }
import ./picos { microsecond }
import ./simulation { Small, simulate_download }

fn microseconds(times: [Picos]) -> List<Int> { times.map(time => Int(time / microsecond)) }

test "a packet and its reply pass each stop when a hand count says" {
  timeline = Timeline(Transfer(Example.blackboard.setup()))
  expect microseconds(timeline.times_up(0)) == [25_240, 15_160, 0]
  expect microseconds(timeline.times_down(0)) == [0, 10_080, 25_240]
  expect microseconds(timeline.packet_times(0)) == [75_720, 87_800, 106_960]
  expect microseconds(timeline.reply_times(0)) == [132_200, 122_120, 106_960]
}

test "every packet arrives just when it does in the simulation" (small: Small) {
  timeline = Timeline(Transfer(small.setup()))
  for packet, time in simulate_download(small.setup()).arrivals {
    expect timeline.packet_times(packet).last() == time
    expect timeline.arrived_by(time - 1) == packet and timeline.arrived_by(time) == packet + 1
  }
}

test "every packet arrives just when it does in the simulation, at real sizes" (
  lifelike: Lifelike,
) {
  timeline = Timeline(Transfer(lifelike.setup()))
  for packet, time in simulate_download(lifelike.setup()).arrivals {
    expect timeline.arrived_at(packet) == time
  }
}
