// What the server is doing at one instant of a download.
import ./picos { Picos }
import ./route { sending_time }
import ./setup { header_bytes }
import ./timeline { Timeline }

pub table Activity | description: Str {
  greeting         | "Shaking hands. None of the file can move yet."
  asking           | "The request is on its way to the server."
  sending          | "The window has room, so the server is sending."
  idle             | "The window is full. The server is waiting for a reply."
  wasting          | "The server is sending, but whatever follows a lost packet is thrown away."
  timing_out       | "A lost packet gets no reply. The server is waiting for its timeout."
  resending        | "The server has gone back, and is sending packets again."
  finishing        | "Everything is sent, and the last packets are on their way."
  done             | "The whole file has arrived."
}

pub data Snapshot {
  activity: Activity,
  // What has been sent, and not yet acknowledged.
  in_flight_bytes: Int,
  // What the window has grown to.
  window_bytes: Int,
  // What the student has kept.
  arrived_bytes: Int,
}

pub fn Snapshot.new(timeline: Timeline, time: Picos) -> Snapshot {
  current = timeline.during(time)
  (setup, sender) = (current.transfer.setup, current.attempt.sender)
  packets = sender.packets
  (sent, acknowledged) = (current.sent_by(time), current.acknowledged_by(time))
  grown =
    setup.starting_packets.map(_ => (sender.starting_packets + acknowledged) * packets.full_bytes)
  kept_earlier = setup.file_bytes - packets.file_bytes

  Snapshot {
    activity: activity(current, time, sent),
    in_flight_bytes: packets.bytes_in_first(sent) - packets.bytes_in_first(acknowledged),
    window_bytes: min(grown else setup.window_bytes, setup.window_bytes),
    arrived_bytes: kept_earlier + packets.bytes_in_first(current.arrived_by(time)),
  }
}

fn activity(timeline: Timeline, time: Picos, sent: Int) -> Activity {
  (transfer, attempt) = (timeline.transfer, timeline.attempt)
  if time >= transfer.total() { return :done }
  if time < transfer.handshake_time() { return :greeting }
  if sent == 0 { return :asking }
  bytes = attempt.sender.packets.bytes_in(sent - 1) + header_bytes
  finished_at = timeline.sent_at(sent - 1) + sending_time(transfer.setup.slowest(), bytes)
  if time < finished_at {
    if sent - 1 > attempt.kept { return :wasting }
    return if sent <= transfer.losses.sent_before(timeline.number) { :resending } else { :sending }
  }

  if sent < attempt.sent { return :idle }
  if timeline.lost_at() is none { :finishing } else { :timing_out }
}
