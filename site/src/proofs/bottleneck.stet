// Steps toward showing that a window that's enough is never blamed.
part of bottleneck

proof fn enough_window_costs_nothing(transfer: Transfer, unlimited: Transfer) {
  require unlimited.setup == Setup { ..transfer.setup, window_bytes: Int.max_value() }
  claim if is_enough(transfer.setup, transfer.setup.window_bytes) {
    Shares(transfer).waiting <= Shares(unlimited).waiting
  }

  spec setup = transfer.setup
  spec last = transfer.sender.packets.count - 1
  if is_enough(setup, setup.window_bytes) and last > 0 {
    prove transfer.sender.packets == unlimited.sender.packets
    prove transfer.route == unlimited.route
    wider_window_changes_nothing(transfer.sender, unlimited.sender, last)
    wider_window_changes_nothing(transfer.sender, unlimited.sender, last - 1)
  }
}

proof fn enough_start_costs_nothing(unlimited: Transfer) {
  require unlimited.setup.window_bytes == Int.max_value()

  spec setup = unlimited.setup
  spec starts_with_enough = if setup.starting_packets is some(count) {
    is_enough(setup, count * (setup.packet_bytes - header_bytes))
  } else {
    true
  }

  claim if starts_with_enough { Shares(unlimited).waiting == 0 }

  if starts_with_enough {
    ample_window_keeps_the_pace(unlimited.sender, unlimited.sender.packets.count - 1)
  }
}
