// Steps toward showing that a window that's enough is never blamed.
part of bottleneck

proof fn enough_window_costs_nothing(transfer: Transfer, unlimited: Transfer) {
  require unlimited.setup == Setup { ..transfer.setup, window_bytes: Int.max_value() }
  claim if is_enough(transfer.setup, transfer.setup.window_bytes) {
    Shares(transfer).waiting <= Shares(unlimited).waiting and transfer.total() <= unlimited.total()
  }

  spec setup = transfer.setup
  spec last = transfer.sender.packets.count - 1
  if is_enough(setup, setup.window_bytes) and last > 0 {
    prove transfer.sender.packets == unlimited.sender.packets
    prove transfer.route == unlimited.route
    wider_window_changes_nothing(transfer.sender, unlimited.sender, last)
    wider_window_changes_nothing(transfer.sender, unlimited.sender, last - 1)
  }
}

proof fn enough_start_costs_nothing(unlimited: Transfer) {
  require unlimited.setup.window_bytes == Int.max_value()

  spec setup = unlimited.setup
  spec starts_with_enough = if setup.starting_packets is some(count) {
    is_enough(setup, count * (setup.packet_bytes - header_bytes))
  } else {
    true
  }

  claim if starts_with_enough { Shares(unlimited).waiting == 0 }

  if starts_with_enough {
    ample_window_keeps_the_pace(unlimited.sender, unlimited.sender.packets.count - 1)
  }
}

proof fn slow_start_only_adds(transfer: Transfer, turned_off: Transfer) {
  require turned_off.setup == Setup { ..transfer.setup, starting_packets: none }
  claim turned_off.total() <= transfer.total()

  spec last = transfer.sender.packets.count - 1
  prove transfer.sender.packets == turned_off.sender.packets
  full_start_is_never_later(transfer.sender, turned_off.sender, last)
  full_start_is_never_later(transfer.sender, turned_off.sender, max(last - 1, 0))
}
