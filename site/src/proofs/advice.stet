// A step toward showing that the ladder's gaps aren't put down to slow start when it's off.
part of advice

proof fn ample_start_never_idles(unlimited: Transfer) {
  require unlimited.setup.window_bytes == Int.max_value()
  claim if unlimited.setup.starting_packets is none { unlimited.idle() == 0 }

  if unlimited.setup.starting_packets is none {
    // The window has room for the whole file from the start.
    ample_window_never_idles(unlimited.losses, unlimited.losses.count)
  }
}
