// Steps toward showing that no other reason ends by advising more speed, and that the ladder's gaps
// aren't put down to slow start when it's off.
part of verdict

// Two letters tell that advice from every other ending: the last of "help", and the last of
// "speed".
spec fn could_advise_speed(text: Str) -> Bool {
  text.size >= 13 and text[text.size - 2] == 'p' and text[text.size - 13] == 'd'
}

proof fn advice_has_its_letters(text: Str) {
  claim if text.ends_with("More speed would help.") { could_advise_speed(text) }
}

proof fn ample_start_never_idles(unlimited: Transfer) {
  require unlimited.setup.window_bytes == Int.max_value()
  claim if unlimited.setup.starting_packets is none { unlimited.idle() == 0 }

  if unlimited.setup.starting_packets is none {
    // The window has room for the whole file from the start.
    ample_window_never_idles(unlimited.losses, unlimited.losses.count)
  }
}
