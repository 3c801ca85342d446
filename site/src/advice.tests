import ./generated { Small }

test "the advised window ends the waiting, and a packet less doesn't" (small: Small) {
  setup = Setup { ..small.setup(), file_bytes: 1_000_000_000, starting_packets: none }

  advised = window_to_fill(Transfer(setup))
  expect Transfer(Setup { ..setup, window_bytes: advised }).sender.idle() == 0
  expect Transfer(Setup { ..setup, window_bytes: advised - small.contents }).sender.idle() > 0
}
