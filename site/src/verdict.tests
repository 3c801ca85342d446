import ./examples { Example }
import ./picos { microsecond }
import ./samples { simple }
import ./simulation { Small }

test "the examples show every bottleneck" {
  expect Example.all.map(example => Verdict(Transfer(example.setup())).bottleneck)
    == [:window, :link, :handshakes, :slow_start, :distance, :headers, :window]
}

test "the advised window ends the waiting, and a packet less doesn't" (small: Small) {
  setup = Setup { ..small.setup(), file_bytes: 1_000_000_000, starting_packets: none }

  advised = window_to_fill(Transfer(setup))
  expect Transfer(Setup { ..setup, window_bytes: advised }).sender.idle() == 0
  expect Transfer(Setup { ..setup, window_bytes: advised - small.contents }).sender.idle() > 0
}

test "more speed is advised when it saves exactly a tenth, and not for a byte less" {
  // The request, 76 full packets and a last one of 360 bytes take 76.4 ms to send. Twice as fast,
  // there are three rounds of 20.52 ms, and 5.2 ms for the rest. The distance takes 20 ms.
  tenth = Setup { ..simple(), file_bytes: 73_280, window_bytes: 22 * 960, handshake: :open }
  expect Transfer(tenth).total() == 96_400 * microsecond
  expect Transfer(tenth.sped_up(2)).total() == 86_760 * microsecond
  expect Verdict(Transfer(tenth)).reason.ends_with(" More speed would help.")
  expect Verdict(Transfer(Setup { ..tenth, file_bytes: 73_279 })).reason.ends_with(
    " Faster links alone would save little, since the server would wait longer for replies."
  )
}
