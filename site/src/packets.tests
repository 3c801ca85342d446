import ./samples { simple }

fn contents(setup: Setup) -> List<Int> {
  packets = Packets(setup)
  List.filled_by(packets.count, packet => Int(packets.bytes_in(packet)))
}

test "the last packet holds what's left over" {
  expect contents(Setup { ..simple(), file_bytes: 2000 }) == [960, 960, 80]
  expect contents(Setup { ..simple(), file_bytes: 1921 }) == [960, 960, 1]
}

test "a file that fills its packets exactly gets no empty one" {
  expect contents(Setup { ..simple(), file_bytes: 1920 }) == [960, 960]
}

test "a file of one byte is one packet" {
  expect contents(Setup { ..simple(), file_bytes: 1 }) == [1]
}

test "packets shrink to fit a window that's smaller than they are" {
  expect contents(Setup { ..simple(), file_bytes: 1200, window_bytes: 500 }) == [500, 500, 200]
}
