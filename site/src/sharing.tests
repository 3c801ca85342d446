import ./samples { link, losing, simple }

test "a setup reads back" { expect read_shared(json.encode(simple())) == simple() }

test "an address that the form would refuse is refused" {
  written = json.encode(simple())
  expect read_shared(each("", "[]", written[..40])) is none
  expect read_shared(written.replace("9600", each("0", "-5", "9223372036854775807"))) is none
  expect read_shared(written.replace(`"packet_bytes":1000`, `"packet_bytes":40`)) is none
  expect read_shared(json.encode(Setup { ..simple(), links: List.filled(9, link(8, 1)) })) is none
}

test "a loss reads back, unless the form would refuse it" {
  written = json.encode(losing(:one_in(3)))
  expect read_shared(written) == losing(:one_in(3))
  period = each("1", "0", "9223372036854775807")
  expect read_shared(written.replace(`"one_in":3`, `"one_in":` + period)) is none
  expect read_shared(written.replace("200000", each("-1", "60000001"))) is none
  expect read_shared(written.replace("9600", "960000000")) is none
}

test "a link from before there was loss opens with none, and is still written the same way" {
  written = `{"file_bytes":9600,"links":[{"name":"Link","bits_per_second":8000000,`
    + `"delay_microseconds":10000}],"packet_bytes":1000,"window_bytes":3840,"handshake":"tcp"}`
  expect read_shared(written) == simple() and json.encode(simple()) == written
}

test "a link with slow start and a loss is written in a way that mustn't change" {
  written = `{"file_bytes":9600,"links":[{"name":"Link","bits_per_second":8000000,`
    + `"delay_microseconds":10000}],"packet_bytes":1000,"window_bytes":3840,`
    + `"starting_packets":10,"handshake":"open",`
    + `"loss":{"chosen":{"one_in":3},"timeout_microseconds":200000}}`
  setup = Setup { ..losing(:one_in(3)), starting_packets: 10 }
  expect read_shared(written) == setup and json.encode(setup) == written
}
