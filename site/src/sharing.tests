import ./samples { link, simple }

test "a setup reads back" { expect read_shared(json.encode(simple())) == simple() }

test "an address that the form would refuse is refused" {
  written = json.encode(simple())
  expect read_shared(each("", "[]", written[..40])) is none
  expect read_shared(written.replace("9600", each("0", "-5", "9223372036854775807"))) is none
  expect read_shared(written.replace(`"packet_bytes":1000`, `"packet_bytes":40`)) is none
  expect read_shared(json.encode(Setup { ..simple(), links: List.filled(9, link(8, 1)) })) is none
}
