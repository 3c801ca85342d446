// Each link's time for a message is rounded up to a picosecond, so times that are equal by hand can
// differ a little. Here is every allowance that's made for that, and every limit on speed that a
// rule needs because of it. A claim that checks an allowance writes out the number for itself, so
// that a slip here can't change both. There, 2 for each link is a round trip's, and 4 is a wait's.
import ./picos { Picos }
import ./route { sending_time }
import ./setup { Link, Setup, header_bytes }

// The most that rounding adds to a round trip, which is a picosecond for each link each way. The
// other allowances are all made of this one.
pub fn round_trip_rounding(links: [Link]) -> Picos { 2 * i128(links.size) }

// The most that it adds to relaying. That's the time of the request and of one packet on each link,
// so it's rounded as often as a round trip is.
pub fn relaying_rounding(links: [Link]) -> Picos { round_trip_rounding(links) }

// The most that's put down to rounding in what a wait costs. It's twice a round trip's, since the
// cost is a difference: the round trip that's waited for, less the time that a packet would have
// spent queueing anyway. Each of those is rounded on every link.
pub fn wait_rounding(links: [Link]) -> Picos { 2 * round_trip_rounding(links) }

// The most that's put down to rounding in what another window saves. Each lost packet starts one
// more attempt, and any attempt may end a wait that costs nothing by hand.
pub fn saving_rounding(links: [Link], lost_packets: Int) -> Picos {
  wait_rounding(links) * (lost_packets + 1)
}

// The three limits on speed follow, and all that the form takes is within them.

// Whether the server may leave a round trip's rounding out. Links twice as fast gain half of the
// slowest link's time for a header, and that has to cover what's left out, or they could come out
// slower. Eight links pass at ten times the form's top speed.
pub fn can_tell_wait_from_rounding(setup: Setup) -> Bool {
  sending_time(setup.slowest(), header_bytes) >= 2 * round_trip_rounding(setup.links)
}

// Whether a round trip's rounding is less than a turn: at most 200 picoseconds, against at least
// 320. Only then is it proved that links twice as fast at best halve a download with losses.
pub spec fn is_rounding_under_a_turn(setup: Setup) -> Bool {
  setup.links.size <= 100 and setup.slowest().bits_per_second <= 1_000_000_000_000
}

// Whether each link takes over a picosecond for a header, as it does at 300 times the form's top
// speed. Only then is it proved that a window that's blamed would save time if it were unlimited,
// since the replies that are spared have to outweigh the rounding of the larger packets.
pub spec fn do_headers_outlast_rounding(links: [Link]) -> Bool {
  every link in links { link.bits_per_second <= 300_000_000_000_000 }
}
