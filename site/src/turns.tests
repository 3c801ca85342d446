// Compares downloads that have to be rounded with twins that don't. A twin's links are some times
// as slow and as long, so by hand it's the same download, and takes just that many times as long.
import ./advice { gap_advice, window_to_fill }
import ./bottleneck { find_bottleneck }
import ./doubling { doublings_of }
import ./ladder { Ladder }
import ./samples { link, simple }
import ./setup { Chosen, Loss, Positive }
import ./shares { Shares }
import ./stretch { Stretch }
import ./timeline { Timeline }
import ./transfer { Transfer }

// These have round trips of a whole number of turns, or of simple fractions of one.
fn twins(factor: Int) -> List<Setup> {
  chains: List<List<Int>> = [[1], [1, 1], [1, 2], [2, 1, 2], [1, 1, 1, 1]]
  var links = each(chains).map(megabits => link(megabits, 0))
  links[0].delay_microseconds = factor * each(0, 160, 480)
  packet_bytes = each(80, 160, 200)

  var setups = List<Setup>()
  for chosen in [none, some(Chosen.only(2)), some(:one_in(2)), some(:one_in(7))] {
    for starting in [none, some(1)] {
      for window in 1..8 {
        for file_bytes in [280, 400, 1240] {
          setups.push(Setup {
            ..simple(),
            file_bytes,
            links,
            packet_bytes,
            window_bytes: window * (packet_bytes - 40),
            starting_packets: starting.map(count => Positive(count)),
            loss: chosen.map(lost => Loss { chosen: lost, timeout_microseconds: 0 }),
          })
        }
      }
    }
  }

  setups
}

fn shortened(twin: Setup, factor: Int) -> Setup {
  var setup = twin.sped_up(factor)
  for edit each_link in setup.links { each_link.delay_microseconds /= factor }
  setup
}

test "rounding makes no wait, and hides none" {
  set_time_limit(120s)
  factor = each(3, 7, 11)
  for twin in twins(factor) {
    (rounded, exact) = (Transfer(shortened(twin, factor)), Transfer(twin))
    expect (factor * rounded.total() - exact.total()).abs() < 1000 * factor
    expect (rounded.idle() > 0) == (exact.idle() > 0)
    expect window_to_fill(rounded) == window_to_fill(exact)
    expect Ladder(Timeline(rounded), Stretch(rounded, 0)).pauses.all(gap => gap.length > 1000)
  }
}

test "a wait costs time, and a wider window saves some, just when that's so by hand" {
  set_time_limit(120s)
  factor = each(3, 7, 11)
  for twin in twins(factor) {
    (rounded, exact) = (Transfer(shortened(twin, factor)), Transfer(twin))
    expect (Shares(rounded).waiting > 0) == (Shares(exact).waiting > 0)
    if find_bottleneck(rounded) == :window or gap_advice(rounded) == :widen {
      expect Transfer(twin.with_unlimited_window()).total() < exact.total()
    }

    for row in doublings_of(rounded.setup) {
      if row.input is not (:window | :starting_window) { continue }
      doubled = Transfer(row.input.doubled_in(twin))
      expect (row.total < rounded.total()) == (doubled.total() < exact.total())
    }
  }
}
