import ./examples { Example }
import ./generated { Lifelike, Small, SmallLossy }
import ./picos { microsecond }
import ./samples { link, losing, simple }
import ./setup { Handshake, Link, Loss, Setup }
import ./simulations/either { simulate_either }
import ./simulations/go_back_n { simulate_losses }

test "the examples show every bottleneck but relaying" {
  expect Example.all.map(example => Verdict(Transfer(example.setup())).bottleneck)
    == [:window, :link, :handshakes, :slow_start, :distance, :headers, :lost_packets, :window]
}

test "more speed is advised when it saves exactly a tenth, and not for a byte less" {
  // The request, 76 full packets and a last one of 360 bytes take 76.4 ms to send. Twice as fast,
  // there are three rounds of 20.52 ms, and 5.2 ms for the rest. The distance takes 20 ms.
  tenth = Setup { ..simple(), file_bytes: 73_280, window_bytes: 22 * 960, handshake: :open }
  expect Transfer(tenth).total() == 96_400 * microsecond
  expect Transfer(tenth.sped_up(2)).total() == 86_760 * microsecond
  expect Verdict(Transfer(tenth)).reason.ends_with(" More speed would help.")
  expect Verdict(Transfer(Setup { ..tenth, file_bytes: 73_279 })).reason.ends_with(
    " Faster links alone would save little, since the server would wait longer for replies."
  )
}

data ShortLink { megabits: Int where 1 <= it <= 16, milliseconds: Int where 1 <= it <= 15 }

// A download that lasts some rounds, with a window that's near the advised one.
data NearlyFull {
  links: List<ShortLink> where 1 <= it.size <= 3,
  rounds: Int where 1 <= it <= 12,
  spare_packets: Int where -1 <= it <= 20,
  has_slow_start: Bool,
  handshake: Handshake,
}

fn NearlyFull.setup(self) -> Setup {
  var setup = Setup { ..simple(), handshake: @handshake }
  setup.links = @links.map(short => link(short.megabits, short.milliseconds))
  if @has_slow_start { setup.starting_packets = 10 }
  setup.window_bytes = window_to_fill(Transfer(setup)) + @spare_packets * 960
  setup.file_bytes = @rounds * setup.window_bytes
  setup
}

test "what's said about more speed is what the simulation finds" (nearly_full: NearlyFull) {
  check_speed_advice(nearly_full.setup())
}

test "what's said about more speed is what the simulation finds, at real sizes" (
  lifelike: Lifelike,
) {
  check_speed_advice(lifelike.setup())
}

test "what's said about more speed counts the losses" (lossy: SmallLossy) {
  check_speed_advice(lossy.setup())
}

fn check_speed_advice(setup: Setup) {
  links = setup.links.map(slow => Link { ..slow, bits_per_second: 2 * slow.bits_per_second })
  faster = Setup { ..setup, links }
  total = simulate_either(setup).total
  saves_a_tenth = 10 * (total - simulate_either(faster).total) >= total

  verdict = Verdict(Transfer(setup))
  is_link = verdict.bottleneck == :link
  expect verdict.reason.contains("More speed would help") == (is_link and saves_a_tenth)
  expect verdict.reason.contains("would save little") == (is_link and not saves_a_tenth)
  if is_link and not saves_a_tenth { expect all_waits(faster) > all_waits(setup) }
}

// In a timeout the server is waiting for a reply too, though it never comes.
fn all_waits(setup: Setup) -> i128 {
  Transfer(setup).idle() + simulate_losses(setup).timeout_waits.sum(wait => wait.to - wait.from)
}

test "the window's reason counts waits for replies that come, and no timeout" {
  // Packet 1 is lost at once, and its timeout of 21.04 ms follows 4 ms of sending.
  transfer = Transfer(losing(:only(1), timeout_microseconds: 0))
  expect Verdict(transfer).reason.starts_with("The server sits idle for 34.1 ms, waiting")
}

test "advice on the window counts the slow start that follows a loss" {
  // With nothing lost, the window starts with room for the whole file.
  setup = Setup {
    ..losing(:only(1), timeout_microseconds: 0),
    file_bytes: 19_200,
    window_bytes: 1920,
    starting_packets: 20,
  }

  lossless = Transfer(setup.without_loss())
  expect Verdict(lossless).reason.ends_with("route full.")
  expect gap_text(lossless) == "Widen the window, and watch the orange gaps close."

  shorter = Transfer(Setup { ..setup, file_bytes: 9600 })
  expect Verdict(shorter).reason.ends_with("unless slow start were off too.")
  expect gap_text(shorter)
    == "The orange gaps come from slow start and the window, so both have to change."
}

test "the ladder doesn't put a timeout down to the window" {
  expect gap_text(Transfer(Setup { ..losing(:only(3)), window_bytes: 9600 }))
    == "Only a loss can keep the server waiting."
}

test "a loss that's past the last packet changes no verdict or advice" (small: Small) {
  lossless = Transfer(small.setup())
  loss = Loss { chosen: :only(lossless.sender.packets.count + 1), timeout_microseconds: 200_000 }
  transfer = Transfer(Setup { ..small.setup(), loss })
  expect Verdict(transfer) == Verdict(lossless) and gap_text(transfer) == gap_text(lossless)
}
