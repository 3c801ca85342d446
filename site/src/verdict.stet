// Puts a download's bottleneck into words.
part proofs/verdict

import ./bottleneck { Bottleneck, find_bottleneck }
import ./losses { ample_window_never_idles }
import ./remedy { Trial, does_widening_save }
import ./setup { Setup, header_bytes }
import ./shares { Shares }
import ./transfer { Transfer }
import ./units {
  ample_size_text, bytes_text, count_text, packets_text, percent_text, size_text, speed_text,
  time_text,
}

pub data Verdict { bottleneck: Bottleneck, culprit: Text, reason: Text }

pub fn Verdict.new(transfer: Transfer) -> Verdict {
  claim result.bottleneck == find_bottleneck(transfer)

  // The words blame the window, or slow start, just when that's the bottleneck.
  claim (result.culprit == "the window") == (result.bottleneck is :window)
  claim (result.culprit == "slow start") == (result.bottleneck is :slow_start)
  claim (result.culprit == "lost packets") == (result.bottleneck is :lost_packets)

  // The reason for lost packets says how many there are, and what they cost.
  claim if result.bottleneck is :lost_packets {
    result.reason.starts_with(
      "Losing {packets_text(transfer.losses.count)} costs {time_text(Shares(transfer).lost)}."
    )
  }

  // No reason ends by advising more speed unless links twice as fast save a tenth of the total.
  spec saved = transfer.total() - Transfer(transfer.setup.sped_up(2)).total()
  claim if result.reason.ends_with("More speed would help.") { 10 * saved >= transfer.total() }

  // The slowest link's reason always says whether more speed is worth having.
  claim if result.bottleneck is :link {
    if 10 * saved >= transfer.total() {
      result.reason.ends_with("More speed would help.")
    } else {
      result.reason.ends_with(
        "Faster links alone would save little, since the server would wait longer for replies."
      )
    }
  }

  // Slow start's reason warns just when turning it off would leave most of the waiting. If packets
  // are lost, that's all of the time spent waiting for replies that come.
  spec has_losses = transfer.losses.count > 0
  spec turned_off = Transfer(Setup { ..transfer.setup, starting_packets: none })
  claim if result.bottleneck is :slow_start {
    result.reason.ends_with("unless the window were wider too.")
      == if has_losses {
        2 * turned_off.idle() > transfer.idle()
      } else {
        2 * Shares(turned_off).waiting > Shares(transfer).waiting
      }
  }

  // So does the window's, when no widening would end most of it.
  spec unlimited = Transfer(Setup { ..transfer.setup, window_bytes: Int.max_value() })
  claim if result.bottleneck is :window {
    result.reason.ends_with("unless slow start were off too.")
      == if has_losses {
        2 * unlimited.idle() > transfer.idle()
      } else {
        2 * Shares(unlimited).waiting > Shares(transfer).waiting
      }
  }

  bottleneck = find_bottleneck(transfer)
  culprit = match bottleneck {
    :link => "the slowest link"
    :headers => "headers"
    :relaying => "relaying"
    :distance => "distance"
    :handshakes => "the handshake"
    :window => "the window"
    :slow_start => "slow start"
    :lost_packets => "lost packets"
  }

  words = reason(bottleneck, transfer)

  // A reason without the advice's two letters can't end with that advice.
  proof advice_has_its_letters(words)
  Verdict { bottleneck, culprit, reason: words }
}

fn reason(bottleneck: Bottleneck, transfer: Transfer) -> Text {
  claim if bottleneck is :link { result.ends_with(speed_advice(transfer)) }
  claim if bottleneck is not :link or 10 * transfer.saved_at_twice_the_speed() < transfer.total() {
    not could_advise_speed(result)
  }

  claim if bottleneck is :slow_start {
    result.ends_with("unless the window were wider too.")
      == Trial(transfer, :no_slow_start).leaves_most_waiting()
  }

  claim if bottleneck is :window {
    result.ends_with("unless slow start were off too.")
      == Trial(transfer, :unlimited_window).leaves_most_waiting()
  }

  claim if bottleneck is :lost_packets { result == loss_reason(transfer, Shares(transfer)) }

  (setup, sender, shares) = (transfer.setup, transfer.sender, Shares(transfer))
  slowest = setup.slowest()
  idle = "The server sits idle for {time_text(transfer.idle())}, waiting for replies."

  match bottleneck {
    :link => "At {speed_text(slowest.bits_per_second)}, {slowest.name} needs "
      + "{time_text(shares.file)} just to send the file. {speed_advice(transfer)}"
    :headers => "At {bytes_text(header_bytes)} a message, the headers come to "
      + "{size_text((sender.packets.count + 1) * header_bytes)} for a file of "
      + "{size_text(setup.file_bytes)}. Most of what {slowest.name} sends isn't the file at all."
    :relaying => "Relaying takes {time_text(shares.relaying)}, since each router must receive a "
      + "whole packet before passing it on."
    :distance => "The request's trip there and the file's trip back take "
      + "{time_text(shares.distance)}, however fast the links are. A nearer server would help."
    :handshakes => "Saying hello takes "
      + "{count_text(setup.handshake.round_trips, "round trip", "round trips")}, or "
      + "{time_text(shares.handshakes)}, before the file can even be asked for."
    :window => "{idle} It may send only {size_text(setup.window_bytes)} ahead of them, and it "
      + "would take {ample_size_text(window_to_fill(transfer))} to keep the route full."
      + if Trial(transfer, :unlimited_window).leaves_most_waiting() {
        " Widening it would leave most of the waiting, unless slow start were off too."
      } else {
        ""
      }
    :slow_start => "{idle} Its window starts at {packets_text(sender.first_window())}, and can "
      + "only double once in each round trip of {time_text(sender.round_trip)}."
      + if Trial(transfer, :no_slow_start).leaves_most_waiting() {
        " Turning it off would leave most of the waiting, unless the window were wider too."
      } else {
        ""
      }
    :lost_packets => loss_reason(transfer, shares)
  }
}

fn loss_reason(transfer: Transfer, shares: Shares) -> Text {
  claim result.starts_with(
    "Losing {packets_text(transfer.losses.count)} costs {time_text(shares.lost)}."
  )
  claim not could_advise_speed(result)

  losses = transfer.losses
  var words = "Losing {packets_text(losses.count)} costs {time_text(shares.lost)}. The server "
    + "notices a loss only after a timeout of {time_text(losses.timeout)}, and then sends "
    + "everything from that packet on again."
  if transfer.setup.starting_packets is not none {
    words += " Slow start begins again too, from one packet."
  }

  if shares.waiting >= shares.lost and Trial(transfer, :unlimited_window).saved() <= 0 {
    words += " Waiting for replies takes at least as long, but a wider window would save nothing."
  }

  words
}

fn speed_advice(transfer: Transfer) -> Str {
  if 10 * transfer.saved_at_twice_the_speed() >= transfer.total() {
    "More speed would help."
  } else {
    "Faster links alone would save little, since the server would wait longer for replies."
  }
}

// What the ladder says about its gaps, in which the server sits idle.
pub fn gap_advice(transfer: Transfer) -> Str {
  spec before = transfer.idle()
  spec unlimited = Transfer(Setup { ..transfer.setup, window_bytes: Int.max_value() })
  spec turned_off = Transfer(Setup { ..transfer.setup, starting_packets: none })

  // Following it never leaves a student where they were. Widening the window is advised only if
  // that saves time, and slow start is named alone only if turning it off ends half the idle time.
  claim if result.starts_with("Widen") { before > 0 and unlimited.total() < transfer.total() }
  claim if result.contains("slow start") and not result.ends_with("both have to change.") {
    2 * turned_off.idle() <= before
  }

  // If a wider window can end at least half of the idle time, it says whether that saves any time.
  spec would_close = before != 0 and 2 * unlimited.idle() <= before
  spec would_save = does_widening_save(transfer)
  claim result.ends_with("gaps close.") == (would_close and would_save)
  claim result.ends_with("save no time.") == (would_close and not would_save)

  // Both have to change just when neither would end half of it alone.
  claim result.ends_with("both have to change.")
    == (before != 0 and 2 * unlimited.idle() > before and 2 * turned_off.idle() > before)
  claim if transfer.setup.starting_packets is none { not result.contains("slow start") }

  idle = transfer.idle()
  if idle == 0 and transfer.losses.count > 0 { return "Only a loss can keep the server waiting." }
  if idle == 0 { return "The server never has to wait for a reply." }
  widened = Trial(transfer, :unlimited_window)
  proof ample_start_never_idles(widened.after)
  if not widened.leaves_most_idle() {
    if widened.saved() > 0 { return "Widen the window, and watch the orange gaps close." }
    return "A wider window would shrink the orange gaps, but save no time."
  }

  if Trial(transfer, :no_slow_start).leaves_most_idle() {
    return "The orange gaps come from slow start and the window, so both have to change."
  }

  if widened.after.idle() < idle {
    return "A wider window would leave most of the orange, because of slow start."
  }

  "The orange gaps come from slow start, so a wider window won't close them."
}

// The smallest window of full packets that lasts until the first of them is acknowledged.
pub fn window_to_fill(transfer: Transfer) -> Int {
  // The present window may be so small that it shrinks the packets, which a larger one wouldn't.
  sender = Transfer(transfer.setup.with_unlimited_window()).sender
  Int((sender.round_trip + sender.pace - 1) / sender.pace) * sender.packets.full_bytes
}
