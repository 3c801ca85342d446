// Puts into words what `bottleneck` and `advice` decide: the bottleneck's name and its reason, and
// the ladder's sentence about its gaps. The claims here tie the words to those decisions.
part proofs/verdict

import ./advice { Advice, advice_on, gap_advice, window_to_fill }
import ./bottleneck { Bottleneck, find_bottleneck }
import ./setup { header_bytes }
import ./shares { Shares }
import ./transfer { Transfer }
import ./units {
  ample_size_text, bytes_text, count_text, packets_text, size_text, speed_text, time_text,
}

pub data Verdict { bottleneck: Bottleneck, culprit: Text, reason: Text }

pub fn Verdict.new(transfer: Transfer) -> Verdict {
  claim result.bottleneck == find_bottleneck(transfer)

  // The words blame the window, slow start or lost packets just when that's the bottleneck.
  claim (result.culprit == "the window") == (result.bottleneck is :window)
  claim (result.culprit == "slow start") == (result.bottleneck is :slow_start)
  claim (result.culprit == "lost packets") == (result.bottleneck is :lost_packets)

  // The reason for lost packets says how many there are, and what they cost.
  claim if result.bottleneck is :lost_packets {
    result.reason.starts_with(
      "Losing {packets_text(transfer.losses.count)} costs {time_text(Shares(transfer).lost)}."
    )
  }

  // A reason ends with each of these sentences just when that's the advice.
  spec advised = advice_on(result.bottleneck, transfer)
  claim result.reason.ends_with("More speed would help.") == (advised is some(:more_speed))
  claim result.reason.ends_with(
    "Widening it would leave most of the waiting, unless slow start were off too."
  ) == (advised is some(:turn_off_slow_start_too))
  claim result.reason.ends_with(
    "Turning it off would leave most of the waiting, unless the window were wider too."
  ) == (advised is some(:widen_too))

  // Where more speed would save little, the reason says so.
  claim if advised is some(:speed_saves_little) {
    result.reason.ends_with(
      "Faster links alone would save little, since the server would wait longer for replies."
    )
  }

  bottleneck = find_bottleneck(transfer)
  reason = followed_by(explanation(bottleneck, transfer), advice_on(bottleneck, transfer))
  proof unlike_is_no_ending(reason, advice_text(:more_speed))
  proof unlike_is_no_ending(reason, advice_text(:turn_off_slow_start_too))
  proof unlike_is_no_ending(reason, advice_text(:widen_too))
  Verdict { bottleneck, culprit: culprit_text(bottleneck), reason }
}

table culprit_text(bottleneck: Bottleneck) -> Str {
  :link         => "the slowest link"
  :headers      => "headers"
  :relaying     => "relaying"
  :distance     => "distance"
  :handshakes   => "the handshake"
  :window       => "the window"
  :slow_start   => "slow start"
  :lost_packets => "lost packets"
}

fn explanation(bottleneck: Bottleneck, transfer: Transfer) -> Text {
  // No explanation could be taken for these pieces of advice.
  claim ends_unlike(result, advice_text(:more_speed))
  claim ends_unlike(result, advice_text(:turn_off_slow_start_too))
  claim ends_unlike(result, advice_text(:widen_too))
  claim if bottleneck is :lost_packets {
    result.starts_with(
      "Losing {packets_text(transfer.losses.count)} costs {time_text(Shares(transfer).lost)}."
    )
  }

  (setup, sender) = (transfer.setup, transfer.sender)
  match bottleneck {
    :link => {
      slowest = setup.slowest()
      "At {speed_text(slowest.bits_per_second)}, {slowest.name} needs "
        + "{time_text(Shares(transfer).file)} just to send the file."
    }
    :headers => "At {bytes_text(header_bytes)} a message, the headers come to "
      + "{size_text((sender.packets.count + 1) * header_bytes)} for a file of "
      + "{size_text(setup.file_bytes)}. Most of what {setup.slowest().name} sends isn't the file "
      + "at all."
    :relaying => "Relaying takes {time_text(Shares(transfer).relaying)}, since each router must "
      + "receive a whole packet before passing it on."
    :distance => "The request's trip there and the file's trip back take "
      + "{time_text(Shares(transfer).distance)}, however fast the links are. A nearer server "
      + "would help."
    :handshakes => "Saying hello takes "
      + "{count_text(setup.handshake.round_trips, "round trip", "round trips")}, or "
      + "{time_text(Shares(transfer).handshakes)}, before the file can even be asked for."
    :window => "{idle_text(transfer)} It may send only {size_text(setup.window_bytes)} ahead of "
      + "them, and it would take {ample_size_text(window_to_fill(transfer))} to keep the route "
      + "full."
    :slow_start => "{idle_text(transfer)} Its window starts at "
      + "{packets_text(sender.first_window())}, and can only double once in each round trip of "
      + "{time_text(sender.round_trip)}."
    :lost_packets => "Losing {packets_text(transfer.losses.count)} costs "
      + "{time_text(Shares(transfer).lost)}. The server notices a loss only after a timeout of "
      + "{time_text(transfer.losses.timeout)}, and then sends everything from that packet on again."
      + if setup.starting_packets is none {
        ""
      } else {
        " Slow start begins again too, from one packet."
      }
  }
}

fn idle_text(transfer: Transfer) -> Text {
  "The server sits idle for {time_text(transfer.idle())}, waiting for replies."
}

fn followed_by(take words: Text, advice: Advice?) -> Text {
  claim if advice is none { result == words }

  // It ends with its own advice, and unlike any other.
  claim if advice is some(given) {
    result.starts_with(words)
      and result.ends_with(advice_text(given))
      and every other: Advice { other == given or ends_unlike(result, advice_text(other)) }
  }

  given = advice else return words
  ended = "{words} {advice_text(given)}"
  prove every other: Advice { other == given or ends_unlike(ended, advice_text(other)) } by {
    advice_ends_unlike(ended, given, other)
  }

  ended
}

fn advice_text(advice: Advice) -> Str {
  match advice {
    :more_speed => "More speed would help."
    :speed_saves_little =>
      "Faster links alone would save little, since the server would wait longer for replies."
    :turn_off_slow_start_too =>
      "Widening it would leave most of the waiting, unless slow start were off too."
    :widen_too =>
      "Turning it off would leave most of the waiting, unless the window were wider too."
    :widening_saves_nothing =>
      "Waiting for replies takes at least as long, but a wider window would save nothing."
  }
}

// What the ladder says about its gaps.
pub fn gap_text(transfer: Transfer) -> Str {
  // It says each of these just when that's the advice, and names slow start only where that does.
  spec advised = gap_advice(transfer)
  claim (result == "Widen the window, and watch the orange gaps close.") == (advised is :widen)
  claim (result == "A wider window would shrink the orange gaps, but save no time.")
    == (advised is :widening_saves_no_time)
  claim (result == "The orange gaps come from slow start and the window, so both have to change.")
    == (advised is :change_both)
  claim result.contains("slow start")
    == (advised is :change_both | :mostly_slow_start | :all_slow_start)

  match gap_advice(transfer) {
    :no_gaps => "The server never has to wait for a reply."
    :only_timeouts => "Only a loss can keep the server waiting."
    :widen => "Widen the window, and watch the orange gaps close."
    :widening_saves_no_time => "A wider window would shrink the orange gaps, but save no time."
    :change_both => "The orange gaps come from slow start and the window, so both have to change."
    :mostly_slow_start => "A wider window would leave most of the orange, because of slow start."
    :all_slow_start => "The orange gaps come from slow start, so a wider window won't close them."
  }
}
