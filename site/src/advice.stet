// Decides what to advise: about the bottleneck, about the ladder's gaps, and how wide a window
// fills the route. `verdict` has the words.
part proofs/advice

import ./bottleneck { Bottleneck }
import ./losses { ample_window_never_idles }
import ./remedy { Trial, does_widening_save, is_most }
import ./setup { Setup }
import ./shares { Shares }
import ./transfer { Transfer }

// What a bottleneck's reason may end with.
pub type Advice =
  | more_speed
  | speed_saves_little
  | turn_off_slow_start_too
  | widen_too
  | widening_saves_nothing

// Whether over half of the waiting would be left after a change. If packets are lost, that's all of
// the time spent waiting for replies that come.
spec fn is_mostly_left(transfer: Transfer, changed: Setup) -> Bool {
  if transfer.losses.count > 0 {
    2 * Transfer(changed).idle() > transfer.idle()
  } else {
    2 * Shares(Transfer(changed)).waiting > Shares(transfer).waiting
  }
}

pub fn advice_on(bottleneck: Bottleneck, transfer: Transfer) -> Advice? {
  // The slowest link, and nothing else, is always said to be worth speeding up or not. It's worth
  // it if links twice as fast save a tenth of the total.
  spec setup = transfer.setup
  spec saves_a_tenth =
    10 * (transfer.total() - Transfer(setup.sped_up(2)).total()) >= transfer.total()
  claim (result is some(:more_speed)) == (bottleneck is :link and saves_a_tenth)
  claim (result is some(:speed_saves_little)) == (bottleneck is :link and not saves_a_tenth)

  // The window and slow start can cause the same waiting. Either comes with a warning just when
  // changing it alone would leave most of that.
  claim (result is some(:turn_off_slow_start_too))
    == (bottleneck is :window
      and is_mostly_left(transfer, Setup { ..setup, window_bytes: Int.max_value() }))
  claim (result is some(:widen_too))
    == (bottleneck is :slow_start
      and is_mostly_left(transfer, Setup { ..setup, starting_packets: none }))

  match bottleneck {
    :link if 10 * transfer.saved_at_twice_the_speed() >= transfer.total() => :more_speed
    :link => :speed_saves_little
    :window if Trial(transfer, :unlimited_window).leaves_most_waiting() => :turn_off_slow_start_too
    :slow_start if Trial(transfer, :no_slow_start).leaves_most_waiting() => :widen_too
    :lost_packets if is_waiting_past_help(transfer) => :widening_saves_nothing
    else => none
  }
}

// Whether waiting takes as long as the lost packets do, though no wider window would save time.
fn is_waiting_past_help(transfer: Transfer) -> Bool {
  shares = Shares(transfer)
  shares.waiting >= shares.lost and Trial(transfer, :unlimited_window).saved() <= 0
}

// What the ladder may say about its gaps, in which the server sits idle.
pub type GapAdvice =
  | no_gaps
  | only_timeouts
  | widen
  | widening_saves_no_time
  | change_both
  | mostly_slow_start
  | all_slow_start

pub fn gap_advice(transfer: Transfer) -> GapAdvice {
  spec before = transfer.idle()
  spec unlimited = Transfer(Setup { ..transfer.setup, window_bytes: Int.max_value() })
  spec turned_off = Transfer(Setup { ..transfer.setup, starting_packets: none })

  // It says that no reply is waited for just when that's so.
  claim (result is :no_gaps | :only_timeouts) == (before == 0)

  // If a wider window can end at least half of the idle time, it's advised just when it saves time.
  spec would_close = before > 0 and 2 * unlimited.idle() <= before
  claim (result is :widen) == (would_close and does_widening_save(transfer))
  claim (result is :widening_saves_no_time) == (would_close and not does_widening_save(transfer))

  // Both have to change just when neither would end half of it alone.
  claim (result is :change_both)
    == (before > 0 and 2 * unlimited.idle() > before and 2 * turned_off.idle() > before)

  // Slow start is named alone only if turning it off ends half of it, and never when it's off.
  claim if result is :mostly_slow_start | :all_slow_start { 2 * turned_off.idle() <= before }
  claim if result is :change_both | :mostly_slow_start | :all_slow_start {
    transfer.setup.starting_packets is not none
  }

  idle = transfer.idle()
  if idle == 0 {
    return if transfer.losses.count > 0 { :only_timeouts } else { :no_gaps }
  }

  widened = Trial(transfer, :unlimited_window)
  proof ample_start_never_idles(widened.after)
  left = widened.idle_left()
  if not is_most(left, idle) {
    return if widened.saved() > 0 { :widen } else { :widening_saves_no_time }
  }

  if is_most(Trial(transfer, :no_slow_start).idle_left(), idle) { return :change_both }
  if left < idle { :mostly_slow_start } else { :all_slow_start }
}

// The smallest window of full packets that lasts until the first of them is acknowledged.
pub fn window_to_fill(transfer: Transfer) -> Int {
  // The present window may be so small that it shrinks the packets, which a larger one wouldn't.
  sender = Trial(transfer, :unlimited_window).after.sender
  Int((sender.round_trip + sender.turn - 1) / sender.turn) * sender.packets.full_bytes
}
