// What the two remedies for waiting would do to a download. The choice of bottleneck and the advice
// both go by these answers.
import ./picos { Picos }
import ./setup { Setup }
import ./shares { Shares }
import ./transfer { Transfer }

pub type Remedy = unlimited_window | no_slow_start

// A download as it is, and as it would be with one remedy.
pub type Trial { pub readonly before: read Transfer, pub readonly after: Transfer }

pub fn Trial.new(transfer: Transfer, remedy: Remedy) -> Trial {
  setup = match remedy {
    :unlimited_window => transfer.setup.with_unlimited_window()
    :no_slow_start => transfer.setup.without_slow_start()
  }

  Trial { before: transfer, after: Transfer(setup) }
}

// The time that it saves, leaving out rounding. It's negative if the download gets longer.
pub fn Trial.saved(self) -> Picos { @before.total() - @before.total_with_window(@after) }

// How long the server would still sit idle.
pub fn Trial.idle_left(self) -> Picos { @after.idle() }

// Whether most of the share for waiting would be left. That share leaves out the waits that follow
// a timeout, so with losses it's the idle time that counts.
pub fn Trial.leaves_most_waiting(self) -> Bool {
  if @before.losses.count > 0 { return is_most(@idle_left(), @before.idle()) }
  is_most(Shares(@after).waiting, Shares(@before).waiting)
}

// Exactly half isn't most.
pub fn is_most(part: Picos, whole: Picos) -> Bool { 2 * part > whole }

// Whether an unlimited window saves more than rounding could. It's for claims, so it writes out the
// download and the allowance for itself.
pub spec fn does_widening_save(transfer: Transfer) -> Bool {
  unlimited = Transfer(Setup { ..transfer.setup, window_bytes: Int.max_value() })
  transfer.total() - unlimited.total() > 4 * transfer.setup.links.size * (transfer.losses.count + 1)
}
