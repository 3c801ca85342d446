// A download can last for millions of round trips, so the ladder shows a stretch of it at a time.
import ./picos { Picos, microsecond, millisecond, second }
import ./timeline { Timeline }
import ./transfer { Transfer }
import ./units { decimal_text, fraction }

pub data Stretch { from: Picos, to: Picos }

// A stretch has room for the opening and eight round trips, or a little more to fit a whole
// download.
fn stretch_length(transfer: Transfer) -> Picos {
  round_trip = transfer.sender.round_trip
  if transfer.delivery <= 10 * round_trip { return transfer.total() }
  transfer.started_at() + 8 * round_trip
}

pub fn last_stretch(transfer: Transfer) -> Int { stretch_at(transfer, transfer.total()) }

// The number of the first stretch that reaches a time.
pub fn stretch_at(transfer: Transfer, time: Picos) -> Int {
  Int((time - 1) / stretch_length(transfer))
}

// Stretches are numbered from 0. They're all one length, so the last may overlap the one before.
pub fn Stretch.new(transfer: Transfer, number: Int) -> Stretch {
  length = stretch_length(transfer)
  to = min((number + 1) * length, transfer.total())
  Stretch { from: to - length, to }
}

// The number of the next stretch, passing over any that hold nothing but the wait for a timeout.
pub fn stretch_after(timeline: Timeline, number: Int) -> Int {
  wait = wait_that_fills(timeline, number + 1) else return number + 1
  stretch_at(timeline.transfer, wait.to + 1)
}

pub fn stretch_before(timeline: Timeline, number: Int) -> Int {
  wait = wait_that_fills(timeline, number - 1) else return number - 1
  stretch_at(timeline.transfer, wait.from)
}

// The time from when an attempt's last message arrives until the server goes back, if all of a
// stretch lies in that.
fn wait_that_fills(timeline: Timeline, number: Int) -> Stretch? {
  stretch = Stretch(timeline.transfer, number)
  current = timeline.during(stretch.from)
  wait = Stretch { from: current.quiet_at(), to: current.began_at + current.attempt.length }
  if wait.from <= stretch.from and stretch.to <= wait.to { wait } else { none }
}

pub fn Stretch.length(self) -> Picos { @to - @from }

// How far down the ladder a time is, where 0 is its top and 100 its bottom.
pub fn Stretch.y(self, time: Picos) -> F64 { 100.0 * fraction(time - @from, @length()) }

// Round times to mark down the side.
pub fn Stretch.ticks(self) -> List<Picos> {
  power = @tick_power()
  step = power * ([1, 2, 5].first_where(times => @length() <= 10 * times * power) else 10)
  first = (@from + step - 1) / step
  List.filled_by(Int(@to / step - first) + 1, at => (first + at) * step)
}

// The largest power of ten that goes into the stretch ten times.
fn Stretch.tick_power(self) -> Picos {
  var power: Picos = 1
  while power * 100 <= @length() { power *= 10 }
  power
}

// A time with enough digits to tell it from others in the stretch, however late that is.
pub fn Stretch.clock_text(self, time: Picos) -> Text {
  (unit, label) = if @to >= second {
    (second, "s")
  } else if @to >= millisecond {
    (millisecond, "ms")
  } else {
    (microsecond, "µs")
  }

  grain = min(max(@tick_power() / 10, 1), unit)
  "{decimal_text(Int((time + grain / 2) / grain), Int(unit / grain))} {label}"
}
