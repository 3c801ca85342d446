// Which stretch of the ladder is showing, and where its playhead is.
import ./picos { Picos }
import ./state
import ./stretch { Stretch, last_stretch, stretch_after, stretch_at, stretch_before }
import ./timeline { Timeline }

// Playing takes this long to go down one stretch.
const stretch_milliseconds = 14_000

pub var stretch_number = 0
pub var playhead: Picos? = none
pub var is_playing = false

pub live timeline = Timeline(state.transfer)
pub live final_stretch = last_stretch(state.transfer)
pub live shown = Stretch(state.transfer, @stretch_number)
pub live earlier = stretch_before(@timeline, @stretch_number)
pub live later = stretch_after(@timeline, @stretch_number)

pub fn show_stretch(number: Int) {
  @stretch_number = number.clamp(0, @final_stretch)
  show_all()
}

// Takes the playhead away.
pub fn show_all() {
  @playhead = none
  @is_playing = false
}

// Stops the playhead part of the way down the stretch.
pub fn seek(thousandths: Int) {
  @playhead = @shown.from + @shown.length() * thousandths / 1000
  @is_playing = false
}

// Stops the playhead at a time, in whichever stretch that is.
pub fn go_to(time: Picos) {
  if not @shown.from < time <= @shown.to { @stretch_number = stretch_at(state.transfer, time) }
  @playhead = time
  @is_playing = false
}

pub fn play_or_pause() {
  if @playhead == state.transfer.total() { show_stretch(0) }
  @playhead = @playhead else @shown.from
  @is_playing = not @is_playing
}

task rewind {
  restart on state.current

  show_stretch(0)
}

task play {
  run while @is_playing

  var last_frame = await Window.next_frame()
  loop {
    now = await Window.next_frame()

    // A hidden tab gets no frames, so a long gap counts as a short one.
    advance((1000.0 * (now - last_frame)).to_int_clamped(0, 250_000))
    last_frame = now
  }
}

fn advance(microseconds: Int) {
  from = @playhead else return

  // It's rounded up, so that even the briefest download moves on.
  step = @shown.length() * microseconds / (1000 * stretch_milliseconds) + 1
  time = min(from + step, state.transfer.total())
  if time > @shown.to { @stretch_number = @later }

  // The playhead jumps over any stretches that were passed over.
  @playhead = max(time, @shown.from)
  if time == state.transfer.total() { @is_playing = false }
}
