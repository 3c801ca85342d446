// The ladder, with the controls that move through it and resize the window.
import icons { Icon }
import ../entry { Quantity }
import ../ladder { Ladder }
import ../playback
import ../state
import ../units { size_text, time_text }
import ../verdict { gap_text }
import ./ladder_picture { LadderPicture }
import ./player { Player }

// The slider's stops, in kilobytes.
const window_stops: List<Int> = [
  1, 2, 3, 4, 6, 8, 12, 16, 24, 32, 48, 64, 96, 128, 192, 256, 384, 512, 768,
  1000, 1500, 2000, 3000, 4000, 6000, 8000, 12_000, 16_000,
]

pub view LadderPanel() {
  live ladder = Ladder(playback.timeline, playback.shown)

  <section class="panel" aria-labelledby="ladder-title">
    <h2 id="ladder-title">"Messages and replies"</h2>
    <p class="lead">"Time runs down. {gap_text(state.transfer)}"</p>
    <div class="controls">
      <WindowSlider/>
      <Pager/>
    </div>
    <Player timeline={playback.timeline}/>
    <LadderPicture
      ladder={@ladder}
      stretch={playback.shown}
      links={state.current.links}
      playhead={playback.playhead}
    />
    <Key is_thinned={@ladder.is_thinned}/>
    if state.current.loss is not none { <LossKey/> }
  </section>
}

view WindowSlider() {
  live bytes = state.current.window_bytes
  live stop: Int = window_stops.find_last_where(kilobytes => kilobytes * 1000 <= @bytes) else 0

  // A window that shrinks the packets can lose too many of them, and sliding back has to mend that.
  live is_locked = state.has_mistake and state.form.excess_loss() is none

  fn resize(to: Int) {
    state.change_in("window slider", it => it.window = Quantity.size.entry(window_stops[to] * 1000))
  }

  <div class="window-slider">
    <span>"Window"</span>
    <input
      type="range"
      aria-label="Resize the window"
      aria-valuetext={size_text(@bytes)}
      min="0"
      max={window_stops.size - 1}
      disabled={@is_locked}
      value={@stop}
      on.input={resize(value)}
    />
    <b>"{size_text(@bytes)} → {time_text(state.transfer.total())}"</b>
  </div>
}

view Pager() {
  stretch = playback.shown

  <div class="pager">
    <StretchButton label="To the start" to={0}><Icon name={icons.chevrons_up}/></StretchButton>
    <StretchButton label="Earlier" to={playback.earlier}>
      <Icon name={icons.chevron_up}/>
    </StretchButton>
    <span id="stretch">
      "{stretch.clock_text(stretch.from)} to {stretch.clock_text(stretch.to)}"
    </span>
    <StretchButton label="Later" to={playback.later}>
      <Icon name={icons.chevron_down}/>
    </StretchButton>
    <StretchButton label="To the end" to={playback.final_stretch}>
      <Icon name={icons.chevrons_down}/>
    </StretchButton>
  </div>
}

view StretchButton(label: Str, to: Int, children: view()) {
  <button
    class="ghost icon"
    aria-label={label}
    data-tip={label}
    disabled={to == playback.stretch_number or not 0 <= to <= playback.final_stretch}
    on.click={playback.show_stretch(to)}
  >
    children()
  </button>
}

view Key(is_thinned: Bool) {
  <ul class="key">
    <li class="share-handshakes">"Handshake"</li>
    <li class="share-distance">"Request"</li>
    <li class="share-file">
      if is_thinned { "Packets, not all drawn" } else { "Packet" }
    </li>
    <li class="share-relaying">"Reply"</li>
    <li class="share-waiting">"Server idle"</li>
  </ul>
}

view LossKey() {
  <ul class="key">
    <li class="share-lost"><Icon name={icons.x}/>"Lost"</li>
    <li class="key-thrown-away">"Thrown away"</li>
    <li class="key-resent">"Sent again"</li>
    <li class="key-timeout">"Waiting for a timeout"</li>
  </ul>
}
