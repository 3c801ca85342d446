// Plays the download in slow motion, and says what the server is doing at the playhead.
import icons { Icon }
import ../picos { Picos }
import ../playback
import ../snapshot { Snapshot }
import ../timeline { Timeline }
import ../units { fraction, size_text }

pub view Player(timeline: Timeline) {
  live stretch = playback.shown
  live time = playback.playhead else @stretch.from
  live thousandths = Int(((@time - @stretch.from) * 2000 / @stretch.length() + 1) / 2)

  <div class="player">
    <div class="transport">
      <button class="primary" on.click={playback.play_or_pause()}>
        <Icon name={if playback.is_playing { icons.pause } else { icons.play }}/>
        if playback.is_playing { "Pause" } else { "Play" }
      </button>
      if timeline.transfer.setup.loss is not none { <NextLoss at={timeline.next_loss(@time)}/> }
      <input
        type="range"
        aria-label="Time"
        aria-valuetext={@stretch.clock_text(@time)}
        min="0"
        max="1000"
        value={@thousandths}
        on.input={playback.seek(value)}
      />
      <button class="ghost" disabled={playback.playhead is none} on.click={playback.show_all()}>
        "Show all"
      </button>
    </div>
    if playback.playhead is some(now) {
      <Readout timeline={timeline} time={now}/>
    } else {
      <p class="invitation">
        "Play it in slow motion, or drag through time, to watch the window fill and empty."
      </p>
    }
  </div>
}

view NextLoss(at: Picos?) {
  <button
    class="next-loss"
    disabled={at is none}
    on.click={if at is some(time) { playback.go_to(time) }}
  >
    "Next loss"
  </button>
}

view Readout(timeline: Timeline, time: Picos) {
  live now = Snapshot(timeline, time)

  <div
    class="readout"
    class.idle={@now.activity == :idle}
    class.losing={@now.activity is :wasting | :timing_out}
  >
    <p id="activity">{@now.activity.description}</p>
    <Gauge label="In flight" part={@now.in_flight_bytes} whole={@now.window_bytes}/>
    <Gauge label="Arrived" part={@now.arrived_bytes} whole={timeline.transfer.setup.file_bytes}/>
  </div>
}

view Gauge(label: Str, part: Int, whole: Int) {
  <div class="gauge">
    <span>"{label}: {size_text(part)} of {size_text(whole)}"</span>
    <div><i style.width="{100.0 * fraction(part, whole)}%"></i></div>
  </div>
}
