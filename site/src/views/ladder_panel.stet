// The ladder, with the controls that move through it and resize the window.
import icons { Icon }
import ../entry { Quantity }
import ../ladder { Ladder }
import ../state
import ../stretch { Stretch, last_stretch }
import ../timeline { Timeline }
import ../units { size_text, time_text }
import ./ladder_picture { LadderPicture }

// The slider's stops, in kilobytes.
const window_stops: List<Int> = [
  1, 2, 3, 4, 6, 8, 12, 16, 24, 32, 48, 64, 96, 128, 192, 256, 384, 512, 768,
  1000, 1500, 2000, 3000, 4000, 6000, 8000, 12_000, 16_000,
]

pub view LadderPanel() {
  var number = 0
  live timeline = Timeline(state.download)
  live last = last_stretch(state.download)
  live stretch = Stretch(state.download, @number)
  live ladder = Ladder(@timeline, @stretch)

  task rewind {
    restart on state.current
    @number = 0
  }

  <section class="panel" aria-labelledby="ladder-title">
    <h2 id="ladder-title">"Messages and replies"</h2>
    <p class="lead">"Time runs down. Widen the window, and watch the orange gaps close."</p>
    <div class="controls">
      <WindowSlider/>
      <Pager number={@number} last={@last} stretch={@stretch} on.turn={@number = value}/>
    </div>
    <LadderPicture ladder={@ladder} stretch={@stretch} links={state.current.links}/>
    <Key stride={@ladder.stride}/>
  </section>
}

view WindowSlider() {
  live bytes = state.current.window_bytes
  live stop: Int = window_stops.find_last_where(kilobytes => kilobytes * 1000 <= @bytes) else 0

  fn resize(to: Int) {
    state.change(it => it.window = Quantity.size.entry(window_stops[to] * 1000))
  }

  <div class="window-slider">
    <span>"Window"</span>
    <input
      type="range"
      aria-label="Resize the window"
      aria-valuetext={size_text(@bytes)}
      min="0"
      max={window_stops.size - 1}
      disabled={state.has_mistake}
      value={@stop}
      on.input={resize(value)}
    />
    <b>"{size_text(@bytes)} → {time_text(state.download.total())}"</b>
  </div>
}

view Pager(number: Int, last: Int, stretch: Stretch, on.turn: Int) {
  <div class="pager">
    <button
      class="ghost icon"
      aria-label="To the start"
      disabled={number == 0}
      on.click={on.turn(0)}
    >
      <Icon name={icons.chevrons_up}/>
    </button>
    <button
      class="ghost icon"
      aria-label="Earlier"
      disabled={number == 0}
      on.click={on.turn(number - 1)}
    >
      <Icon name={icons.chevron_up}/>
    </button>
    <span id="stretch">
      "{stretch.clock_text(stretch.from)} to {stretch.clock_text(stretch.to)}"
    </span>
    <button
      class="ghost icon"
      aria-label="Later"
      disabled={number >= last}
      on.click={on.turn(number + 1)}
    >
      <Icon name={icons.chevron_down}/>
    </button>
    <button
      class="ghost icon"
      aria-label="To the end"
      disabled={number >= last}
      on.click={on.turn(last)}
    >
      <Icon name={icons.chevrons_down}/>
    </button>
  </div>
}

view Key(stride: Int) {
  <ul class="key">
    <li class="share-handshakes">"Handshake"</li>
    <li class="share-distance">"Request"</li>
    <li class="share-file">
      if stride == 1 { "Packet" } else { "Packets, with a line for 1 in {stride.with_commas()}" }
    </li>
    <li class="share-relaying">"Reply"</li>
    <li class="share-waiting">"Server idle"</li>
  </ul>
}
