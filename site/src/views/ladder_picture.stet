// Draws one stretch of the ladder. The lines are an SVG that's stretched to fit, and the words lie
// over it as HTML, so that they keep their size on a phone.
import icons { Icon }
import ../ladder { Burst, Ladder, Line, Opener, Pause }
import ../picos { Picos }
import ../setup { Link }
import ../stretch { Stretch }
import ../units { packets_text, speed_text, time_text }

// The least height, out of 100, that a line of words fits in.
const room_for_words = 2.2

// The height of a round's label, which has two lines and a bar.
const room_for_round = 5.5

pub view LadderPicture(ladder: Ladder, stretch: Stretch, links: [Link], playhead: Picos?) {
  live most_packets = ladder.bursts.map(burst => burst.round.count()).max() else 1

  <div class="ladder">
    <Stops links={links}/>
    <div class="rounds">
      for at, burst in ladder.bursts if has_label(ladder, at) key at {
        <RoundLabel burst={burst} most_packets={@most_packets}/>
      }
    </div>
    <div class="plot">
      <svg
        viewBox="0 0 100 100"
        preserveAspectRatio="none"
        role="img"
        aria-label="Messages and replies over time"
      >
        for tick in stretch.ticks() {
          <line class="rule" x1="0" x2="100" y1={stretch.y(tick)} y2={stretch.y(tick)}/>
        }
        for stop in 1..links.size {
          <line
            class="router"
            x1={x_of(stop, links.size)}
            x2={x_of(stop, links.size)}
            y1="0"
            y2="100"
          />
        }
        for at, burst in ladder.bursts key at {
          <g class="replies"><Lines lines={burst.replies}/></g>
          for position, band in burst.bands key position {
            <g class="packets {band.fate.name}" class.resent={band.is_resent}>
              <Lines lines={band.lines}/>
            </g>
          }
        }
        for opener in ladder.openers key opener.name {
          <polyline
            class="opener"
            class.request={opener.name == "Request"}
            points={points(opener.line).join(" ")}
          />
        }
      </svg>
      for opener in ladder.openers key opener.name { <OpenerLabel opener={opener}/> }
      for at, pause in ladder.pauses key at { <PauseMark pause={pause}/> }
      for at, pause in ladder.timeouts key at { <TimeoutMark pause={pause}/> }
      for at, top in ladder.crosses key at {
        <span
          class="cross"
          class.reached={playhead is some(now) and top <= stretch.y(now)}
          style.top="{top}%"
        >
          <Icon name={icons.x}/>
        </span>
      }
      if playhead is some(time) {
        <div class="playhead" style.top="{stretch.y(time)}%">
          <span>{stretch.clock_text(time)}</span>
        </div>
      }
    </div>
    <div class="clock" aria-hidden="true">
      for tick in stretch.ticks() {
        <span style.top="{stretch.y(tick)}%">{stretch.clock_text(tick)}</span>
      }
    </div>
  </div>
}

view Stops(links: [Link]) {
  <div class="stops">
    <p class="ends"><b>"Server"</b><b>"You"</b></p>
    <div class="spans" class.crowded={links.size > 3}>
      for at, link in links key at {
        <p title="{link.name}, {speed_text(link.bits_per_second)}">
          <span>{link.name}</span>
          <span>{speed_text(link.bits_per_second)}</span>
        </p>
      }
    </div>
  </div>
}

// The band between the first line and the last stands for the packets that have no line.
view Lines(lines: [Line]) {
  if lines.size > 1 {
    <polygon points={(points(lines[0]) + points(lines[lines.size - 1]).reversed()).join(" ")}/>
  }
  for at, line in lines key at { <polyline points={points(line).join(" ")}/> }
}

// A timeout can cut a round short, and leave it no room for a label before the next.
fn has_label(ladder: Ladder, at: Int) -> Bool {
  burst = ladder.bursts[at]
  is_crowded = ladder.bursts.get(at + 1) is some(next)
    and next.attempt != burst.attempt
    and next.top - burst.top < room_for_round
  -room_for_words < burst.top < 100.0 and not is_crowded
}

view RoundLabel(burst: Burst, most_packets: Int) {
  <p class="round" style.top="{burst.top}%">
    <span>"Round {burst.round.number.with_commas()} "</span>
    <b>{packets_text(burst.round.count())}</b>
    <i style.width="{100.0 * F64(burst.round.count()) / F64(most_packets)}%"></i>
  </p>
}

// Each name is written where its message sets out.
view OpenerLabel(opener: Opener) {
  (server, student) = (opener.line[0], opener.line[opener.line.size - 1])
  top = min(server, student)

  if top >= 0.0 and (server - student).abs() >= room_for_words / 2.0 {
    <span class="greeting" class.from-server={opener.is_from_server} style.top="{top}%">
      if opener.is_from_server { "{opener.name} →" } else { "← {opener.name}" }
    </span>
  }
}

view PauseMark(pause: Pause) {
  height = pause.bottom - pause.top

  <div class="pause" style.top="{pause.top}%" style.height="{height}%">
    if height >= room_for_words { <span>"idle {time_text(pause.length)}"</span> }
  </div>
}

view TimeoutMark(pause: Pause) {
  height = pause.bottom - pause.top

  <div class="timeout" style.top="{pause.top}%" style.height="{height}%">
    if height >= room_for_words {
      <span>"waits {time_text(pause.length)} for the timeout"</span>
    }
  </div>
}

fn x_of(stop: Int, link_count: Int) -> F64 { 100.0 * F64(stop) / F64(link_count) }

fn points(line: Line) -> List<Text> {
  List.filled_by(
    line.size,
    stop => "{x_of(stop, line.size - 1).to_fixed(2)},{line[stop].to_fixed(2)}",
  )
}
