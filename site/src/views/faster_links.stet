// Sets what faster links really do beside what people expect of them.
import ../picos { Picos }
import ../shares { Shares }
import ../transfer { Transfer }
import ../units { percent_text, time_text }
import ./summary { TimeBar }

const factors: List<Int> = [1, 2, 4, 8, 16]

pub view FasterLinks(transfer: Transfer) {
  live total = transfer.total()
  live saved = transfer.saved_at_twice_the_speed()

  <section class="panel faster" aria-labelledby="faster-title">
    <h2 id="faster-title">"Twice as fast, half the time?"</h2>
    <p class="lead">
      "With every link twice as fast, this download takes "
      <b>"{percent_text(@saved, @total)} less"</b>
      " time. Speed shrinks the blue, but a signal travels no faster."
    </p>
    <ol>
      for factor in factors {
        <Speedup
          factor={factor}
          shares={Shares(Transfer(transfer.setup.sped_up(factor)))}
          before={@total}
        />
      }
    </ol>
    <p class="note">
      <i class="expected"></i>"Where the bar would end if speed were all that mattered"
    </p>
  </section>
}

view Speedup(factor: Int, shares: Shares, before: Picos) {
  <li>
    <span class="factor">
      if factor == 1 { "Now" } else { "{factor}× speed" }
    </span>
    <div class="bar">
      <TimeBar shares={shares} full_width={before}/>
      if factor > 1 { <i class="expected" style.left="{100.0 / F64(factor)}%"></i> }
    </div>
    <span class="times">
      <b>{time_text(shares.total)}</b>
      if factor > 1 { <span>" vs. {time_text(before / factor)}"</span> }
    </span>
  </li>
}
