// The total time, the bottleneck, and where the time goes.
import ../facts { contents_text, once_started, throughput_of, unbroken_pieces }
import ../shares { Share, Shares }
import ../transfer { Transfer }
import ../units {
  count_text, fraction, packets_text, percent_text, seconds_text, size_text, speed_text, time_text,
}
import ../picos { Picos }
import ../verdict { Verdict }

pub view Summary(transfer: Transfer) {
  live verdict = Verdict(transfer)
  live shares = Shares(transfer)

  <section class="panel summary" aria-label="Result">
    <div class="headline" role="status">
      <div class="total">
        <span>"{size_text(transfer.setup.file_bytes)} takes"</span>
        <strong id="total">{time_text(@shares.total)}</strong>
        <small id="exact-total">{seconds_text(@shares.total)}</small>
      </div>
      <div class="verdict blame-{@verdict.bottleneck.name}">
        <h2>"The bottleneck is " <mark>{@verdict.culprit}</mark></h2>
        <p>{@verdict.reason}</p>
      </div>
    </div>
    <TimeBar shares={@shares} full_width={@shares.total}/>
    <Legend shares={@shares} has_loss={transfer.setup.loss is not none}/>
    <Facts transfer={transfer}/>
  </section>
}

// The shares side by side, on a scale where `full_width` fills the bar.
pub view TimeBar(shares: Shares, full_width: Picos) {
  <div class="time-bar" aria-hidden="true">
    for share in Share.all {
      <span
        class="share-{share.name}"
        style.width="{100.0 * fraction(shares.of(share), full_width)}%"
      ></span>
    }
  </div>
}

view Legend(shares: Shares, has_loss: Bool) {
  <dl class="legend">
    for share in Share.all if has_loss or share != :lost {
      <div class="share-{share.name}" class.nothing={shares.of(share) == 0}>
        <dt>{share.label}</dt>
        <dd class="amount">
          <b>{time_text(shares.of(share))}</b>
          " "
          <span>{percent_text(shares.of(share), shares.total)}</span>
        </dd>
        <dd class="meaning">{share.meaning}</dd>
      </div>
    }
  </dl>
}

view Facts(transfer: Transfer) {
  packets = transfer.sender.packets
  slowest = transfer.setup.slowest()
  saved = transfer.saved_at_twice_the_speed()
  flow = once_started(transfer)

  <dl class="facts">
    <div id="twice-as-fast">
      <dt>"Links twice as fast"</dt>
      <dd><b>"save {percent_text(saved, transfer.total())}"</b></dd>
      <dd>"which is {time_text(saved)}"</dd>
    </div>
    <div id="throughput">
      <dt>"Throughput"</dt>
      <dd><b>{throughput_of(transfer)}</b></dd>
      <dd>"of {speed_text(slowest.bits_per_second)} on {slowest.name}"</dd>
    </div>
    <div id="first-packet">
      <dt>"First packet"</dt>
      <dd><b>{time_text(transfer.until_first_packet())}</b></dd>
      <dd>"after your first message"</dd>
    </div>
    <div id="once-it-starts">
      <dt>"Once it starts"</dt>
      <dd><b>{flow.speed}</b></dd>
      <dd>"for {time_text(transfer.after_first_packet())}"</dd>
      if flow.is_capped { <dd>"capped by the slowest link"</dd> }
    </div>
    <div id="round-trip">
      <dt>"Round trip"</dt>
      <dd><b>{time_text(transfer.first_round_trip())}</b></dd>
      <dd>"for a packet and its reply"</dd>
    </div>
    <div id="packets">
      <dt>"Sent as"</dt>
      <dd><b>{packets_text(packets.count)}</b></dd>
      <dd>
        for at, piece in unbroken_pieces(contents_text(packets)) key at {
          if at > 0 { " " }
          <span class="unbroken">{piece}</span>
        }
      </dd>
    </div>
    if transfer.setup.loss is not none {
      <div id="losses">
        <dt>"Lost"</dt>
        <dd><b>{packets_text(transfer.losses.count)}</b></dd>
        <dd>"{count_text(transfer.extra_copies(), "extra copy", "extra copies")} sent"</dd>
      </div>
    }
  </dl>
}
