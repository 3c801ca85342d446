// Names what holds a download back: the thing whose removal would save the most time.
//
// That isn't always the largest share. While the window is the limit, each round lasts a round trip
// however fast it's sent, so a faster link would only turn sending into waiting.
import ./picos { Picos }
import ./setup { Link, Setup }
import ./shares { Shares }
import ./transfer { Transfer }

pub type Bottleneck = link | headers | distance | handshakes | window | slow_start

pub fn find_bottleneck(transfer: Transfer) -> Bottleneck {
  // The window, whether it's full or still growing, is blamed only if the sender sits idle.
  claim if result is :window | :slow_start { transfer.sender.idle() > 0 }

  shares = Shares(transfer)
  sending = shares.total - with_instant_links(transfer.setup).total()
  if shares.waiting > max(sending, max(shares.handshakes, shares.distance)) {
    return if 2 * slow_start_waiting(transfer.setup) > shares.waiting {
      :slow_start
    } else {
      :window
    }
  }

  if sending >= max(shares.handshakes, shares.distance) {
    return if shares.headers > shares.file { :headers } else { :link }
  }

  if shares.handshakes > shares.distance { :handshakes } else { :distance }
}

fn with_instant_links(setup: Setup) -> Transfer {
  links = setup.links.map(link => Link { ..link, bits_per_second: Int.max_value() })
  Transfer(Setup { ..setup, links })
}

// The waiting that would be left if the window could grow without limit.
fn slow_start_waiting(setup: Setup) -> Picos {
  Shares(Transfer(Setup { ..setup, window_bytes: Int.max_value() })).waiting
}
