// A slow, plain download in which packets get lost. It follows every copy and every reply through
// every link. The server takes turns to suit the slowest link, and recovers by Go-Back-N.
import ../samples { losing }
import ../setup { Setup }
import ./clocks { Clocks, Time }
import ./network { Network, full_contents }

pub type End = kept | lost | thrown_away

// One sending of a packet. The packets are numbered from 1.
pub data Sending {
  packet: Int,
  bytes: Int,
  is_again: Bool,
  end: End,
  sent_at: i128,
  turn_ends_at: i128,
  arrived_at: i128,
  // When its reply reaches the server, if it gets one.
  replied_at: i128?,
}

pub data Span { from: i128, to: i128 }

pub data Played {
  copies: List<Sending> = [],
  // When the server waited for a reply that came, and when for a timeout.
  reply_waits: List<Span> = [],
  timeout_waits: List<Span> = [],
  // When it went back.
  restarts: List<i128> = [],
}

pub fn Played.total(self) -> i128 { @copies[@copies.size - 1].arrived_at }
pub fn Played.lost(self) -> Int { @copies.count(sent => sent.end == :lost) }
pub fn Played.extra_copies(self) -> Int { @copies.count(sent => sent.is_again) }
pub fn Played.idle(self) -> i128 { @reply_waits.sum(wait => wait.to - wait.from) }

pub fn simulate_losses(setup: Setup) -> Played {
  var network = Network(setup), student = Student {}
  var server = Server(setup, network.open(setup.handshake))
  while student.kept_bytes < setup.file_bytes {
    if server.has_timed_out() { server.go_back() }
    if server.may_send() { server.send(edit network, edit student) } else { server.wait() }
  }

  server.played
}

data Student { expected: Int = 1, last_lost: Int = 0, kept_bytes: Int = 0 }

// A chosen packet is lost once, on the first copy that would have been kept.
fn Student.receive(edit self, setup: Setup, packet: Int, bytes: Int) -> End {
  if packet != @expected { return :thrown_away }
  if is_chosen(setup, packet) and packet != @last_lost {
    @last_lost = packet
    return :lost
  }

  @expected += 1
  @kept_bytes += bytes
  :kept
}

fn is_chosen(setup: Setup, packet: Int) -> Bool {
  loss = setup.loss else return false
  match loss.chosen {
    :only(number) => packet == number
    :one_in(period) => packet % period == 0
  }
}

data Reply { back_at: Time, bytes: Int }
data Timer { lost_packet: Int, runs_out_at: Time }

data Server {
  setup: Setup,
  clocks: Clocks,
  now: Time,
  // What the window has grown to, before its limit is applied.
  window: Int,
  in_flight: Int = 0,
  // The packet that it sends next, and the furthest that it has ever sent.
  next: Int = 1,
  furthest: Int = 0,
  replies: Deque<Reply> = Deque(),
  timer: Timer? = none,
  played: Played = Played {},
}

fn Server.new(setup: Setup, asked_at: i128) -> Server {
  Server {
    setup,
    clocks: Clocks(setup),
    now: Time(asked_at),
    window: setup.starting_packets.map(count => count * full_contents(setup))
      else setup.window_bytes,
  }
}

// What the next packet holds, which is nothing once the whole file has gone.
fn Server.next_bytes(self) -> Int {
  most = full_contents(@setup)
  (@setup.file_bytes - (@next - 1) * most).clamp(0, most)
}

fn Server.may_send(self) -> Bool {
  @next_bytes() > 0 and @in_flight + @next_bytes() <= min(@window, @setup.window_bytes)
}

// Takes one turn, and follows that copy to its end.
fn Server.send(edit self, edit network: Network, edit student: Student) {
  bytes = @next_bytes()
  arrived_at = network.carry_down(bytes, @now.rounded)
  end = student.receive(@setup, @next, bytes)
  var replied_at: i128? = none
  match end {
    :kept => {
      back_at = @clocks.reply_time(@now, network.carry_up(arrived_at))
      replied_at = back_at.rounded
      @replies.push_back(Reply { back_at, bytes })
    }
    :lost => @timer = Timer { lost_packet: @next, runs_out_at: @now.plus(@clocks.timeout) }
    :thrown_away => {}
  }

  turn_ends_at = @now.plus(@clocks.turn(bytes))
  @played.copies.push(Sending {
    packet: @next,
    bytes,
    is_again: @next <= @furthest,
    end,
    sent_at: @now.rounded,
    turn_ends_at: turn_ends_at.rounded,
    arrived_at,
    replied_at,
  })

  (@now, @furthest, @next) = (turn_ends_at, max(@furthest, @next), @next + 1)
  @in_flight += bytes
}

// Waits for a reply if it has a use for one and one is coming, and otherwise for the timeout.
fn Server.wait(edit self) {
  if @next_bytes() > 0 and @replies.pop_front() is some(reply) {
    @wait_for_reply(reply)
  } else {
    @wait_for_timeout()
  }
}

fn Server.wait_for_reply(edit self, reply: Reply) {
  if reply.back_at.rounded > @now.rounded {
    // It's a wait by hand too.
    expect @now.is_before_by_hand(reply.back_at)
    @played.reply_waits.push(Span { from: @now.rounded, to: reply.back_at.rounded })
  }

  @now = @now.or_later(reply.back_at)
  @in_flight -= reply.bytes
  @window += reply.bytes
}

fn Server.wait_for_timeout(edit self) {
  end = @timer?.runs_out_at else panic("only a loss leaves nothing to wait for")
  if end.rounded > @now.rounded {
    @played.timeout_waits.push(Span { from: @now.rounded, to: end.rounded })
  }

  @now = @now.or_later(end)
}

fn Server.has_timed_out(self) -> Bool {
  @timer is some(timer) and @clocks.has_come(timer.runs_out_at, @now)
}

fn Server.go_back(edit self) {
  timer = @timer else panic("its timer has run out")

  // Only rounding can be left of the wait, and every reply is back by the end of it.
  expect timer.runs_out_at.rounded - @now.rounded < 4 * @setup.links.size
  @wait_for_timeout()
  expect @replies.all(reply => reply.back_at.rounded <= @now.rounded)

  (@next, @in_flight, @timer) = (timer.lost_packet, 0, none)
  @replies.clear()
  if @setup.starting_packets is not none { @window = full_contents(@setup) }
  @played.restarts.push(@now.rounded)
}

test "the packets after a lost one are thrown away, and sent again after the timeout" {
  played = simulate_losses(losing(:only(3)))
  expect played.copies.map(sent => sent.packet) == [1, 2, 3, 4, 5, 6, 3, 4, 5, 6, 7, 8, 9, 10]
  expect played.copies.filter(sent => sent.end == :thrown_away).map(sent => sent.packet)
    == [4, 5, 6]
  expect played.restarts == [played.copies[0].sent_at + 202_000_000_000]
  expect played.total() == 247_080_000_000 and played.extra_copies() == 4
}

test "a chosen packet is lost though its first copy was thrown away" {
  played = simulate_losses(losing(:one_in(3)))
  expect played.copies.filter(sent => sent.packet == 6).map(sent => sent.end)
    == [:thrown_away, :lost, :kept]
  expect played.total() == 630_040_000_000 and played.lost() == 3 and played.extra_copies() == 10
}
