// The form as it's been typed, which may not make a setup yet.
import ./entry { Entry, Mistake, Quantity }
import ./losses { lost_count }
import ./setup { Chosen, Handshake, Link, Links, Loss, Positive, Setup }
import ./units { packets_text }

// More than this can't be told apart in the ladder.
pub const max_links = 8

pub const max_lost = 100_000

pub table LossKind | label: Str {
  off              | "None"
  only             | "One packet"
  one_in           | "One in every N"
}

pub data LossDraft { kind: LossKind, packet: Entry, period: Entry, timeout: Entry }

pub data LinkDraft { key id: Int, name: Text, speed: Entry, delay: Entry }

pub data Draft {
  file: Entry,
  links: List<LinkDraft>,
  packet: Entry,
  window: Entry,
  has_slow_start: Bool,
  starting: Entry,
  handshake: Handshake,
  loss: LossDraft,
}

pub fn Draft.new(setup: Setup) -> Draft {
  Draft {
    file: Quantity.size.entry(setup.file_bytes),
    links: List.filled_by(setup.links.size, at => LinkDraft(at, setup.links[at])),
    packet: Quantity.packet.entry(setup.packet_bytes),
    window: Quantity.size.entry(setup.window_bytes),
    has_slow_start: setup.starting_packets is not none,
    starting: Quantity.count.entry(setup.starting_packets else 10),
    handshake: setup.handshake,
    loss: LossDraft(setup.loss),
  }
}

fn LinkDraft.new(id: Int, link: Link) -> LinkDraft {
  LinkDraft {
    id,
    name: link.name,
    speed: Quantity.speed.entry(link.bits_per_second),
    delay: Quantity.delay.entry(link.delay_microseconds),
  }
}

fn LossDraft.new(loss: Loss?) -> LossDraft {
  var draft = LossDraft {
    kind: :off,
    packet: Quantity.packet_number.entry(3),
    period: Quantity.period.entry(100),
    timeout: Quantity.timeout.entry(200_000),
  }

  if loss is some(entered) { draft.set(entered) }
  draft
}

fn LossDraft.set(edit self, loss: Loss) {
  Quantity.timeout.set(edit @timeout, loss.timeout_microseconds)
  match loss.chosen {
    :only(number) => {
      @kind = :only
      Quantity.packet_number.set(edit @packet, number)
    }
    :one_in(period) => {
      @kind = :one_in
      Quantity.period.set(edit @period, period)
    }
  }
}

spec fn is_loss_of(entered: Loss?, draft: LossDraft) -> Bool fails Mistake {
  loss = entered else return draft.kind is :off
  loss.timeout_microseconds == Quantity.timeout.read(draft.timeout) and match loss.chosen {
    :only(number) => draft.kind is :only and number == Quantity.packet_number.read(draft.packet)
    :one_in(period) => draft.kind is :one_in and period == Quantity.period.read(draft.period)
  }
}

// This is none while any field has a mistake.
pub fn Draft.setup(self) -> Setup? {
  // Each number comes from its own field, and slow start is on just when its switch is.
  claim if result is some(setup) {
    setup.file_bytes == Quantity.size.read(@file)
      and setup.packet_bytes == Quantity.packet.read(@packet)
      and setup.window_bytes == Quantity.size.read(@window)
      and (setup.starting_packets is not none) == @has_slow_start
      and (if setup.starting_packets is some(count) { count == Quantity.count.read(@starting) })
      and setup.handshake == @handshake
      and is_loss_of(setup.loss, @loss)
      and setup.links.size == @links.size
      and every at, link in setup.links {
        link.bits_per_second == Quantity.speed.read(@links[at].speed)
          and link.delay_microseconds == Quantity.delay.read(@links[at].delay)
      }
  }

  // No download that loses too many packets gets through.
  claim if result is some(setup) { lost_count(setup) <= max_lost }

  setup = try @read()
  if lost_count(setup) > max_lost { none } else { setup }
}

// What to tell the student if every field is fine by itself, but too many packets would be lost.
pub fn Draft.excess_loss(self) -> Text? {
  lost = lost_count(try @read())
  if lost <= max_lost { return none }
  "That loses {packets_text(lost)}. Lose at most {max_lost.with_commas()}."
}

fn Draft.read(self) -> Setup? {
  if @links.size > max_links { return none }
  {
    Setup {
      file_bytes: Quantity.size.read(@file),
      links: try Links.of(List.filled_by(@links.size, at => @links[at].read(at))),
      packet_bytes: Quantity.packet.read(@packet),
      window_bytes: Quantity.size.read(@window),
      starting_packets: if @has_slow_start {
        Positive(Quantity.count.read(@starting))
      } else {
        none
      },
      handshake: @handshake,
      loss: @loss.read(),
    }
  } catch _ {
    none
  }
}

fn LossDraft.read(self) -> Loss? fails Mistake {
  chosen: Chosen = match @kind {
    :off => return none
    :only => :only(Quantity.packet_number.read(@packet))
    :one_in => :one_in(Quantity.period.read(@period))
  }

  Loss { chosen, timeout_microseconds: Quantity.timeout.read(@timeout) }
}

fn LinkDraft.read(self, position: Int) -> Link fails Mistake {
  Link {
    name: @name_at(position),
    bits_per_second: Quantity.speed.read(@speed),
    delay_microseconds: Quantity.delay.read(@delay),
  }
}

fn LinkDraft.name_at(self, position: Int) -> Text {
  if @name.is_blank() { "Link {position + 1}" } else { @name.trim() }
}

// A link that's just been removed counts as being after the others.
pub fn Draft.position_of(self, link: LinkDraft) -> Int {
  @links.find_where(other => other.id == link.id) else @links.size
}

pub fn Draft.name_of(self, link: LinkDraft) -> Text { link.name_at(@position_of(link)) }

// Whether a setup is within the form's limits.
pub fn can_enter(setup: Setup) -> Bool { Draft(setup).setup() is not none }

// Fills in the numbers of a setup that has the same links, and leaves all else as it was typed.
pub fn Draft.set_numbers(edit self, setup: Setup) {
  require setup.links.size == @links.size

  Quantity.size.set(edit @file, setup.file_bytes)
  Quantity.packet.set(edit @packet, setup.packet_bytes)
  Quantity.size.set(edit @window, setup.window_bytes)
  if setup.starting_packets is some(count) { Quantity.count.set(edit @starting, count) }
  if setup.loss is some(loss) { @loss.set(loss) }
  for at, link in setup.links {
    Quantity.speed.set(edit @links[at].speed, link.bits_per_second)
    Quantity.delay.set(edit @links[at].delay, link.delay_microseconds)
  }
}

pub fn Draft.add_link(edit self) {
  if @links.size >= max_links { return }
  id = (@links.map(link => link.id).max() else 0) + 1
  link = Link { name: "", bits_per_second: 100_000_000, delay_microseconds: 2000 }
  @links.push(LinkDraft(id, link))
}

// The only link can't be removed.
pub fn Draft.remove_link(edit self, id: Int) {
  if @links.size > 1 { @links.retain(link => link.id != id) }
}
