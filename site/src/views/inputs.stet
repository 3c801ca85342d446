// Everything that the student enters.
import ../draft { LossKind }
import ../picos { microsecond }
import ../setup { Handshake, header_bytes }
import ../state
import ../units { bytes_text, packets_text, time_text }
import ../verdict { Verdict }
import ./chain { Chain }
import ./field { Field }
import ./undo_buttons { UndoButtons }

pub view Inputs() {
  <section class="panel inputs" aria-labelledby="inputs-title">
    <header><h2 id="inputs-title">"Your download"</h2><UndoButtons/></header>
    <p class="running-total" aria-hidden="true">
      <b>{time_text(state.transfer.total())}</b>
      ", held back by {Verdict(state.transfer).culprit}"
    </p>
    <Field
      label="File size"
      quantity={:size}
      entry={state.form.file}
      on.edit={state.change_in("file", it => it.file = value)}
    />
    <Chain/>
    <div class="pair">
      <Field
        label="Packet size"
        quantity={:packet}
        entry={state.form.packet}
        hint="With its {bytes_text(header_bytes)} header."
        on.edit={state.change_in("packet", it => it.packet = value)}
      />
      <Field
        label="Window"
        quantity={:size}
        entry={state.form.window}
        hint={window_hint()}
        on.edit={state.change_in("window", it => it.window = value)}
      />
    </div>
    <Opening/>
    <LossFields/>
  </section>
}

fn window_hint() -> Text {
  if state.has_mistake { return "Sent before a reply." }
  if state.current.window_bytes < state.current.packet_bytes - header_bytes {
    return "Packets shrink to fit it."
  }

  "{packets_text(state.transfer.sender.full_window())} before a reply."
}

view Opening() {
  <div class="pair">
    <label class="switch">
      <input
        type="checkbox"
        role="switch"
        checked={state.form.has_slow_start}
        on.change={state.change(it => it.has_slow_start = checked)}
      />
      "Slow start"
    </label>
    if state.form.has_slow_start {
      <Field
        label="Starting window"
        quantity={:count}
        entry={state.form.starting}
        on.edit={state.change_in("starting", it => it.starting = value)}
      />
    }
  </div>
  <label class="choice">
    "Handshake"
    <select value={state.form.handshake} on.change={state.change(it => it.handshake = value)}>
      for handshake in Handshake.all {
        <option value={handshake.name}>{handshake.label}</option>
      }
    </select>
  </label>
}

view LossFields() {
  live loss = state.form.loss

  <label class="choice">
    "Loss"
    <select value={@loss.kind} on.change={state.change(it => it.loss.kind = value)}>
      for kind in LossKind.all {
        <option value={kind.name}>{kind.label}</option>
      }
    </select>
  </label>
  if @loss.kind != :off {
    <div class="pair">
      if @loss.kind == :only {
        <Field
          label="Packet to lose"
          quantity={:packet_number}
          entry={@loss.packet}
          hint={loss_hint("Counting from 1.")}
          on.edit={state.change_in("lost packet", it => it.loss.packet = value)}
        />
      } else {
        <Field
          label="One in every"
          quantity={:period}
          entry={@loss.period}
          hint={loss_hint("Packets N, 2N and so on.")}
          conflict={state.form.excess_loss()}
          on.edit={state.change_in("period", it => it.loss.period = value)}
        />
      }
      <Field
        label="Timeout"
        quantity={:timeout}
        entry={@loss.timeout}
        hint={timeout_hint()}
        on.edit={state.change_in("timeout", it => it.loss.timeout = value)}
      />
    </div>
  }
}

fn loss_hint(usual: Str) -> Text {
  if state.has_mistake or state.transfer.losses.count > 0 { return usual }
  "That's past the last packet, so nothing is lost."
}

fn timeout_hint() -> Text {
  counted = state.transfer.losses.timeout
  entered = (state.current.loss?.timeout_microseconds else 0) * microsecond
  if state.has_mistake or entered == counted { return "Before sending it again." }
  "Shorter than the round trip, so it counts as {time_text(counted)}."
}
