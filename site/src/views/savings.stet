// A table of what doubling each input would save, with a button to try each.
import fields
import extra/data_table
import ../doubling { doublings_of, effect_text }
import ../draft { can_enter }
import ../state
import ../transfer { Transfer }
import ../units { fraction, time_text }
import ./undo_buttons { UndoButtons }

data Row {
  // The position among `doublings_of`, which stays unique even if two links share a name.
  position: Int,
  input: Text,
  doubled: Text,
  total: Text,
  // The part of the present time that's saved, which is negative if it takes longer.
  saving: F64,
  saving_text: Text,
  can_try: Bool,
}

Row is fields.Fields

const columns: List<data_table.Column> = [
  data_table.column("input", "Double this"),
  data_table.column("doubled", "To", sortable: false),
  data_table.column("total", "Total", sortable: false, numeric: true),
  data_table.column("saving", "Effect"),
  data_table.actions_column("Try it", width: 72),
]

fn rows_for(transfer: Transfer) -> List<Row> {
  (setup, before) = (transfer.setup, transfer.total())
  doublings = doublings_of(setup)

  List.filled_by(doublings.size, position => {
    doubled = doublings[position]
    Row {
      position,
      input: doubled.input.label(setup),
      doubled: doubled.input.value_text(doubled.setup),
      total: time_text(doubled.total),
      saving: fraction(before - doubled.total, before),
      saving_text: effect_text(before, doubled.total),
      can_try: doubled.setup != setup and can_enter(doubled.setup),
    }
  })
}

fn try_doubling(position: Int) {
  doubled = doublings_of(state.current)[position].setup
  state.change(it => it.set_numbers(doubled))
}

pub view Savings() {
  live rows = rows_for(state.transfer)
  live table = data_table.table(@rows, row => "{row.position}", columns, default_sort: "-saving")

  <section class="panel savings" aria-labelledby="savings-title">
    <header><h2 id="savings-title">"What would doubling save?"</h2><UndoButtons/></header>
    <p class="lead">
      "Each row doubles one input and leaves the rest. It takes {time_text(state.transfer.total())} now."
    </p>
    <data_table.Table table={@table} label="What doubling each input would save">
      view cell(row, field) {
        match field {
          "saving" => <Effect row={row}/>
          "actions" => <button
            class="small"
            aria-label="Try doubling: {row.input}"
            disabled={state.has_mistake or not row.can_try}
            on.click={try_doubling(row.position)}
          >
            "Try"
          </button>
          else => "{@table.cell_text(row, field)}"
        }
      }
    </data_table.Table>
  </section>
}

// A full bar is the whole of the present time.
view Effect(row: Row) {
  <div class="effect" class.saves={row.saving > 0.0} class.slight={row.saving.abs() < 0.005}>
    <span class="track"><i style.width="{100.0 * min(row.saving.abs(), 1.0)}%"></i></span>
    <span>{row.saving_text}</span>
  </div>
}
