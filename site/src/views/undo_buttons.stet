import icons { Icon }
import ../state

pub view UndoButtons() {
  <div class="row">
    <button
      class="ghost small"
      disabled={not state.history.can_undo()}
      on.click={state.step_back()}
    >
      <Icon name={icons.undo_2}/>
      "Undo"
    </button>
    <button
      class="ghost small"
      disabled={not state.history.can_redo()}
      on.click={state.step_forward()}
    >
      <Icon name={icons.redo_2}/>
      "Redo"
    </button>
  </div>
}
