// The form, and the download that it describes.
import router
import extra/undo
import ./draft { Draft }
import ./examples { Example }
import ./setup { Setup }
import ./sharing
import ./transfer { Transfer }

pub var had_bad_link = router.query("download") is not none and shared_setup() is none

// The last setup that had no mistake, so that the results don't vanish while a number is retyped.
pub var current = shared_setup() else Example.slides.setup()

pub var form = Draft(@current)
pub var history = undo.History<Draft>.new()

// The field that the last change was made in, or "" if it wasn't made in one.
var last_field = ""

pub live has_mistake = @form.setup() is none
pub live transfer = Transfer(@current)

fn shared_setup() -> Setup? { sharing.read_shared(try router.query("download")) }

// A run of changes in one field is a single step to undo.
pub fn change_in(field: Str, make_change: fn(edit Draft)) {
  var next = copy @form
  make_change(edit next)
  if next == @form { return }
  if field.is_empty() or field != @last_field { @history.record(@form) }
  show(next, field)
}

pub fn change(make_change: fn(edit Draft)) { change_in("", make_change) }

pub fn load(setup: Setup) { change((edit it) => it = Draft(setup)) }

pub fn step_back() {
  var earlier = copy @form
  @history.undo(edit earlier)
  show(earlier, "")
}

pub fn step_forward() {
  var later = copy @form
  @history.redo(edit later)
  show(later, "")
}

fn show(draft: Draft, field: Str) {
  @form = draft
  @last_field = field
  if draft.setup() is some(valid) { @current = valid }
}
