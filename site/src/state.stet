// The form, and the download that it describes.
import ./draft { Draft }
import ./examples { Example }
import ./setup { Setup }
import ./transfer { Transfer }

pub var form = Draft(Example.slides.setup())

// The last setup that had no mistake, so that the results don't vanish while a number is retyped.
pub var current = Example.slides.setup()

pub live has_mistake = @form.setup() is none
pub live download = Transfer(@current)

pub fn change(make_change: fn(edit Draft)) {
  var next = copy @form
  make_change(edit next)
  @form = next
  if @form.setup() is some(valid) { @current = valid }
}

pub fn load(setup: Setup) { change((edit it) => it = Draft(setup)) }
