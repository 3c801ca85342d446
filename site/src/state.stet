// The download that's on the page.
import ./examples { Example }
import ./setup { Setup }
import ./transfer { Transfer }

pub var current = Example.slides.setup()
pub live download = Transfer(@current)

pub fn load(setup: Setup) { @current = setup }
