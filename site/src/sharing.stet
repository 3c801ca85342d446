// Writes a download into the page's address, so that a reload keeps it and a class can share it.
import json
import ./draft { Draft }
import ./setup { Setup }

pub fn address_of(setup: Setup) -> Href { "?download={json.encode(setup)}" }

// Anyone can write an address, so its numbers have to pass the same limits as the form's.
pub fn read_shared(text: Str) -> Setup? { Draft(try json.try_decode<Setup>(text)).setup() }
