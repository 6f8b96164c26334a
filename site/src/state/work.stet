// The project that's open.
import ./example

pub var project = example.castle()
