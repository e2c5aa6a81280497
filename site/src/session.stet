// The bench that's being worked on, and what follows from it.
import ./rules/brightness
import ./rules/demos { Demo }
import ./rules/frame { Frame }

pub var bench = Demo.relay.bench()

pub live scale = Frame { rail: @bench.rail }
pub live limit = brightness.limit(@bench)
