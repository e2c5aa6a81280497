// The bench that's being worked on, and what follows from it.
import ./rules/brightness
import ./rules/demos { Demo }
import ./rules/frame { Frame }
import ./rules/images

pub var bench = Demo.relay.bench()

pub live scale = Frame { rail: @bench.rail }
pub live formed = images.formed_by(@bench)
pub live limit = brightness.limit(@bench)
