// Follows the wires on every tick, to tell when the bus is free or has stopped moving.

import ../wires { Lines, released }
import ./timing { Timing }

// The bus is :moving in a tick that has an edge, and then :settling until it has been still for
// long enough to say more.
pub type Verdict = moving | settling | free | data_stuck | clock_held

// A wait that begins between ticks gets one more, since the next tick may come at once.
pub type Watch { pub readonly last_seen: Lines, pub readonly ticks_left: Int }

// A master may wake in the middle of a rival's transaction, so it doesn't assume a free bus.
pub fn Watch.new(timing: Timing) -> Watch {
  Watch { last_seen: released, ticks_left: timing.quiet + 1 }
}

// Gives a clock that's being held its whole time again, so that a retry doesn't fail at once.
pub fn Watch.renew_patience(edit self, timing: Timing) {
  if not @last_seen.clock { @ticks_left = timing.stretch + 1 }
}

// Keeps the next tick from giving a verdict by itself.
pub fn Watch.look_twice(edit self) { @ticks_left = max(@ticks_left, 2) }

pub fn Watch.observe(edit self, seen: Lines, timing: Timing) -> Verdict {
  before = replace(edit @last_seen, seen)
  if seen.edge_from(before) is some(edge) {
    @ticks_left = match edge {
      :stop => timing.start_setup()
      :start | :clock_rose => timing.quiet
      :clock_fell => timing.stretch
    }

    return :moving
  }

  if @ticks_left > 1 {
    @ticks_left -= 1
    return :settling
  }

  if not seen.clock { :clock_held } else if not seen.data { :data_stuck } else { :free }
}
