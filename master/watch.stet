// Follows the wires on every tick, to tell when the bus is free or has stopped moving, and where.

import ../wires { Edge, Lines, released }
import ./timing { Timing }
import ./transfer { Pulse, acknowledgment }

// The bus is :moving in a tick that has an edge, and then :settling until it has been still for
// long enough to say more.
pub type Verdict = moving | settling | free | data_stuck | clock_held

// Whether the clock fell in the tick that saw these levels. No other edge leaves it low.
pub fn Verdict.is_clock_fall(self, seen: Lines) -> Bool { self == :moving and not seen.clock }

pub type Watch {
  pub readonly last_seen: Lines,
  // A wait that begins between ticks gets one more, since the next tick may come at once.
  pub readonly ticks_left: Int,
  // From a start to a stop, the pulse of a byte that the devices have reached, whoever clocks them.
  pub readonly pulse: Pulse? = none,
}

// A master may wake in the middle of a rival's transaction, so it doesn't assume a free bus.
pub fn Watch.new(timing: Timing) -> Watch {
  Watch { last_seen: released, ticks_left: timing.quiet + 1 }
}

// Gives a clock that's being held its whole time again, so that a retry doesn't fail at once.
pub fn Watch.renew_patience(edit self, timing: Timing) {
  if not @last_seen.clock { @ticks_left = timing.stretch + 1 }
}

// Keeps the next tick from giving a verdict by itself.
pub fn Watch.look_twice(edit self) { @ticks_left = max(@ticks_left, 2) }

pub fn Watch.observe(edit self, seen: Lines, timing: Timing) -> Verdict {
  before = replace(edit @last_seen, seen)
  if seen.edge_from(before) is some(edge) {
    @ticks_left = match edge {
      :stop => timing.start_setup()
      :start | :clock_rose => timing.quiet
      :clock_fell => timing.stretch
    }

    @pulse = pulse_after(edge, @pulse)
    return :moving
  }

  if @ticks_left > 1 {
    @ticks_left -= 1
    return :settling
  }

  if not seen.clock { :clock_held } else if not seen.data { :data_stuck } else { :free }
}

fn pulse_after(edge: Edge, pulse: Pulse?) -> Pulse? {
  match edge {
    // Like an acknowledgment, a start is followed by a byte's first bit.
    :start => acknowledgment
    :stop => none
    :clock_rose => pulse
    :clock_fell => if pulse == acknowledgment { 0 } else { (try pulse) + 1 }
  }
}
