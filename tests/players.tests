// Masters that a test ticks itself, since a Bus only has timers that are never late.

import ../twowire { Lines, Master, Timing, standard }

// The shortest pulse at the standard speed, in microseconds. With a rival on the bus, no gap
// between two ticks may be longer.
pub const longest_gap = 4

// A master whose timer is set to `period` microseconds, and is late by each of `lateness` in turn.
pub type LateMaster {
  pub master: Master,
  period: Int,
  lateness: List<Int>,
  ticks: Int = 0,
  until_next: Int = 0,
}

pub fn LateMaster.new(period: Int, take lateness: List<Int>) -> LateMaster {
  LateMaster { master: Master(Timing(u32(1000 * period), [standard])), period, lateness }
}

// Lets a microsecond pass, and returns what the master does to the wires.
pub fn LateMaster.tick(edit self, seen: Lines) -> Lines {
  if @until_next == 0 {
    _ = @master.tick(seen)
    @until_next = @period
      + if @lateness.is_empty() { 0 } else { @lateness[@ticks % @lateness.size] }
    @ticks += 1
  }

  @until_next -= 1
  @master.pins()
}
