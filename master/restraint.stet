// Limits the freeing pulses after a transaction is cut off, since a fault may be what holds the
// data low, and a device that was being written to then takes each pulse as a zero.

import ./transfer { Pulse, acknowledgment }

pub type Restraint {
  // What's left of the pulses that the cut-off allowed, for all later transactions together.
  pub readonly unspent: Size,
  // How many they may make from here. That's the same, until someone else pulses the clock.
  pub readonly pulses: Size,
}

pub fn Restraint.new(pulses: Size) -> Restraint { Restraint { unspent: pulses, pulses } }

pub fn Restraint.spend_pulse(edit self) {
  proved require @pulses > 0

  @pulses -= 1
  if @unspent > 0 { @unspent -= 1 }
}

// Someone else has clocked the device on to this pulse of a byte. If it's acknowledging, only
// another pulse makes it let go. If not, it mustn't be taken that far, or it would store the byte.
pub fn Restraint.move_to(edit self, pulse: Pulse) {
  @pulses = if pulse == acknowledgment {
    max(@unspent, 1)
  } else {
    min(@unspent, acknowledgment - 1 - pulse)
  }
}
