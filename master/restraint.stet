// Limits the freeing pulses after a transaction is cut off, since a fault may be what holds the
// data low, and a device that was being written to then takes each pulse as a zero.

import ./link { Symbol }
import ./transfer { Pulse, Transfer, acknowledgment }

pub type Restraint {
  // What's left of the one or two pulses that the cut-off allowed, for all later transactions.
  pub readonly allowance: Size,
  // How many pulses the master may make from where the device is now. That's the allowance, until
  // someone else pulses the clock.
  pub readonly safe_pulses: Size,
}

// Returns the restraint that a transfer leaves if it's cut off in this symbol, which allows the
// pulses that it takes to end a device's acknowledgment. There's none if a device may be sending.
pub fn Restraint.left_by(transfer: Transfer, symbol: Symbol) -> Restraint? {
  // A :restart becomes a :start as its data falls, and that ends the read.
  if transfer.is_in_read and symbol != :start { return none }

  // After an eighth bit, one pulse begins the acknowledgment, and another ends it.
  allowance = if transfer.pulse == acknowledgment - 1 { 2 } else { 1 }
  Restraint { allowance, safe_pulses: allowance }
}

pub fn Restraint.spend_pulse(edit self) {
  proved require @safe_pulses > 0

  @safe_pulses -= 1
  if @allowance > 0 { @allowance -= 1 }
}

// Someone else has clocked the device on to this pulse of a byte. If it's acknowledging, only
// another pulse makes it let go. If not, it mustn't be taken that far, or it would store the byte.
pub fn Restraint.move_to(edit self, pulse: Pulse) {
  @safe_pulses = if pulse == acknowledgment {
    max(@allowance, 1)
  } else {
    min(@allowance, acknowledgment - 1 - pulse)
  }
}
