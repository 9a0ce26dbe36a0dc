// Carries out the model's scripts with a real master and simulated devices.

import ../simulator { Bus, Device, Holds, Saves }
import ../twowire { Failure, Master, Message, fast, standard }
import ./helpers { tick_to_end, us }
import ./model { Action, Memory, Outcome }

pub fn messages(script: [Action]) -> List<Message> {
  script.map(action => match action {
    :put(target, bytes) => Message.writing(target.address, bytes.map(byte => byte.value))
    :get(target, count) => Message.reading(target.address, count)
  })
}

// Ticks until our transaction ends, and returns its outcome.
pub fn run_to_outcome(edit bus: Bus) -> Outcome {
  tick_to_end(edit bus)
  outcome_of(edit bus.masters[us])
}

pub fn outcome_of(edit master: Master) -> Outcome {
  received = master.finish() catch Failure { reason, message, bytes, received: so_far } {
    return Outcome { reason, message, bytes, received: so_far }
  }

  Outcome { received: received else panic("the master had a transaction") }
}

// How the second device holds the clock, and when both save a write.
pub data Habits { stretch_ticks: u8 = 0, holds: Holds = :after_byte, saves: Saves = :each_byte }

pub fn devices(habits: Habits) -> List<Device> {
  [
    Device(0x50, Memory {}.registers, fast, saves: habits.saves),
    Device(0x51, Memory {}.registers, standard, habits.stretch_ticks, habits.holds, habits.saves),
  ]
}

pub fn expect_to_hold(bus: Bus, memories: [Memory; 2]) {
  for at, memory in memories { expect bus.devices[at].registers == memory.registers }
}
