// Compares a master that has the bus to itself with the plain model.

import ../simulator { Bus }
import ./helpers { bus_with, expect_legal_timing, us }
import ./model { Memory, Script, model }
import ./players { LateMaster }
import ./scripts { Habits, devices, expect_to_hold, messages, outcome_of, run_to_outcome }

test "a lone master does what the model does" (first: Script, second: Script, habits: Habits) {
  var bus = bus_with(devices(habits)), memories = [Memory {}, Memory {}]
  for script in [first, second] {
    bus.start_recording()
    bus.masters[us].begin(messages(script))
    ending = run_to_outcome(edit bus)
    expect (bus.trace.decode(), ending) == model(edit memories, habits.saves, script)
    expect_legal_timing(bus)
  }

  expect_to_hold(bus, memories)
}

test "a lone master does what the model does, however late its timer is" (
  script: Script,
  habits: Habits,
  lateness: List<u8>,
) {
  var bus = Bus(1000, devices(habits)), memories = [Memory {}, Memory {}]
  var late = LateMaster(1, lateness.map(each => Int(each)))
  bus.start_recording()
  late.master.begin(messages(script))
  while late.master.is_running() { bus.tick(late.tick(bus.lines)) }
  expect (bus.trace.decode(), outcome_of(edit late.master))
    == model(edit memories, habits.saves, script)
  expect_legal_timing(bus)
}
