// A transaction under generated noise.

import ../twowire { Lines, released }
import ./helpers { bus_with, us }
import ./model { Outcome, Script }
import ./scripts { Habits, devices, messages, run_to_outcome }

data Burst { pull: Lines, ticks: u8 }

test "under endless noise a transaction still ends, and then the bus works" (
  script: Script,
  first: Burst,
  rest: List<Burst>,
) {
  var bus = bus_with(devices(Habits {}))
  bus.masters[us].begin(messages(script))
  while bus.masters[us].is_running() {
    expect bus.ticks < 1_000_000
    for burst in [first] + rest {
      for _ in 0..=Int(burst.ticks) { bus.tick(burst.pull) }
    }
  }

  expect bus.masters[us].pins() == released
  _ = run_to_outcome(edit bus)
  for _ in 0..3 { bus.tick() }
  bus.masters[us].begin(messages([:put(:first, [:zero]), :get(:first, 3)]))
  expect run_to_outcome(edit bus) == Outcome { received: bus.devices[0].registers }
}
