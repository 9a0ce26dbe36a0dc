// Compares a master that's canceled with the plain model.

import ../simulator { Bus, Saves }
import ./helpers { bus_with, expect_legal_timing, times_of, us }
import ./model { Action, Memory, Outcome, Script, model }
import ./scripts { Habits, devices, expect_to_hold, messages, run_to_outcome }

// Cancels a script on a copy of a bus that has been carrying it out, and then runs it again.
// Returns how many ticks it took to end.
fn cancel_as_modeled(running: Bus, script: [Action], habits: Habits) -> Int {
  var bus = copy running, memories = [Memory {}, Memory {}]
  expected = if times_of(bus, :start).is_empty() {
    ("", Outcome { reason: :canceled })
  } else {
    model(edit memories, habits.saves, script, times_of(bus, :clock_fell).size)
  }

  bus.masters[us].cancel()
  ending = run_to_outcome(edit bus)
  ticks = bus.ticks - running.ticks
  expect (bus.trace.decode(), ending) == expected
  expect_to_hold(bus, memories)

  bus.masters[us].begin(messages(script))
  (traffic, next_ending) = model(edit memories, habits.saves, script)
  expect run_to_outcome(edit bus) == next_ending
  expect bus.trace.decode() == "{expected.0} {traffic}".trim()
  expect_legal_timing(bus)
  ticks
}

test "a canceled master does what the model does" (script: Script, habits: Habits, moment: u16) {
  var bus = bus_with(devices(habits))
  bus.masters[us].begin(messages(script))
  var uncanceled = copy bus
  _ = run_to_outcome(edit uncanceled)
  for _ in 0..Int(moment) % uncanceled.ticks { bus.tick() }
  _ = cancel_as_modeled(bus, script, habits)
}

test "at whichever tick it's canceled, it does what the model does, within 300 µs" {
  script: Script = each(
    [:put(:first, [:zero, :top]), :get(:first, 3)],
    [:get(:second, 2), :put(:second, [:two, :one, :ones])],
    [:put(:first, []), :get(:missing, 1)],
  )

  habits = Habits { saves: each(Saves.all) }
  var bus = bus_with(devices(habits))
  bus.masters[us].begin(messages(script))
  while bus.masters[us].is_running() {
    expect cancel_as_modeled(bus, script, habits) <= 300
    bus.tick()
  }
}
