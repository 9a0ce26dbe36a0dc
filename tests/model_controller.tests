// Compares a master and a controller of another make, which share a bus, with the plain model.

import ../simulator { Bus }
import ./contenders { Contender, Ending, partings, settle, stops_on }
import ./controller { Controller, Pace }
import ./helpers { bus_with, expect_legal_timing }
import ./model { Memory, Script, model }
import ./scripts { Habits, devices, expect_to_hold, messages }

// The first two are as quick as the standard allows. The others are far slower than the master.
table Style  | pace: Pace {
  short_high | Pace { low: 6, high: 4, hold: 0 }
  short_low  | Pace { low: 5, high: 5, hold: 4 }
  long_high  | Pace { low: 5, high: 90, hold: 0 }
  long_low   | Pace { low: 70, high: 4, hold: 69 }
}

// Runs one master against a controller that's ready at once. Whichever loses tries again. Returns
// how the master ended, and how many stops the wires had carried when the controller did.
fn compete_with_controller(
  edit bus: Bus,
  ours: Contender,
  theirs: Script,
  pace: Pace,
) -> (Ending, Int) {
  var player = ours.player(), controller = Controller(pace)
  var ending: Ending? = none, their_stops: Int? = none
  for tick in -4200..1_000_000 {
    if tick == ours.delay { player.master.begin(messages(ours.script)) }
    if tick == 0 or controller.has_lost { controller.begin(messages(theirs)) }
    if tick >= ours.delay and ending is none { ending = settle(edit player, ours, bus) }
    if tick >= 0 and their_stops is none and not controller.is_running() {
      their_stops = stops_on(bus)
    }

    if ending is some(ended) and their_stops is some(stops) { return (ended, stops) }
    bus.tick(player.tick(bus.lines).joined(controller.tick(bus.lines)))
  }

  panic("the master or the controller never finished")
}

fn expect_to_share(ours: Contender, theirs: Script, style: Style, habits: Habits) {
  var bus = bus_with(devices(habits), masters: 0)
  (ending, their_stops) = compete_with_controller(edit bus, ours, theirs, style.pace)

  // If they ended at the same stop, they sent the same transaction, and the devices saw it once.
  var memories = [Memory {}, Memory {}], transactions = List<Text>()
  expect min(ending.stops, their_stops) == 1
  if their_stops < ending.stops {
    transactions.push(model(edit memories, habits.saves, theirs).0)
  }

  var memories_before = copy memories
  (spelling, expected) = model(edit memories, habits.saves, ours.script)
  transactions.push(spelling)
  if their_stops == ending.stops {
    expect model(edit memories_before, habits.saves, theirs).0 == spelling
  }

  if their_stops > ending.stops {
    transactions.push(model(edit memories, habits.saves, theirs).0)
  }

  expect ending.outcome == expected and bus.trace.decode() == transactions.join(" ")
  expect_to_hold(bus, memories)
  expect_legal_timing(bus)
}

test "a master and a controller of another make act as if they had taken turns" (
  ours: Contender,
  theirs: Script,
  style: Style,
  habits: Habits,
) {
  expect_to_share(ours, theirs, style, Habits {
    ..habits,
    stretch_ticks: habits.stretch_ticks % 16,
  })
}

test "every way for a master and a controller to part after a shared byte" {
  (period, lateness) = each((1, [u8(0)]), (3, [0]), (1, [3]))
  ours = Contender { script: each(partings()), period, delay: 0, lateness }
  expect_to_share(ours, each(partings()), each(Style.all), Habits { saves: :at_stop })
}
