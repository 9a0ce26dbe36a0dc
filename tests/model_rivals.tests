// Compares masters that race for the bus with the plain model, in which they take turns.

import ../simulator { Bus, Saves }
import ../twowire { released }
import ./contenders { Contender, Ending, partings, settle }
import ./helpers { bus_with, expect_legal_timing }
import ./model { Memory, model }
import ./scripts { Habits, devices, expect_to_hold, messages }

// Runs them all at once, after they've all seen the bus quiet. Those that lose try again.
fn compete(edit bus: Bus, contenders: [Contender]) -> List<Ending> {
  var players = contenders.map(each => each.player()), endings = List<Ending?>()
  endings.grow_by(contenders.size, none)
  for tick in -4200..1_000_000 {
    var pins = released
    for at, contender in contenders {
      edit player = players[at]
      if tick == contender.delay { player.master.begin(messages(contender.script)) }
      if tick >= contender.delay and endings[at] is none {
        endings[at] = settle(edit player, contender, bus)
      }

      pins = pins.joined(player.tick(bus.lines))
    }

    if endings.all(each => each is not none) { return endings.filter_map(each => each) }
    bus.tick(pins)
  }

  panic("a contender never finished")
}

fn expect_one_at_a_time(contenders: [Contender], habits: Habits) {
  var bus = bus_with(devices(habits), masters: 0)
  endings = compete(edit bus, contenders)

  // Every transaction on the wires is the whole of some contender's, with no trace of the losers.
  var memories = [Memory {}, Memory {}], transactions = List<Text>()
  for stops in 1..=(endings.map(each => each.stops).max() else 0) {
    before = copy memories
    var traffic = Set<Text>()
    for at, ending in endings {
      if ending.stops != stops { continue }
      memories = copy before
      (spelling, expected) = model(edit memories, habits.saves, contenders[at].script)
      expect ending.outcome == expected
      traffic.add(spelling)
    }

    expect traffic.size == 1
    transactions.append(traffic.keys())
  }

  expect bus.trace.decode() == transactions.join(" ")
  expect_to_hold(bus, memories)
  expect_legal_timing(bus)
}

test "three masters at once act as if they had taken turns" (
  contenders: [Contender; 3],
  habits: Habits,
) {
  expect_one_at_a_time(contenders, Habits { ..habits, stretch_ticks: habits.stretch_ticks % 16 })
}

test "every way for two masters to part after a shared byte" {
  ours = Contender { script: each(partings()), period: each(1..=3), delay: 0 }
  theirs = Contender { script: each(partings()), period: each(1..=3), delay: each(0, 1) }
  expect_one_at_a_time([ours, theirs], Habits { saves: each(Saves.all) })
}

test "two masters part cleanly when their timers run late" {
  ours = Contender {
    script: each(partings()),
    period: 1,
    delay: 0,
    lateness: each([3], [0, 3], [1, 0, 3, 2]),
  }

  theirs = Contender {
    script: each(partings()),
    period: each(1, 2),
    delay: 0,
    lateness: each([0], [2, 0, 0]),
  }

  expect_one_at_a_time([ours, theirs], Habits {})
}
