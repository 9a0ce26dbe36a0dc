// Times each of the master's waits, on wires that do just what the test says. Most of these ticks
// don't divide the limits, so a wait that's a tick short is less than what was asked for.

import ../twowire { Failure, Lines, Master, Message, Patience, Timing, released, standard }
import ./helpers { clock_low, data_low, write }

const limits = Patience { stretch: 700us, quiet: 100us, turn: 2ms }

fn new_master() -> Master {
  Master(Timing(each(u32(300), 1000, 3000), [standard], limits))
}

// The master is asked to wait for this long, and may go over by no more than a tick.
fn expect_wait(master: Master, ticks: Int, wait: Duration) {
  expect 0 < ticks * master.timing.tick_ns - 1000 * wait.micros() <= master.timing.tick_ns
}

// Returns how many ticks after the next one the master pulls a line, or ends its transaction.
fn ticks_until_it_acts(edit master: Master, seen: Lines) -> Int {
  var ticks = 0
  while master.tick(seen) == released and master.is_running() { ticks += 1 }
  ticks
}

test "after a reset, the wires have to be still for all of quiet" {
  var master = new_master()
  master.begin(write(0x50, []))
  seen = each(released, data_low)
  ticks = ticks_until_it_acts(edit master, seen)
  expect_wait(master, ticks, limits.quiet)
  expect master.pins() == if seen == released { data_low } else { clock_low }
}

test "a rival's start or high pulse is left alone for all of quiet" {
  var master = new_master()
  (before, seen) = each((released, data_low), (clock_low, released), (clock_low, data_low))
  for _ in 0..1000 { _ = master.tick(before) }
  master.begin(write(0x50, []))
  ticks = ticks_until_it_acts(edit master, seen)
  expect_wait(master, ticks, limits.quiet)
  expect master.is_running()
}

test "a stop waits all of quiet for the data line" {
  var master = new_master()
  master.begin([Message.writing(0, [])])

  // Once the master has started, the data stays low: an address of zeros, and its acknowledgment.
  _ = ticks_until_it_acts(edit master, released)
  var pulses = 0
  while pulses < 10 or master.pins() != released {
    before = master.pins()
    if master.tick(before.joined(data_low)).clock and not before.clock { pulses += 1 }
  }

  ticks = 1 + ticks_until_it_acts(edit master, data_low)
  expect_wait(master, ticks, limits.quiet)
  expect master.finish() fails Failure { reason: :data_stuck, .. }
}

test "each transaction waits all of stretch for a clock that's already held" {
  var master = new_master()
  for _ in 0..3 {
    master.begin(write(0x50, []))
    ticks = ticks_until_it_acts(edit master, clock_low)
    expect_wait(master, ticks, limits.stretch)
    expect master.finish() fails Failure { reason: :clock_held, .. }
  }
}

test "each transaction waits all of turn for a busy bus" {
  var master = new_master(), seen = released

  // This one uses up a part of its turn, and then finds nobody there.
  master.begin(write(0x50, []))
  while master.is_running() { _ = master.tick(master.pins()) }
  expect master.finish() fails Failure { reason: :no_answer, .. }
  for _ in 0..3 {
    master.begin(write(0x50, []))
    var ticks = -1
    while master.is_running() {
      seen.clock = not seen.clock
      expect master.tick(seen) == released
      ticks += 1
    }

    expect_wait(master, ticks, limits.turn)
    expect master.finish() fails Failure { reason: :bus_busy, .. }
  }
}
