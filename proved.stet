// The rules that take more than one call to state. Each law drives the real master in any way that
// a caller could, with any levels at all on the wires, and judges it by its pins. Users can't
// import it.
//
// Each file in laws/ has the laws on one subject, and the parts that only they use. This file has
// the small parts that they share, and laws/shared/ has the large ones.

part laws/ending
part laws/freeing
part laws/messages
part laws/outcomes
part laws/patience
part laws/pulses
part laws/reads
part laws/restraint
part laws/spacing
part laws/strays
part laws/traffic
part laws/tries
part laws/write_time

part laws/shared/agreement
part laws/shared/observer
part laws/shared/receiver
part laws/shared/twin

import ./master/link { Link, data_for }
import ./master/request { Request }
import ./master/restraint { Restraint }
import ./master/timing { ticks_beyond }
import ./master/transfer { Transfer, symbols_in }
import ./twowire {
  Chip, Failure, Lines, Master, Message, Patience, Reason, Speed, TickNs, Timing, Unfinished,
  released,
}

pub type Call = begin(List<Message>) | tick(Lines) | cancel | finish

// The levels at one tick, and whether the caller cancels just before it.
pub data Instant { seen: Lines, cancels: Bool }

// The most that a reset can leave a device to pull low: an acknowledgment, and eight zeros.
const longest_stuck = 9

const stuck = Lines { clock: true, data: false }

// The master's parts agree on what it's doing, which is a plain transaction or nothing.
spec fn is_consistent(master: Master) -> Bool {
  link = master.link
  transfer = master.transfer
  is_yet_to_start = transfer.stage == :start and transfer.message == 0
  master.request is none
    and master.watch.ticks_left <= longest_verdict(master.timing)
    and match master.stage {
      :idle | :ended => link.phase == :idle and link.data_pin
      :pausing => false
      :waiting => link.phase == :idle and link.data_pin and is_yet_to_start
      :freeing => link.phase is :low | :rising | :high
        and link.symbol == :listen
        and link.data_pin
        and is_yet_to_start
      :transferring => (transfer.symbol() == link.symbol
          or (transfer.stage == :start and link.symbol == :start))
        and match link.phase {
          :idle => false
          :low => link.symbol != :start
            and (link.ticks_left >= 2 or link.data_pin == data_for(link.symbol))
          :rising | :high => link.data_pin == data_for(link.symbol)
          :stopping => link.symbol == :stop and link.data_pin
        }
    }
}

// The most ticks for which still wires can keep the watch from a verdict.
spec fn longest_verdict(timing: Timing) -> Int { max(timing.stretch, timing.quiet) + 1 }

fn tick(edit master: Master, seen: Lines) -> Lines {
  proved require is_consistent(master)
  claim is_consistent(master)

  master.tick(seen)
}

// Returns a master in whatever state these calls leave it.
fn master_after(timing: Timing, calls: [Call]) -> Master {
  claim is_consistent(result) and result.timing == timing

  var master = Master(timing)
  for call in calls {
    match call {
      :begin(messages) => master.begin(messages) catch _ {}
      :cancel => master.cancel()
      :finish => _ = master.finish() catch _ { none }
      :tick(seen) => _ = tick(edit master, seen)
    }
  }

  master
}

// Begins a transaction, and returns whether the master accepted it.
fn accepts(edit master: Master, take messages: List<Message>) -> Bool {
  master.begin(messages) catch Unfinished(_) { return false }
  true
}

// What `finish` gave, as a value that can be compared.
type Ending = not_yet | received(List<u8>) | failed(Failure)

fn ending(edit master: Master) -> Ending {
  received = master.finish() catch failure { return :failed(failure) }
  :received(received else return :not_yet)
}
