// That a transaction is accepted, and ends.

part of proved

// The other laws say nothing of a transaction that `begin` turns down. It only does that while the
// one before is unfinished, and each that it accepts gives its outcome just once.
pub fn gives_one_outcome_each(timing: Timing, calls: [Call]) -> Bool {
  claim result

  var master = Master(timing), is_open = false
  for call in calls {
    invariant is_open == (master.stage != :idle)

    match call {
      :begin(messages) => {
        if accepts(edit master, messages) == is_open { return false }
        is_open = true
      }
      :cancel => master.cancel()
      :finish => {
        is_due = is_open and not master.is_running()
        if gives_outcome(edit master) != is_due { return false }
        if is_due { is_open = false }
      }
      :tick(seen) => _ = master.tick(seen)
    }
  }

  true
}

fn gives_outcome(edit master: Master) -> Bool {
  received = master.finish() catch _ { return true }
  received is not none
}

// Whatever came before it, and whatever the wires do during it, a transaction has let go of both
// lines and has an outcome within `longest_transaction` ticks.
pub fn ends_in_time(
  timing: Timing,
  earlier: [Call],
  messages: [Message],
  instants: [Instant],
) -> Bool {
  claim if instants.size >= longest_transaction(timing, messages) { result }

  var master = master_after(timing, earlier)
  master.begin(copy messages) catch Unfinished(_) { return true }
  for at, instant in instants {
    invariant not master.is_running()
      or at + ticks_to_go(master) <= longest_transaction(timing, messages)

    if instant.cancels { master.cancel() }
    counted_tick(edit master, instant.seen)
  }

  not master.is_running() and master.pins() == released and gives_outcome(edit master)
}

// Whatever came before it, and whatever the wires do, a transaction that's canceled before it has
// pulled either line has its outcome after one more tick, and pulls neither in that.
pub fn ends_at_once_if_untouched(
  timing: Timing,
  earlier: [Call],
  take messages: List<Message>,
  wires: [Lines],
  last: Lines,
) -> Bool {
  claim result

  var master = master_after(timing, earlier)
  master.begin(messages) catch Unfinished(_) { return true }
  for seen in wires {
    invariant is_consistent(master) and master.stage is :waiting | :ended

    if tick(edit master, seen) != released { return true }
  }

  master.cancel()
  tick(edit master, last) == released and gives_outcome(edit master)
}

// It waits for its turn, and for a verdict on the bus before each freeing pulse and after the last.
// Then come the messages and the stop, which waits for the data line.
spec fn longest_transaction(timing: Timing, messages: [Message]) -> Int {
  timing.turn
    + 10 * longest_verdict(timing)
    + (9 + symbols_in(messages) + 1) * longest_symbol(timing)
    + timing.quiet
}

// That's a repeated start whose clock is held for as long as it may be.
spec fn longest_symbol(timing: Timing) -> Int {
  timing.low + max(timing.stretch, 1) + max(timing.low, timing.high) + 1 + timing.high
}

fn counted_tick(edit master: Master, seen: Lines) {
  proved require is_consistent(master) and master.stage != :idle
  claim is_consistent(master) and master.stage != :idle
  claim not master.is_running() or (old master).is_running()
  claim not master.is_running() or ticks_to_go(master) < ticks_to_go(old master)

  _ = tick(edit master, seen)
}

// The most ticks that a running transaction can still take.
spec fn ticks_to_go(master: Master) -> Int {
  timing = master.timing
  sending = master.transfer.symbols_left() * longest_symbol(timing) + timing.quiet
  freeing = master.freeing_pulses_left * (longest_symbol(timing) + longest_verdict(timing))
  verdict = longest_verdict(timing)
  match master.stage {
    :idle | :pausing | :ended => 0
    :waiting => sending
      + freeing
      + master.turn_left
      + if master.turn_left == 0 { max(master.watch.ticks_left, 1) } else { verdict }
    :freeing => sending + freeing + master.turn_left + verdict + rest_of_symbol(master)
    :transferring => if master.link.phase == :stopping {
      max(master.link.ticks_left, 1)
    } else {
      sending - longest_symbol(timing) + rest_of_symbol(master)
    }
  }
}

spec fn rest_of_symbol(master: Master) -> Int {
  (link, timing) = (master.link, master.timing)
  left = max(link.ticks_left, 1)
  setup = if link.symbol == :restart { max(timing.low, timing.high) } else { timing.high }
  start = if link.symbol == :restart { 1 + timing.high } else { 0 }
  match link.phase {
    :low => left + max(timing.stretch, 1) + setup + start
    :rising => (if link.symbol == :start { 1 } else { left }) + setup + start
    :high => left + start
    :idle | :stopping => 0
  }
}
