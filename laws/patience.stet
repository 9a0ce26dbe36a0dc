// When the master takes the bus, and when it gives up.

part of proved

// Keeps the time as a rival or a slow device would. It knows nothing of the master's state.
data Referee {
  last_seen: Lines = released,
  // The ticks since the clock moved, or the data did under a high clock, or since the first tick.
  still: Int = -1,
  is_after_stop: Bool = false,
  attempt: Attempt = Attempt {},
}

// What the referee knows of the latest transaction. Its counts begin at its first tick.
data Attempt {
  ticks: Int = -1,
  // How long others have kept the clock low, and how long the data under a high clock.
  held_for: Int = -1,
  stuck_for: Int = -1,
  has_started: Bool = false,
  is_canceled: Bool = false,
  // The pulses before its start, and whether the bus has been seen free since the latest of them.
  freeing_pulses: Int = 0,
  is_freeing: Bool = false,
  // What its latest tick gave grounds for.
  grounds: Grounds = Grounds {},
}

data Grounds {
  clock_held: Bool = false,
  data_stuck: Bool = false,
  bus_busy: Bool = false,
  lost_arbitration: Bool = false,
  glitch: Bool = false,
  canceled: Bool = false,
}

fn Grounds.cover(self, reason: Reason) -> Bool {
  match reason {
    :clock_held => @clock_held
    :data_stuck => @data_stuck
    :bus_busy => @bus_busy
    :lost_arbitration => @lost_arbitration
    :glitch => @glitch
    :canceled => @canceled
    // laws/traffic.stet judges these.
    :no_answer | :refused => true
  }
}

// Follows the wires for a tick, and returns whether they showed a start or a stop.
fn Referee.follow(edit self, seen: Lines) -> Bool {
  earlier = replace(edit @last_seen, seen)
  is_start_or_stop = seen.clock and earlier.clock and seen.data != earlier.data
  if is_start_or_stop or seen.clock != earlier.clock {
    @still = 0
    @is_after_stop = is_start_or_stop and seen.data
  } else {
    @still += 1
  }

  is_start_or_stop
}

// Counts a tick of a transaction, and notes the reasons that it would be right to give up for.
fn Referee.find_grounds(
  edit self,
  timing: Timing,
  pins: Lines,
  is_start_or_stop: Bool,
  is_restraint_spent: Bool,
) {
  seen = @last_seen
  edit attempt = @attempt
  attempt.ticks += 1
  attempt.held_for = if not pins.clock { 0 } else if seen.clock { -1 } else { attempt.held_for + 1 }
  attempt.stuck_for = if pins != released {
    0
  } else if seen != stuck {
    -1
  } else {
    attempt.stuck_for + 1
  }

  if pins.clock and seen == released { attempt.is_freeing = false }
  attempt.grounds = Grounds {
    clock_held: attempt.held_for >= timing.stretch,
    data_stuck: if attempt.has_started {
      attempt.stuck_for >= timing.quiet
    } else {
      (attempt.freeing_pulses == longest_stuck or is_restraint_spent)
        and (attempt.is_freeing or seen == stuck)
    },
    bus_busy: not attempt.has_started and @still == 0 and attempt.ticks >= timing.turn,
    lost_arbitration: attempt.has_started
      and ((pins.clock and not seen.clock) or (pins.data and not seen.data)),
    glitch: attempt.has_started and pins == released and is_start_or_stop,
    canceled: attempt.is_canceled,
  }
}

// Returns whether the master was entitled to move its pins like this.
fn Referee.judge_move(edit self, timing: Timing, before: Lines, after: Lines) -> Bool {
  is_quiet = @still >= timing.quiet
  edit attempt = @attempt
  if attempt.has_started { return true }
  if not after.data {
    attempt.has_started = true
    return @last_seen == released and (is_quiet or @is_after_stop)
  }

  if after.clock or not before.clock { return true }
  attempt.freeing_pulses += 1
  was_freeing = replace(edit attempt.is_freeing, true)
  attempt.freeing_pulses <= longest_stuck and (was_freeing or (@last_seen == stuck and is_quiet))
}

// For any calls, and any levels on the wires:
// - It starts only after a stop, or once both lines have been high for `quiet`.
// - Before its start, it pulses only if the data has been low under a high clock for `quiet`. It
//   stops once it sees the data high, and makes nine pulses at most.
// - It reports a reason only if the tick that ended the transaction gave grounds for it. For
//   :canceled, that takes a cancel between its own `begin` and that tick.
pub fn waits_its_turn(timing: Timing, calls: [Call]) -> Bool {
  claim result

  var master = Master(timing), referee = Referee {}
  for call in calls {
    // The referee keeps time between transactions too, as the master's watch does.
    invariant is_consistent(master) and keeps_time(referee, master)

    match call {
      :begin(messages) => {
        master.begin(messages) catch Unfinished(_) { continue }
        referee.attempt = Attempt {}
      }
      :cancel => {
        master.cancel()
        referee.attempt.is_canceled = true
      }
      :finish => _ = master.finish() catch failure {
        if not referee.attempt.grounds.cover(failure.reason) { return false }
        none
      }
      :tick(seen) => if not refereed_tick(edit master, edit referee, seen) { return false }
    }
  }

  true
}

fn refereed_tick(edit master: Master, edit referee: Referee, seen: Lines) -> Bool {
  proved require is_consistent(master) and keeps_time(referee, master)
  claim result
  claim is_consistent(master)
  claim keeps_time(referee, master)

  (is_running, before) = (master.is_running(), master.pins())

  // `holds_back` and `allows_for_strays` show that this is what the pins and the wires make it.
  is_restraint_spent = master.restraint?.safe_pulses == 0
  after = tick(edit master, seen)
  is_start_or_stop = referee.follow(seen)
  if not is_running { return true }
  referee.find_grounds(master.timing, before, is_start_or_stop, is_restraint_spent)
  referee.judge_move(master.timing, before, after)
}

// What the referee has counted, and what the master has left to count, add up to each wait.
spec fn keeps_time(referee: Referee, master: Master) -> Bool {
  (link, watch, timing, attempt) = (master.link, master.watch, master.timing, referee.attempt)
  (left, watch_left) = (max(link.ticks_left, 1), max(watch.ticks_left, 1))
  seen = referee.last_seen
  watch.last_seen == seen
    and referee.still >= -1
    and (not referee.is_after_stop or seen == released)
    and (not seen.clock or referee.is_after_stop or referee.still + watch_left >= timing.quiet)
    and match master.stage {
      :idle | :pausing => true
      :ended => master.transfer.reason() is not some(reason) or attempt.grounds.cover(reason)
      :waiting | :freeing | :transferring => master.transfer.reason() is none
          | some(:no_answer | :refused | :canceled)
        and (master.transfer.reason() != :canceled or master.is_canceled)
        and attempt.is_canceled == master.is_canceled
        and min(attempt.ticks, min(attempt.held_for, attempt.stuck_for)) >= -1
        and attempt.has_started == (master.stage == :transferring)
        and attempt.freeing_pulses + master.freeing_pulses_left == longest_stuck
        and (attempt.has_started or attempt.ticks + 1 + master.turn_left >= timing.turn)
        and match link.phase {
          :idle => seen.clock or attempt.held_for + watch_left >= timing.stretch
          :low => attempt.has_started or attempt.is_freeing
          :rising => (attempt.has_started or attempt.is_freeing)
            and (link.symbol == :start or attempt.held_for + left >= timing.stretch)
          :high => seen.clock
            and (link.symbol != :listen or link.sampled == seen.data)
            and (attempt.has_started or attempt.is_freeing or link.sampled)
          :stopping => attempt.stuck_for + left >= timing.quiet
        }
    }
}
