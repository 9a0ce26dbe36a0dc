// What the two laws about the restraint share: where a transaction was cut off, as the pins show
// it.

part of proved

// Follows the pins from one transaction to the next, as a device that's being written to does. It
// knows nothing of the master's state.
data Receiver {
  observer: Observer = Observer {},
  // All eight bits of a read's address have gone out since the latest start.
  is_in_read: Bool = false,
  // What it was left in the middle of, until it sees both lines high.
  cut_off: CutOff? = none,
  last_seen: Lines = released,
}

// The pulse of a byte, from 0 to 8, in which a transaction was cut off, the pulses that the master
// has made since, and whether anyone else has made one.
data CutOff { pulse: Int, pulses_since: Int = 0, has_strays: Bool = false }

fn CutOff.pulses_left(self) -> Int {
  (if @pulse == 7 { 2 } else { 1 }) - @pulses_since
}

// A device has been sent at most one bit beyond the byte that was under way, and if it's
// acknowledging that byte, there's a pulse left to end that.
fn CutOff.is_harmless(self) -> Bool {
  reached = @pulse + @pulses_since
  reached <= 9 and (reached != 8 or @pulses_left() > 0)
}

fn Receiver.begin(edit self) { self = Receiver { cut_off: @cut_off, last_seen: @last_seen } }

// Takes in what the observer has made of a transaction's latest tick.
fn Receiver.note(edit self, mark: Mark?, is_last: Bool) {
  @is_in_read = @observer.is_read or (@is_in_read and mark != :start)
  if is_last and @observer.starts > 0 and not @observer.has_stopped and not @is_in_read {
    @cut_off = CutOff { pulse: max(@observer.pulse, 0) }
  }
}

fn received_tick(edit master: Master, edit receiver: Receiver, seen: Lines) {
  proved require is_consistent(master) and keeps_track(receiver, master)
  claim is_consistent(master)
  claim keeps_track(receiver, master)

  (is_running, before) = (master.is_running(), master.pins())
  if is_running {
    mark = observed_tick(edit master, edit receiver.observer, seen)
    receiver.note(mark, not master.is_running())
  } else {
    _ = tick(edit master, seen)
  }

  earlier = replace(edit receiver.last_seen, seen)
  if before.clock and edit receiver.cut_off is some(cut_off) {
    if not master.pins().clock { cut_off.pulses_since += 1 }
    if earlier.clock and not seen.clock { cut_off.has_strays = true }
  }

  if seen == released { receiver.cut_off = none }
}

// The receiver and the master agree on the restraint, and on what a cut-off would make it now.
spec fn keeps_track(receiver: Receiver, master: Master) -> Bool {
  transfer = master.transfer
  is_restraint_right = match receiver.cut_off {
    none => master.restraint is none
    some(cut_off) => 0 <= cut_off.pulse <= 8
      and cut_off.pulses_since >= 0
      and master.restraint?.allowance == max(cut_off.pulses_left(), 0)
      and (cut_off.has_strays or master.restraint?.safe_pulses == cut_off.pulses_left())
      and master.stage != :transferring
  }

  is_restraint_right and receiver.last_seen == master.watch.last_seen and match master.stage {
    :idle | :pausing | :ended => true
    :waiting | :freeing => agrees(receiver.observer, master)
    :transferring => agrees(receiver.observer, master)
      and (transfer.stage != :stop or transfer.pulse == 0)
      and (transfer.stage != :declining or transfer.is_in_read)
      and (transfer.stage is not :header | :body
        or transfer.is_in_read
          == (transfer.messages[transfer.message].is_read
            and (transfer.stage == :body or transfer.pulse == 8)))
      and (receiver.is_in_read or not receiver.observer.is_read)
      and receiver.is_in_read == (Restraint.left_by(transfer, master.link.symbol) is none)
  }
}
