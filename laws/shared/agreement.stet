// Ties the observer, which only sees pins, to the master's state. The laws about a transaction's
// traffic keep `agrees` true from tick to tick, and get from it that what the master reports is
// what the observer saw.

part of proved

// Ticks the master, and returns what the observer makes of its pins.
fn observed_tick(edit master: Master, edit observer: Observer, seen: Lines) -> Mark? {
  proved require is_consistent(master) and agrees(observer, master)
  claim is_consistent(master)
  claim agrees(observer, master)
  claim master.transfer.messages.size == old master.transfer.messages.size

  (is_running, before) = (master.is_running(), master.pins())
  after = master.tick(seen)

  // What the wires do once the transaction is over has no bearing on its outcome.
  if is_running { observer.watch(before, seen, after) } else { none }
}

// The observer and the master tell the same story of a transaction that has been begun, and whose
// outcome hasn't been taken.
spec fn agrees(observer: Observer, master: Master) -> Bool {
  agrees_on_bytes(observer, master.transfer)
    and agrees_on_reason(observer, master)
    and agrees_on_stop(observer, master)
    and match master.stage {
      :idle | :pausing => false
      :waiting | :freeing => agrees_before_start(observer, master.transfer)
      :transferring => agrees_on_level(observer, master.link) and agrees_on_place(observer, master)
      :ended => agrees_on_outcome(observer, master.transfer)
    }
}

// They've counted the same bytes. The master moves on to a message before its start is on the pins,
// and until then, the observer still has the whole count of the one before.
spec fn agrees_on_bytes(observer: Observer, transfer: Transfer) -> Bool {
  if has_seen_start(observer, transfer) { return transfer.whole_bytes() == observer.bytes }
  observer.starts == transfer.message
    and transfer.whole_bytes() == 0
    and (transfer.message == 0
      or observer.bytes == transfer.messages[transfer.message - 1].bytes.size)
}

// The master has a reason to fail only if there were grounds for it, and misses no refusal or lost
// vote. Once it has a reason, all that's left to send is its ending.
spec fn agrees_on_reason(observer: Observer, master: Master) -> Bool {
  transfer = master.transfer
  reason = transfer.reason()
  observer.refusal == refusal_in(reason)
    and (not transfer.is_shortened or master.is_canceled)
    and (reason != :lost_arbitration or observer.saw_a_rival())
    and (not observer.was_outvoted or (master.stage == :ended and reason == :lost_arbitration))
    and (master.stage == :ended
      or reason is none
      or (observer.refusal is not none and transfer.stage == :stop)
      or is_winding_down(transfer))
}

// No stop comes within an address, and the master ends as soon as its stop is seen.
spec fn agrees_on_stop(observer: Observer, master: Master) -> Bool {
  not (observer.is_stopping and observer.is_address)
    and (master.stage == :ended
      or (not observer.has_stopped and observer.is_stopping == (master.link.phase == :stopping)))
}

// The observer has seen nothing but levels, since it takes no freeing pulse for a bit.
spec fn agrees_before_start(observer: Observer, transfer: Transfer) -> Bool {
  observer == Observer { level: observer.level, reading: observer.reading } and transfer.pulse == 0
}

// Once the master has seen a pulse's clock high, so has the observer, and they read the same bit.
spec fn agrees_on_level(observer: Observer, link: Link) -> Bool {
  (link.phase != :high or link.symbol != :listen or observer.level == link.sampled)
    and (link.phase is not :high | :stopping or observer.reading != :unseen)
}

// They're at the same pulse of the same part of a message.
spec fn agrees_on_place(observer: Observer, master: Master) -> Bool {
  transfer = master.transfer
  has_started = has_seen_start(observer, transfer)
  is_read =
    transfer.message < transfer.messages.size and transfer.messages[transfer.message].is_read
  is_between_bytes = observer.pulse == 0 and not observer.is_address
  match transfer.stage {
    // Until its data falls, a repeated start looks like the first bit of another byte.
    :start => transfer.pulse == 0
      and if master.link.symbol == :start {
        has_started and observer.pulse == -1 and observer.is_address and observer.bytes == 0
      } else {
        not has_started and is_between_bytes and not observer.is_read
      }
    // The observer only learns the direction from the address's eighth bit.
    :header => has_started
      and observer.is_address
      and observer.pulse == transfer.pulse
      and observer.bytes == 0
      and (transfer.pulse < 8 or observer.is_read == is_read)
    :body => has_started
      and not observer.is_address
      and observer.pulse == transfer.pulse
      and observer.is_read == is_read
    :declining => has_started
      and observer.is_devices_byte()
      and observer.pulse == 8
      and transfer.pulse == 8
      and transfer.reason() == :canceled
    // A cancel can put the stop where the next message's start would have been.
    :stop =>
      observer.starts > 0 and is_between_bytes and (transfer.reason() == :canceled or has_started)
    :done => false
  }
}

// After a stop, the only reasons to fail are a refusal and a cancel. With no stop, it has failed,
// and only by a cancel if it made no start.
spec fn agrees_on_outcome(observer: Observer, transfer: Transfer) -> Bool {
  reason = transfer.reason()
  if transfer.messages.is_empty() {
    reason is none and observer == Observer {}
  } else if observer.has_stopped {
    reason == observer.refusal or reason == :canceled
  } else {
    reason is not none and (reason != :canceled or observer.starts == 0)
  }
}

// Whether the start of the message that the master has reached has been on the pins.
spec fn has_seen_start(observer: Observer, transfer: Transfer) -> Bool {
  observer.starts == transfer.message + 1
}

// A cancel has left only the stop to send, or a read's missing acknowledgment and then the stop.
spec fn is_winding_down(transfer: Transfer) -> Bool {
  transfer.reason() == :canceled and transfer.stage is :declining | :stop
}

fn refusal_in(reason: Reason?) -> Reason? {
  if reason is some(:no_answer | :refused) { reason } else { none }
}
