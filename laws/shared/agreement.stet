// Ties the observer, which only sees pins, to the master's state. The laws about a transaction's
// traffic keep `agrees` true from tick to tick, and get from it that what the master reports is
// what the observer saw.

part of proved

fn refusal_in(reason: Reason?) -> Reason? {
  if reason is some(:no_answer | :refused) { reason } else { none }
}

fn observed_tick(edit master: Master, edit observer: Observer, seen: Lines) -> Mark? {
  proved require is_consistent(master) and agrees(observer, master)
  claim is_consistent(master)
  claim agrees(observer, master)
  claim master.transfer.messages.size == old master.transfer.messages.size

  (is_running, before) = (master.is_running(), master.pins())
  after = master.tick(seen)

  // What the wires do once the transaction is over has no bearing on its outcome.
  if is_running { observer.watch(before, seen, after) } else { none }
}

// A cancel has left only the stop to send, or a read's missing acknowledgment and then the stop.
spec fn is_winding_down(transfer: Transfer) -> Bool {
  transfer.reason() == :canceled and transfer.stage is :declining | :stop
}

// The observer and the master are at the same place in the transaction.
spec fn agrees(observer: Observer, master: Master) -> Bool {
  link = master.link
  transfer = master.transfer
  has_started = observer.starts == transfer.message + 1
  is_count_right = if has_started {
    transfer.whole_bytes() == observer.bytes
  } else {
    observer.starts == transfer.message
      and transfer.whole_bytes() == 0
      and (transfer.message == 0
        or observer.bytes == transfer.messages[transfer.message - 1].bytes.size)
  }

  is_read =
    transfer.message < transfer.messages.size and transfer.messages[transfer.message].is_read
  is_between_bytes = observer.pulse == 0 and not observer.is_address
  is_count_right
    and observer.refusal == refusal_in(transfer.reason())
    and (master.stage == :ended
      or transfer.reason() is none
      or (observer.refusal is not none and transfer.stage == :stop)
      or is_winding_down(transfer))
    and (not transfer.is_shortened or master.is_canceled)
    and not (observer.is_stopping and observer.is_address)
    and (not observer.was_outvoted
      or (master.stage == :ended and transfer.reason() == :lost_arbitration))
    and (transfer.reason() != :lost_arbitration or observer.saw_a_rival())
    and (master.stage == :ended
      or (not observer.has_stopped and observer.is_stopping == (link.phase == :stopping)))
    and match master.stage {
      :idle | :pausing => false
      :ended => if transfer.messages.is_empty() {
        transfer.reason() is none and observer == Observer {}
      } else if observer.has_stopped {
        transfer.reason() == observer.refusal or transfer.reason() == :canceled
      } else {
        transfer.reason() is not none and (transfer.reason() != :canceled or observer.starts == 0)
      }
      :waiting | :freeing => observer
          == Observer { level: observer.level, reading: observer.reading }
        and transfer.pulse == 0
      :transferring => (link.phase != :high
          or link.symbol != :listen
          or observer.level == link.sampled)
        and (link.phase is not :high | :stopping or observer.reading != :unseen)
        and match transfer.stage {
          :start => transfer.pulse == 0
            and if link.symbol == :start {
              has_started and observer.pulse == -1 and observer.is_address and observer.bytes == 0
            } else {
              not has_started and is_between_bytes and not observer.is_read
            }
          :header => has_started
            and observer.is_address
            and observer.pulse == transfer.pulse
            and observer.bytes == 0
            and (transfer.pulse < 8 or observer.is_read == is_read)
          :body => has_started
            and not observer.is_address
            and observer.pulse == transfer.pulse
            and observer.is_read == is_read
          :declining => has_started
            and observer.is_devices_byte()
            and observer.pulse == 8
            and transfer.pulse == 8
            and transfer.reason() == :canceled
          :stop => observer.starts > 0
            and is_between_bytes
            and (transfer.reason() == :canceled or has_started)
          :done => false
        }
    }
}
