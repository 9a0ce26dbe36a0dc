// That what the master sends is what its caller asked for.

part of proved

// A cancel is :made until the master next pulls the clock low, and :binding from then on.
type Cancel = not_made | made | binding

// Returns what the pins have to say next, from how far the observer has seen them get.
fn Observer.due(self, messages: [Message], cancel: Cancel = :not_made) -> Mark? {
  if @is_stopping or @pulse < 0 and @starts > 0 { return none }
  if @starts == 0 {
    return if messages.is_empty() or cancel != :not_made { none } else { :start }
  }

  if @refusal is not none { return :stop }
  message = try messages.get(@starts - 1)
  if @is_address {
    return bit_of(2 * Int(message.address) + if message.is_read { 1 } else { 0 }, @pulse)
  }

  // A device that has begun to send a byte may hold the data low, so there can be no stop in it.
  if cancel == :binding and @pulse == 0 and not @is_devices_byte() { return :stop }

  // A reader acknowledges every byte but the last that it wants.
  if message.is_read and @pulse == 8 {
    return :bit(@bytes == message.bytes.size or cancel == :binding)
  }

  if @bytes >= message.bytes.size {
    return if @starts < messages.size { :start } else { :stop }
  }

  // A reader leaves the data line to the device.
  if message.is_read { :bit(true) } else { bit_of(try message.bytes.get(@bytes), @pulse) }
}

fn Observer.has_seen_all_of(self, messages: [Message]) -> Bool {
  @starts == messages.size and not @is_address and messages.last()?.bytes.size == @bytes
}

// The highest bit goes first, and in the ninth pulse the data line is left to the device.
table bit_of(byte: Int, pulse: Int) -> Mark {
  _ | 0 => :bit(byte / 128 % 2 == 1)
  _ | 1 => :bit(byte / 64 % 2 == 1)
  _ | 2 => :bit(byte / 32 % 2 == 1)
  _ | 3 => :bit(byte / 16 % 2 == 1)
  _ | 4 => :bit(byte / 8 % 2 == 1)
  _ | 5 => :bit(byte / 4 % 2 == 1)
  _ | 6 => :bit(byte / 2 % 2 == 1)
  _ | 7 => :bit(byte % 2 == 1)
  _ | _ => :bit(true)
}

// Whatever came before it, and whatever the wires do during it, every start, bit and stop on the
// pins is the one that's due. So nothing is sent twice, skipped or out of order, nothing but a stop
// follows a refusal, and a stop with no refusal or cancel comes only after the whole of the last
// message. After a cancel, there's no start or byte of a write that hadn't begun, a start that had
// is followed by its address, and a read ends with the first byte that it can. Once its stop is
// seen with nothing refused, the transaction has succeeded exactly if all of it was carried,
// whether it was canceled or not.
pub fn carries_the_messages(
  timing: Timing,
  earlier: [Call],
  messages: [Message],
  instants: [Instant],
) -> Bool {
  claim result

  var master = master_after(timing, earlier), observer = Observer {}, cancel = Cancel.not_made
  master.begin(copy messages) catch Unfinished(_) { return true }
  for instant in instants {
    // The observer and the master are at the same place.
    invariant is_consistent(master) and agrees(observer, master)

    // And the master still has the caller's messages.
    invariant carries(master, observer, messages) and heeds(master, observer, cancel)

    if instant.cancels {
      master.cancel()
      if cancel == :not_made { cancel = :made }
    }

    if not checked_tick(edit master, edit observer, edit cancel, messages, instant.seen) {
      return false
    }
  }

  if not observer.has_stopped or observer.refusal is not none { return true }
  (ending(edit master) is :received(_)) == observer.has_seen_all_of(messages)
}

fn checked_tick(
  edit master: Master,
  edit observer: Observer,
  edit cancel: Cancel,
  messages: [Message],
  seen: Lines,
) -> Bool {
  proved require is_consistent(master) and agrees(observer, master)
  proved require carries(master, observer, messages) and heeds(master, observer, cancel)
  claim result
  claim is_consistent(master) and agrees(observer, master)
  claim carries(master, observer, messages)
  claim heeds(master, observer, cancel)

  proof link_has_what_is_due(master, observer, messages, cancel)
  (due, before) = (observer.due(messages, cancel), master.pins())
  mark = observed_tick(edit master, edit observer, seen)
  if cancel == :made and before.clock and not master.pins().clock { cancel = :binding }
  mark is none or mark == due
}

proof fn link_has_what_is_due(
  master: Master,
  observer: Observer,
  messages: [Message],
  cancel: Cancel,
) {
  require is_consistent(master), agrees(observer, master), carries(master, observer, messages)
  require heeds(master, observer, cancel)
  claim if master.stage == :transferring and not observer.is_stopping {
    observer.due(messages, cancel) == match master.link.symbol {
      :start => none
      :restart => some(Mark.start)
      :send(level) => some(Mark.bit(level))
      :listen => some(Mark.bit(true))
      :stop => some(Mark.stop)
    }
  }
}

// The master still has the caller's messages, and hasn't let an unclear pulse pass.
spec fn carries(master: Master, observer: Observer, messages: [Message]) -> Bool {
  (link, transfer) = (master.link, master.transfer)
  is_clear = match link.phase {
    :high => observer.reading == :steady
      and (not link.data_pin or link.symbol == :listen or observer.level)
    :low | :rising => observer.reading == :unseen
    :idle | :stopping => true
  }

  transfer.messages.size == messages.size
    and (every at in 0..messages.size { is_same_request(transfer.messages[at], messages[at]) })
    and (master.stage != :transferring or is_clear)
    and (transfer.stage != :stop or transfer.reason() is not none or is_complete(transfer))
    and (transfer.stage != :declining
      or transfer.bytes_done < transfer.messages[transfer.message].bytes.size)
    and (not (transfer.stage == :stop or observer.has_stopped)
      or observer.refusal is not none
      or (transfer.reason() is none) == observer.has_seen_all_of(messages))
}

// The master knows of the cancel, and has shortened the transfer wherever that's binding.
spec fn heeds(master: Master, observer: Observer, cancel: Cancel) -> Bool {
  transfer = master.transfer
  is_binding = cancel == :binding
  if not master.is_running() { return true }
  master.is_canceled == (cancel != :not_made) and match transfer.stage {
    :start => not is_binding
    :body => if transfer.is_reading() {
      not is_binding
        or transfer.pulse < 8
        or transfer.bytes_done + 1 == transfer.messages[transfer.message].bytes.size
    } else {
      not is_binding or transfer.pulse > 0
    }
    :declining => is_binding
    :stop => transfer.reason() != :canceled or (is_binding and not observer.is_devices_byte())
    :header | :done => true
  }
}

// A read's bytes are its buffer.
spec fn is_same_request(carried: Message, given: Message) -> Bool {
  carried.address == given.address
    and carried.is_read == given.is_read
    and carried.bytes.size == given.bytes.size
    and (given.is_read or carried.bytes == given.bytes)
}

spec fn is_complete(transfer: Transfer) -> Bool {
  transfer.message == transfer.messages.size - 1
    and transfer.bytes_done == transfer.messages[transfer.message].bytes.size
}
