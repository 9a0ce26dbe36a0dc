// That what the master sends is what its caller asked for.

part of proved

// Returns what the pins have to say next, from how far the observer has seen them get.
fn Observer.due(self, messages: [Message]) -> Mark? {
  if @is_stopping or @pulse < 0 and @starts > 0 { return none }
  if @starts == 0 {
    return if messages.is_empty() { none } else { :start }
  }

  if @refusal is not none { return :stop }
  message = try messages.get(@starts - 1)
  if @is_address {
    return bit_of(2 * Int(message.address) + if message.is_read { 1 } else { 0 }, @pulse)
  }

  // A reader acknowledges every byte but the last.
  if message.is_read and @pulse == 8 { return :bit(@bytes == message.bytes.size) }
  if @bytes >= message.bytes.size {
    return if @starts < messages.size { :start } else { :stop }
  }

  // A reader leaves the data line to the device.
  if message.is_read { :bit(true) } else { bit_of(try message.bytes.get(@bytes), @pulse) }
}

// The highest bit goes first, and in the ninth pulse the data line is left to the device.
table bit_of(byte: Int, pulse: Int) -> Mark {
  _ | 0 => :bit(byte / 128 % 2 == 1)
  _ | 1 => :bit(byte / 64 % 2 == 1)
  _ | 2 => :bit(byte / 32 % 2 == 1)
  _ | 3 => :bit(byte / 16 % 2 == 1)
  _ | 4 => :bit(byte / 8 % 2 == 1)
  _ | 5 => :bit(byte / 4 % 2 == 1)
  _ | 6 => :bit(byte / 2 % 2 == 1)
  _ | 7 => :bit(byte % 2 == 1)
  _ | _ => :bit(true)
}

// Whatever came before it, and whatever the wires do during it, every start, bit and stop on the
// pins is the one that's due. So nothing is sent twice, skipped or out of order, nothing but a stop
// follows a refusal, and a stop with no refusal comes only after the whole of the last message.
pub fn carries_the_messages(
  timing: Timing,
  earlier: [Call],
  messages: [Message],
  wires: [Lines],
) -> Bool {
  claim result

  var master = master_after(timing, earlier), observer = Observer {}
  master.begin(copy messages) catch Unfinished(_) { return true }
  for seen in wires {
    // The observer and the master are at the same place.
    invariant is_consistent(master) and agrees(observer, master)

    // And the master still has the caller's messages.
    invariant carries(master, observer, messages)

    if not checked_tick(edit master, edit observer, messages, seen) { return false }
  }

  true
}

fn checked_tick(
  edit master: Master,
  edit observer: Observer,
  messages: [Message],
  seen: Lines,
) -> Bool {
  proved require is_consistent(master) and agrees(observer, master)
  proved require carries(master, observer, messages)
  claim result
  claim is_consistent(master) and agrees(observer, master)
  claim carries(master, observer, messages)

  proof link_has_what_is_due(master, observer, messages)
  due = observer.due(messages)
  mark = observed_tick(edit master, edit observer, seen)
  mark is none or mark == due
}

proof fn link_has_what_is_due(master: Master, observer: Observer, messages: [Message]) {
  require is_consistent(master), agrees(observer, master), carries(master, observer, messages)
  claim if master.stage == :transferring and not observer.is_stopping {
    observer.due(messages) == match master.link.symbol {
      :start => none
      :restart => some(Mark.start)
      :send(level) => some(Mark.bit(level))
      :listen => some(Mark.bit(true))
      :stop => some(Mark.stop)
    }
  }
}

// The master still has the caller's messages, and hasn't let an unclear pulse pass.
spec fn carries(master: Master, observer: Observer, messages: [Message]) -> Bool {
  (link, transfer) = (master.link, master.transfer)
  is_clear = match link.phase {
    :high => observer.reading == :steady
      and (not link.data_pin or link.symbol == :listen or observer.level)
    :low | :rising => observer.reading == :unseen
    :idle | :stopping => true
  }

  transfer.messages.size == messages.size
    and (every at in 0..messages.size { is_same_request(transfer.messages[at], messages[at]) })
    and (master.stage != :transferring or is_clear)
    and (transfer.stage != :stop or observer.refusal is not none or is_complete(transfer))
}

// A read's bytes are its buffer.
spec fn is_same_request(carried: Message, given: Message) -> Bool {
  carried.address == given.address
    and carried.is_read == given.is_read
    and carried.bytes.size == given.bytes.size
    and (given.is_read or carried.bytes == given.bytes)
}

spec fn is_complete(transfer: Transfer) -> Bool {
  transfer.message == transfer.messages.size - 1
    and transfer.bytes_done == transfer.messages[transfer.message].bytes.size
}
