// Turns a list of reads and writes into symbols, and knows nothing of time.

import ./failure { Failure, Reason }
import ./link { Symbol }

pub type Address = u8 where it <= 0x7f

// A device starts to send as soon as it's addressed, and only stops after a whole byte, so there's
// no such thing as an empty read.
pub type ReadSize = Size where it >= 1

// A read brings its own buffer, so that no tick has to allocate.
pub type Message {
  pub readonly address: Address,
  pub readonly is_read: Bool,
  pub readonly bytes: List<u8>,
} where not is_read or bytes.size >= 1

// A write of no bytes just asks whether the device is there.
pub fn Message.writing(address: Address, bytes: [u8]) -> Message {
  claim result.address == address and not result.is_read and result.bytes == bytes

  Message { address, is_read: false, bytes: copy bytes }
}

pub fn Message.reading(address: Address, size: ReadSize) -> Message {
  claim result.address == address and result.is_read and result.bytes.size == size

  Message { address, is_read: true, bytes: List.filled(size, u8(0)) }
}

// The address, and then a bit for the direction.
fn Message.header(self) -> u8 {
  (u8(@address) << 1) | if @is_read { 1 } else { 0 }
}

// A read that a cancel has shortened is :declining, in the pulse that leaves its last byte
// unacknowledged.
pub type Stage = start | header | body | declining | stop | done

// A byte takes nine pulses: its bits, highest first, and then the receiver's acknowledgment.
pub const acknowledgment = 8

pub type Pulse = Int where 0 <= it <= acknowledgment

pub type Transfer {
  pub readonly messages: List<Message>,
  pub readonly stage: Stage,
  pub readonly message: Size = 0,
  pub readonly bytes_done: Size = 0,
  pub readonly pulse: Pulse = 0,
  // The first thing that went wrong. A cancel is never one.
  pub readonly problem: Reason? = none,
  // Whether a cancel has left out some of what was asked for. See `Master.is_canceled`.
  pub readonly is_shortened: Bool = false,
  // Whether its first address has been acknowledged.
  pub readonly is_answered: Bool = false,
  // Whether all eight bits of a read's address have gone out since the latest start.
  pub readonly is_in_read: Bool = false,
}
  claim if @messages.is_empty() {
    @stage == :done and @message == 0 and @bytes_done == 0
  } else {
    @message < @messages.size
  }
  claim if @message < @messages.size { @bytes_done <= @messages[@message].bytes.size }
  claim if @stage == :body { @bytes_done < @messages[@message].bytes.size }
  claim if @stage is :start | :header { @bytes_done == 0 }
  claim @problem != :canceled
  claim @is_answered or (@message == 0 and @bytes_done == 0 and @stage != :body)

pub fn Transfer.new(take messages: List<Message>) -> Transfer {
  stage: Stage = if messages.is_empty() { :done } else { :start }
  Transfer { messages, stage }
}

// Goes back to before its start, for another try.
pub fn Transfer.rewind(edit self) {
  @stage = if @messages.is_empty() { :done } else { :start }
  @message = 0
  @bytes_done = 0
  @pulse = 0
  @problem = none
  @is_shortened = false
  @is_answered = false
  @is_in_read = false
}

// Returns the symbol to send now, or none if the transfer is over.
pub fn Transfer.symbol(self) -> Symbol? {
  match @stage {
    :start => if @message == 0 { :start } else { :restart }
    :header => sending(@messages[@message].header(), @pulse)
    :body => @body_symbol(@messages[@message])
    :declining => :send(true)
    :stop => :stop
    :done => none
  }
}

fn Transfer.body_symbol(self, message: Message) -> Symbol {
  if not message.is_read { return sending(message.bytes[@bytes_done], @pulse) }
  if @pulse < acknowledgment { return :listen }

  // Leaving the last byte unacknowledged tells the device to let go of the data line.
  :send(@bytes_done + 1 == message.bytes.size)
}

fn sending(byte: u8, pulse: Pulse) -> Symbol {
  if pulse == acknowledgment { :listen } else { :send(((byte >> (7 - pulse)) & 1) == 1) }
}

// Moves past the current symbol, during which the data line had this level.
pub fn Transfer.advance(edit self, level: Bool) {
  spec was = old self
  claim was.stage == :done or @symbols_left() < was.symbols_left()
  claim if was.is_reading() and was.pulse == acknowledgment - 1 {
    @read_so_far() == was.read_so_far() + [u8.wrap(@bits_so_far())]
  } else {
    @read_so_far() == was.read_so_far()
  }

  claim if was.is_reading() and was.pulse < acknowledgment {
    @bits_so_far() == 2 * was.bits_so_far() + if level { 1 } else { 0 }
  } else {
    @bits_so_far() == 0
  }

  match @stage {
    :start => {
      @stage = :header
      @is_in_read = false
    }
    :header | :body => if @pulse < acknowledgment { @end_bit(level) } else { @end_byte(level) }
    :declining => {
      @pulse = 0
      @stage = :stop
    }
    :stop | :done => @stage = :done
  }
}

fn Transfer.end_bit(edit self, level: Bool) {
  proved require @stage is :header | :body and @pulse < acknowledgment

  @pulse += 1
  if @pulse == acknowledgment { @is_in_read = @messages[@message].is_read }
  if @is_reading() {
    edit byte = @messages[@message].bytes[@bytes_done]
    byte = (byte <<% 1) | if level { 1 } else { 0 }
  }
}

fn Transfer.end_byte(edit self, is_unacknowledged: Bool) {
  proved require @stage is :header | :body

  @pulse = 0
  if is_unacknowledged and (@stage == :header or not @messages[@message].is_read) {
    @problem = if @stage == :header { :no_answer } else { :refused }
    @stage = :stop
    return
  }

  @is_answered = true
  done = if @stage == :body { @bytes_done + 1 } else { 0 }
  if done < @messages[@message].bytes.size {
    @stage = :body
    @bytes_done = done
  } else if @message + 1 < @messages.size {
    @stage = :start
    @message += 1
    @bytes_done = 0
  } else {
    @stage = :stop
    @bytes_done = done
  }
}

// Heads for the stop, if that can be done from the symbol that's next, and would leave something
// out. The master calls this before each symbol of a transaction that has been canceled.
pub fn Transfer.shorten(edit self) {
  spec was = old self
  claim @symbols_left() <= was.symbols_left()
  claim @read_so_far() == was.read_so_far()
  claim @stage == :declining or @bits_so_far() == was.bits_so_far()

  if @is_reading() {
    // The device goes on sending until one of its bytes is left unacknowledged.
    if @pulse < acknowledgment or @bytes_done + 1 == @messages[@message].bytes.size { return }
    @bytes_done += 1
    @stage = :declining
  } else {
    // I²C forbids a stop straight after a start, so an address always goes out whole.
    if @stage is not :start | :body or @pulse > 0 { return }
    @stage = :stop
  }

  @is_shortened = true
}

// Leaves out all of a transfer that was canceled before its start, and so needs no stop.
pub fn Transfer.withdraw(edit self) {
  claim (old self).is_reading() or @read_so_far() == (old self).read_so_far()

  @is_shortened = true
  @stage = :done
}

// Ends the transfer where it is. If it was already stopping for a refusal, that stays the reason.
pub fn Transfer.abandon(edit self, problem: Reason) {
  proved require problem != :canceled
  claim @read_so_far() == (old self).read_so_far()

  @bytes_done = @whole_bytes()
  if @problem is none { @problem = problem }
  @stage = :done
}

// Why it fails, if it does. A problem comes first, since callers take :canceled to mean that
// nothing else went wrong.
pub fn Transfer.reason(self) -> Reason? {
  if @problem is some(problem) { return problem }
  if @is_shortened { :canceled } else { none }
}

// How many of this message's bytes have been acknowledged or read. A device has given its byte with
// the eighth bit, whatever becomes of the acknowledgment.
pub fn Transfer.whole_bytes(self) -> Size {
  if @is_reading() and @pulse == acknowledgment { @bytes_done + 1 } else { @bytes_done }
}

pub fn Transfer.is_reading(self) -> Bool { @stage == :body and @messages[@message].is_read }

// Returns the bytes of all the reads, in order.
pub fn Transfer.outcome(self) -> List<u8> fails Failure {
  received = @received()
  reason = @reason() else return received
  fail Failure { reason, message: @message, bytes: @whole_bytes(), received }
}

pub fn Transfer.received(self) -> List<u8> {
  claim result == @read_so_far()

  var received = List<u8>()
  for at, message in @messages {
    invariant received == if at <= @message { read_in(@messages[..at]) } else { @read_so_far() }

    if not message.is_read or at > @message { continue }
    received.extend(if at < @message { message.bytes[..] } else { message.bytes[..@whole_bytes()] })
  }

  received
}

// The most symbols that are still to be sent, counting this one.
pub spec fn Transfer.symbols_left(self) -> Int {
  opaque

  claim result >= if @stage == :done { 0 } else { 1 }

  match @stage {
    :start => symbols_in(@messages[@message..]) + 1
    :header => symbols_in(@messages[@message..]) - @pulse
    :body => symbols_in(@messages[@message..]) - 9 * (1 + @bytes_done) - @pulse
    :declining => 2
    :stop => 1
    :done => 0
  }
}

// Each message has a start, and nine pulses for its address and for each byte.
pub spec fn symbols_in(messages: [Message]) -> Int {
  messages.sum(message => 10 + 9 * message.bytes.size)
}

// The bits that have come of the byte that's being read, as a number.
pub spec fn Transfer.bits_so_far(self) -> Int {
  opaque
  if @is_reading() { @messages[@message].bytes[@bytes_done] % (1 << @pulse) } else { 0 }
}

// The whole bytes that have been read.
pub spec fn Transfer.read_so_far(self) -> [u8] {
  opaque
  current = @messages.get(@message) else return []
  read_in(@messages[..@message])
    + if current.is_read { current.bytes[..@whole_bytes()] } else { [] }
}

spec fn read_in(messages: [Message]) -> [u8] {
  messages.flat_map(message => if message.is_read { message.bytes } else { [] })
}
