// A master for a two-wire bus (I²C), for a board that has two spare pins and no bus controller.
//
// It touches no hardware. On each tick of a timer, read the pins, pass their levels to
// `Master.tick`, and set the pins as it says.

pub module

import ./master/chip as chips
import ./master/failure
import ./master/link { Link }
import ./master/request as requests { Request }
import ./master/restraint { Restraint }
import ./master/timing
import ./master/transfer { Transfer }
import ./master/watch { Verdict, Watch }
import ./wires

pub type Lines = wires.Lines
pub type Edge = wires.Edge

pub const released: Lines = wires.released

pub type Speed = timing.Speed
pub type TickNs = timing.TickNs
pub type Wait = timing.Wait
pub type Patience = timing.Patience
pub type PulseTicks = timing.PulseTicks
pub type Timing = timing.Timing

pub const standard: Speed = timing.standard
pub const fast: Speed = timing.fast
pub const fast_plus: Speed = timing.fast_plus

pub type Address = transfer.Address
pub type ReadSize = transfer.ReadSize
pub type Message = transfer.Message

pub type Chip = chips.Chip
pub type OffsetWidth = chips.OffsetWidth
pub type BadChip = chips.BadChip

pub type Failure = failure.Failure
pub type RequestFailure = failure.RequestFailure
pub type Reason = failure.Reason
pub type PastTheEnd = requests.PastTheEnd

// A transaction or a request was begun before the outcome of the one before it had been taken.
pub data Unfinished {}

Unfinished is Shown {
  fn text(self) -> Text { "the previous transaction hasn't been finished" }
}

// The most that a device can have left to pull low: an acknowledgment, and then eight zeros.
const most_freeing_pulses = 9

// A transaction is :waiting until the bus is free, :freeing while it pulses a stuck data line, and
// :transferring from its start on. It has then :ended, until its outcome is taken. A request is
// :pausing between two of its tries.
internal type Stage = idle | pausing | waiting | freeing | transferring | ended

pub type Master {
  pub readonly timing: Timing,
  internal readonly stage: Stage,
  internal readonly watch: Watch,
  internal readonly link: Link,
  internal readonly transfer: Transfer,
  // The request that this transaction is a try of, if any.
  internal readonly request: Request? = none,
  // How many more ticks that request pauses for before its next try.
  internal readonly pause_left: Size = 0,
  // How many more ticks this transaction may wait for its turn.
  internal readonly turn_left: Size = 0,
  // What's left of this transaction's own nine freeing pulses. Each transaction gets them afresh.
  internal readonly freeing_pulses_left: Size = 0,
  // A second, tighter limit on freeing pulses, which all transactions share. It lasts from when one
  // is cut off until both lines are seen high.
  internal readonly restraint: Restraint? = none,
  // Whether the caller has canceled what's running. That's only a wish, which the coming ticks act
  // on where they can:
  // - Before its start, the transfer is withdrawn. After that, it's shortened at the first symbol
  //   that allows it. Either sets `Transfer.is_shortened`.
  // - A request that would go on to another try is called off, which sets `Request.was_called_off`.
  //
  // Those two say that something was left out, and only they make an outcome :canceled. So what
  // would have ended just there anyway keeps its own outcome.
  internal readonly is_canceled: Bool = false,
}

pub fn Master.new(timing: Timing) -> Master {
  Master { timing, stage: :idle, watch: Watch(timing), link: Link.new(), transfer: Transfer([]) }
}

// Begins a transaction, which the coming ticks carry out. Its messages are joined by repeated
// starts, so no other master gets in between them.
pub fn Master.begin(edit self, take messages: List<Message>) fails Unfinished {
  claim never panics

  if @stage != :idle { fail Unfinished {} }
  @transfer = Transfer(messages)
  @begin_transaction()
}

// Begins a request to write to a memory chip, which the coming ticks carry out a page at a time.
// It waits for the chip to save each, and only succeeds once all of them are saved.
pub fn Master.begin_write(edit self, chip: Chip, offset: Size, bytes: [u8])
    fails Unfinished | PastTheEnd {
  claim never panics

  if @stage != :idle { fail Unfinished {} }
  @request = Request.writing(chip, offset, bytes, @timing)
  @begin_transaction()
}

// Begins a request to read from a memory chip, which waits for it if it's still saving.
pub fn Master.begin_read(edit self, chip: Chip, offset: Size, size: Size)
    fails Unfinished | PastTheEnd {
  claim never panics

  if @stage != :idle { fail Unfinished {} }
  @request = Request.reading(chip, offset, size, @timing)
  @begin_transaction()
}

fn Master.begin_transaction(edit self) {
  if edit @request is some(request) { request.begin_try(edit @transfer) }
  @stage = if @transfer.messages.is_empty() { :ended } else { :waiting }
  @turn_left = @timing.turn
  @freeing_pulses_left = most_freeing_pulses
  @is_canceled = false
  @watch.renew_patience(@timing)

  // With no pulse to try, it would fail at its first tick, whose levels may be from before the
  // fault went.
  if @restraint?.safe_pulses == 0 { @watch.look_twice() }
}

// Has the coming ticks end the running transaction or request as soon as they can. It fails with
// :canceled, unless it would have ended just there anyway, or its ending meets a rival or a stuck
// line. With nothing running, this does nothing.
pub fn Master.cancel(edit self) {
  claim if not (old self).is_running() or old @is_canceled { identical(self, old self) }
  claim @pins() == (old self).pins()
  claim never allocates
  claim never panics

  if @is_running() { @is_canceled = true }
}

// Takes the levels on the wires, and returns what to do with the pins until the next tick. Call
// it between transactions too, since that's how the master knows when a rival has the bus.
pub fn Master.tick(edit self, seen: Lines) -> Lines {
  claim result == @pins()
  claim never allocates
  claim never frees
  claim never panics
  claim terminates

  before = @pins()
  verdict = @watch.observe(seen, @timing)
  match @stage {
    :idle | :pausing | :ended => {}
    :waiting => @wait_for_bus(verdict)
    :freeing => @step_freeing(seen)
    :transferring => match @link.step(seen, @timing) {
      :pending => {}
      :done(level) => @end_symbol(level)
      :failed(reason) => @cut_off(reason)
    }
  }

  if @restraint is not none { @step_restraint(before, seen, verdict) }
  if @request is not none { @step_request() }
  @pins()
}

// What the latest tick returned.
pub fn Master.pins(self) -> Lines { @link.pins() }

// Whether a transaction or a request has been begun, and needs more ticks.
pub fn Master.is_running(self) -> Bool { @stage is not :idle | :ended }

// Once a transaction has ended, returns the bytes of all its reads, in order, or fails with what
// went wrong. It does so just once, and at other times returns none.
pub fn Master.finish(edit self) -> List<u8>? fails Failure {
  claim never panics

  if @stage != :ended or @request is not none { return none }
  @stage = :idle
  replace(edit @transfer, Transfer([])).outcome()
}

// The same for a request, whose outcome `finish` doesn't give. A write returns no bytes.
pub fn Master.finish_request(edit self) -> List<u8>? fails RequestFailure {
  claim never panics

  if @stage != :ended { return none }
  request = try @request.take()
  @stage = :idle
  request.outcome()
}

// `pins` is what the master was doing to the wires when it saw these levels.
fn Master.step_restraint(edit self, pins: Lines, seen: Lines, verdict: Verdict) {
  if seen == released { @restraint = none }
  edit restraint = @restraint else return

  // The master only sees its own pulse begin while it's pulling the clock, so any other fall is
  // someone else's. That has moved the device on, and with it what's safe.
  is_stray_pulse = verdict.is_clock_fall(seen) and pins.clock
  if is_stray_pulse and @watch.pulse is some(pulse) { restraint.move_to(pulse) }
}

// This comes last in a tick, so it ends and begins tries just as a caller would between two.
fn Master.step_request(edit self) {
  edit request = @request else return
  if @stage == :ended and request.is_trying and request.end_try(edit @transfer) {
    @stage = :pausing
    @pause_left = @timing.pause
  }

  request.count_tick()
  if @stage != :pausing { return }
  if @is_canceled {
    request.call_off()
    @stage = :ended
  } else if @pause_left > 0 {
    @pause_left -= 1
  } else {
    @begin_transaction()
  }
}

fn Master.wait_for_bus(edit self, verdict: Verdict) {
  is_overdue = @turn_left == 0
  if not is_overdue { @turn_left -= 1 }
  match verdict {
    :free => if not @is_canceled {
      if edit @request is some(request) { request.note_start() }
      @send_next()
    }
    :clock_held => @give_up(:clock_held)
    :data_stuck => @pulse_stuck_device()
    :moving => if is_overdue { @give_up(:bus_busy) }
    // Wires that stay still will get a more precise verdict than :bus_busy.
    :settling => {}
  }

  if @is_canceled and @stage == :waiting { @withdraw() }
}

// A device whose master was reset in the middle of a byte is still waiting for its next pulse.
// But if a fault holds the line, one that was being written to takes each pulse as a zero.
fn Master.pulse_stuck_device(edit self) {
  if @freeing_pulses_left == 0 or @restraint?.safe_pulses == 0 { return @give_up(:data_stuck) }
  if @is_canceled { return @withdraw() }
  @freeing_pulses_left -= 1
  if edit @restraint is some(restraint) { restraint.spend_pulse() }
  @link.begin(:listen, @timing)
  @stage = :freeing
}

// The pulses end as soon as the data is high, since a device that was being written to would take
// any more as a byte of ones. No stop follows either: it takes another pulse, in which a device
// that was sending could pull the data low again. The transaction's own start resets every device.
fn Master.step_freeing(edit self, seen: Lines) {
  match @link.step(seen, @timing) {
    :pending => {}
    :done(false) => @pulse_stuck_device()
    :done(true) | :failed(:glitch) => @stage = :waiting
    :failed(reason) => @give_up(reason)
  }
}

fn Master.end_symbol(edit self, level: Bool) {
  @transfer.advance(level)
  if @is_canceled { @transfer.shorten() }
  @send_next()
}

// The transaction has failed after its start, and its stop won't reach the wires.
fn Master.cut_off(edit self, reason: Reason) {
  proved require reason != :canceled

  @restraint = Restraint.left_by(@transfer, @link.symbol)
  @give_up(reason)
}

fn Master.send_next(edit self) {
  if @transfer.symbol() is some(symbol) {
    @link.begin(symbol, @timing)
    @stage = :transferring
  } else {
    @stage = :ended
  }
}

// Ends a canceled transaction that hasn't made its start.
fn Master.withdraw(edit self) {
  @transfer.withdraw()
  @stage = :ended
}

fn Master.give_up(edit self, reason: Reason) {
  proved require reason != :canceled

  @transfer.abandon(reason)
  @stage = :ended
}
