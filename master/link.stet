// Puts one symbol at a time on the wires, and knows nothing of bytes or addresses.
//
// Every symbol but a start is one clock pulse:
//
//     clock  ‾‾\________/‾‾‾‾‾‾‾‾‾‾‾‾‾‾‾‾‾
//     data   =====X=======================
//     phase     low     rising   high
//
// The next symbol has to begin in the tick in which this one is done.

import ../wires { Lines }
import ./failure { Reason }
import ./timing { Timing }

pub type Symbol = start | restart | send(Bool) | listen | stop

// A symbol that's done gives the level that the data line had under the high clock. When one
// fails, the link has let go of both lines.
pub type Progress = pending | done(Bool) | failed(Reason)

pub type Phase = idle | low | rising | high | stopping

pub type Link {
  pub readonly symbol: Symbol = :listen,
  pub readonly phase: Phase = :idle,
  pub readonly ticks_left: Size = 0,
  pub readonly data_pin: Bool = true,
  pub readonly sampled: Bool = true,
}

pub fn Link.new() -> Link { Link {} }

pub fn Link.pins(self) -> Lines { Lines { clock: @phase != :low, data: @data_pin } }

pub fn Link.begin(edit self, symbol: Symbol, timing: Timing) {
  @symbol = symbol
  if symbol == :start {
    @data_pin = false
    @enter(:rising, timing.stretch)
  } else {
    // The data stays as it is for a tick, so that no device sees it move under a high clock.
    @enter(:low, timing.low)
  }
}

pub fn Link.step(edit self, seen: Lines, timing: Timing) -> Progress {
  match @phase {
    :idle => :pending
    :low => @step_low(timing)
    :rising => @step_rising(seen, timing)
    :high => @step_high(seen, timing)
    :stopping => @step_stopping(seen)
  }
}

fn Link.step_low(edit self, timing: Timing) -> Progress {
  @data_pin = data_for(@symbol)
  if @count_down() { @enter(:rising, timing.stretch) }
  :pending
}

// The high time counts from the first tick that sees the clock high, and not from when it was let
// go. A device may hold it low, and may let go just before a tick.
fn Link.step_rising(edit self, seen: Lines, timing: Timing) -> Progress {
  if not seen.clock {
    // A rival pulled the clock just as the data fell, so no device can have seen a start.
    if @symbol == :start { return @let_go(:lost_arbitration) }
    return if @count_down() { @let_go(:clock_held) } else { :pending }
  }

  if @is_outvoted(seen) { return @let_go(:lost_arbitration) }
  @sampled = seen.data
  @enter(:high, if @symbol == :restart { timing.start_setup() } else { timing.high })
  :pending
}

fn Link.step_high(edit self, seen: Lines, timing: Timing) -> Progress {
  if not seen.clock {
    // A quicker rival has ended the pulse. The next symbol joins its low pulse, which keeps the two
    // masters in step, but it's too late for a stop or a repeated start.
    return if @symbol is :restart | :stop { @let_go(:lost_arbitration) } else { @complete() }
  }

  if @is_outvoted(seen) { return @let_go(:lost_arbitration) }
  if @symbol == :listen and seen.data != @sampled { return @let_go(:glitch) }
  if not @count_down() { return :pending }
  match @symbol {
    :start | :send(_) | :listen => return @complete()
    :restart => @begin(:start, timing)
    :stop => {
      @data_pin = true
      @enter(:stopping, timing.quiet)
    }
  }

  :pending
}

// If the data stays low, a rival is either stopping more slowly, or going on with a zero.
fn Link.step_stopping(edit self, seen: Lines) -> Progress {
  if not seen.clock { return @let_go(:lost_arbitration) }
  if not seen.data {
    return if @count_down() { @let_go(:data_stuck) } else { :pending }
  }

  @complete()
}

// Whether it's sending a one and sees a zero. A repeated start begins like a one.
fn Link.is_outvoted(self, seen: Lines) -> Bool {
  @symbol is :send(true) | :restart and not seen.data
}

fn Link.complete(edit self) -> Progress {
  @phase = :idle
  :done(@sampled)
}

fn Link.let_go(edit self, reason: Reason) -> Progress {
  @phase = :idle
  @data_pin = true
  :failed(reason)
}

fn Link.enter(edit self, phase: Phase, ticks: Size) {
  @phase = phase
  @ticks_left = ticks
}

// Counts a tick of this phase, and returns true if it was the last.
fn Link.count_down(edit self) -> Bool {
  if @ticks_left <= 1 { return true }
  @ticks_left -= 1
  false
}

// What the data pin does as the clock rises.
pub table data_for(symbol: Symbol) -> Bool {
  :send(level)        => level
  :listen or :restart => true
  :start or :stop     => false
}
