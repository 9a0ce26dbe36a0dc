// A rival that shares no code with the master: a bus controller as a chip might have. It acts on
// every microsecond, has pulses of its own, and starts as soon after a stop as the standard allows.

import ../twowire { Lines, Message, released }
import ./scripts { messages }

// Its pulses in microseconds, and how long after the clock falls it changes the data.
pub data Pace { low: Int, high: Int, hold: Int } where 0 <= hold < low

type Step = start | send(Bool) | receive | check_acknowledgment | stop
type Phase = idle | waiting | low | high | after_start | after_stop

pub type Controller {
  pace: Pace,
  steps: List<Step> = [],
  at: Int = 0,
  phase: Phase = :idle,
  ticks: Int = 0,
  level: Bool = true,
  last_seen: Lines = released,
  // How long the bus has been free, or none from a start until a stop.
  free_for: Int? = 0,
  pub readonly pins: Lines = released,
  pub readonly has_lost: Bool = false,
}

// The time that a standard bus is left free, and that the clock is high before a repeated start.
const setup = 5

pub fn Controller.new(pace: Pace) -> Controller { Controller { pace } }

pub fn Controller.is_running(self) -> Bool { @phase != :idle }

pub fn Controller.begin(edit self, messages: [Message]) {
  @steps = messages.flat_map(steps_for) + [Step.stop]
  @at = 0
  @has_lost = false
  @enter(:waiting)
}

fn steps_for(message: Message) -> List<Step> {
  var steps = [Step.start] + sending(2 * Int(message.address) + if message.is_read { 1 } else { 0 })
  for at, byte in message.bytes {
    if message.is_read {
      steps.grow_by(8, :receive)
      steps.push(:send(at + 1 == message.bytes.size))
    } else {
      steps.append(sending(byte))
    }
  }

  steps
}

fn sending(byte: Int) -> List<Step> {
  List.filled_by(8, at => Step.send((byte & (0x80 >> at)) != 0)) + [Step.check_acknowledgment]
}

pub fn Controller.tick(edit self, seen: Lines) -> Lines {
  if seen.clock and @last_seen.clock and seen.data != @last_seen.data {
    @free_for = if seen.data { 0 } else { none }
  }

  @last_seen = seen
  if @free_for is some(ticks) { @free_for = ticks + 1 }
  match @phase {
    :idle => {}
    :waiting => if @free_for is some(ticks) and ticks >= setup { @start() }
    :after_start => @hold_start(seen)
    :low => {
      @ticks += 1
      @stay_low()
    }
    :high => if seen.clock { @stay_high(seen.data) } else if @ticks > 0 { @join_low() }
    :after_stop => if not seen.clock { @lose() } else if seen.data { @enter(:idle) }
  }

  @pins
}

fn Controller.start(edit self) {
  @pins.data = false
  @enter(:after_start)
}

fn Controller.hold_start(edit self, seen: Lines) {
  @ticks += 1
  if not seen.clock and @ticks == 1 { return @lose() }
  if not seen.clock or @ticks >= @pace.high { @next_pulse() }
}

fn Controller.stay_low(edit self) {
  if @ticks == @pace.hold { @pins.data = @steps[@at] is not :send(false) | :stop }
  if @ticks < @pace.low { return }
  @pins.clock = true
  @enter(:high)
}

fn Controller.stay_high(edit self, level: Bool) {
  step = @steps[@at]
  @ticks += 1
  @level = level
  if step is :send(true) | :start and not level { return @lose() }
  if @ticks < @pace.high { return }
  match step {
    :start => if @ticks >= setup { @start() }
    :stop => {
      @pins.data = true
      @enter(:after_stop)
    }
    :send(_) | :receive | :check_acknowledgment => @next_pulse()
  }
}

// Another master has ended the high pulse first.
fn Controller.join_low(edit self) {
  if @steps[@at] is :start | :stop { @lose() } else { @next_pulse() }
}

fn Controller.next_pulse(edit self) {
  is_refused = @steps[@at] == :check_acknowledgment and @level
  @at = if is_refused { @steps.size - 1 } else { @at + 1 }
  @pins.clock = false
  @enter(:low)
  @stay_low()
}

fn Controller.lose(edit self) {
  @pins = released
  @has_lost = true
  @enter(:idle)
}

fn Controller.enter(edit self, phase: Phase) {
  @phase = phase
  @ticks = 0
}
