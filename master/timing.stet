// Turns what the devices allow, in nanoseconds, into what the master counts, which is timer ticks.

// The shortest clock pulses that a device allows, from its data sheet.
pub data Speed { low_ns: u32, high_ns: u32, period_ns: u32 }

pub const standard = Speed { low_ns: 4700, high_ns: 4000, period_ns: 10_000 }  // 100 kHz
pub const fast = Speed { low_ns: 1300, high_ns: 600, period_ns: 2500 }         // 400 kHz
pub const fast_plus = Speed { low_ns: 500, high_ns: 260, period_ns: 1000 }     // 1 MHz

// The shortest time that can pass between two ticks of the timer.
pub type TickNs = u32 where it > 0

pub type Wait = Duration where it >= 0s

// How long the master waits for others.
pub data Patience {
  // How long a device may hold the clock low at a time.
  stretch: Wait = 100ms,
  // How long the wires have to be still under a high clock to show that no master is using them,
  // unless a stop was seen. It has to be longer than any rival's high pulses.
  quiet: Wait = 1ms,
  // How long a transaction waits for its turn while others keep the bus moving.
  turn: Wait = 1s,
  // How long a request leaves the bus alone between its transactions, for a rival to get in.
  pause: Wait = 100us,
}

pub type PulseTicks = Int where 1 <= it <= u32.max_value()

// A low pulse takes at least two ticks, so that the data line can change in the middle of it.
pub type Timing {
  pub readonly tick_ns: TickNs,
  pub readonly low: PulseTicks,
  pub readonly high: PulseTicks,
  pub readonly stretch: Size,
  pub readonly quiet: Size,
  pub readonly turn: Size,
  pub readonly pause: Size,
} where low >= 2 and quiet > low + high and turn >= 1 and pause >= 1

// Returns the fastest timing that suits every device on the bus, including those that are never
// addressed, since they all listen. With no devices listed, it's the standard speed.
pub fn Timing.new(tick_ns: TickNs, devices: [Speed], patience: Patience = Patience {}) -> Timing {
  claim every device in devices { result.suits(device, tick_ns) }
  claim if devices.is_empty() { result.suits(standard, tick_ns) }
  claim outlasts(result.stretch, tick_ns, patience.stretch)
  claim outlasts(result.quiet, tick_ns, patience.quiet)
  claim outlasts(result.turn, tick_ns, patience.turn)
  claim outlasts(result.pause, tick_ns, patience.pause)
  claim min(result.stretch, result.quiet) >= 2 * (result.low + result.high)

  slowest = if devices.is_empty() { standard } else { strictest(devices) }
  high = max(ticks_for(slowest.high_ns, tick_ns), 1)
  rest_of_period = ticks_for(slowest.period_ns, tick_ns) - high
  low = max(max(ticks_for(slowest.low_ns, tick_ns), rest_of_period), 2)

  // With less patience than this, a rival's ordinary pulses would look like a fault.
  two_periods = 2 * (low + high)
  Timing {
    tick_ns,
    low,
    high,
    stretch: max(ticks_beyond(patience.stretch, tick_ns), two_periods),
    quiet: max(ticks_beyond(patience.quiet, tick_ns), two_periods),
    turn: ticks_beyond(patience.turn, tick_ns),
    // A rival has to wait this long after a stop, so a shorter pause wouldn't let it in.
    pause: max(ticks_beyond(patience.pause, tick_ns), max(low, high)),
  }
}

// How long both lines are high before a start. At the standard speed, that's longer than a high
// pulse, and as long as a low one.
pub fn Timing.start_setup(self) -> PulseTicks { max(@low, @high) }

pub spec fn Timing.suits(self, device: Speed, tick_ns: Int) -> Bool {
  @low * tick_ns >= device.low_ns
    and @high * tick_ns >= device.high_ns
    and (@low + @high) * tick_ns >= device.period_ns
}

// Whether this many ticks take longer than the wait, or are as many as can be counted.
spec fn outlasts(ticks: Int, tick_ns: Int, wait: Wait) -> Bool {
  ticks * tick_ns > wait.micros() * 1000 or ticks == 1 << 56
}

// Each of the three limits may come from a different device.
fn strictest(devices: [Speed]) -> Speed {
  claim every device in devices { result.covers(device) }

  var limits = Speed { low_ns: 0, high_ns: 0, period_ns: 0 }
  for device in devices {
    limits.low_ns = max(limits.low_ns, device.low_ns)
    limits.high_ns = max(limits.high_ns, device.high_ns)
    limits.period_ns = max(limits.period_ns, device.period_ns)
  }

  limits
}

spec fn Speed.covers(self, other: Speed) -> Bool {
  @low_ns >= other.low_ns and @high_ns >= other.high_ns and @period_ns >= other.period_ns
}

fn ticks_for(ns: u32, tick_ns: TickNs) -> Int { Int(ns).ceil_div(tick_ns) }

// No Size is large enough for the longest waits, but the largest is over two years of nanoseconds.
pub fn ticks_beyond(wait: Wait, tick_ns: TickNs) -> Size {
  claim outlasts(result, tick_ns, wait) and not outlasts(result - 1, tick_ns, wait)

  Size(min(i128(wait.micros()) * 1000 / i128(tick_ns) + 1, 1 << 56))
}
