// Masters and devices on simulated shared wires, for trying a driver without a board.

pub module

import ./simulator/device
import ./simulator/trace
import ./twowire {
  Chip, Failure, Lines, Master, Message, PastTheEnd, Patience, RequestFailure, TickNs, Timing,
  Unfinished, released,
}

pub type Device = device.Device
pub type Holds = device.Holds
pub type Saves = device.Saves
pub type Trace = trace.Trace
pub type Change = trace.Change

// In each tick, every party sees the levels that the tick before left.
pub type Bus {
  pub readonly tick_ns: TickNs,
  pub readonly ticks: Size = 0,
  pub readonly lines: Lines = released,
  pub devices: List<Device>,
  pub masters: List<Master> = [],
  // What the wires did since `start_recording`.
  pub readonly trace: Trace = Trace.new(),
  is_recording: Bool = false,
}

pub fn Bus.new(tick_ns: TickNs, take devices: List<Device>) -> Bus { Bus { tick_ns, devices } }

// Adds a master that's timed for the slowest device, and returns its position in `masters`. It can
// have a slower timer than the bus, whose ticks are then rounded up to whole ones of the bus.
pub fn Bus.add_master(
  edit self,
  patience: Patience = Patience {},
  tick_ns: TickNs? = none,
) -> Size {
  @masters.push(Master(Timing(tick_ns else @tick_ns, @devices.map(each => each.speed), patience)))
  @masters.size - 1
}

// Resets a master, as a watchdog would. It forgets everything, and its pins float.
pub fn Bus.reset_master(edit self, master: Size) {
  @masters[master] = Master(@masters[master].timing)
}

// Starts a new trace. It takes memory for each edge, so a bus keeps none until it's asked to.
pub fn Bus.start_recording(edit self) {
  @trace = Trace(@lines)
  @is_recording = true
}

// `outside` is what anything else does to the wires, such as a device of your own, or a fault.
pub fn Bus.tick(edit self, outside: Lines = released) {
  var next = outside
  for edit master in @masters {
    is_due = @ticks % Int(master.timing.tick_ns).ceil_div(@tick_ns) == 0
    next = next.joined(if is_due { master.tick(@lines) } else { master.pins() })
  }

  for edit each in @devices { next = next.joined(each.tick(@lines, @tick_ns)) }
  @lines = next
  @ticks += 1
  if @is_recording { @trace.record(next) }
}

// Has a master carry out a transaction, and returns the bytes that it read.
pub fn Bus.run(edit self, master: Size, take messages: List<Message>) -> List<u8>
    fails Failure | Unfinished {
  @masters[master].begin(messages)
  @finish(master) else panic("a transaction that was begun has an outcome")
}

// Ticks until a master's transaction ends, and returns its outcome, or none if it had none.
pub fn Bus.finish(edit self, master: Size) -> List<u8>? fails Failure {
  while @masters[master].is_running() { @tick() }
  @masters[master].finish()
}

// Has a master carry out a request to write to a memory chip.
pub fn Bus.write_chip(edit self, master: Size, chip: Chip, offset: Size, bytes: [u8])
    fails RequestFailure | PastTheEnd | Unfinished {
  @masters[master].begin_write(chip, offset, bytes)
  _ = @finish_request(master)
}

// Has a master carry out a request to read from a memory chip, and returns the bytes.
pub fn Bus.read_chip(edit self, master: Size, chip: Chip, offset: Size, size: Size) -> List<u8>
    fails RequestFailure | PastTheEnd | Unfinished {
  @masters[master].begin_read(chip, offset, size)
  @finish_request(master) else panic("a request that was begun has an outcome")
}

// Ticks until a master's request ends, and returns its outcome, or none if it had none.
pub fn Bus.finish_request(edit self, master: Size) -> List<u8>? fails RequestFailure {
  while @masters[master].is_running() { @tick() }
  @masters[master].finish_request()
}
