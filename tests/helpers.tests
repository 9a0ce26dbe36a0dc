import ../simulator { Bus, Device }
import ../twowire {
  Address, Chip, Edge, Failure, Lines, Message, Patience, ReadSize, RequestFailure, Speed, TickNs,
  fast, fast_plus, released, standard,
}
import ./scripts { devices, messages }

// The masters' positions on a bus.
pub const us: Size = 0
pub const rival: Size = 1

pub const clock_low = Lines { clock: false, data: true }
pub const data_low = Lines { clock: true, data: false }

// Short waits keep the tests quick.
pub const short_waits = Patience { stretch: 1ms, quiet: 100us, turn: 20ms }
pub const default_waits = Patience {}

pub const sensor = 0x48
pub const readings: List<u8> = [0x0a, 0x14, 0x1e, 0x28]

pub const small_chip = Chip(0x50, 256, 8, :one_byte, 5ms)
pub const blocked_chip = Chip(0x50, 2048, 16, :one_byte, 5ms)
pub const wide_chip = Chip(0x50, 32_768, 64, :two_bytes, 5ms)

pub const twelve: List<u8> = [1, 2, 3, 4, 5, 6, 7, 8, 9, 10, 11, 12]

pub fn blank(size: Size) -> List<u8> { List.filled(size, u8(0xff)) }

// Returns a bus that's being recorded. We're its first master, and a second is the rival.
pub fn bus_with(
  take devices: List<Device>,
  patience: Patience = short_waits,
  masters: Size = 1,
  tick_ns: TickNs = 1000,
) -> Bus {
  var bus = Bus(tick_ns, devices)
  for _ in 0..masters { _ = bus.add_master(patience) }
  bus.start_recording()
  bus
}

// Returns a bus on which we've begun a request to write twelve bytes at offset 6. A rival that
// addresses the device at 0x20 beats us, and one that addresses the device at 0x68 loses.
pub fn writing_bus(save_time: Duration = 3ms, chip: Chip = small_chip) -> Bus {
  devices: List<Device> = [
    Device.memory(chip, save_time),
    Device(0x20, [0]),
    Device(0x68, blank(99)),
  ]
  var bus = bus_with(devices, default_waits, masters: 2)
  bus.masters[us].begin_write(chip, 6, twelve)
  bus
}

pub fn write(address: Address, bytes: [u8]) -> List<Message> { [Message.writing(address, bytes)] }

pub fn read_from(address: Address, register: u8, size: ReadSize) -> List<Message> {
  [Message.writing(address, [register]), Message.reading(address, size)]
}

fn lasts(bus: Bus, from: Edge, to: Edge, ns: Int) -> Bool {
  ticks = bus.trace.shortest(from, to) else return true
  ticks * bus.tick_ns >= ns
}

// What the I²C specification (UM10204) gives for each mode. The numbers are written out again on
// purpose, since measuring the wires against the package's own constants would hide a slip in them.
pub fn data_sheet(speed: Speed) -> Speed {
  if speed == standard {
    return Speed { low_ns: 4700, high_ns: 4000, period_ns: 10_000 }
  }

  if speed == fast { return Speed { low_ns: 1300, high_ns: 600, period_ns: 2500 } }
  if speed == fast_plus { return Speed { low_ns: 500, high_ns: 260, period_ns: 1000 } }
  speed
}

// Measures the recorded wires against what each device allows.
pub fn expect_legal_timing(bus: Bus) {
  for device in bus.devices {
    allowed = data_sheet(device.speed)
    expect lasts(bus, :clock_fell, :clock_rose, allowed.low_ns)
    expect lasts(bus, :clock_rose, :clock_fell, allowed.high_ns)
    expect lasts(bus, :clock_rose, :clock_rose, allowed.period_ns)
    expect lasts(bus, :start, :clock_fell, allowed.high_ns)
    expect lasts(bus, :clock_rose, :start, allowed.low_ns)
    expect lasts(bus, :clock_rose, :stop, allowed.high_ns)
    expect lasts(bus, :stop, :start, allowed.low_ns)
  }
}

// Ticks until the wires have carried this much, and the clock has just fallen.
pub fn tick_until(edit bus: Bus, traffic: Str) {
  while bus.trace.decode() != traffic {
    // Without these, a test that missed its moment would run on and on.
    expect bus.masters.any(master => master.is_running())
    expect bus.trace.decode().size <= traffic.size + " (8)".size
    bus.tick()
  }
}

// The recorded transactions, leaving out those whose first address wasn't answered.
pub fn answered(bus: Bus) -> List<Text> {
  bus.trace.decode().split('P').map(each => "{each.trim()} P").filter(each => each.get(4) == '+')
}

// The ticks at which the recorded wires had this kind of edge.
pub fn times_of(bus: Bus, edge: Edge) -> List<Int> {
  var times = List<Int>(), before = bus.trace.initial
  for change in bus.trace.changes {
    if change.lines.edge_from(before) == edge { times.push(change.tick) }
    before = change.lines
  }

  times
}

// Ticks until our transaction or request ends, while a fault does this to the wires.
pub fn tick_to_end(edit bus: Bus, fault: Lines = released) {
  while bus.masters[us].is_running() { bus.tick(fault) }
}

// Ticks until our transaction ends, and returns its failure, or none if it succeeds.
pub fn transaction_failure(edit bus: Bus, fault: Lines = released) -> Failure? {
  tick_to_end(edit bus, fault)
  outcome = bus.masters[us].finish() catch failure { return failure }
  expect outcome is not none
  none
}

// Ticks until our request ends, and returns its failure, or none if it succeeds.
pub fn request_failure(edit bus: Bus, fault: Lines = released) -> RequestFailure? {
  tick_to_end(edit bus, fault)
  outcome = bus.masters[us].finish_request() catch failure { return failure }
  expect outcome is not none
  none
}

pub type Until = start | end

// Ticks until a master's transaction or request ends, or else until it pulls the data for a start,
// and returns how many pulses it made. Those before a start are its freeing pulses.
pub fn count_pulses(
  edit bus: Bus,
  until: Until,
  fault: Lines = released,
  master: Size = us,
) -> Int {
  var pulses = 0
  while bus.masters[master].is_running() {
    before = bus.masters[master].pins()
    if until == :start and not before.data { break }
    bus.tick(fault)
    if before.clock and not bus.masters[master].pins().clock { pulses += 1 }
  }

  pulses
}

// Has a master try while the data is held low, and returns how many freeing pulses it made.
pub fn retry_while_stuck(edit bus: Bus, master: Size, take messages: List<Message>) -> Int {
  bus.masters[master].begin(messages)
  pulses = count_pulses(edit bus, :start, data_low, master)
  expect bus.masters[master].finish() fails Failure {
    reason: :data_stuck,
    message: 0,
    bytes: 0,
    ..,
  }

  pulses
}

// Ticks until the next tick would make the wires carry this much, with the clock just fallen.
pub fn tick_until_just_before(edit bus: Bus, traffic: Str) {
  var ahead = copy bus
  tick_until(edit ahead, traffic)
  while ahead.lines.clock { ahead.tick() }
  while bus.ticks + 1 < ahead.ticks { bus.tick() }
}

// What we're running has to end within two ticks, and move no pin.
pub fn expect_to_end_quietly(edit bus: Bus) {
  for _ in 0..2 {
    expect bus.masters[us].pins() == released
    bus.tick()
  }

  expect bus.masters[us].pins() == released and not bus.masters[us].is_running()
}
