import ../simulator { Bus, Device }
import ../twowire { Address, Edge, Message, ReadSize }

// The masters' positions on a bus.
pub const us: Size = 0

// A bus that ticks each microsecond, with one master, and is being recorded.
pub fn bus_with(take devices: List<Device>) -> Bus {
  var bus = Bus(1000, devices)
  _ = bus.add_master()
  bus.start_recording()
  bus
}

pub fn write(address: Address, bytes: [u8]) -> List<Message> { [Message.writing(address, bytes)] }

pub fn read_from(address: Address, register: u8, size: ReadSize) -> List<Message> {
  [Message.writing(address, [register]), Message.reading(address, size)]
}

fn lasts(bus: Bus, from: Edge, to: Edge, ns: Int) -> Bool {
  ticks = bus.trace.shortest(from, to) else return true
  ticks * bus.tick_ns >= ns
}

// Measures the recorded wires against what each device allows.
pub fn expect_legal_timing(bus: Bus) {
  for device in bus.devices {
    expect lasts(bus, :clock_fell, :clock_rose, device.speed.low_ns)
    expect lasts(bus, :clock_rose, :clock_fell, device.speed.high_ns)
    expect lasts(bus, :clock_rose, :clock_rose, device.speed.period_ns)
    expect lasts(bus, :start, :clock_fell, device.speed.high_ns)
    expect lasts(bus, :clock_rose, :start, device.speed.low_ns)
    expect lasts(bus, :clock_rose, :stop, device.speed.high_ns)
  }
}
