import ../simulator { Bus, Device }
import ../twowire { Address, Message, ReadSize }

// The masters' positions on a bus.
pub const us: Size = 0

// A bus that ticks each microsecond, with one master.
pub fn bus_with(take devices: List<Device>) -> Bus {
  var bus = Bus(1000, devices)
  _ = bus.add_master()
  bus
}

pub fn write(address: Address, bytes: [u8]) -> List<Message> { [Message.writing(address, bytes)] }

pub fn read_from(address: Address, register: u8, size: ReadSize) -> List<Message> {
  [Message.writing(address, [register]), Message.reading(address, size)]
}
