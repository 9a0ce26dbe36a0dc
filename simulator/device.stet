// A simulated device with a row of registers, as a sensor or a memory chip has.
//
// The first byte of a write selects a register, and each byte that's written or read after that
// moves on to the next. Past the last register, writes are refused and reads give 0xff.
//
// One that's made from a Chip leaves it to its MemoryChip to say which register is selected, and
// when it's too busy saving to answer.

import ../twowire { Address, Chip, Lines, Speed, TickNs, Wait, standard }
import ./memory_chip { MemoryChip }

type Role = ignoring | matching_address | selecting | storing | sending

// When a device holds the clock low: after each acknowledgment, before each, or before every bit.
pub type Holds = after_byte | before_acknowledgment | every_bit

// A memory chip saves a write at the stop that ends it, and drops it if a start comes instead.
pub type Saves = each_byte | at_stop

pub type Device {
  pub readonly address: Address,
  pub readonly speed: Speed,
  pub registers: List<u8>,
  // How many ticks it holds the clock low while it thinks. Its next bit is only ready in the last.
  pub stretch_ticks: Size,
  pub holds: Holds,
  pub saves: Saves,
  // It refuses data for this register and those after it.
  pub protected_from: Size? = none,
  // How many stops have found it with something to save.
  pub readonly save_count: Size = 0,
  memory_chip: MemoryChip? = none,
  // The registers and bytes that are waiting for a stop.
  unsaved: List<(Size, u8)> = [],
  selected: Size = 0,
  role: Role = :ignoring,
  // The role that it takes on once this byte has been acknowledged.
  next_role: Role = :ignoring,
  pulses: Size = 0,
  byte: u8 = 0,
  hold_left: Size = 0,
  data_pin: Bool = true,
  // It may be plugged in at any time, so it sees no edge in its first tick.
  last_seen: Lines? = none,
}

pub fn Device.new(
  address: Address,
  registers: [u8],
  speed: Speed = standard,
  stretch_ticks: Size = 0,
  holds: Holds = :after_byte,
  saves: Saves = :each_byte,
) -> Device {
  Device { address, speed, registers: copy registers, stretch_ticks, holds, saves }
}

// Returns a memory chip that's full of 0xff, and really takes `save_time` to save a write.
pub fn Device.memory(
  chip: Chip,
  save_time: Wait,
  speed: Speed = standard,
  stretch_ticks: Size = 0,
  holds: Holds = :after_byte,
) -> Device {
  Device {
    address: chip.address,
    speed,
    registers: List.filled(chip.size, u8(0xff)),
    stretch_ticks,
    holds,
    saves: :at_stop,
    memory_chip: MemoryChip(chip, save_time),
  }
}

// Takes the levels on the wires, and returns what it does to them until the next tick. The length
// of a tick only matters to a memory chip, which times its saves by it.
pub fn Device.tick(edit self, seen: Lines, tick_ns: TickNs = 1000) -> Lines {
  if @hold_left > 0 { @hold_left -= 1 }
  if edit @memory_chip is some(chip) { chip.count_tick() }
  if seen.edge_from(@last_seen else seen) is some(edge) {
    match edge {
      :start => {
        @unsaved.clear()
        is_saving = @memory_chip is some(chip) and chip.is_saving()
        @restart(if is_saving { :ignoring } else { :matching_address })
      }
      :stop => {
        @save(tick_ns)
        @restart(:ignoring)
      }
      :clock_rose => if @role != :ignoring { @sample(seen.data) }
      :clock_fell => if @role != :ignoring { @end_pulse() }
    }
  }

  @last_seen = seen
  if @hold_left == 0 { return Lines { clock: true, data: @data_pin } }
  Lines { clock: false, data: @data_pin or @hold_left > 1 }
}

fn Device.save(edit self, tick_ns: TickNs) {
  if @unsaved.is_empty() { return }
  @save_count += 1
  if edit @memory_chip is some(chip) { chip.begin_saving(tick_ns) }
  for (register, byte) in replace(edit @unsaved, []) {
    // A test may have taken registers away since.
    if register < @registers.size { @registers[register] = byte }
  }
}

fn Device.restart(edit self, role: Role) {
  @role = role
  @pulses = 0
  @data_pin = true
}

// The byte is a shift register. When it's being sent, that brings each bit to the top in turn.
fn Device.sample(edit self, level: Bool) {
  @pulses += 1
  if @pulses <= 8 {
    @byte = (@byte <<% 1) | if level { 1 } else { 0 }
  } else if @role == :sending {
    @next_role = if level { :ignoring } else { :sending }
  }
}

fn Device.end_pulse(edit self) {
  is_after_byte = @pulses == 9
  if is_after_byte { @begin_byte() }
  if @role == :sending {
    @data_pin = @pulses == 8 or @byte >= 0x80
  } else if @pulses == 8 {
    @next_role = @receive()
    @data_pin = @next_role == :ignoring
  }

  is_due = match @holds {
    :after_byte => is_after_byte
    :before_acknowledgment => @pulses == 8 and (@role != :matching_address or not @data_pin)
    :every_bit => true
  }

  if is_due and @role != :ignoring { @hold_left = @stretch_ticks }
}

fn Device.begin_byte(edit self) {
  @restart(@next_role)
  if @role == :sending {
    @byte = @registers.get(@selected) else 0xff
    @selected = if @memory_chip is some(chip) {
      chip.next_to_read(@selected)
    } else {
      @selected + 1
    }
  }
}

// Acts on a whole byte, and returns the next role, which is :ignoring if it refuses the byte.
fn Device.receive(edit self) -> Role {
  match @role {
    :matching_address => @match_address()
    :selecting => @select()
    :storing => @store()
    :ignoring | :sending => @role
  }
}

fn Device.match_address(edit self) -> Role {
  address = @byte >> 1
  if edit @memory_chip is some(chip) {
    @selected = chip.take_address(address, @selected) else return :ignoring
  } else if address != @address {
    return :ignoring
  }

  if (@byte & 1) == 1 { :sending } else { :selecting }
}

fn Device.select(edit self) -> Role {
  if edit @memory_chip is some(chip) {
    @selected = chip.take_offset(@byte) else return :selecting
  } else {
    if @byte >= @registers.size { return :ignoring }
    @selected = @byte
  }

  :storing
}

fn Device.store(edit self) -> Role {
  is_protected = @protected_from is some(first) and @selected >= first
  if is_protected or @selected >= @registers.size { return :ignoring }
  match @saves {
    :each_byte => @registers[@selected] = @byte
    :at_stop => @unsaved.push((@selected, @byte))
  }

  @selected = if @memory_chip is some(chip) { chip.next_to_write(@selected) } else { @selected + 1 }
  :storing
}
