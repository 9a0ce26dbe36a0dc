// A simulated device with a row of registers, as a sensor or a memory chip has.
//
// The first byte of a write selects a register, and each byte that's written or read after that
// moves on to the next. Past the last register, writes are refused and reads give 0xff.
//
// One that's made from a Chip is selected by an address and an offset instead. Its writes wrap
// within their page and its reads within their block, and it takes time to save.

import ../twowire { Address, Chip, Lines, Speed, TickNs, Wait, standard }

type Role = ignoring | matching_address | selecting_high | selecting | storing | sending

// When a device holds the clock low: after each acknowledgment, before each, or before every bit.
pub type Holds = after_byte | before_acknowledgment | every_bit

// A memory chip saves a write at the stop that ends it, and drops it if a start comes instead.
pub type Saves = each_byte | at_stop

pub type Device {
  pub readonly address: Address,
  pub readonly speed: Speed,
  pub registers: List<u8>,
  // How many ticks it holds the clock low while it thinks. Its next bit is only ready in the last.
  pub stretch_ticks: Size,
  pub holds: Holds,
  pub saves: Saves,
  // It refuses data for this register and those after it.
  pub protected_from: Size? = none,
  // How many stops have found it with something to save.
  pub readonly save_count: Size = 0,
  chip: Chip? = none,
  // For this long after it saves, it ignores every start.
  save_time: Wait = 0s,
  saving_left: Size = 0,
  // The registers and bytes that are waiting for a stop.
  unsaved: List<(Size, u8)> = [],
  selected: Size = 0,
  // The block that a chip was addressed in, and the high byte of a two-byte offset.
  block: Size = 0,
  offset_high: u8 = 0,
  role: Role = :ignoring,
  // The role that it takes on once this byte has been acknowledged.
  next_role: Role = :ignoring,
  pulses: Size = 0,
  byte: u8 = 0,
  hold_left: Size = 0,
  data_pin: Bool = true,
  // It may be plugged in at any time, so it sees no edge in its first tick.
  last_seen: Lines? = none,
}

pub fn Device.new(
  address: Address,
  registers: [u8],
  speed: Speed = standard,
  stretch_ticks: Size = 0,
  holds: Holds = :after_byte,
  saves: Saves = :each_byte,
) -> Device {
  Device { address, speed, registers: copy registers, stretch_ticks, holds, saves }
}

// Returns a memory chip that's full of 0xff, and really takes `save_time` to save a write.
pub fn Device.memory(
  chip: Chip,
  save_time: Wait,
  speed: Speed = standard,
  stretch_ticks: Size = 0,
  holds: Holds = :after_byte,
) -> Device {
  Device {
    address: chip.address,
    speed,
    registers: List.filled(chip.size, u8(0xff)),
    stretch_ticks,
    holds,
    saves: :at_stop,
    chip,
    save_time,
  }
}

// Takes the levels on the wires, and returns what it does to them until the next tick. The length
// of a tick only matters to a memory chip, which times its saves by it.
pub fn Device.tick(edit self, seen: Lines, tick_ns: TickNs = 1000) -> Lines {
  if @hold_left > 0 { @hold_left -= 1 }
  if @saving_left > 0 { @saving_left -= 1 }
  if seen.edge_from(@last_seen else seen) is some(edge) {
    match edge {
      :start => {
        @unsaved.clear()
        @restart(if @saving_left > 0 { :ignoring } else { :matching_address })
      }
      :stop => {
        @save(tick_ns)
        @restart(:ignoring)
      }
      :clock_rose => if @role != :ignoring { @sample(seen.data) }
      :clock_fell => if @role != :ignoring { @end_pulse() }
    }
  }

  @last_seen = seen
  Lines { clock: @hold_left == 0, data: @data_pin or @hold_left > 1 }
}

fn Device.save(edit self, tick_ns: TickNs) {
  if @unsaved.is_empty() { return }
  @save_count += 1

  // No Size is large enough for the longest times, but no simulation lasts for the largest.
  @saving_left =
    Size(min((i128(@save_time.micros()) * 1000 + i128(tick_ns) - 1) / i128(tick_ns), 1 << 56))
  for (register, byte) in replace(edit @unsaved, []) {
    // A test may have taken registers away since.
    if register < @registers.size { @registers[register] = byte }
  }
}

fn Device.restart(edit self, role: Role) {
  @role = role
  @pulses = 0
  @data_pin = true
}

// The byte is a shift register. When it's being sent, that brings each bit to the top in turn.
fn Device.sample(edit self, level: Bool) {
  @pulses += 1
  if @pulses <= 8 {
    @byte = (@byte <<% 1) | if level { 1 } else { 0 }
  } else if @role == :sending {
    @next_role = if level { :ignoring } else { :sending }
  }
}

fn Device.end_pulse(edit self) {
  is_after_byte = @pulses == 9
  if is_after_byte { @begin_byte() }
  if @role == :sending {
    @data_pin = @pulses == 8 or @byte >= 0x80
  } else if @pulses == 8 {
    @next_role = @receive()
    @data_pin = @next_role == :ignoring
  }

  is_due = match @holds {
    :after_byte => is_after_byte
    :before_acknowledgment => @pulses == 8 and (@role != :matching_address or not @data_pin)
    :every_bit => true
  }

  if is_due and @role != :ignoring { @hold_left = @stretch_ticks }
}

fn Device.begin_byte(edit self) {
  @restart(@next_role)
  if @role == :sending {
    @byte = @registers.get(@selected) else 0xff
    @selected = if @chip is some(chip) {
      in_block(chip, @block, @selected % chip.block_size() + 1)
    } else {
      @selected + 1
    }
  }
}

// Acts on a whole byte, and returns the next role, which is :ignoring if it refuses the byte.
fn Device.receive(edit self) -> Role {
  if @chip is some(chip) { return @receive_as(chip) }
  if @role == :matching_address {
    if (@byte >> 1) != @address { return :ignoring }
    return if (@byte & 1) == 1 { :sending } else { :selecting }
  }

  if @role == :selecting {
    if @byte >= @registers.size { return :ignoring }
    @selected = @byte
  } else {
    if not @store() { return :ignoring }
    @selected += 1
  }

  :storing
}

fn Device.receive_as(edit self, chip: Chip) -> Role {
  if @role == :matching_address {
    block = Int(@byte >> 1) - @address
    if block < 0 or block * chip.block_size() >= chip.size { return :ignoring }
    @block = block
    @selected = in_block(chip, block, @selected % chip.block_size())
    if (@byte & 1) == 1 { return :sending }
    return if chip.offset_width == :two_bytes { :selecting_high } else { :selecting }
  }

  if @role == :selecting_high {
    @offset_high = @byte
    return :selecting
  }

  if @role == :selecting {
    @selected = in_block(chip, @block, 256 * Int(@offset_high) + @byte)
  } else {
    if not @store() { return :ignoring }
    @selected += (@selected + 1) % chip.page_size - @selected % chip.page_size
  }

  :storing
}

// Takes the byte for the selected register, or returns false if it refuses it.
fn Device.store(edit self) -> Bool {
  is_protected = @protected_from is some(first) and @selected >= first
  if is_protected or @selected >= @registers.size { return false }
  match @saves {
    :each_byte => @registers[@selected] = @byte
    :at_stop => @unsaved.push((@selected, @byte))
  }

  true
}

// Returns the register that an offset selects in a block. The last block may be a short one.
fn in_block(chip: Chip, block: Size, offset: Size) -> Size {
  first = block * chip.block_size()
  first + offset % min(chip.block_size(), chip.size - first)
}
