// A simulated device with a row of registers, as a small memory chip or a sensor has.
//
// The first byte of a write selects a register, and each byte that's written or read after that
// moves on to the next. Past the last register, writes are refused and reads give 0xff.

import ../twowire { Address, Lines, Speed, standard }

type Role = ignoring | matching_address | selecting | storing | sending

// When a device holds the clock low: after each acknowledgment, before each, or before every bit.
pub type Holds = after_byte | before_acknowledgment | every_bit

// A memory chip saves a write at the stop that ends it, and drops it if a start comes instead.
pub type Saves = each_byte | at_stop

pub type Device {
  pub readonly address: Address,
  pub readonly speed: Speed,
  pub registers: List<u8>,
  // How many ticks it holds the clock low while it thinks. Its next bit is only ready in the last.
  pub stretch_ticks: Size,
  pub holds: Holds,
  pub saves: Saves,
  // The registers and bytes that are waiting for a stop.
  unsaved: List<(Size, u8)> = [],
  selected: Size = 0,
  role: Role = :ignoring,
  // The role that it takes on once this byte has been acknowledged.
  next_role: Role = :ignoring,
  pulses: Size = 0,
  byte: u8 = 0,
  hold_left: Size = 0,
  data_pin: Bool = true,
  // It may be plugged in at any time, so it sees no edge in its first tick.
  last_seen: Lines? = none,
}

pub fn Device.new(
  address: Address,
  registers: [u8],
  speed: Speed = standard,
  stretch_ticks: Size = 0,
  holds: Holds = :after_byte,
  saves: Saves = :each_byte,
) -> Device {
  Device { address, speed, registers: copy registers, stretch_ticks, holds, saves }
}

// Takes the levels on the wires, and returns what it does to them until the next tick.
pub fn Device.tick(edit self, seen: Lines) -> Lines {
  if @hold_left > 0 { @hold_left -= 1 }
  if seen.edge_from(@last_seen else seen) is some(edge) {
    match edge {
      :start => {
        @unsaved.clear()
        @restart(:matching_address)
      }
      :stop => {
        @save()
        @restart(:ignoring)
      }
      :clock_rose => if @role != :ignoring { @sample(seen.data) }
      :clock_fell => if @role != :ignoring { @end_pulse() }
    }
  }

  @last_seen = seen
  Lines { clock: @hold_left == 0, data: @data_pin or @hold_left > 1 }
}

fn Device.save(edit self) {
  for (register, byte) in replace(edit @unsaved, []) {
    // A test may have taken registers away since.
    if register < @registers.size { @registers[register] = byte }
  }
}

fn Device.restart(edit self, role: Role) {
  @role = role
  @pulses = 0
  @data_pin = true
}

// The byte is a shift register. When it's being sent, that brings each bit to the top in turn.
fn Device.sample(edit self, level: Bool) {
  @pulses += 1
  if @pulses <= 8 {
    @byte = (@byte <<% 1) | if level { 1 } else { 0 }
  } else if @role == :sending {
    @next_role = if level { :ignoring } else { :sending }
  }
}

fn Device.end_pulse(edit self) {
  is_after_byte = @pulses == 9
  if is_after_byte { @begin_byte() }
  if @role == :sending {
    @data_pin = @pulses == 8 or @byte >= 0x80
  } else if @pulses == 8 {
    @next_role = @receive()
    @data_pin = @next_role == :ignoring
  }

  is_due = match @holds {
    :after_byte => is_after_byte
    :before_acknowledgment => @pulses == 8 and (@role != :matching_address or not @data_pin)
    :every_bit => true
  }

  if is_due and @role != :ignoring { @hold_left = @stretch_ticks }
}

fn Device.begin_byte(edit self) {
  @restart(@next_role)
  if @role == :sending {
    @byte = @registers.get(@selected) else 0xff
    @selected += 1
  }
}

// Acts on a whole byte, and returns the next role, which is :ignoring if it refuses the byte.
fn Device.receive(edit self) -> Role {
  if @role == :matching_address {
    if (@byte >> 1) != @address { return :ignoring }
    return if (@byte & 1) == 1 { :sending } else { :selecting }
  }

  if @role == :selecting {
    if @byte >= @registers.size { return :ignoring }
    @selected = @byte
  } else {
    if @selected >= @registers.size { return :ignoring }
    match @saves {
      :each_byte => @registers[@selected] = @byte
      :at_stop => @unsaved.push((@selected, @byte))
    }

    @selected += 1
  }

  :storing
}
