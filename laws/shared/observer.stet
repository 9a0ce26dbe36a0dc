// Follows one transaction as a person with a scope on the master's pins would. It knows nothing of
// the messages, or of the master's state.

part of proved

// What the master's pins can be seen to say. A pulse is :unclear if the master ended it without
// having seen the clock high, or although the data that it had let go of moved.
type Mark = start | bit(Bool) | stop | unclear

// What has been seen of the data line under this pulse's high clock.
type Reading = unseen | steady | wavering

data Observer {
  starts: Int = 0,
  // The pulse within the byte, from 0 to 8, or -1 while a start is being held.
  pulse: Int = -1,
  is_address: Bool = true,
  is_read: Bool = false,
  level: Bool = true,
  reading: Reading = :unseen,
  // Since the latest start, the bytes that a device acknowledged, or that the master read.
  bytes: Int = 0,
  // The levels of this byte's pulses so far, as a number, and every whole byte that was read.
  bits: Int = 0,
  received: List<u8> = [],
  was_outvoted: Bool = false,
  // Someone else ended a high pulse in the latest tick. Keeping the clock low doesn't count.
  was_pulse_ended_early: Bool = false,
  refusal: Reason? = none,
  // The master has let go of the data under a high clock, and then the data has been seen high.
  is_stopping: Bool = false,
  has_stopped: Bool = false,
}

fn Observer.watch(edit self, before: Lines, seen: Lines, after: Lines) -> Mark? {
  if @is_stopping and seen == released { @has_stopped = true }
  is_high_pulse = @starts > 0 and before.clock and (@reading != :unseen or @pulse < 0)
  @was_pulse_ended_early = is_high_pulse and not seen.clock

  // Data that stays low at a stop isn't a vote, since a rival may just be stopping more slowly.
  if not before.clock or @is_stopping { return none }
  if seen.clock { @sample(before.data, seen.data) }
  if after.clock and before.data and not after.data {
    self = Observer {
      starts: @starts + 1,
      received: @received,
      was_outvoted: @was_outvoted,
      refusal: @refusal,
    }

    return :start
  }

  if seen.clock and after.data and not before.data {
    @is_stopping = true
    return :stop
  }

  if @starts == 0 or after.clock { return none }
  reading = replace(edit @reading, :unseen)
  is_bit = @pulse >= 0
  @end_pulse(before.data)
  if reading != :steady { :unclear } else if is_bit { :bit(before.data) } else { none }
}

fn Observer.sample(edit self, data_pin: Bool, level: Bool) {
  if @reading == :unseen {
    @reading = :steady
  } else if data_pin and level != @level {
    @reading = :wavering
  }

  @level = level
  if @is_masters_bit() and data_pin and not level { @was_outvoted = true }
}

fn Observer.is_masters_bit(self) -> Bool {
  @pulse >= 0 and if @is_devices_byte() { @pulse == 8 } else { @pulse < 8 }
}

fn Observer.is_devices_byte(self) -> Bool { @is_read and not @is_address }

fn Observer.saw_a_rival(self) -> Bool { @was_outvoted or @was_pulse_ended_early }

fn Observer.end_pulse(edit self, data_pin: Bool) {
  if @is_address and @pulse == 7 { @is_read = data_pin }
  if @pulse < 8 {
    if @pulse >= 0 {
      @bits = 2 * @bits + if @level { 1 } else { 0 }
    }

    // A device has given its byte with the eighth bit, whatever becomes of the acknowledgment.
    if @is_devices_byte() and @pulse == 7 {
      @bytes += 1
      @received.push(u8.wrap(@bits))
    }

    @pulse += 1
    return
  }

  if not @is_devices_byte() {
    if @level {
      @refusal = if @is_address { :no_answer } else { :refused }
    } else if not @is_address {
      @bytes += 1
    }
  }

  // A read ends with the byte that the master leaves unacknowledged, and the next pulse is its own.
  if @is_devices_byte() and data_pin { @is_read = false }
  @is_address = false
  @pulse = 0
  @bits = 0
}
