// A law would prove little if its observer noticed nothing.

import ./simulator { Bus, Device }

fn observe(take ours: List<Message>, take theirs: List<Message>) -> Observer {
  var bus = Bus(1000, [Device(0x50, [0, 0])]), observer = Observer {}
  us = bus.add_master()
  rival = bus.add_master()
  bus.masters[us].begin(ours)
  bus.masters[rival].begin(theirs)
  while bus.masters[us].is_running() {
    (before, seen) = (bus.masters[us].pins(), bus.lines)
    bus.tick()
    _ = observer.watch(before, seen, bus.masters[us].pins())
  }

  observer
}

test "the observer counts starts and acknowledged bytes" {
  observer = observe([Message.reading(0x50, 1), Message.writing(0x50, [0, 1, 2, 3, 4])], [])
  expect observer.starts == 2
    and observer.bytes == 3
    and observer.refusal == :refused
    and observer.has_stopped
    and not observer.was_outvoted
}

test "the observer sees a loss in an address, a byte or an acknowledgment" {
  expect observe([Message.writing(0x51, [])], [Message.writing(0x50, [])]).was_outvoted
  expect observe([Message.writing(0x50, [1])], [Message.writing(0x50, [0])]).was_outvoted
  expect observe([Message.reading(0x50, 1)], [Message.reading(0x50, 2)]).was_outvoted
}

test "the observer sees a loss at a repeated start, after a write or a read" {
  shared = each(Message.writing(0x50, [0]), Message.reading(0x50, 1))
  expect observe([shared, Message.reading(0x50, 1)], [shared]).was_outvoted
}

test "the observer tells a pulse that a rival ends early from a clock that's held" {
  clock_low = Lines { clock: false, data: true }
  var observer = Observer { starts: 1, pulse: 3 }
  for seen in [clock_low, clock_low, released] { _ = observer.watch(released, seen, released) }
  expect not observer.saw_a_rival()
  _ = observer.watch(released, clock_low, clock_low)
  expect observer.saw_a_rival()
}

test "the stopwatch measures a start, a pulse and a stop" {
  var master = Master(Timing(1000, [], Patience { quiet: 30us })), stopwatch = Stopwatch {}
  master.begin([Message.writing(0, [])])
  var measured = List<Gaps>()
  while master.is_running() {
    gaps = timed_tick(edit master, edit stopwatch, released)
    if gaps != Gaps {} { measured.push(gaps) }
  }

  expect measured[..4] == [
    Gaps { low: 31, high: 31 },
    Gaps { high: 5 },
    Gaps { low: 22, period: 42 },
    Gaps { high: 4, period: 11 },
  ]

  expect measured.last_items(2) == [Gaps { low: 10, period: 10 }, Gaps { high: 4 }]
}

test "the referee objects to a start or a pulse that comes too soon" {
  timing = Timing(1000, [], Patience { quiet: 30us })
  (seen, move) = each((released, stuck), (stuck, Lines { clock: false, data: true }))
  ticks = each(1, 31, 32)
  var referee = Referee {}
  for _ in 0..ticks { _ = referee.follow(seen) }
  expect referee.judge_move(timing, released, move) == (ticks == 32)
}

test "a stop that waits for a slower rival's is no loss" {
  var master = Master(Timing(1000, [])), observer = Observer {}, delay = 20
  master.begin([Message.writing(0, [])])
  while master.is_running() {
    if observer.is_stopping { delay -= 1 }
    others = if observer.starts == 1 and delay > 0 { stuck } else { released }
    _ = observed_tick(edit master, edit observer, master.pins().joined(others))
  }

  expect delay == 0 and observer.has_stopped and not observer.was_outvoted
  expect master.finish() is not none
}

test "what's due is what a logic analyzer decodes" {
  messages = [Message.writing(0x50, [1]), Message.reading(0x50, 2)]
  var bus = Bus(1000, [Device(0x50, [0, 0x12, 0x34])]), observer = Observer {}, spelling = ""
  us = bus.add_master()
  bus.start_recording()
  bus.masters[us].begin(copy messages)
  while bus.masters[us].is_running() {
    (before, seen, due) = (bus.masters[us].pins(), bus.lines, observer.due(messages))
    bus.tick()
    mark = observer.watch(before, seen, bus.masters[us].pins()) else continue
    expect mark == due
    spelling.add(match mark {
      :start => "S"
      :stop => "P"
      :bit(level) => if level { "1" } else { "0" }
      :unclear => "?"
    })
  }

  expect bus.trace.decode() == "S a0+ 01+ S a1+ 12+ 34- P"
  expect spelling == "S 101000001 000000011 S 101000011 111111110 111111111 P".replace(" ", "")
  expect observer.received == [0x12, 0x34]
}

test "a pulse is unclear if its clock was never high, or its data moved" {
  clock_low = Lines { clock: false, data: true }
  var observer = Observer { starts: 1, pulse: 7 }
  expect observer.watch(released, clock_low, clock_low) == :unclear
  expect observer.watch(released, stuck, released) is none
  expect observer.watch(released, released, clock_low) == :unclear
}

test "the stuck device holds the clock as long as it may, and is freed by its last zero" {
  var master = Master(Timing(1000, [], Patience { stretch: 50us })), longest_hold = 0
  var device = StuckDevice { zeros: each(1, 9) }
  master.begin([Message.writing(0x50, [])])
  while master.tick(device.lines).data {
    expect master.is_running()
    device.react(master.pins(), Lines { clock: false, data: true }, master.timing.stretch)
    longest_hold = max(longest_hold, device.held_for)
  }

  expect device.pulses == device.zeros and longest_hold == 50
}

test "the receiver sees where a write was cut off, and counts the pulses of its retries" {
  timing = Timing(1000, [], Patience { quiet: 30us })
  (message, pulse, pulses_since) =
    each((Message.writing(0, [2]), 6, 1), (Message.writing(0, [1]), 7, 2))
  var master = Master(timing), receiver = Receiver {}, fault = released
  for _ in 0..3 {
    master.begin([message])
    receiver.begin()
    while master.is_running() {
      if not master.pins().data { fault = stuck }
      received_tick(edit master, edit receiver, master.pins().joined(fault))
    }

    expect master.finish() fails _
  }

  expect receiver.cut_off == CutOff { pulse, pulses_since }
}

test "the twin carries out each of a request's tries" {
  chip = Chip(0x50, 256, 8, :one_byte, 5ms)
  timing = Timing(1000, [])
  var bus = Bus(1000, [Device.memory(chip, 1ms)])
  var pair = Pair { master: Master(timing), twin: Master(timing) }
  expect pair.begin(:writing(chip, 7, [1, 2]))
  while pair.master.is_running() {
    expect pair.make(:plain(:tick(bus.lines)))
    bus.tick(pair.twin.pins())
  }

  expect pair.master.finish_request() is not none and bus.devices[0].registers[7..9] == [1, 2]
}

test "the auditor times each try's start, and objects to giving up after an early one" {
  timing = Timing(1000, [], Patience { quiet: 30us })
  var pair = Pair { master: Master(timing), twin: Master(timing) }
  var auditor = Auditor { write_ticks: 301 }, starts = List<Int>()
  expect pair.begin(:reading(Chip(0x50, 256, 8, :one_byte, 300us), 0, 1))
  unanswered = Ending.failed(Failure { reason: :no_answer, message: 0, bytes: 0 })
  while pair.master.is_running() {
    expect audited_tick(edit pair, edit auditor, pair.master.pins())
    if auditor.started_at is some(ticks) and not starts.has(ticks) {
      starts.push(ticks)
      expect auditor.allows(unanswered, false, 1) == (starts.size == 3)
    }
  }

  expect starts.size == 3 and starts[1] < 301 <= starts[2]
}

test "a cancel makes the stop due once it binds, but not while a device is sending" {
  messages = [Message.writing(0x50, [0xff]), Message.reading(0x50, 2)]
  expect Observer {}.due(messages, :made) is none

  writing = Observer { starts: 1, pulse: 0, is_address: false }
  expect writing.due(messages, :made) == :bit(true) and writing.due(messages, :binding) == :stop

  reading = Observer { starts: 2, pulse: 0, is_address: false, is_read: true }
  expect reading.due(messages, :binding) == :bit(true)
  acknowledging = Observer { ..reading, pulse: 8, bytes: 1 }
  expect acknowledging.due(messages, :made) == :bit(false)
  expect acknowledging.due(messages, :binding) == :bit(true)
}

test "the auditor objects to a request that ignores a cancel, or makes one up" {
  timing = Timing(1000, [], Patience { quiet: 30us })
  var pair = Pair { master: Master(timing), twin: Master(timing) }
  expect pair.begin(:reading(Chip(0x50, 256, 8, :one_byte, 300us), 0, 1))
  while pair.master.stage != :pausing { _ = pair.tick(pair.master.pins()) }
  is_canceled = each(false, true)
  if not is_canceled { pair.cancel() }
  var auditor = Auditor { write_ticks: 301, paused: 0, is_canceled }
  expect not audited_tick(edit pair, edit auditor, released)
}

test "the bystander counts others' pulses, and finds the eighth bit and the acknowledgment" {
  var master = Master(Timing(1000, [], Patience { quiet: 30us })), bystander = Bystander {}
  var fault = released, has_pulse = List<Bool>()
  master.begin([Message.writing(0, [0x08])])
  while master.is_running() {
    if not master.pins().data { fault = stuck }
    expect bystanders_tick(edit master, edit bystander, fault)
  }

  for _ in 0..5 {
    for clock in [false, true] {
      expect bystanders_tick(edit master, edit bystander, Lines { clock, data: false })
    }

    has_pulse.push(bystander.receiver.cut_off is some(cut_off) and bystander.has_pulse_for(cut_off))
  }

  expect has_pulse == [true, true, false, true, true]
}
