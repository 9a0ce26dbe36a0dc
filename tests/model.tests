// Compares the masters with a plain model that works in whole bytes, and has no wires or clock.

import ../simulator { Bus, Device, Holds, Saves }
import ../twowire { Failure, Lines, Master, Message, Reason, fast, released, standard }
import ./controller { Controller, Pace }
import ./helpers { bus_with, expect_legal_timing, tick_to_end, times_of, us }
import ./players { LateMaster, longest_gap }

// With so few choices, rivals often agree for a while, and writes often run out of room.
table Byte | value: u8 {
  zero     | 0
  one      | 1
  two      | 2
  top      | 0x80
  ones     | 0xff
}

table Target | address: u8 {
  first      | 0x50
  second     | 0x51
  missing    | 0x53
}

type Count = Int where 1 <= it <= 3

// A message, and a whole transaction, as the model has them.
type Action = put(Target, List<Byte>) | get(Target, Count)
type Script = List<Action> where 1 <= it.size <= 4

data Outcome { reason: Reason? = none, message: Int = 0, bytes: Int = 0, received: List<u8> = [] }
data Memory { registers: List<u8> = [0x11, 0x80, 0], selected: Int = 0 }

// Returns the traffic that the script should make, and how it should end. It's canceled after its
// start, once `canceled_after` pulses have begun.
fn model(
  edit memories: [Memory; 2],
  saves: Saves,
  script: [Action],
  canceled_after: Int = Int.max_value(),
) -> (Text, Outcome) {
  var traffic = "", received = List<u8>(), pulses_left = canceled_after
  for message, action in script {
    pulses_left -= 9
    (target, direction) = match action {
      :put(to, _) => (to, 0)
      :get(from, _) => (from, 1)
    }

    traffic.add("S {(2 * Int(target.address) + direction).hex(2)}")
    if target == :missing {
      return ("{traffic}- P", Outcome { reason: :no_answer, message, received })
    }

    traffic.add("+ ")
    edit memory = memories[Int(target)]
    before = copy memory.registers
    match action {
      :put(_, bytes) => for at, byte in bytes {
        if pulses_left <= 0 {
          return ("{traffic}P", Outcome { reason: :canceled, message, bytes: at, received })
        }

        pulses_left -= 9
        traffic.add(Int(byte.value).hex(2))
        register = if at == 0 { Int(byte.value) } else { memory.selected }
        if register >= memory.registers.size {
          return ("{traffic}- P", Outcome { reason: :refused, message, bytes: at, received })
        }

        traffic.add("+ ")
        if at > 0 { memory.registers[register] = byte.value }
        memory.selected = if at == 0 { register } else { register + 1 }
      }
      :get(_, count) => for at in 0..count {
        byte = memory.registers.get(memory.selected) else 0xff
        memory.selected += 1
        received.push(byte)
        if pulses_left <= 8 and at + 1 < count {
          ending = Outcome { reason: :canceled, message, bytes: at + 1, received }
          return ("{traffic}{Int(byte).hex(2)}- P", ending)
        }

        pulses_left -= 9
        traffic.add("{Int(byte).hex(2)}{if at + 1 < count { "+" } else { "-" }} ")
      }
    }

    if message + 1 == script.size { break }
    if pulses_left <= 0 {
      return ("{traffic}P", Outcome { reason: :canceled, message: message + 1, received })
    }

    // A repeated start takes a pulse.
    pulses_left -= 1
    if saves == :at_stop { memory.registers = before }
  }

  ("{traffic}P", Outcome { received })
}

fn messages(script: [Action]) -> List<Message> {
  script.map(action => match action {
    :put(target, bytes) => Message.writing(target.address, bytes.map(byte => byte.value))
    :get(target, count) => Message.reading(target.address, count)
  })
}

// Ticks until our transaction ends, and returns its outcome.
fn run_to_outcome(edit bus: Bus) -> Outcome {
  tick_to_end(edit bus)
  outcome_of(edit bus.masters[us])
}

fn outcome_of(edit master: Master) -> Outcome {
  received = master.finish() catch Failure { reason, message, bytes, received: so_far } {
    return Outcome { reason, message, bytes, received: so_far }
  }

  Outcome { received: received else panic("the master had a transaction") }
}

// How the second device holds the clock, and when both save a write.
data Habits { stretch_ticks: u8 = 0, holds: Holds = :after_byte, saves: Saves = :each_byte }

fn devices(habits: Habits) -> List<Device> {
  [
    Device(0x50, Memory {}.registers, fast, saves: habits.saves),
    Device(0x51, Memory {}.registers, standard, habits.stretch_ticks, habits.holds, habits.saves),
  ]
}

fn expect_to_hold(bus: Bus, memories: [Memory; 2]) {
  for at, memory in memories { expect bus.devices[at].registers == memory.registers }
}

test "a lone master does what the model does" (first: Script, second: Script, habits: Habits) {
  var bus = bus_with(devices(habits)), memories = [Memory {}, Memory {}]
  for script in [first, second] {
    bus.start_recording()
    bus.masters[us].begin(messages(script))
    ending = run_to_outcome(edit bus)
    expect (bus.trace.decode(), ending) == model(edit memories, habits.saves, script)
    expect_legal_timing(bus)
  }

  expect_to_hold(bus, memories)
}

test "a lone master does what the model does, however late its timer is" (
  script: Script,
  habits: Habits,
  lateness: List<u8>,
) {
  var bus = Bus(1000, devices(habits)), memories = [Memory {}, Memory {}]
  var late = LateMaster(1, lateness.map(each => Int(each)))
  bus.start_recording()
  late.master.begin(messages(script))
  while late.master.is_running() { bus.tick(late.tick(bus.lines)) }
  expect (bus.trace.decode(), outcome_of(edit late.master))
    == model(edit memories, habits.saves, script)
  expect_legal_timing(bus)
}

// Cancels a script on a copy of a bus that has been carrying it out, and then runs it again.
// Returns how many ticks it took to end.
fn cancel_as_modeled(running: Bus, script: [Action], habits: Habits) -> Int {
  var bus = copy running, memories = [Memory {}, Memory {}]
  expected = if times_of(bus, :start).is_empty() {
    ("", Outcome { reason: :canceled })
  } else {
    model(edit memories, habits.saves, script, times_of(bus, :clock_fell).size)
  }

  bus.masters[us].cancel()
  ending = run_to_outcome(edit bus)
  ticks = bus.ticks - running.ticks
  expect (bus.trace.decode(), ending) == expected
  expect_to_hold(bus, memories)

  bus.masters[us].begin(messages(script))
  (traffic, next_ending) = model(edit memories, habits.saves, script)
  expect run_to_outcome(edit bus) == next_ending
  expect bus.trace.decode() == "{expected.0} {traffic}".trim()
  expect_legal_timing(bus)
  ticks
}

test "a canceled master does what the model does" (script: Script, habits: Habits, moment: u16) {
  var bus = bus_with(devices(habits))
  bus.masters[us].begin(messages(script))
  var uncanceled = copy bus
  _ = run_to_outcome(edit uncanceled)
  for _ in 0..Int(moment) % uncanceled.ticks { bus.tick() }
  _ = cancel_as_modeled(bus, script, habits)
}

test "at whichever tick it's canceled, it does what the model does, within 300 µs" {
  script: Script = each(
    [:put(:first, [:zero, :top]), :get(:first, 3)],
    [:get(:second, 2), :put(:second, [:two, :one, :ones])],
    [:put(:first, []), :get(:missing, 1)],
  )

  habits = Habits { saves: each(Saves.all) }
  var bus = bus_with(devices(habits))
  bus.masters[us].begin(messages(script))
  while bus.masters[us].is_running() {
    expect cancel_as_modeled(bus, script, habits) <= 300
    bus.tick()
  }
}

// `period` is its timer's, in microseconds, and `delay` is how much later than the others it's
// ready. Its ticks are late by `lateness`, as far as the rivals' pulses allow.
data Contender { script: Script, period: Count, delay: u8, lateness: List<u8> = [] }

fn Contender.player(self) -> LateMaster {
  LateMaster(@period, @lateness.map(each => each % (longest_gap - @period + 1)))
}

// How a contender's last try ended, and how many stops the wires had carried by then.
data Ending { outcome: Outcome, stops: Int }

// Runs them all at once, after they've all seen the bus quiet. Those that lose try again.
fn compete(edit bus: Bus, contenders: [Contender]) -> List<Ending> {
  var players = contenders.map(each => each.player()), endings = List<Ending?>()
  endings.grow_by(contenders.size, none)
  for tick in -4200..1_000_000 {
    var pins = released
    for at, contender in contenders {
      edit player = players[at]
      if tick == contender.delay { player.master.begin(messages(contender.script)) }
      if tick >= contender.delay and endings[at] is none {
        endings[at] = settle(edit player, contender, bus)
      }

      pins = pins.joined(player.tick(bus.lines))
    }

    if endings.all(each => each is not none) { return endings.filter_map(each => each) }
    bus.tick(pins)
  }

  panic("a contender never finished")
}

// Returns how its transaction ended, if it has. If it lost, it tries again instead.
fn settle(edit player: LateMaster, contender: Contender, bus: Bus) -> Ending? {
  if player.master.is_running() { return none }
  outcome = outcome_of(edit player.master)
  if outcome.reason == :lost_arbitration {
    player.master.begin(messages(contender.script))
    return none
  }

  stops = stops_on(bus)
  expect stops > 0
  Ending { outcome, stops }
}

fn stops_on(bus: Bus) -> Int { bus.trace.decode().count("P") }

fn expect_one_at_a_time(contenders: [Contender], habits: Habits) {
  var bus = bus_with(devices(habits), masters: 0)
  endings = compete(edit bus, contenders)

  // Every transaction on the wires is the whole of some contender's, with no trace of the losers.
  var memories = [Memory {}, Memory {}], transactions = List<Text>()
  for stops in 1..=(endings.map(each => each.stops).max() else 0) {
    before = copy memories
    var traffic = Set<Text>()
    for at, ending in endings {
      if ending.stops != stops { continue }
      memories = copy before
      (spelling, expected) = model(edit memories, habits.saves, contenders[at].script)
      expect ending.outcome == expected
      traffic.add(spelling)
    }

    expect traffic.size == 1
    transactions.append(traffic.keys())
  }

  expect bus.trace.decode() == transactions.join(" ")
  expect_to_hold(bus, memories)
  expect_legal_timing(bus)
}

test "three masters at once act as if they had taken turns" (
  contenders: [Contender; 3],
  habits: Habits,
) {
  expect_one_at_a_time(contenders, Habits { ..habits, stretch_ticks: habits.stretch_ticks % 16 })
}

// Generated rivals seldom agree as far as a stop or a repeated start, where the hard cases are.
fn partings() -> List<Script> {
  shared_write: Action = :put(:first, [:zero])
  [
    [shared_write],
    [shared_write, :get(:first, 1)],
    [shared_write, :get(:first, 2)],
    [shared_write, :get(:first, 1), :get(:first, 1)],
    [:put(:first, [:zero, :one])],
    [:put(:first, [:zero, :ones])],
  ]
}

test "every way for two masters to part after a shared byte" {
  ours = Contender { script: each(partings()), period: each(1..=3), delay: 0 }
  theirs = Contender { script: each(partings()), period: each(1..=3), delay: each(0, 1) }
  expect_one_at_a_time([ours, theirs], Habits { saves: each(Saves.all) })
}

test "two masters part cleanly when their timers run late" {
  ours = Contender {
    script: each(partings()),
    period: 1,
    delay: 0,
    lateness: each([3], [0, 3], [1, 0, 3, 2]),
  }

  theirs = Contender {
    script: each(partings()),
    period: each(1, 2),
    delay: 0,
    lateness: each([0], [2, 0, 0]),
  }

  expect_one_at_a_time([ours, theirs], Habits {})
}

// The first two are as quick as the standard allows. The others are far slower than the master.
table Style  | pace: Pace {
  short_high | Pace { low: 6, high: 4, hold: 0 }
  short_low  | Pace { low: 5, high: 5, hold: 4 }
  long_high  | Pace { low: 5, high: 90, hold: 0 }
  long_low   | Pace { low: 70, high: 4, hold: 69 }
}

// Runs one master against a controller that's ready at once. Whichever loses tries again. Returns
// how the master ended, and how many stops the wires had carried when the controller did.
fn compete_with_controller(
  edit bus: Bus,
  ours: Contender,
  theirs: Script,
  pace: Pace,
) -> (Ending, Int) {
  var player = ours.player(), controller = Controller(pace)
  var ending: Ending? = none, their_stops: Int? = none
  for tick in -4200..1_000_000 {
    if tick == ours.delay { player.master.begin(messages(ours.script)) }
    if tick == 0 or controller.has_lost { controller.begin(messages(theirs)) }
    if tick >= ours.delay and ending is none { ending = settle(edit player, ours, bus) }
    if tick >= 0 and their_stops is none and not controller.is_running() {
      their_stops = stops_on(bus)
    }

    if ending is some(ended) and their_stops is some(stops) { return (ended, stops) }
    bus.tick(player.tick(bus.lines).joined(controller.tick(bus.lines)))
  }

  panic("the master or the controller never finished")
}

fn expect_to_share(ours: Contender, theirs: Script, style: Style, habits: Habits) {
  var bus = bus_with(devices(habits), masters: 0)
  (ending, their_stops) = compete_with_controller(edit bus, ours, theirs, style.pace)

  // If they ended at the same stop, they sent the same transaction, and the devices saw it once.
  var memories = [Memory {}, Memory {}], transactions = List<Text>()
  expect min(ending.stops, their_stops) == 1
  if their_stops < ending.stops {
    transactions.push(model(edit memories, habits.saves, theirs).0)
  }

  var memories_before = copy memories
  (spelling, expected) = model(edit memories, habits.saves, ours.script)
  transactions.push(spelling)
  if their_stops == ending.stops {
    expect model(edit memories_before, habits.saves, theirs).0 == spelling
  }

  if their_stops > ending.stops {
    transactions.push(model(edit memories, habits.saves, theirs).0)
  }

  expect ending.outcome == expected and bus.trace.decode() == transactions.join(" ")
  expect_to_hold(bus, memories)
  expect_legal_timing(bus)
}

test "a master and a controller of another make act as if they had taken turns" (
  ours: Contender,
  theirs: Script,
  style: Style,
  habits: Habits,
) {
  expect_to_share(ours, theirs, style, Habits {
    ..habits,
    stretch_ticks: habits.stretch_ticks % 16,
  })
}

test "every way for a master and a controller to part after a shared byte" {
  (period, lateness) = each((1, [u8(0)]), (3, [0]), (1, [3]))
  ours = Contender { script: each(partings()), period, delay: 0, lateness }
  expect_to_share(ours, each(partings()), each(Style.all), Habits { saves: :at_stop })
}

data Burst { pull: Lines, ticks: u8 }

test "under endless noise a transaction still ends, and then the bus works" (
  script: Script,
  first: Burst,
  rest: List<Burst>,
) {
  var bus = bus_with(devices(Habits {}))
  bus.masters[us].begin(messages(script))
  while bus.masters[us].is_running() {
    expect bus.ticks < 1_000_000
    for burst in [first] + rest {
      for _ in 0..=Int(burst.ticks) { bus.tick(burst.pull) }
    }
  }

  expect bus.masters[us].pins() == released
  _ = run_to_outcome(edit bus)
  for _ in 0..3 { bus.tick() }
  bus.masters[us].begin(messages([:put(:first, [:zero]), :get(:first, 3)]))
  expect run_to_outcome(edit bus) == Outcome { received: bus.devices[0].registers }
}
