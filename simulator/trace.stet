// A logic analyzer. It records the wires, and works out from them alone what happened.

import ../twowire { Edge, Lines, released }

pub data Change { tick: Size, lines: Lines }

pub type Trace {
  // The levels that the wires already had when it began.
  pub readonly initial: Lines,
  pub readonly changes: List<Change> = [],
  pub readonly ticks: Size = 0,
}

pub fn Trace.new(initial: Lines = released) -> Trace { Trace { initial } }

// Adds the levels for one more tick.
pub fn Trace.record(edit self, lines: Lines) {
  if lines != @lines_before(@changes.size) { @changes.push(Change { tick: @ticks, lines }) }
  @ticks += 1
}

// Returns the fewest ticks from an edge of one kind to a later edge of another, or none if that
// never happened. From :clock_fell to :clock_rose, for example, is the shortest low pulse.
pub fn Trace.shortest(self, from: Edge, to: Edge) -> Int? {
  var since: Int? = none, best: Int? = none
  for at, change in @changes {
    edge = @edge_at(at)
    if edge == to and since is some(tick) {
      gap = change.tick - tick
      best = min(best else gap, gap)
    }

    if edge == from { since = change.tick }
  }

  best
}

// Decodes the traffic, as in "S a0+ 07- P". S is a start and P a stop. Each byte is in hex, with +
// if it was acknowledged and - if not. Pulses that make no whole byte are counted, as in "(3)", and
// so are those that follow no start, since there's no telling where their bytes begin.
pub fn Trace.decode(self) -> Text {
  var words = List<Text>(), bits = List<Bool>(), level: Bool? = none, is_started = false
  for at, change in @changes {
    edge = @edge_at(at) else continue
    match edge {
      :clock_rose => level = change.lines.data
      :clock_fell => if level.take() is some(bit) { bits.push(bit) }
      :start | :stop => {
        words.append(describe_bits(bits, is_started))
        is_started = edge == :start
        words.push(if is_started { "S" } else { "P" })
        bits.clear()
        level = none
      }
    }
  }

  (words + describe_bits(bits, is_started)).join(" ")
}

fn describe_bits(bits: [Bool], is_started: Bool) -> List<Text> {
  if not is_started and not bits.is_empty() { return ["({bits.size})"] }
  bits.chunks(9).map(pulses => {
    if pulses.size < 9 { return "({pulses.size})" }
    var byte = 0
    for bit in pulses[..8] {
      byte = 2 * byte + if bit { 1 } else { 0 }
    }

    "{byte.hex(2)}{if pulses[8] { "-" } else { "+" }}"
  })
}

// Draws the two wires from one tick up to another, with a column for each tick.
pub fn Trace.draw(self, from: Size, to: Size) -> Text {
  var clock_row = "clock ", data_row = "data  "
  for tick in from..min(to, @ticks) {
    lines = @lines_before(@changes.partition_point(change => change.tick <= tick))
    clock_row.add(if lines.clock { "‾" } else { "_" })
    data_row.add(if lines.data { "‾" } else { "_" })
  }

  "{clock_row}\n{data_row}"
}

fn Trace.lines_before(self, at: Size) -> Lines {
  if at == 0 { @initial } else { @changes[at - 1].lines }
}

fn Trace.edge_at(self, at: Size) -> Edge? { @changes[at].lines.edge_from(@lines_before(at)) }
