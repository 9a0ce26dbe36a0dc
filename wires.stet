// The two shared wires. Each has a pull-up resistor, so a party can only pull it low or let it go.

// Either the levels on the wires, or what one party does to them. True is high, or let go.
pub data Lines { clock: Bool, data: Bool }

pub const released = Lines { clock: true, data: true }

// Returns the levels when two parties share the wires. Whoever pulls low wins.
pub fn Lines.joined(self, other: Lines) -> Lines {
  Lines { clock: @clock and other.clock, data: @data and other.data }
}

// The data line may only move under a high clock to start or stop a transaction.
pub type Edge = clock_rose | clock_fell | start | stop

// Returns what it means that the levels went from `before` to these. A change of data under a low
// clock means nothing.
pub fn Lines.edge_from(self, before: Lines) -> Edge? {
  if @clock != before.clock {
    return if @clock { :clock_rose } else { :clock_fell }
  }

  if not @clock or @data == before.data { return none }
  if @data { :stop } else { :start }
}
