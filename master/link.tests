import ../wires { released }
import ./timing { Speed }

// A low pulse is three ticks, and a high one is two from when it's seen.
fn brisk() -> Timing { Timing(1, [Speed { low_ns: 3, high_ns: 2, period_ns: 0 }]) }

fn pulls(drawing: Str, tick: Int) -> Bool { drawing.get(tick) == '_' }

// Sends the symbols while another party does what's drawn, and returns a drawing of the link's own
// clock and data pins, with each symbol's result.
fn play(symbols: [Symbol], clock: Str = "", data: Str = "") -> (Text, Text, List<Progress>) {
  var link = Link.new(), clock_pin = "", data_pin = "", results = List<Progress>()
  for symbol in symbols {
    link.begin(symbol, brisk())
    var progress = Progress.pending
    while progress == :pending {
      other = Lines {
        clock: not pulls(clock, clock_pin.size),
        data: not pulls(data, data_pin.size),
      }

      clock_pin.push(if link.pins().clock { '-' } else { '_' })
      data_pin.push(if link.pins().data { '-' } else { '_' })
      progress = link.step(link.pins().joined(other), brisk())
    }

    results.push(progress)
  }

  (clock_pin, data_pin, results)
}

test "a start, a one, a zero and a stop" {
  (scl, sda, _) = play([:start, :send(true), :send(false), :stop])
  expect scl == "---___---___---___----"
  expect sda == "____------___________-"
}

test "a repeated start raises the data under a low clock, and drops it under a high one" {
  (scl, sda, _) = play([:start, :restart, :send(false)])
  expect scl == "---___-------___---"
  expect sda == "____------_________"
}

test "listening gives the level under the high clock" {
  expect play([:listen, :listen], data: "-_____").2 == [:done(false), :done(true)]
}

test "a clock that's held low still gets its whole high time" {
  (scl, _, _) = play([:listen, :listen], clock: "_______")
  expect scl == "___-------___---"
}

test "an idle link leaves the wires alone" (seen: Lines) {
  var link = Link.new()
  expect link.step(seen, brisk()) == :pending and link.pins() == released
}

test "a one that reads as a zero fails in that tick" {
  lost: List<Progress> = [:failed(:lost_arbitration)]
  expect play([:send(true)], data: "______") == ("___-", "----", lost)
  expect play([:send(true)], data: "-----_") == ("___---", "------", lost)
}

test "a low data line under a low clock is no loss" {
  expect play([:send(true)], clock: "_____", data: "_____").2 == [:done(true)]
}

test "a pulse that a rival ends early is followed by a whole low pulse" {
  (scl, _, results) = play([:listen, :listen], clock: "----_", data: "____")
  expect scl == "___--___---" and results == [:done(false), :done(true)]
}

test "a start that meets a falling clock is lost" {
  expect play([:start], clock: "_").2 == [:failed(:lost_arbitration)]
}
