// Masters that race for the bus with a script each, and try again when they lose.

import ../simulator { Bus }
import ./model { Action, Count, Outcome, Script }
import ./players { LateMaster, longest_gap }
import ./scripts { messages, outcome_of }

// `period` is its timer's, in microseconds, and `delay` is how much later than the others it's
// ready. Its ticks are late by `lateness`, as far as the rivals' pulses allow.
pub data Contender { script: Script, period: Count, delay: u8, lateness: List<u8> = [] }

pub fn Contender.player(self) -> LateMaster {
  LateMaster(@period, @lateness.map(each => each % (longest_gap - @period + 1)))
}

// How a contender's last try ended, and how many stops the wires had carried by then.
pub data Ending { outcome: Outcome, stops: Int }

// Returns how its transaction ended, if it has. If it lost, it tries again instead.
pub fn settle(edit player: LateMaster, contender: Contender, bus: Bus) -> Ending? {
  if player.master.is_running() { return none }
  outcome = outcome_of(edit player.master)
  if outcome.reason == :lost_arbitration {
    player.master.begin(messages(contender.script))
    return none
  }

  stops = stops_on(bus)
  expect stops > 0
  Ending { outcome, stops }
}

pub fn stops_on(bus: Bus) -> Int { bus.trace.decode().count("P") }

// Generated rivals seldom agree as far as a stop or a repeated start, where the hard cases are.
pub fn partings() -> List<Script> {
  shared_write: Action = :put(:first, [:zero])
  [
    [shared_write],
    [shared_write, :get(:first, 1)],
    [shared_write, :get(:first, 2)],
    [shared_write, :get(:first, 1), :get(:first, 1)],
    [:put(:first, [:zero, :one])],
    [:put(:first, [:zero, :ones])],
  ]
}
