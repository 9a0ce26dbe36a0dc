// What a request's outcome is made from.

part of proved

// Whatever came before it, and whatever the wires do during it:
// - A request only moves on from a transaction when a try of that succeeds.
// - It ends with its last try's reason, unless it's called off. Then its reason is :canceled, and
//   the transaction that it had reached has no bytes to count.
//
// By `yields_and_counts`, a try only succeeds, or gives :canceled after its start, if its stop was
// seen. So when a request gives :canceled, each page that has bytes to count has had its stop.
pub fn ends_as_its_last_try(
  timing: Timing,
  earlier: [AnyCall],
  errand: Errand,
  instants: [Instant],
) -> Bool {
  claim result

  var pair = pair_after(timing, earlier)
  if not pair.begin(errand) { return true }
  if pair.master.request?.step != 0 { return false }
  for instant in instants {
    invariant pair.is_alike() and can_be_called_off(pair.master)

    if not pair.master.is_running() { return true }
    if instant.cancels { pair.cancel() }
    if not concluding_tick(edit pair, instant.seen) { return false }
  }

  true
}

fn concluding_tick(edit pair: Pair, seen: Lines) -> Bool {
  proved require pair.is_alike() and can_be_called_off(pair.master) and pair.master.is_running()
  spec stage = old pair.master.stage
  claim result by { cases stage }
  claim pair.is_alike()
  claim can_be_called_off(pair.master) by { cases stage }

  step = pair.master.request?.step else return false
  outcome = pair.tick(seen)
  request = pair.master.request else return false
  if request.step != step and not (request.step == step + 1 and outcome is :received(_)) {
    return false
  }

  if pair.master.is_running() { return true }
  if request.was_called_off {
    return request.reason() == :canceled and request.steps[request.step].transfer.whole_bytes() == 0
  }

  match outcome {
    :not_yet => false
    :received(_) => request.reason() is none
    :failed(failure) => request.reason() == failure.reason
  }
}

// Between tries, the transaction that's to come has no bytes to count.
spec fn can_be_called_off(master: Master) -> Bool {
  if not master.is_running() { return true }
  request = master.request else return false
  next = request.steps[request.step].transfer
  not request.was_called_off
    and (master.stage != :pausing or (not next.messages.is_empty() and next.whole_bytes() == 0))
}
