// That a request tries for just as long as a chip's write time, and so ends.

part of proved

// Times a request by the master's pins, and by the outcomes of its tries as the twin gives them.
data Auditor {
  // The fewest ticks that outlast the chip's write time.
  write_ticks: Int,
  // Whether this transaction's first try has started, and the ticks since. A success resets both.
  has_first_try_started: Bool = false,
  waited: Int = 0,
  // What `waited` was when this try started.
  started_at: Int? = none,
  successes: Int = 0,
  // Between two tries, the ticks since the first ended.
  paused: Int? = none,
  is_canceled: Bool = false,
}

// Returns whether the request was right to go on, or to end, after a try that ended like this.
fn Auditor.allows(self, outcome: Ending, goes_on: Bool, transactions: Int) -> Bool {
  :failed(failure) = outcome else return goes_on == (@successes + 1 < transactions)
  is_early = @started_at is some(ticks) and ticks < @write_ticks
  if failure.reason == :no_answer and failure.message == 0 {
    return @started_at is not none and goes_on == is_early
  }

  not goes_on
    or (failure.reason == :lost_arbitration
      and failure.message == 0
      and failure.bytes == 0
      and is_early)
}

// For each transaction, the write time counts from the start of its first try. Whatever came before
// a request, and whatever the wires do during it:
// - After a try whose first address isn't answered, a request goes on exactly if that try started
//   within the write time. So it only gives up on a chip that has had all of that.
// - The only other failure that it goes on after is a loss before any byte was acknowledged, in a
//   try that started within the write time.
// - After a success, it goes on exactly if it has more transactions.
// - Between two tries it pauses for `pause` ticks.
// - Once it's canceled, it's called off wherever it would have gone on, and in a pause, at the next
//   tick. It's called off at no other time.
//
// So it ends: each try does, by `ends_in_time`, a try that's made again has used up some of the
// write time, and only a success renews that.
pub fn tries_until_the_write_time(
  timing: Timing,
  earlier: [AnyCall],
  errand: Errand,
  instants: [Instant],
) -> Bool {
  claim result

  var pair = pair_after(timing, earlier)
  if not pair.begin(errand) { return true }
  chip = match errand {
    :writing(to, _, _) => to
    :reading(from, _, _) => from
  }

  var auditor = Auditor { write_ticks: ticks_beyond(chip.write_time, timing.tick_ns) }
  for instant in instants {
    invariant pair.is_alike() and is_audited(auditor, pair.master)

    if not pair.master.is_running() { return true }
    if instant.cancels {
      pair.cancel()
      auditor.is_canceled = true
    }

    if not audited_tick(edit pair, edit auditor, instant.seen) { return false }
  }

  true
}

fn audited_tick(edit pair: Pair, edit auditor: Auditor, seen: Lines) -> Bool {
  proved require pair.is_alike() and is_audited(auditor, pair.master) and pair.master.is_running()
  claim result
  claim pair.is_alike()
  claim is_audited(auditor, pair.master)

  transactions = pair.master.request?.steps.size else return false
  outcome = pair.tick(seen)
  was_called_off = pair.master.request?.was_called_off else return false
  if was_called_off and (not auditor.is_canceled or pair.master.is_running()) { return false }
  if auditor.started_at is none and not pair.master.pins().data {
    auditor.started_at = auditor.waited
    auditor.has_first_try_started = true
  }

  if auditor.paused is some(ticks) {
    if auditor.is_canceled { return was_called_off and pair.master.pins() == released }
    is_over = pair.twin.is_running() or outcome != :not_yet
    if is_over != (ticks + 1 == pair.master.timing.pause) { return false }
    auditor.paused = if is_over { none } else { ticks + 1 }
  }

  if outcome != :not_yet {
    goes_on = if auditor.is_canceled { was_called_off } else { pair.master.is_running() }
    if pair.master.is_running() and auditor.is_canceled { return false }
    if not auditor.allows(outcome, goes_on, transactions) { return false }
    auditor.started_at = none
    auditor.paused = 0
    if outcome is :received(_) {
      auditor.successes += 1
      auditor.has_first_try_started = false
      auditor.waited = 0
    }
  }

  if auditor.has_first_try_started { auditor.waited += 1 }
  true
}

// What the auditor has counted, and what the request has left to count, add up to each wait.
spec fn is_audited(auditor: Auditor, master: Master) -> Bool {
  if not master.is_running() { return true }
  request = master.request else return false
  transfer = master.transfer
  request.write_ticks == auditor.write_ticks
    and auditor.is_canceled == master.is_canceled
    and not request.was_called_off
    and auditor.waited >= 0
    and (auditor.has_first_try_started or auditor.waited == 0)
    and request.write_left == max(auditor.write_ticks - auditor.waited, 0)
    and request.step == auditor.successes
    and auditor.has_first_try_started == (request.latest_start != :yet_to_come)
    and (master.stage != :pausing or not request.steps[request.step].transfer.messages.is_empty())
    and (auditor.paused is not none) == (master.stage == :pausing)
    and (auditor.paused is not some(ticks) or ticks + 1 + master.pause_left == master.timing.pause)
    and (auditor.started_at is not none) == (master.stage == :transferring)
    and (auditor.started_at is not some(ticks)
      or request.latest_start == if ticks < auditor.write_ticks { :early } else { :late })
    and (master.stage == :pausing or knows_if_answered(transfer))
    and (master.stage == :pausing or transfer.reason() != :canceled or master.is_canceled)
}

// A try that a cancel has shortened is the last, whether it was answered or not.
spec fn knows_if_answered(transfer: Transfer) -> Bool {
  if transfer.reason() == :canceled { return is_winding_down(transfer) }
  transfer.is_answered
      == (transfer.message > 0
        or transfer.stage == :body
        or (transfer.stage == :stop and transfer.reason() != :no_answer))
    and transfer.stage != :declining
    and (transfer.is_answered or transfer.bytes_done == 0)
    and (transfer.reason() is none
      or (transfer.stage == :stop and transfer.reason() is some(:no_answer | :refused)))
}
