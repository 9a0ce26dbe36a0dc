// Splits a write to a memory chip, or a read from one, into transactions, and decides which to try
// next. It knows nothing of the wires.

import ./chip { Chip }
import ./failure { Reason, RequestFailure }
import ./timing { Timing, ticks_beyond }
import ./transfer { Message, Transfer }

// A request was refused, since it passes the chip's end.
pub data PastTheEnd {}

PastTheEnd is Shown {
  fn text(self) -> Text { "the request passes the end of the chip" }
}

// No chip is larger than this, with a block of 65,536 bytes at each of the 128 addresses.
pub type ChipBytes = Size where it <= 128 * 65_536

// One of a request's transactions, and how many of the caller's bytes those before it write.
pub data Step { transfer: Transfer, written_before: ChipBytes = 0 }

// Whether a transaction's latest try started before the write time had passed, or after.
pub type Start = yet_to_come | early | late

// Every transaction is built beforehand, so that no tick has to allocate. The master borrows each
// for a try by swapping it for an empty one, which frees nothing either.
pub type Request {
  pub readonly chip: Chip,
  pub readonly steps: List<Step>,
  pub readonly step: Size = 0,
  pub readonly saved: Size = 0,
  // The chip's write time in ticks, and how much of it is left.
  pub readonly write_ticks: Size,
  pub readonly write_left: Size,
  pub readonly latest_start: Start = :yet_to_come,
  // Whether the master has this step's transaction.
  pub readonly is_trying: Bool = false,
  // Whether a cancel has left out its next try. See `Master.is_canceled`.
  pub readonly was_called_off: Bool = false,
}
  claim @step < @steps.size
  claim every at in @step + 1..@steps.size { @steps[at].transfer.stage == :start }

pub fn Request.writing(chip: Chip, offset: Size, bytes: [u8], timing: Timing) -> Request
    fails PastTheEnd {
  claim fails == (offset + bytes.size > chip.size)
  claim if succeeds and not bytes.is_empty() {
    are_pages(result.steps[..result.steps.size - 1], chip, offset, bytes, bytes.size)
  }

  if bytes.size > chip.size - offset { fail PastTheEnd {} }
  var steps = List<Step>(), done = 0
  while done < bytes.size {
    invariant 0 <= done <= bytes.size and are_pages(steps, chip, offset, bytes, done)

    // None has been tried yet, which `Request.new` requires.
    invariant every step in steps { step.transfer.stage == :start }

    at = offset + done
    size = min(chip.page_size - at % chip.page_size, bytes.size - done)
    page = Message.writing(chip.address_of(at), chip.offset_of(at) + bytes[done..done + size])
    steps.push(Step { transfer: Transfer([page]), written_before: done })
    done += size
  }

  // The chip only answers this once it has saved the last page.
  if done > 0 {
    poll = Message.writing(chip.address_of(offset + done - 1), [])
    steps.push(Step { transfer: Transfer([poll]), written_before: done })
  }

  Request(chip, steps, timing)
}

// These steps write the first `size` of the bytes, each once and in order.
spec fn are_pages(steps: [Step], chip: Chip, offset: Int, bytes: [u8], size: Int) -> Bool {
  (steps.first()?.written_before else size) == 0 and every at in 0..steps.size {
    from = steps[at].written_before
    to = if at + 1 < steps.size { steps[at + 1].written_before } else { size }
    from < to <= bytes.size
      and is_page(steps[at].transfer.messages, chip, offset + from, bytes[from..to])
  }
}

// These messages put the bytes at `at`, and stay within its page, so that the chip wraps none.
spec fn is_page(messages: [Message], chip: Chip, at: Int, bytes: [u8]) -> Bool {
  [message] = messages else return false
  width = chip.offset_width.bytes
  block = message.address - chip.address
  not message.is_read
    and message.bytes.size == width + bytes.size
    and message.bytes[width..] == bytes
    and at
      == if width == 1 {
        256 * block + message.bytes[0]
      } else {
        65_536 * block + 256 * message.bytes[0] + message.bytes[1]
      }
    and at % chip.page_size + bytes.size <= chip.page_size
}

pub fn Request.reading(chip: Chip, offset: Size, size: Size, timing: Timing) -> Request
    fails PastTheEnd {
  claim fails == (offset + size > chip.size)

  if size > chip.size - offset { fail PastTheEnd {} }
  var steps = List<Step>(), at = offset
  while at < offset + size {
    in_block = min(chip.block_size() - at % chip.block_size(), offset + size - at)
    address = chip.address_of(at)
    select = Message.writing(address, chip.offset_of(at))
    steps.push(Step { transfer: Transfer([select, Message.reading(address, in_block)]) })
    at += in_block
  }

  Request(chip, steps, timing)
}

// An empty request has one empty transaction, which succeeds without touching the wires.
fn Request.new(chip: Chip, take steps: List<Step>, timing: Timing) -> Request {
  proved require every step in steps { step.transfer.stage == :start }

  if steps.is_empty() { steps.push(Step { transfer: Transfer([]) }) }
  write_ticks = ticks_beyond(chip.write_time, timing.tick_ns)
  Request { chip, steps, write_ticks, write_left: write_ticks }
}

// Puts the transaction that's to be tried in `transfer`.
pub fn Request.begin_try(edit self, edit transfer: Transfer) {
  swap(edit transfer, edit @steps[@step].transfer)
  transfer.rewind()
  @is_trying = true
}

// It's a try's start that a chip goes by, which a rival can delay for any time after it's begun.
pub fn Request.note_start(edit self) {
  @latest_start = if @write_left > 0 { :early } else { :late }
}

// Takes the transaction back, and returns whether the request goes on to another try.
pub fn Request.end_try(edit self, edit transfer: Transfer) -> Bool {
  (is_answered, reason) = (transfer.is_answered, transfer.reason())
  swap(edit transfer, edit @steps[@step].transfer)
  @is_trying = false
  if not is_answered {
    return reason is some(:no_answer | :lost_arbitration) and @latest_start != :late
  }

  // Each earlier page had its stop, or the request would have ended there.
  @saved = @steps[@step].written_before
  if reason is not none or @step + 1 == @steps.size { return false }
  @step += 1
  @write_left = @write_ticks
  @latest_start = :yet_to_come
  true
}

// Has it fail in place of its next try, whatever became of the last.
pub fn Request.call_off(edit self) { @was_called_off = true }

// The write time counts from the start of a transaction's first try, since the chip may have begun
// to save at any time up to then. The end of a fault that holds the data low is a stop, for one.
pub fn Request.count_tick(edit self) {
  if @latest_start != :yet_to_come and @write_left > 0 { @write_left -= 1 }
}

// Why it failed, once it has ended.
pub fn Request.reason(self) -> Reason? {
  if @was_called_off { :canceled } else { @steps[@step].transfer.reason() }
}

pub fn Request.outcome(self) -> List<u8> fails RequestFailure {
  Step { transfer, written_before } = @steps[@step]
  received = @steps[..@step + 1].flat_map(step => step.transfer.received())
  reason = @reason() else return received

  // Only a transaction's first message is a write, and that begins with the offset.
  written = if transfer.message == 0 { transfer.whole_bytes() } else { 0 }
  acknowledged = written_before + max(written - @chip.offset_width.bytes, 0)
  fail RequestFailure { reason, acknowledged, saved: @saved, received }
}
