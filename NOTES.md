# Notes

## Open questions
None.

## Rules that must always hold
These use README.md's terms, and take any rival to be set up as it asks.

1. **Pulses.** The master never makes a clock pulse, high or low, shorter than the slowest attached device allows, however long a device holds the clock.
2. **Yielding.** A master that sends a one and sees a zero lets go of both lines before the next bit, and the winner's transaction is unharmed.
3. **Counts.** A partly accepted write reports exactly how many bytes were acknowledged, and a failed transaction gives back every whole byte that it read.
4. **Success.** A transaction that succeeds sent its bytes once and in order, and returns the bytes that were on the data line. Unless a fault or a spike disturbed it, those are the bytes that the device took and sent. A chip that saves at the stop still drops a write that another message follows.
5. **Freeing.** The master frees a stuck data line without harming the device.
    - A line that a reset or a timed-out clock left stuck is freed by the next transaction, and freeing it writes nothing to any device.
    - While a fault that cut off a write holds the data low, no number of retries by restrained masters stores anything beyond the one byte that was under way.
    - Once that fault has gone, the next transaction works, at whichever pulse the fault began, and whatever clock pulses the master saw others make meanwhile.
    - There are two exceptions, in which a restraint can leave the line stuck until a master is new or reset. One is that the master missed a spike. The other is that the device is stuck for another reason than that write, as when a reset interrupts a read and the next start is lost to a clock fault.
6. **Ending.** Every transaction and every request ends, canceled or not, with exactly one outcome, and leaves both lines released. A cancel only affects what was running when it was made, and on a healthy bus, the next transaction or request works.
7. **Ticks.** A tick is one short step. It never waits, allocates or panics, whatever the wires do.
8. **Stops.** The master never follows its start with a stop before it has sent an address.
9. **Saved bytes.** Every byte that a request reports as saved is in the chip, unless a fault forged an acknowledgment or there was a spike. With no fault and no spike on the wires, a write changes nothing outside its range. When it gives `:canceled`, every page that it counts as acknowledged has had its stop on the wires.
10. **Waiting for a chip.** A request never reports a chip that keeps to its write time as not answering, however long a rival keeps the bus, unless that rival writes to the chip, or a fault or a spike disturbs one of the request's tries.

## Other rules
### Messages and timing
- A read is of at least one byte. A write may be empty, which asks whether the device is there. An empty list succeeds without touching the wires.
- If a transaction's stop doesn't reach the wires, it fails with the counts that it had reached. If it was stopping for a refusal, that stays the reason.
- The reserved addresses aren't refused, so a caller can send a general call.
- Masters that send the very same message at once can both succeed, and the device sees it once.
- With no devices listed, the clock runs at the standard 100 kHz.
- A low pulse is at least two ticks, and a high one is a tick longer than it has to be, since it's counted from when it's first seen. So the clock is always somewhat slower than the devices allow.
- `stretch` and `quiet` are never less than two clock periods, and a wait is never shorter than was asked for.
- `turn` counts all the time before the start, other than the freeing pulses. So a device that holds the clock for longer than `turn` gives `:bus_busy`, even with no rival.

### Freeing and the restraint
- No stop follows the freeing pulses, so a device that only saves on a stop drops a write that a reset interrupted. But a reset that lets go of a zero under a high clock is itself a stop, and then such a device saves the whole bytes that it has.
- If a restraint ends during a transaction, the freeing pulses that it has made count among its nine.
- For the restraint, a start or a repeated start counts from when the master pulls the data, even if it's lost to a falling clock. A failure whose own tick sees both lines high leaves no restraint.
- After someone else's pulse, a restrained master makes none in an eighth bit, even of the byte that was under way, and keeps its own for later. A pulse that ends an acknowledgment uses one of its own if it has any. If it has seen no start, or a stop since, others' pulses change nothing.
- A transaction with no pulses left looks at the data line for at least two ticks before it fails, since the levels of its first may be from before it was begun.

### Requests
- A try starts when the master pulls the data for its start, and not when it begins to wait for its turn. An address is answered once its acknowledgment's pulse has ended.
- A transaction's first try never counts as starting after the write time, so even a chip whose write time is 0 gets a second.
- A try that isn't answered is made again even if its stop fails. A read's second address isn't waited for.
- A write can fail with all of its bytes saved, if its closing write is answered and then loses its stop.
- The pause always outlasts the wait before a start, so that a rival with the same timing gets in even on a very slow bus. There's none before a request's first try or after its last, and it doesn't use up `turn`.
- An empty request beyond the chip's end is refused. One exactly at the end succeeds.

### Canceling
- A byte, an acknowledgment or a repeated start is under way from the tick that pulls the clock low for it.
- A transaction that's canceled between two messages fails at the second, after 0 bytes.
- A cancel during the freeing pulses ends with the pulse that's under way, and makes no start or stop. It gives `:canceled` even if the data is still low, unless no pulses were left. The next transaction goes on freeing the line.
- If a rival has sent the same bits so far, a cancel's stop meets its next one, as a shorter transaction's would. A rival that's sending a one then loses, and one that's sending a zero wins.

### The simulator
- A chip's bytes change at the stop, and a stop after a refusal or in the middle of a byte saves the whole bytes that it took. It takes a repeated start as a new transaction, so it answers one that comes after it has saved.
- If a chip's last block is short, offsets and reads wrap within the bytes that it has.
- A device that holds the clock leaves the data line alone until the last tick of the hold.
- A device that's plugged in during a transaction ignores the wires until the next start.
- A master is timed for the devices that are on the bus when it's added.
