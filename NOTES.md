# Notes

## Open questions
None.

## Rules that must always hold
1. The master never makes a clock pulse, high or low, shorter than the slowest attached device allows, however long a device holds the clock.
2. A master that sends a one and sees a zero lets go of both lines before the next bit, and the winner's transaction is unharmed.
3. A partly accepted write reports exactly how many bytes were acknowledged, and a failed transaction gives back every whole byte that it read.
4. A transaction that succeeds wrote its bytes once and in order, and returns the bytes that the device sent.
5. A data line that a reset or a timed-out clock left stuck is freed by the next transaction, and freeing it writes nothing to any device. During a restraint (see README.md), any other stuck device may have to wait for a new or reset master.
6. Every transaction ends, with its data or a failure, and leaves both lines released.
7. A tick is one short step. It never waits, allocates or panics, whatever the wires do.
8. While a fault that cut off a write holds the data low, no number of that master's retries stores anything beyond the one byte that was under way. Nor do two restrained masters' retries.
9. Once that fault has gone, the next transaction works, at whichever pulse the fault began, and whatever clock pulses the master saw others make meanwhile.
10. Every byte that a request reports as saved is in the chip, and with no fault on the wires, a write changes nothing outside its range.
11. A chip that keeps to its write time is never reported as not answering, however long a rival keeps the bus, unless that rival writes to it.
12. Every request ends, with one outcome, and the rules on pulses, yielding, freeing and short ticks hold throughout it.
13. A cancel only affects what was running when it was made, and that still gives exactly one outcome.
14. Whatever is canceled ends, and on a healthy bus, the next transaction or request works.
15. When a write request gives `:canceled`, every page that it counts as acknowledged has had its stop on the wires.
16. The master never follows its start with a stop before it has sent an address.

## Other rules
- The bus is I²C, with 7-bit addresses.
- A master that yields doesn't try again unless its caller asks, since the writes that went before may have taken effect. The exception is a request that loses before the chip has answered.
- The rule on short pulses binds only this master. A rival can always end a high pulse early.
- Where a repeated start or a stop meets a rival's data bit, which I²C leaves undefined, yielding on seeing the conflict is enough.
- A transaction has one stop. A caller who needs another uses two transactions.
- A failure keeps every whole byte that was read. A data line that sticks low under a one is `:lost_arbitration`.
- A pulse that falls between two ticks, as a rival's reset can make, is beyond what the master has to see.
- A read is of at least one byte. A write may be empty, which asks whether the device is there. An empty list succeeds without touching the wires.
- The reserved addresses aren't refused, so a caller can send a general call.
- With no devices listed, the clock runs at the standard 100 kHz.
- A low pulse is at least two ticks, and a high one is a tick longer than it has to be, since it's counted from when it's first seen. So the clock is always somewhat slower than the devices allow.
- A master that hasn't seen a stop, as after a reset, starts only once the wires have been still for `quiet` (1 ms by default). Data that's low for that long under a high clock counts as stuck.
- `stretch` and `quiet` are never less than two clock periods. `stretch` limits each hold of the clock, and each transaction gets all of it, and all of `turn`. A wait is never shorter than was asked for.
- `turn` counts all the time before the start, other than the freeing pulses. So a device that holds the clock for longer than `turn` gives `:bus_busy`, even with no rival.
- Freeing a stuck line ends at the first pulse that finds it high, and is followed by the transaction's own start, with no stop. So a device that only saves on a stop drops a write that the reset cut off. But a reset that lets go of a zero under a high clock is itself a stop, and then such a device saves the whole bytes that it has.
- A transaction never has more than nine freeing pulses. If a restraint ends during it, those that it has made count among them.
- For the restraint, a start or a repeated start counts from when the master pulls the data, even if it's lost to a falling clock. A failure whose own tick sees both lines high leaves no restraint.
- After someone else's pulse, a restrained master makes none in an eighth bit, even of the byte that was under way, and keeps its own for later. A pulse that ends an acknowledgment uses one of its own if it has any. If it has seen no start, or a stop since, others' pulses change nothing.
- A restrained master that misses a pulse between two ticks loses count, and may then need a reset to free the device.
- A transaction with no pulses left looks at the data line for at least two ticks before it fails, since the levels of its first may be from before it was begun.
- A transaction whose stop doesn't reach the wires fails, with the counts that it had reached. If it was stopping for a refusal, that stays the reason.
- Masters that send the very same message at once can both succeed, and the device sees it once.
- A request's try starts when the master pulls the data for its start, and not when it begins to wait for its turn. An address is answered once its acknowledgment's pulse has ended.
- A transaction's first try never counts as starting after the write time, so even a chip whose write time is 0 gets a second.
- A try that isn't answered is made again even if its stop fails. A read's second address isn't waited for.
- A write can fail with all of its bytes saved, if its closing empty write is answered and then loses its stop.
- The pause between a request's transactions always outlasts the wait before a start, so that a rival with the same timing gets in even on a very slow bus. There's none before a request's first try or after its last, and it doesn't use up `turn`.
- An empty request beyond the chip's end is refused. One exactly at the end succeeds.
- A cancel lets the pulse and the byte that are under way finish. A byte, an acknowledgment or a repeated start is under way from the tick that pulls the clock low for it.
- A transaction that's canceled between two messages fails at the second, after 0 bytes.
- A cancel during the freeing pulses ends with the pulse that's under way, and makes no start or stop. It gives `:canceled` even if the data is still low, unless no pulses were left. The next transaction goes on freeing the line.
- If a rival has sent the same bits so far, a cancel's stop meets its next one, as a shorter transaction's would. A rival that's sending a one then loses, and one that's sending a zero wins.
- A canceled request whose try would have been made again fails with `:canceled`, and not with that try's reason.
- A simulated chip's bytes change at the stop, and a stop after a refusal or in the middle of a byte saves the whole bytes that it took. It takes a repeated start as a new transaction, so it answers one that comes after it has saved.
- If a simulated chip's last block is short, offsets and reads wrap within the bytes that it has.
- A simulated device that holds the clock leaves the data line alone until the last tick of the hold.
- A simulated device that's plugged in during a transaction ignores the wires until the next start.
- A simulated master is timed for the devices that are on the bus when it's added.
