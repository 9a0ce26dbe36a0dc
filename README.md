# twowire
A bit-banged master for a two-wire bus (I²C, with 7-bit addresses). It turns a list of reads and writes into edges, one short step for each timer tick. It waits for a device that holds the clock, yields to a rival master, and frees a data line that a reset left stuck. Each transaction returns its data or a precise failure, and one request writes or reads any range of a memory chip. Either can be canceled. Simulated wires, devices and a logic analyzer come with it.

Add it to a project with `stet add DIR local/twowire`.

## On simulated wires
```stet
import local/twowire { Message }
import local/twowire/simulator { Bus, Device }

fn main() {
  var bus = Bus(1000, [Device(0x50, [10, 20, 30])])  // A tick is 1000 ns.
  master = bus.add_master()
  bus.start_recording()

  // Select register 1, and read two bytes from there.
  bytes = bus.run(master, [Message.writing(0x50, [1]), Message.reading(0x50, 2)])
  Console.print("{bytes[0]} {bytes[1]}")  // 20 30
  Console.print(bus.trace.decode())  // S a0+ 01+ S a1+ 14+ 1e- P
}
```
demo/main.stet goes on to a partial write, a slow device, a rival and a reset, and draws the wires. Build it with `stet build demo/main.stet -o tmp/demo`. A `Device` can hold the clock after each byte, before its acknowledgment or before every bit (`holds`), and can save a write only at the stop (`saves`). To add a fault or a device of your own, pass what it does to the wires to `bus.tick`.

## On your own pins
The master touches no hardware. In `Lines`, false is low, and true is high or let go. Never drive a pin high, and read both pins at the same instant.
```stet
import local/twowire { Lines, Master, Message, Timing, fast, standard }

port Board {
  wait_for_tick()
  read_pins() -> Lines
  set_pins(pins: Lines)
}

// Give the shortest time between two ticks, and the speed of every device on the bus.
fn new_master() -> Master { Master(Timing(1000, [standard, fast])) }

fn read_temperature(edit master: Master) -> List<u8> {
  master.begin([Message.writing(0x48, [0]), Message.reading(0x48, 2)])
  loop {
    Board.wait_for_tick()
    Board.set_pins(master.tick(Board.read_pins()))
    if master.finish() is some(bytes) { return bytes }
  }
}
```
`begin` and `finish` may allocate, but `tick` never does, so it suits an interrupt handler. If there's a rival master:
- Keep ticking between transactions, since that's how the master knows who has the bus.
- Leave no more time between two ticks, even when one is late, than the rival's shortest pulse or its shortest pause before or after a start or a stop. At the standard speed, that can be 4 µs, however slow its clock is. Otherwise the master can miss something, and report a loss for a write that went through.
- Keep `quiet` longer than the rival's high pulses, or the master will break in on it.
- Set the rival up for the slowest device too. Nothing can stop it from ending a high pulse early.
- Avoid transactions that are the same as the rival's up to where one has a repeated start and the other has more data. I²C leaves that undefined, and it can spoil both.
- A rival that's reset while both are sending the same bits can make a pulse too short for the master to see. That can shift the bits of a write, or of a read that still succeeds.

## Failures
A `Failure` has a `reason`, the position of the `message` that was under way, how many of its `bytes` were acknowledged or read, and all that was `received` up to then. A plain transaction is never retried.

| Reason | Meaning |
|-|-|
| `:no_answer` | No device acknowledged the address. |
| `:refused` | The device refused the byte after those that are counted. |
| `:lost_arbitration` | A rival won the bus, or something else pulled the data low as a rival would. |
| `:glitch` | The data line moved in the middle of a device's bit. |
| `:clock_held` | The clock was held low for longer than `stretch`, which is 100 ms by default. |
| `:data_stuck` | The data line stayed low through all the freeing pulses that were allowed, or at the stop. |
| `:bus_busy` | Others kept the bus for longer than `turn`, which is 1 s by default. |
| `:canceled` | You canceled it. See Canceling, below. |

When a write is cut off, the device may have taken the next byte without the master seeing it acknowledged. A byte that's read counts once its eight bits have come. `received` is what was on the data line, so a fault that pulls the line low puts zeros in it. To change the limits, pass a `Patience` to `Timing`.

### Retrying on a stuck data line
A transaction has nine pulses to free the data line. But if it's a fault that holds the line low, a device that was being written to would take those as a byte of zeros. So the master holds back after a transaction is *cut off*, which means that it failed after its start, and its stop didn't reach the wires.
- All later transactions together get one freeing pulse, which ends an acknowledgment. They get two if it was cut off in the eighth bit of a byte or an address, and the device may then store that byte as the wires carried it.
- If a rival or the fault pulses the clock meanwhile, the master counts where that leaves the device. It then always has a pulse to end an acknowledgment, and makes none that would complete a byte. Keep ticking between transactions, so that it sees those pulses.
- With no pulse to make, a transaction that finds the data stuck fails with `:data_stuck`, at message 0 after 0 bytes, and moves neither pin.
- This restraint ends at the first tick that sees both lines high, in a transaction or between two.
- There's none if it was cut off in a read, from when all eight bits of the address have gone out up to the next start, since the device may be sending.
- A new or reset master has no restraint. **To force nine pulses,** make a new `Master`, or call `bus.reset_master` in the simulator. Any other device that's stuck during a restraint may have to wait for those.

### What can lose a device's data
- **Nine pulses while a fault that cut off a write holds the data low.** Those that you force, or those of a master with no restraint, can still write zeros. So can the fault, if it pulses the clock too.
- **Putting a message after a write to a chip that saves at the stop.** The chip acknowledges the write and drops it, and the transaction succeeds.

## Memory chips
A memory chip wraps a write round within its page, and doesn't answer while it saves. A *request* does the splitting and the waiting for you.
```stet
import local/twowire { Chip }
import local/twowire/simulator { Bus, Device }

fn main() {
  // Its address, size, page size, offset width and longest write time.
  chip = Chip(0x50, 256, 8, :one_byte, 5ms)
  var bus = Bus(1000, [Device.memory(chip, 3ms)])  // It really takes 3 ms.
  master = bus.add_master()

  bus.write_chip(master, chip, 6, "across pages")
  Console.print(bus.read_chip(master, chip, 6, 12).utf8_lossy())  // across pages
  Console.print("{bus.devices[0].save_count} saves")  // 3 saves
}
```
On your own pins, call `master.begin_write(chip, offset, bytes)` or `master.begin_read(chip, offset, size)`, and tick as above until `master.finish_request()` gives the outcome. `finish` is only for plain transactions, and a master has one request or transaction at a time. Beginning a request allocates a copy of the bytes, and about 140 more for each page.

An offset of `:one_byte` or `:two_bytes` reaches one *block*, of 256 or 65,536 bytes, and block n answers at the address plus n. `Chip` fails with `BadChip` unless the page size is a power of two no larger than a block, the size is one or more whole pages, and every block's address fits seven bits. A request that passes the chip's end fails with `PastTheEnd` as you begin it, and an empty one succeeds. Neither touches the wires.

- A write makes one transaction for each page, and then an empty write, so success means that everything is saved. A read makes one for each block.
- If a transaction's first address isn't answered, or the bus is lost before that answer, it's tried again. The last try is the first that starts after the write time has passed. For each transaction, that counts from the start of its first try.
- Any other failure ends the request at once. Each try is an ordinary transaction, with its own patience and freeing pulses, under any restraint.
- Between transactions, the master lets a rival in for `pause`, which is part of its `Patience` and is 100 µs by default.

A `RequestFailure` has a `reason`. For a write, it says how many of your bytes were `acknowledged`, and how many are `saved`. A page counts as saved once its stop has reached the wires and the chip has answered since. After `:canceled`, go on from `acknowledged` (see Canceling, below). After any other failure, the chip may have stored more than either count, or dropped bytes that it acknowledged, so write again from `saved` on. For a read, `received` has every whole byte that was read. Both counts, and success itself, trust the acknowledgments on the wires. Any fault that pulls the data low can forge one.

`Device.memory` starts full of ff, wraps writes within their page and reads within their block, saves at the stop, and ignores a transaction that starts while it's saving. Its bytes are its `registers`. Set `protected_from` to have it refuse data from an offset on. Like any `Device`, it takes a speed and can hold the clock.

## Canceling
Call `master.cancel()` between any two ticks. It returns at once, so go on ticking, and take the outcome as usual.
```stet
import local/twowire { Chip }
import local/twowire/simulator { Bus, Device }

fn main() {
  chip = Chip(0x50, 256, 8, :one_byte, 5ms)
  var bus = Bus(1000, [Device.memory(chip, 3ms)])
  master = bus.add_master()

  bus.masters[master].begin_write(chip, 6, "across pages")
  for _ in 0..6000 { bus.tick() }
  bus.masters[master].cancel()
  _ = bus.finish_request(master) catch failure {
    Console.print("{failure}")  // it was canceled (10 acknowledged, 2 saved, 0 read)
    none
  }
}
```
- If it hasn't touched the wires yet, or is a request between two tries, it ends at the next tick, and moves no pin.
- If it has made its start, it finishes the byte that it has begun, and then makes its stop. A start or a repeated start that's under way is followed by its whole address. A read may take one more byte, since a device that has answered sends until a byte is left unacknowledged. Alone on a healthy bus, at the standard speed with a tick of 1 µs, it ends within 300 µs. It still waits for a held clock, for up to `stretch`.
- A request makes no more tries, and doesn't wait for the chip to save. So the chip may not answer a plain transaction for its write time, but the next request waits for it.
- It fails with `:canceled`, and the usual counts and bytes. But if it would have ended just there anyway, in success or for another reason, that's its outcome. The bytes that a device acknowledged aren't undone, and a chip saves them at the stop.
- If its stop, or the acknowledgment that it leaves out of a read, meets a rival or a stuck line, it fails for that reason instead. A refusal still keeps its reason, and a request whose try would have been made again still gives `:canceled`.
- Canceling again, or when nothing is running, does nothing.

**To go on with a write that gave `:canceled`, begin it again from `acknowledged`,** since the chip saves all of those bytes. Going on from `saved` writes a page twice, and with frequent cancels may wear it out and never get past it. If a canceled write fails for any other reason, go on from `saved`.

**The chip may still be saving even when nothing is left to write,** and an empty request doesn't wait for it. So before you cut its power, wait for its write time, or request a read of a byte.

`cancel` is a call on the master like any other, so don't let it interrupt a `tick`.

## What's proved
These hold for any calls, including a cancel at any tick, whatever others do to the wires. They're about one master's pins and the levels that it sees at its ticks, and not about what devices make of them. They assume that ticks are never closer together than you said. A reset makes a new master, and can cut the old one's pulse short. The laws are in laws/, in the files named here.

Rules about an outcome are for plain transactions. **A request's outcome is only tested,** including whether it reports success.

**Timing** (pulses, spacing)
- No low pulse that the master makes, and no high pulse that it ends, is shorter than any listed device allows. That includes the pulses that free a stuck line.
- The clock's period is never too short either, unless someone else ends the high pulse. This rule and the next assume that a line which the master pulls reads as low.
- Before a start, both lines are high for a low pulse's time. After a start and before a stop, the clock is high for a high pulse's time, unless someone else pulls it. A bit is in place for half a low pulse before the master lets go of the clock.
- With no transaction running, it pulls neither line. It never moves both pins in one tick.

**Data** (messages, reads, traffic)
- The starts, bits and stop on its pins are your messages, once and in order, as far as a cancel lets them go. Only a stop follows a refusal. It never ends a bit before it has seen the clock high, or goes on after the data has moved in the middle of a device's bit.
- A transaction succeeds exactly when its stop is seen on the wires, nothing was refused, and all of it was sent. Only a refusal or a cancel brings the stop sooner.
- It returns just the bytes that were on the data line in its reads, and so does a failure's `received`, up to the last whole byte.
- A failed write's count is exactly the acknowledgments that were on the wires for that message's bytes. `:no_answer` and `:refused` are reported exactly when they happened.

**Rivals and waiting** (traffic, patience)
- Once it has sent a one and seen a zero, it pulls neither line for the rest of the transaction, from that very tick. It reports `:lost_arbitration`.
- The only other time that it reports a loss is when someone else ends a high pulse. So a device that holds the clock, acknowledges or sends a zero is never taken for a rival.
- It starts only after a stop, or once both lines have been high for `quiet`. It begins to free the data line only once that has been low under a high clock for `quiet`.
- It reports `:clock_held` only after all of `stretch`, `:bus_busy` only after all of `turn`, and `:data_stuck` only after nine pulses, or all of `quiet` at the stop. Each transaction gets these afresh, except that stuck data is also reported once a restraint's pulses are spent.

**Retries** (restraint, strays)
- A restraint lasts from when a transaction is cut off, other than in a read, until a tick sees both lines high. There's none at any other time.
- During it, the master never pulls the data. Until someone else pulses the clock, it makes one pulse at most, or two after an eighth bit, and nothing else uses those up. So it clocks at most one bit beyond the byte that was under way.
- Whatever pulses it sees others make, it always has one to end an acknowledgment, and never ends an eighth bit other than the one that it was cut off in. Anywhere else, its limit stays. This counts the pulses since the latest start that it saw, and assumes that a line which it pulls reads as low.

**Ending** (ending, freeing)
- `begin` is refused only while the last transaction is unfinished, and each transaction gives its outcome once.
- Every transaction ends, within a number of ticks that depends only on its `Timing` and its length. That bound allows for the clock being held at every pulse, so it says nothing of speed.
- A device that's stuck for up to nine pulses gets just as many as it needs, and then a start, with no stop in between. It may hold the clock at each, for less than `stretch`. This assumes that you don't cancel, that nothing else moves the wires, and that any restraint has enough pulses left.
- A tick always returns, and never panics, allocates or frees, in a request too. Beginning and finishing a transaction or a request never panic.

**Requests** (tries, write_time, outcomes, and the claims in master/request.stet)
- Throughout a request, the pins are just those of a master that's given each try as a plain transaction. So the rules above on pulses, yielding, freeing and restraint hold for every try, and each try ends.
- Unless it's canceled, a request only gives up on an unanswered first address in a try that started after the write time, whatever a rival did meanwhile. That time is counted as under "Memory chips" above, and not from when the chip really began to save.
- A failed try is only made again if it started within the write time, and either its first address wasn't answered, or it lost the bus before any byte was acknowledged.
- A request ends with its last try's reason, or with `:canceled` if it was canceled where it would have gone on. That `finish_request` reports that reason is only tested.
- Between tries it pauses for a fixed number of ticks, which outlast `pause`. It follows from these rules that every request ends, though no claim says so or gives a bound.
- A write is split into transactions that hold your bytes once and in order, each at the right address and offset, and none crosses a page. A write or a read that passes the chip's end is refused. Sending those transactions in order, the closing empty write and the splitting of a read are only tested.

**Canceling** (messages, traffic, ending, patience, write_time, outcomes, and the claims on `Master.cancel`)
- After a cancel, the master begins no start and no byte of a write. In a read, it begins no more acknowledgments. It never follows a start with a stop before it has sent a whole address. That it finishes the address or the byte under way, and then makes its stop, is only tested.
- A transaction that hasn't pulled either line ends at the next tick, and pulls neither. So does a request that's pausing between tries. A canceled request makes no more tries.
- A transaction only reports `:canceled` if it was canceled while it ran, and either made no start or saw its stop on the wires.
- So when a request's reason is `:canceled`, every try in which a byte was acknowledged has had its stop. Adding those bytes up into `acknowledged` is only tested.
- Canceling again, or when nothing is running, changes nothing, and `cancel` never panics or allocates.

## What's only tested
- That a cancel ends with a stop once the start has been made, takes at most 300 µs, begins no more freeing pulses, and leaves the next transaction or request working. Also that a failure other than a refusal keeps its reason if it would have come just there anyway. A cancel is tried at every tick of transactions, against the plain model, and at every tick of requests, of freeing a line, and of a transaction that's in step with a rival.
- That a transaction on a healthy bus succeeds. The proofs show what each failure needs, such as data that moves under a high clock for `:glitch`, but not that working devices never do it.
- What the other parties make of the pins: that devices store the right bytes, that a winner's transaction is unharmed, and that freeing a line that a reset left stuck writes nothing. Up to three masters, on unequal timers that run late, are compared with a plain model. So is a master against a controller that shares no code with it, and one is run under noise. A reset is tried at every tick of a transaction, with every kind of `Device`.
- That retries under a fault store nothing beyond the byte that was under way, and that the next transaction works once the fault has gone, or after a clock has timed out. Each line is pulled low from every tick of a transaction, with every kind of `Device`. Two masters also retry between a fault's pulses, and during them.
- That a request is accepted and gives one outcome, and what that says: success or a reason, the counts, and the bytes that were read. Also its traffic as a whole, that a loss before the answer is tried again, and which descriptions `Chip` refuses. Requests on generated chips are compared with a plain model.
- That what's reported as saved is in the chip, that a write changes nothing outside its range, and that a chip that keeps to its write time does answer. At every tick of a write, a rival arrives, the master is reset, or a line is pulled low, for a moment or for good. REVIEWS.md has cases in which a fault breaks each of the three.
- That `standard`, `fast` and `fast_plus` have the I²C specification's numbers, that the default `Patience` is as above, and that pulses and waits are no longer than they need to be.
- The harm that's warned of above, most of which tests/limits.tests shows.
- The simulator itself. Its edges take no time, and nothing has been tried on real hardware.

test/large.stet writes and reads 1 MiB, at 10 to 30 ns a tick for a master and a device together. test/large_chip.stet fills chips of up to 8 MiB, the largest that can be described, and reads them back. It also cancels the filling of a 32 KiB chip, and takes it up again.
