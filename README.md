# twowire
This package lets firmware talk to sensors and memory chips on a two-wire bus (I²C, with 7-bit addresses), from a board that has two spare pins and no bus controller. You give it a list of reads and writes, and it tells you how to set the two pins at each tick of a timer, which is known as bit-banging. You get back the data, or a failure that says how far it got.

It waits for slow devices, shares the bus with others, and frees a bus that a reset left stuck. It comes with simulated wires, devices and a logic analyzer, so you can try it without a board. It hasn't been tried on real hardware.

## The terms
- The bus has two *lines*, the *clock* and the *data*. Anyone can pull a line low, and it's high when nobody does. Each *pulse* of the clock carries one bit. A slow device can *hold* the clock low until it's ready.
- The *master* makes the pulses, and *devices* answer at their addresses. This package is a master. Any other master on the bus is a *rival*. If two send at once, the one that sends a one and sees a zero has *lost*, and *yields* by letting go.
- A *message* is an address, and then the bytes that are written to that device or read from it. After each byte, the receiver pulls the data low for a pulse to *acknowledge* it.
- A *transaction* is a list of messages. It begins with a *start* and ends with a *stop*, which are a fall and a rise of the data under a high clock. A *repeated start* joins one message to the next, so that no rival gets in between.
- A *tick* is one short step of the master, which you make each time that your timer fires. A *reset* replaces the master with a new one, as when the board restarts.
- A *fault* is anything else that pulls a line low, such as a short circuit. A *spike* is a pulse on either line that falls between two ticks, so that the master never sees it. A *healthy* bus has neither, and its devices work.

## A first transaction
Add the package to your project with `stet add DIR local/twowire`, where DIR is this folder. Then save this program as src/main.stet, and run it with `stet run src/main.stet`. It has a simulated device at the address 0x50, which holds three bytes in its *registers*. As with most sensors, the first byte of a write selects a register, and reads and writes go on from there.
```stet
import local/twowire { Message }
import local/twowire/simulator { Bus, Device }

fn main() {
  var bus = Bus(1000, [Device(0x50, [10, 20, 30])])  // A tick is 1000 ns.
  master = bus.add_master()
  bus.start_recording()

  // Select register 1, and read two bytes from there.
  bytes = bus.run(master, [Message.writing(0x50, [1]), Message.reading(0x50, 2)])
  Console.print("{bytes[0]} {bytes[1]}")  // 20 30
  Console.print(bus.trace.decode())  // S a0+ 01+ S a1+ 14+ 1e- P
}
```
The second line that it prints is the traffic on the wires. `S` is a start and `P` is a stop. Each byte is in hex, with `+` if it was acknowledged and `-` if not. An address has a last bit for the direction, so 0x50 shows as a0 for a write and a1 for a read.

demo/main.stet goes on to a partial write, a slow device, a rival and a reset, and draws the wires. Run it in this folder with `stet run demo/main.stet`. A `Device` can hold the clock after each byte, before its acknowledgment or before every bit (`holds`), and can save a write only at the stop (`saves`). To add a fault or a device of your own, pass what it does to the wires to `bus.tick`.

## On your own pins
The master touches no hardware, so your code reads and sets the pins. In `Lines`, false is low, and true is high or let go. Never drive a pin high, and read both pins at the same instant. `Timing` works out how long the pulses must be from your devices' speeds, which are `standard` (100 kHz), `fast` (400 kHz), `fast_plus` (1 MHz) or a `Speed` of your own.
```stet
import local/twowire { Lines, Master, Message, Timing, fast, standard }

port Board {
  wait_for_tick()
  read_pins() -> Lines
  set_pins(pins: Lines)
}

// Give the shortest time between two ticks, and the speed of every device on the bus.
fn new_master() -> Master { Master(Timing(1000, [standard, fast])) }

fn read_temperature(edit master: Master) -> List<u8> {
  master.begin([Message.writing(0x48, [0]), Message.reading(0x48, 2)])
  loop {
    Board.wait_for_tick()
    Board.set_pins(master.tick(Board.read_pins()))
    if master.finish() is some(bytes) { return bytes }
  }
}
```
`begin` and `finish` may allocate, but `tick` never does, so it suits an interrupt handler. Keep ticking between transactions, since that's how the master follows what rivals and faults do.

### How long it waits
To change these limits, pass a `Patience` to `Timing`. Each transaction gets all of `stretch` and `turn` afresh.

| Limit | Default | Meaning |
|-|-|-|
| `stretch` | 100 ms | How long a device may hold the clock at a time. |
| `quiet` | 1 ms | How long the wires must be still under a high clock to show that nobody is using them, unless the master has seen a stop. Data that's low for that long is *stuck*. |
| `turn` | 1 s | How long a transaction waits while others keep the bus. |
| `pause` | 100 µs | How long the master leaves the bus to a rival between the transactions that it makes for a memory chip. |

### With a rival
- Leave no more time between two ticks, even when one is late, than the rival's shortest pulse or its shortest gap before or after a start or a stop. At the standard speed, that can be 4 µs, however slow its clock is. Otherwise the master can miss something, and report a loss for a write that went through.
- Keep `quiet` longer than the rival's high pulses, or the master will break in on it.
- Set the rival up for the slowest device too. Nothing can stop it from ending a high pulse early.
- Avoid transactions that are the same as the rival's up to where one has a repeated start and the other has more data. I²C leaves that undefined. The master yields once it sees the conflict, but both may be spoiled by then.

## Failures
A `Failure` has a `reason`, the position of the `message` that was under way, how many of its `bytes` were acknowledged or read, and all that was `received` up to then. A byte that's read counts once its eight bits have come. The master never retries a transaction that you gave it, even after a loss, since its writes may have taken effect.

| Reason | Meaning |
|-|-|
| `:no_answer` | No device acknowledged the address. |
| `:refused` | The device refused the byte after those that are counted. |
| `:lost_arbitration` | A rival won the bus, or a fault pulled a line low as a rival would. |
| `:glitch` | The data line moved in the middle of a device's bit. |
| `:clock_held` | The clock was held low for longer than `stretch`. |
| `:data_stuck` | The data line was stuck and couldn't be freed, or stayed low at the stop. |
| `:bus_busy` | Others kept the bus for longer than `turn`. |
| `:canceled` | You canceled it. See Canceling, below. |

## A stuck data line
If a master is reset in the middle of a byte, the device may go on holding the data low, waiting for its next pulse. So a transaction that finds the data stuck makes up to nine *freeing pulses*. As soon as one finds the data high, it goes on to its start.

But if it's a fault that holds the line low, a device that was being written to would take those pulses as a byte of zeros. So the master holds back after a transaction is *cut off*, which means that it failed after its start, and its stop didn't reach the wires. That holding back is called a *restraint*.
- All later transactions together get one freeing pulse, which ends an acknowledgment. They get two if it was cut off in the eighth bit of a byte or an address, and the device may then store that byte as the wires carried it.
- If a rival or the fault pulses the clock meanwhile, the master counts where that leaves the device. It then always has a pulse to end an acknowledgment, and makes none that would complete a byte.
- With no pulse to make, a transaction that finds the data stuck fails with `:data_stuck`, at message 0 after 0 bytes, and moves neither pin.
- The restraint ends at the first tick that sees both lines high, in a transaction or between two.
- There's none if it was cut off in a read, from when all eight bits of the address have gone out up to the next start, since the device may be sending.
- A new or reset master has no restraint. **To force nine pulses,** make a new `Master`, or call `bus.reset_master` in the simulator.

## Memory chips
A memory chip's bytes are in *pages*, and a write that passes a page's end wraps round to its beginning. After a write, the chip doesn't answer while it saves, for up to its *write time*. A *request* writes or reads any range of a chip, and does the splitting and the waiting for you.
```stet
import local/twowire { Chip }
import local/twowire/simulator { Bus, Device }

fn main() {
  // Its address, size, page size, offset width and longest write time.
  chip = Chip(0x50, 256, 8, :one_byte, 5ms)
  var bus = Bus(1000, [Device.memory(chip, 3ms)])  // It really takes 3 ms.
  master = bus.add_master()

  bus.write_chip(master, chip, 6, "across pages")
  Console.print(bus.read_chip(master, chip, 6, 12).utf8_lossy())  // across pages
  Console.print("{bus.devices[0].save_count} saves")  // 3 saves
}
```
On your own pins, call `master.begin_write(chip, offset, bytes)` or `master.begin_read(chip, offset, size)`, and tick as above until `master.finish_request()` gives the outcome. `finish` is only for *plain* transactions, which are those that you `begin` yourself, and a master has one request or transaction at a time. Beginning a request allocates a copy of the bytes, and about 140 more for each page.

An offset of `:one_byte` or `:two_bytes` reaches one *block*, of 256 or 65,536 bytes, and block n answers at the address plus n. `Chip` fails with `BadChip` unless the page size is a power of two no larger than a block, the size is one or more whole pages, and every block's address fits seven bits. A request that passes the chip's end fails with `PastTheEnd` as you begin it, and an empty one succeeds. Neither touches the wires.

- A write makes one transaction for each page, and then a closing write of no bytes, which the chip only answers once it has saved. So success means that everything is saved. A read makes one transaction for each block.
- Each attempt at a transaction is a *try*. If a try's first address isn't answered, or the bus is lost before that answer, there's another. The last try is the first that starts after the write time has passed. For each transaction, that counts from the start of its first try.
- Any other failure ends the request at once. Each try is an ordinary transaction, with its own patience and freeing pulses, under any restraint.
- Between tries and between transactions, the master lets a rival in for `pause`.

A `RequestFailure` has a `reason`. For a write, it says how many of your bytes were `acknowledged`, and how many are `saved`. A page counts as saved once its stop has reached the wires and the chip has answered since. After `:canceled`, go on from `acknowledged` (see Canceling, below). After any other failure, the chip may have stored more than either count, or dropped bytes that it acknowledged, so write again from `saved` on. For a read, `received` has every whole byte that was read.

`Device.memory` starts full of ff, wraps writes within their page and reads within their block, saves at the stop, and ignores a transaction that starts while it's saving. Its bytes are its `registers`. Set `protected_from` to have it refuse data from an offset on. Like any `Device`, it takes a speed and can hold the clock.

## Canceling
Call `master.cancel()` between any two ticks. It returns at once, so go on ticking, and take the outcome as usual.
```stet
import local/twowire { Chip }
import local/twowire/simulator { Bus, Device }

fn main() {
  chip = Chip(0x50, 256, 8, :one_byte, 5ms)
  var bus = Bus(1000, [Device.memory(chip, 3ms)])
  master = bus.add_master()

  bus.masters[master].begin_write(chip, 6, "across pages")
  for _ in 0..6000 { bus.tick() }
  bus.masters[master].cancel()
  _ = bus.finish_request(master) catch failure {
    Console.print("{failure}")  // it was canceled (10 acknowledged, 2 saved, 0 read)
    none
  }
}
```
- If it hasn't touched the wires yet, or is a request between two tries, it ends at the next tick, and moves no pin.
- If it has made its start, it finishes the byte that it has begun, and then makes its stop. A start or a repeated start that's under way is followed by its whole address. A read may take one more byte, since a device that has answered sends until a byte is left unacknowledged. Alone on a healthy bus, at the standard speed with a tick of 1 µs, it ends within 300 µs. It still waits for a held clock, for up to `stretch`.
- A request makes no more tries, and doesn't wait for the chip to save. So the chip may not answer a plain transaction for its write time, but the next request waits for it.
- It fails with `:canceled`, and the usual counts and bytes. But if it would have ended just there anyway, in success or for another reason, that's its outcome. The bytes that a device acknowledged aren't undone, and a chip saves them at the stop.
- If its stop, or the acknowledgment that it leaves out of a read, meets a rival or a stuck line, it fails for that reason instead. A refusal still keeps its reason, and a request whose try would have been made again still gives `:canceled`.
- Canceling again, or when nothing is running, does nothing.

**To go on with a write that gave `:canceled`, begin it again from `acknowledged`,** since the chip saves all of those bytes. Going on from `saved` writes a page twice. If a canceled write fails for any other reason, go on from `saved`.

`cancel` is a call on the master like any other, so don't let it interrupt a `tick`.

## What can lose data or lock the bus
The master only knows what it sees on the wires at its ticks, so it can't prevent these.

**A wrong answer**
- A fault can forge an acknowledgment or a bit that's read, so even a success can be wrong. So can a failure's counts, `saved` among them, and a fault that pulls the data low puts zeros in `received`.
- A spike between two ticks can spoil a read or a write unnoticed. A rival makes one if it's reset while both masters are sending the same bits. A faster timer misses fewer.
- When a write is cut off, the device may have taken one more byte than the failure counts.

**Bytes that you didn't mean to write**
- While a fault that cut off a write holds the data low, forced pulses write zeros, and can do so outside a request's range. So can the pulses of a rival that has no restraint, or whose restraint has ended, and the fault's own if it pulses the clock too.
- A bouncing clock can write ones to a device whose write was cut off, even while the master is idle.
- If a fault pulls the data low on an idle bus, the freeing pulses can be a *general call*, which is a write to the address 0. A device that answers there is sent zeros.
- A cancel's stop saves a write that a repeated start would have dropped, on a chip that saves at the stop.

**Writes that are lost**
- A chip that saves at the stop drops a write if another message follows it in the transaction. It still acknowledges the bytes, and the transaction succeeds.
- After a cancel, the chip may still be saving even when nothing is left to write, and an empty request doesn't wait for it. So before you cut its power, wait for its write time, or request a read of a byte.
- If you cancel often and go on from `saved`, you may wear a page out and never get past it. Go on from `acknowledged`.

**A bus that's kept or locked**
- A long request can shut a rival out. A read keeps the bus for a whole block, so the rival may get `:bus_busy`. A write keeps the chip saving, so the rival's request to it may get `:no_answer`.
- A rival's resets can fail a healthy request, with `:no_answer` or `:data_stuck`.
- A start that's lost to a clock fault after a reset can leave the bus stuck until the next reset. The lost start leaves a restraint, while a device that was being read still needs up to nine pulses.
- Any other device that's stuck during a restraint may have to wait for a reset too. So may the one that was being written to, if a spike made the master lose count. All of these give `:data_stuck`, just as a fault that's still there does, so the failure can't tell you whether forcing nine pulses is safe.

## What's proved
The compiler proves these rules for every sequence of calls, and for anything that devices, rivals and faults do to the wires:
- The master never ends a clock pulse sooner than the devices that you listed allow.
- What it sends is your messages, once and in order, as far as it gets. It returns just the bytes that it saw on the data line.
- A failed write counts exactly the acknowledgments that it saw.
- When it loses to a rival, it lets go of both lines in that very tick.
- If a stuck device is all that's wrong, it gets just the freeing pulses that it needs, up to nine, unless a restraint or a cancel stops them.
- Every transaction ends, and gives its outcome once. A tick never panics or allocates.

The proofs are about one master's pins, and the levels that it sees at its ticks. **What devices make of those is only tested,** such as whether they store the right bytes. The rules about an outcome are for plain transactions, so **a request's outcome is only tested** too, including whether it reports success.

### The rules in full
These hold for any calls, including a cancel at any tick, whatever others do to the wires. They assume that ticks are never closer together than you said. A reset makes a new master, and can end the old one's pulse early. Each heading names the files in laws/ that state its rules.

**Timing** (pulses, spacing)
- No low pulse that the master makes, and no high pulse that it ends, is shorter than any listed device allows. That includes the pulses that free a stuck line.
- The clock's period is never too short either, unless someone else ends the high pulse. This rule and the next assume that a line which the master pulls reads as low.
- Before a start, both lines are high for a low pulse's time. After a start and before a stop, the clock is high for a high pulse's time, unless someone else pulls it. A bit is in place for half a low pulse before the master lets go of the clock.
- With no transaction running, it pulls neither line. It never moves both pins in one tick.

**Data** (messages, reads, traffic)
- The starts, bits and stop on its pins are your messages, once and in order, as far as a cancel lets them go. Only a stop follows a refusal. It never ends a bit before it has seen the clock high, or goes on after the data has moved in the middle of a device's bit.
- A transaction succeeds exactly when its stop is seen on the wires, nothing was refused, and all of it was sent. Only a refusal or a cancel brings the stop sooner.
- It returns just the bytes that were on the data line in its reads, and so does a failure's `received`, up to the last whole byte.
- A failed write's count is exactly the acknowledgments that were on the wires for that message's bytes. `:no_answer` and `:refused` are reported exactly when they happened.

**Rivals and waiting** (traffic, patience)
- Once it has sent a one and seen a zero, it pulls neither line for the rest of the transaction, from that very tick. It reports `:lost_arbitration`.
- The only other time that it reports a loss is when someone else ends a high pulse. So a device that holds the clock, acknowledges or sends a zero is never taken for a rival.
- It starts only after a stop, or once both lines have been high for `quiet`. It begins to free the data line only once that has been low under a high clock for `quiet`.
- It reports `:clock_held` only after all of `stretch`, `:bus_busy` only after all of `turn`, and `:data_stuck` only after nine pulses, or all of `quiet` at the stop. Each transaction gets these afresh, except that stuck data is also reported once a restraint's pulses are spent.

**The restraint** (restraint, strays)
- A restraint lasts from when a transaction is cut off, other than in a read, until a tick sees both lines high. There's none at any other time.
- During it, the master never pulls the data. Until someone else pulses the clock, it makes one pulse at most, or two after an eighth bit, and nothing else uses those up. So it clocks at most one bit beyond the byte that was under way.
- Whatever pulses it sees others make, it always has one to end an acknowledgment, and never ends an eighth bit other than the one that it was cut off in. Anywhere else, its limit stays. This counts the pulses since the latest start that it saw, and assumes that a line which it pulls reads as low.

**Ending** (ending, freeing)
- `begin` is refused only while the last transaction is unfinished, and each transaction gives its outcome once.
- Every transaction ends, within a number of ticks that depends only on its `Timing` and its length. That bound allows for the clock being held at every pulse, so it says nothing of speed.
- A device that's stuck for up to nine pulses gets just as many as it needs, and then a start, with no stop in between. It may hold the clock at each, for less than `stretch`. This assumes that you don't cancel, that nothing else moves the wires, and that any restraint has enough pulses left.
- A tick always returns, and never panics, allocates or frees, in a request too. Beginning and finishing a transaction or a request never panic.

**Requests** (tries, write_time, outcomes, and master/request.stet)
- Throughout a request, the pins are just those of a master that's given each try as a plain transaction. So the rules above on pulses, yielding, freeing and restraint hold for every try, and each try ends.
- Unless it's canceled, a request only gives up on an unanswered first address in a try that started after the write time, whatever a rival did meanwhile. That time is counted as under "Memory chips" above, and not from when the chip really began to save.
- A failed try is only made again if it started within the write time, and either its first address wasn't answered, or it lost the bus before any byte was acknowledged.
- A request ends with its last try's reason, or with `:canceled` if it was canceled where it would have gone on. That `finish_request` reports that reason is only tested.
- Between tries it pauses for a fixed number of ticks, which outlast `pause`. It follows from these rules that every request ends, though that isn't itself proved, and there's no bound.
- A write is split into transactions that hold your bytes once and in order, each at the right address and offset, and none crosses a page. A write or a read that passes the chip's end is refused. Sending those transactions in order, the closing write and the splitting of a read are only tested.

**Canceling** (messages, traffic, ending, patience, write_time, outcomes, and `Master.cancel` itself)
- After a cancel, the master begins no start and no byte of a write. In a read, it begins no more acknowledgments. It never follows a start with a stop before it has sent a whole address. That it finishes the address or the byte under way, and then makes its stop, is only tested.
- A transaction that hasn't pulled either line ends at the next tick, and pulls neither. So does a request that's pausing between tries. A canceled request makes no more tries.
- A transaction only reports `:canceled` if it was canceled while it ran, and either made no start or saw its stop on the wires.
- So when a request's reason is `:canceled`, every try in which a byte was acknowledged has had its stop. Adding those bytes up into `acknowledged` is only tested.
- Canceling again, or when nothing is running, changes nothing, and `cancel` never panics or allocates.

## What's only tested
The tests run the master on the simulator. Many compare it with a *plain model*, which works out the right traffic in whole bytes, with no wires or clock. They check these things, which aren't proved:
- That a cancel ends with a stop once the start has been made, takes at most 300 µs, begins no more freeing pulses, and leaves the next transaction or request working. Also that a failure other than a refusal keeps its reason if it would have come just there anyway. A cancel is tried at every tick of transactions, against the plain model, and at every tick of requests, of freeing a line, and of a transaction that's in step with a rival.
- That a transaction on a healthy bus succeeds. The proofs show what each failure needs, such as data that moves under a high clock for `:glitch`, but not that working devices never do it.
- What the other parties make of the pins: that devices store the right bytes, that a winner's transaction is unharmed, and that freeing a line that a reset left stuck writes nothing. Up to three masters, on unequal timers that run late, are compared with a plain model. So is a master against a rival that shares no code with it, and one is run under noise. A reset is tried at every tick of a transaction, with every kind of `Device`.
- That retries under a fault store nothing beyond the byte that was under way, and that the next transaction works once the fault has gone, or after a clock has timed out. Each line is pulled low from every tick of a transaction, with every kind of `Device`. Two masters also retry between a fault's pulses, and during them.
- That a request is accepted and gives one outcome, and what that says: success or a reason, the counts, and the bytes that were read. Also its traffic as a whole, that a loss before the answer is tried again, and which descriptions `Chip` refuses. Requests on generated chips are compared with a plain model.
- That what's reported as saved is in the chip, that a write changes nothing outside its range, and that a chip that keeps to its write time does answer. At every tick of a write, a rival arrives, the master is reset, or a line is pulled low, for a moment or for good. A fault or a spike can still break each of the three, as NOTES.md says.
- That `standard`, `fast` and `fast_plus` have the I²C specification's numbers, that the default `Patience` is as above, and that pulses and waits are no longer than they need to be.
- The harm under "What can lose data or lock the bus", most of which tests/limits.tests shows. No test shows a rival's resets failing a request, or a spike making a restraint lose count, which were seen in random runs.
- The simulator itself. Its edges take no time, unlike real ones.

test/large.stet writes and reads 1 MiB, at 10 to 30 ns a tick for a master and a device together. test/large_chip.stet fills chips of up to 8 MiB, the largest that can be described, and reads them back. It also cancels the filling of a 32 KiB chip, and takes it up again.

## Working on the package
Run `stet prove --thorough`, and then `stet test --thorough --scripts`. NOTES.md has the rules that must always hold, and the finer points that this page leaves out.

| Where | What's there |
|-|-|
| twowire.stet, master/ | `Master` and its parts. A request is split into transfers, a transfer into symbols such as a start or a bit, and the link puts each symbol on the pins. |
| simulator.stet, simulator/ | The simulated bus, devices and logic analyzer. |
| proved.stet, laws/ | The proved rules that take more than one call to state. |
| tests/ | Tests on the simulator. The request_ files are about requests, and the model_ files compare transactions with model.tests. |
