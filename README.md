# twowire
A bit-banged master for a two-wire bus (I²C, with 7-bit addresses). It turns a list of reads and writes into edges, one short step for each timer tick. It waits for a device that holds the clock, yields to a rival master, and frees a data line that a reset left stuck. Each transaction returns its data or a precise failure. Simulated wires, devices and a logic analyzer come with it.

Add it to a project with `stet add DIR local/twowire`.

## On simulated wires
```stet
import local/twowire { Message }
import local/twowire/simulator { Bus, Device }

fn main() {
  var bus = Bus(1000, [Device(0x50, [10, 20, 30])])  // A tick is 1000 ns.
  master = bus.add_master()
  bus.start_recording()

  // Select register 1, and read two bytes from there.
  bytes = bus.run(master, [Message.writing(0x50, [1]), Message.reading(0x50, 2)])
  Console.print("{bytes[0]} {bytes[1]}")  // 20 30
  Console.print(bus.trace.decode())  // S a0+ 01+ S a1+ 14+ 1e- P
}
```
demo/main.stet goes on to a partial write, a slow device, a rival and a reset, and draws the wires. Build it with `stet build demo/main.stet -o tmp/demo`. To add a fault or a device of your own, pass what it does to the wires to `bus.tick`.

## On your own pins
The master touches no hardware. In `Lines`, false is low, and true is high or let go. Never drive a pin high.
```stet
import local/twowire { Lines, Master, Message, Timing, fast, standard }

port Board {
  wait_for_tick()
  read_pins() -> Lines
  set_pins(pins: Lines)
}

// Give the shortest time between two ticks, and the speed of every device on the bus.
fn new_master() -> Master { Master(Timing(1000, [standard, fast])) }

fn read_temperature(edit master: Master) -> List<u8> {
  master.begin([Message.writing(0x48, [0]), Message.reading(0x48, 2)])
  loop {
    Board.wait_for_tick()
    Board.set_pins(master.tick(Board.read_pins()))
    if master.finish() is some(bytes) { return bytes }
  }
}
```
`begin` and `finish` may allocate, but `tick` never does, so it suits an interrupt handler. If there's a rival master:
- Keep ticking between transactions, since that's how the master knows who has the bus.
- Make a tick no longer than the rival's shortest pulse, or the master can miss one.
- Set the rival up for the slowest device too. Nothing can stop it from ending a high pulse early.

## Failures
A `Failure` has a `reason`, the position of the `message` that was under way, how many of its `bytes` were acknowledged or read, and all that was `received` up to then. Nothing is retried.

| Reason | Meaning |
|-|-|
| `:no_answer` | No device acknowledged the address. |
| `:refused` | The device refused the byte after those that are counted. |
| `:lost_arbitration` | A rival won the bus, or something else pulled the data low as a rival would. |
| `:glitch` | The data line moved in the middle of a device's bit. |
| `:clock_held` | The clock was held low for longer than `stretch`, which is 100 ms by default. |
| `:data_stuck` | The data line stayed low through nine pulses, or at the stop. |
| `:bus_busy` | Others kept the bus for longer than `turn`, which is 1 s by default. |

When a write is cut off, the device may have taken the next byte without the master seeing it acknowledged. To change the limits, pass a `Patience` to `Timing`.

## What's proved
These hold for any calls, and any levels at all on the wires (proved.stet):
- No low pulse that the master makes, and no high pulse that it ends, is shorter than any listed device allows. That includes the pulses that free a stuck line, and assumes that ticks are never closer together than you said.
- Once it has sent a one and seen a zero, it pulls neither line for the rest of the transaction, from that very tick.
- A failed write's count is exactly the acknowledgments that were on the wires for that message's bytes. A refusal is reported exactly when there was one.
- With no transaction running, it pulls neither line. It never moves both pins in one tick.
- A tick always returns, and never panics, allocates or frees.

## What's only tested
That the right bytes are written and read, that a failure's reason is otherwise the right one, that a winner's transaction is unharmed, and that every transaction ends: up to three masters with different timers are compared with a plain model, and one is run under noise. The clock's period and the times around starts and stops are measured on the simulated wires. Freeing a stuck line is tested with a reset at every tick of a transaction. The simulator itself is only tested, and nothing has been tried on real hardware.

test/large.stet writes and reads 1 MiB, at about 20 ns a tick for a master and a device together.
