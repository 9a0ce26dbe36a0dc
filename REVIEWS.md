# Reviews

## 2027-01-06, of d2ba604
One small bug was found, and it loses no data. Bytes, offsets and addresses are in hex. Unless it says otherwise, a tick is 1 µs, patience is the default, and the chip is `Chip(0x50, 256, 8, :one_byte, 5ms)`, full of ff, which really takes 3 ms.

### Bug: after a reset, a chip that keeps to its write time is reported as not answering
Input, with a chip that really takes 5 ms:
1. Request a write of 01 02 at offset 00. Once the traffic is `S a0+ 00+ 01+ 02+`, a fault holds the data low. The write fails with `:data_stuck`, which is right.
2. Call `bus.reset_master`, which is README.md's way to force nine pulses, and request a read of 2 bytes from 00.
3. The fault goes 500 ticks later. That makes a stop, and the chip begins to save.

**The right answer** is 01 02. Rule 11 in NOTES.md says that such a chip is never reported as not answering, unless a rival writes to it, and there's no rival.

**The program** fails with `:no_answer`, 4.7 ms after that stop. It does so at 835 of the ticks from 198 to 1,099 at which the fault can go. A chip that takes 4.5 ms gets it too, if the fault goes at tick 900.

### For the owner to decide
Each of these follows from a rule or a gap that README.md or NOTES.md names. Each was seen, and could hurt a user.
1. **A cancel can hide that a read's bytes are wrong** (open question 2). Request 16 bytes from 00, hold the data low after the first, and cancel 300 µs later. It fails with `:canceled`, and `received` is ff 00 00 00 00, which looks like any clean cancel. If the fault then goes, reading the rest succeeds, and nothing ever warns of the four wrong bytes. Without the cancel, it fails with `:lost_arbitration`.
2. **A brief fault can make a wrong success.** Write 01 02 at 00, with the chip protected from 01 on, and pull the data low for the 12 µs of the pulse that refuses 02. The write succeeds, and the chip holds 01 ff. Rule 10 in NOTES.md makes no exception for that. The same fault in a read's first bit returns 7f ff for ff ff.
3. **A fault that stays forges counts too.** With no chip, write four zeros at 00, with the data low from the address's fifth bit. It fails with `:data_stuck` and 4 acknowledged. If that fault begins in the closing empty write, the page counts as saved while the chip is still saving it.
4. **Forced pulses write outside a request's range.** Write 01 02 at 06, with the data held low from the stop's pulse. Under that fault, request three reads, from a rival or after a reset each. Offsets 00 to 02 become 00.
5. **A cancel can beat a rival that would have won** (open question 1). We write to 50, a rival starts a write to 48 in the same tick, and we cancel during the start. The traffic is `S P`, and the rival fails with `:lost_arbitration`. Without the cancel, it succeeds.
6. **A cancel can store what would have been dropped.** In one plain transaction, write 00 07 to the chip and then read a byte. Left alone, it succeeds and offset 00 stays ff. Canceled during 07, it fails with `:canceled` and offset 00 is 07.
7. **A long request can shut a rival out.** Reading a 32 KiB chip with two-byte offsets keeps the bus for 3.2 s, so a rival fails with `:bus_busy`. And while we fill the small chip, a rival's request to read it fails with `:no_answer`.
8. **A rival's reset can fail a healthy request.** This happened 65 times in a million requests, with a rival being reset every few milliseconds, on timers of 1 to 4 µs. It never did when every timer was 1 µs. In the twelve runs that were looked at, `:no_answer` followed a reset during the address, between two of our ticks. `:data_stuck` followed two resets while one try was waiting for its turn, with nine pulses for both.

### What was tried
All of it was from a separate project that imports the package.
- README.md's examples. The three programs print what it says, and the one for a board compiles.
- 60,000 random runs, with 3 million requests, of which 1.4 million ended as canceled. They had one to three masters on unequal timers, both offset widths, page and block edges, protected chips, write times from 0, held and timed-out clocks, and resets during reads. Each request was begun straight after the last. No byte or count was wrong, and no cancel reached a later request. No pulse was short in the runs without resets. Alone on a healthy bus, the slowest cancel took 210 µs.
- 200,000 ties, in which two masters write or read the same range of one chip together, and either may cancel. Nothing wrong was stored, read or reported as saved, and the next request always worked.
- The smallest and largest ticks, speeds and waits for `Timing`, and canceling an 8 MiB write to a chip that never finishes saving. None panicked or was slow.
- Slips planted in scratch copies, to see what the claims permit. All 101 claims were still proved when a cancel let go in the middle of a byte with no stop, every request reported success, a canceled one gave no outcome, every request to read was refused, and a write's closing transaction carried data. The tests failed in both copies. README.md now names those jobs as only tested.
