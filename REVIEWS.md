# Reviews

## 2027-01-06, of d2ba604
One small bug was found, and it loses no data. Bytes, offsets and addresses are in hex. Unless it says otherwise, a tick is 1 µs, patience is the default, and the chip is `Chip(0x50, 256, 8, :one_byte, 5ms)`, full of ff, which really takes 3 ms.

### Bug: after a reset, a chip that keeps to its write time is reported as not answering
Input, with a chip that really takes 5 ms:
1. Request a write of 01 02 at offset 00. Once the traffic is `S a0+ 00+ 01+ 02+`, a fault holds the data low. The write fails with `:data_stuck`, which is right.
2. Call `bus.reset_master`, which is README.md's way to force nine pulses, and request a read of 2 bytes from 00.
3. The fault goes 500 ticks later. That makes a stop, and the chip begins to save.

**The right answer** is 01 02. Rule 11 in NOTES.md says that such a chip is never reported as not answering, unless a rival writes to it, and there's no rival.

**The program** fails with `:no_answer`, 4.7 ms after that stop. It does so at 835 of the ticks from 198 to 1,099 at which the fault can go. A chip that takes 4.5 ms gets it too, if the fault goes at tick 900.

### For the owner to decide
Each of these follows from a rule or a gap that README.md or NOTES.md names. Each was seen, and could hurt a user.
1. **A cancel can hide that a read's bytes are wrong** (open question 2). Request 16 bytes from 00, hold the data low after the first, and cancel 300 µs later. It fails with `:canceled`, and `received` is ff 00 00 00 00, which looks like any clean cancel. If the fault then goes, reading the rest succeeds, and nothing ever warns of the four wrong bytes. Without the cancel, it fails with `:lost_arbitration`.
2. **A brief fault can make a wrong success.** Write 01 02 at 00, with the chip protected from 01 on, and pull the data low for the 12 µs of the pulse that refuses 02. The write succeeds, and the chip holds 01 ff. Rule 10 in NOTES.md makes no exception for that. The same fault in a read's first bit returns 7f ff for ff ff.
3. **A fault that stays forges counts too.** With no chip, write four zeros at 00, with the data low from the address's fifth bit. It fails with `:data_stuck` and 4 acknowledged. If that fault begins in the closing empty write, the page counts as saved while the chip is still saving it.
4. **Forced pulses write outside a request's range.** Write 01 02 at 06, with the data held low from the stop's pulse. Under that fault, request three reads, from a rival or after a reset each. Offsets 00 to 02 become 00.
5. **A cancel can beat a rival that would have won** (open question 1). We write to 50, a rival starts a write to 48 in the same tick, and we cancel during the start. The traffic is `S P`, and the rival fails with `:lost_arbitration`. Without the cancel, it succeeds.
6. **A cancel can store what would have been dropped.** In one plain transaction, write 00 07 to the chip and then read a byte. Left alone, it succeeds and offset 00 stays ff. Canceled during 07, it fails with `:canceled` and offset 00 is 07.
7. **A long request can shut a rival out.** Reading a 32 KiB chip with two-byte offsets keeps the bus for 3.2 s, so a rival fails with `:bus_busy`. And while we fill the small chip, a rival's request to read it fails with `:no_answer`.
8. **A rival's reset can fail a healthy request.** This happened 65 times in a million requests, with a rival being reset every few milliseconds, on timers of 1 to 4 µs. It never did when every timer was 1 µs. In the twelve runs that were looked at, `:no_answer` followed a reset during the address, between two of our ticks. `:data_stuck` followed two resets while one try was waiting for its turn, with nine pulses for both.

### What was tried
All of it was from a separate project that imports the package.
- README.md's examples. The three programs print what it says, and the one for a board compiles.
- 60,000 random runs, with 3 million requests, of which 1.4 million ended as canceled. They had one to three masters on unequal timers, both offset widths, page and block edges, protected chips, write times from 0, held and timed-out clocks, and resets during reads. Each request was begun straight after the last. No byte or count was wrong, and no cancel reached a later request. No pulse was short in the runs without resets. Alone on a healthy bus, the slowest cancel took 210 µs.
- 200,000 ties, in which two masters write or read the same range of one chip together, and either may cancel. Nothing wrong was stored, read or reported as saved, and the next request always worked.
- The smallest and largest ticks, speeds and waits for `Timing`, and canceling an 8 MiB write to a chip that never finishes saving. None panicked or was slow.
- Slips planted in scratch copies, to see what the claims permit. All 101 claims were still proved when a cancel let go in the middle of a byte with no stop, every request reported success, a canceled one gave no outcome, every request to read was refused, and a write's closing transaction carried data. The tests failed in both copies. README.md now names those jobs as only tested.

## 2027-01-06, second review, of 269ed7b
The code is the same as above. This review looked at two faults that meet, faults with a rival, and noise between ticks. It found one bug, which locks the bus but loses no data. The defaults are as above, and the sensor is at 48 and holds 0a 14 1e 28.

### Bug: the bus stays stuck for good after a fault has gone
Input, with two masters, and another device at 49:
1. In the same tick, we begin a write of 02 07 to the sensor, and the rival begins a write of 00 09 to 49. The rival loses.
2. Once the traffic is `S 90+`, a fault holds the data low. Our write fails with `:lost_arbitration`, which is right.
3. We retry, and when that has failed, the rival retries. Both get `:data_stuck`, which is right too.
4. The fault goes. Each master then retries every 10 ms.

**The right answer** is that the first of those succeeds. Rule 9 in NOTES.md says that once the fault has gone, the next transaction works. Rule 5's exception is for any *other* stuck device, and this is the one that was being written to.

**The program** fails all 2,000 retries with `:data_stuck`, and makes no pulse. The traffic stays at `S 90+ (8)`, with the sensor holding the data low, until a master is reset. The fault can begin at any of the 128 ticks from the address's fifth bit to the seventh bit of 02. The bus does recover if only one master retries in step 3, or both do in the same tick.

A lone master gets there too. Leave out the rival, and after our retry in step 3, have the fault also pull the clock low for its last 10 µs. All 1,000 retries then fail in the same way.

### For the owner to decide
Each was seen, and could hurt a user. The numbers go on from the list above.

9. **A spike between two ticks can lose a write that succeeds, or make a read write.** NOTES.md says that the master needn't see such a pulse, but README.md only warns of one from a rival's reset. Take a lone master with a 5 µs timer, on a bus that's been idle for 2 ms, and pull the clock low once, for 1 µs.
    - Request a write of 01 02 at 00, with the spike 750 µs in, as the master lets go of the data for its stop. The traffic is `S a0+ 00+ 01+ 02+ (1) S a0+ P`. **It succeeds, and the chip still holds ff ff.** No acknowledgment was forged, and rule 10 makes no exception for this.
    - Request a read of 2 bytes from 00, with the spike 395 µs in, at the repeated start. The traffic is `S a0+ 00+ a8+ (2) P`. It fails with `:no_answer`, and **offset 00 becomes a8.**
    - Those two each need one exact microsecond. Wrong bytes are likelier: a read of 12 13 succeeded with others, such as 25 ff, at 96 of the 966 µs at which the spike can come. With a 1 µs timer, which sees the spike, none of this happened.
10. **Regular cancels can wear a chip out with no progress.** On a 32 KiB chip with pages of 64, request a write of 256 bytes, cancel it after 5 ms, read the sensor, and begin again from `saved`, as README.md says. After 1,000 rounds, `saved` is still 0, and the chip has saved its first page 1,000 times. With cancels after 10 ms, it takes four rounds.
11. **A request that has waited behind a rival gets only one try.** A rival reads 60 bytes from a device at 48, and then one more at once. Our request to read the chip, begun during the first, fails with `:lost_arbitration` at its first tie, since the wait used up the write time. If the rival reads 30 bytes, ours is tried again and succeeds.
12. **One brief clock fault after a reset can lock the bus** (rule 5's exception). Reset the master in the eighth bit of the address of a read from the sensor, and begin a write. Pull the clock low for 10 µs from the tick of its start, which is 1,002 ticks later. The traffic is `S 91+`, and later transactions fail with `:data_stuck`. Here and in the bug above, a caller gets the same failure as from a fault that's still there, so it can't tell when forcing nine pulses is safe.
13. **Two ways to lose data aren't in README.md's list.**
    - Write 00 07 to the sensor, and hold the clock low from the stop's pulse until it fails with `:clock_held`. If the clock then bounces 20 times while the master is idle, the sensor holds 07 ff ff 28.
    - Hold the data low on an idle bus, which leaves no restraint. The freeing pulses are then a general call. Six tries at reading the sensor turned a device at 00 from 01 02 03 04 to all zeros.

### What was tried
All of it was from a separate project that imports the package.
- 400,000 random runs of plain transactions, with one or two masters on timers of 1 to 4 µs, retrying and canceling under a fault. The fault held the data, or bounced either line or both. 1,739 left the bus stuck, and 6,641 changed a register beyond those in use. Only a few were looked at, and they resembled the bug and gaps 9, 12 and 13. Nearly all the changed registers came with a rival, whose freeing pulses README.md warns of. In the 80,000 with a lone master and a fault on the data alone, the next transaction always worked, and no register beyond those in use changed.
- A 1 µs spike on either line, at each microsecond of a request's first transaction, with timers of 1, 5 and 10 µs.
- Slow edges, modeled as a delay of up to each speed's longest rise and fall, with late ticks and cancels. In 30,000 requests, no byte or count was wrong, and no pulse was short.
- The ticket's "whatever isn't canceled behaves as now", against 66138aa. Over 625,000 transactions and requests with rivals, faults and resets, a hash of all pins and outcomes was the same.
- One transaction of a million messages, with its trace decoded, took 5 s, which is ten times as long as a tenth of it. Writing 1 MiB in pages of one byte took about the memory that README.md says. The demo builds and runs.
