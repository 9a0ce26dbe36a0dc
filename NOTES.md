# Notes

## Open questions
- SPEC.md doesn't name the bus. It's taken to be I²C, with 7-bit addresses.
- SPEC.md doesn't say whether a master that yields tries again. It doesn't, since the writes that went before may have taken effect. It reports how far it got, and the caller decides.
- "No clock pulse is shorter than…" can only bind this master. On shared wires a rival can always end a high pulse early, so every master has to be set up for the slowest device.

## Rules that must always hold
1. The master never makes a clock pulse, high or low, shorter than the slowest attached device allows, however long a device holds the clock.
2. A master that sends a one and sees a zero lets go of both lines before the next bit, and the winner's transaction is unharmed.
3. A partly accepted write reports exactly how many bytes were acknowledged.
4. A transaction that succeeds wrote its bytes once and in order, and returns the bytes that the device sent.
5. A data line that a reset left stuck is freed, and freeing it writes nothing to any device.
6. Every transaction ends, with its data or a failure, and leaves both lines released.
7. A tick is one short step. It never waits, allocates or panics, whatever the wires do.
