# Notes

## Open questions
- **Is the protocol ISO-TP?** The brief names none. Its words fit ISO 15765-2 on classic CAN with
  normal addressing, so that is what the program speaks, and logs are in the format of `candump -L`.
- **Does the minimum gap hold from the last piece of one block to the first of the next?** Stacks
  differ. Here it does, and the gap is the one in the newer reply.
- **Does a reply that arrives in the middle of a block count as "the latest"?** Here it doesn't: the
  standard tells a sender to ignore it, so it is the receiver's fault and binds nobody.

## Rules that must always hold
1. A skipped piece number abandons that message. It is never reported as delivered.
2. Padding never enters a payload. A delivered message has exactly the announced bytes, in order.
3. Generated frames always respect the latest block size and minimum gap.
4. Generated frames carry exactly the payload that was given.
5. Transfers between different address pairs are kept apart, however they interleave.
6. The side that broke the agreement is named, and a side that kept it is never blamed.
7. A log that couldn't be read, or in which nothing was checked, never passes.
