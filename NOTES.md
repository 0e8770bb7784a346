# Notes

## Open questions
- **Is the protocol ISO-TP?** The brief names none. Its words fit ISO 15765-2 on classic CAN with
  normal addressing, so that is what the program speaks, and logs are in the format of `candump -L`.
  CAN FD and extended or mixed addressing aren't supported.
- **Does the minimum gap hold from the last piece of one block to the first of the next?** Stacks
  differ. Here it does, and the gap is the one in the newer reply.
- **Does a reply that arrives in the middle of a block count as "the latest"?** Here it doesn't: the
  standard tells a sender to ignore it, so it is the receiver's fault and binds nobody. A sender that
  obeys it can be blamed as well.
- **How long may a side stay silent?** The brief gives no limit, but a stalled transfer has to be
  somebody's fault. The default is the standard's one second. A sender that tries again at just that
  time, or sooner, is blamed, and the silent receiver isn't. So `--timeout` has to be a little below
  the stacks' own. `--tolerance` could apply here too, and doesn't.
- **Does the sender have the gap on top of the timeout?** Here it does, so that a short `--timeout`
  works with a long gap. ISO-TP's receiver gives up after a flat second. So if a piece comes after
  1.1 s with a gap of 127 ms, such a receiver is blamed for its silence, and the sender isn't. The
  alternative is a flat limit, which would always have to be longer than the gap.
- **Which message is a reply for, if it crosses a new one?** A reply doesn't say. Here the first one
  to come is taken to be the one that was owed. So after a sender's fault, a receiver can still be
  blamed too: if it lags by a whole message, or if it refuses an old message and then takes the
  pieces of a new one that the sender should have given up. A faulty receiver can leave the very same
  log. The alternative is not to judge a receiver's timing after a sender's fault until that
  direction falls quiet, which would hide its real faults for that long.
- **Was the logger stopped in the middle of a line?** Here a last line with no line break is taken
  as it is, since logs written by hand often end so. If it lost whole bytes, the side that sent it
  can be blamed for a short frame. The alternative is to refuse such a log.
- **What shows that the logger was still running?** Here any data frame does, on any bus, and an error
  frame doesn't. So if two loggers' files are joined, a message that the earlier one cut off becomes
  a timeout. And a side that dies, leaving only error frames, gives exit code 3 and isn't named.

## Rules that must always hold
1. A skipped piece number abandons that message. It is never reported as delivered.
2. Padding never enters a payload. A delivered message has exactly the announced bytes, in order.
3. Generated frames always respect the latest block size and minimum gap.
4. Generated frames carry exactly the payload that was given.
5. Transfers between different address pairs are kept apart, however they interleave.
6. The side that broke the agreement is named, and a side that kept it is never blamed.
7. A log that couldn't be read, or in which nothing was checked, never passes.

## Other rules
- The log is taken to be complete. A frame that the logger lost looks like one that was never sent.
- The checker measures a gap from one piece's timestamp to the next. The generator adds
  `--frame-time` to each gap, so that the bus is idle for all of it.
- A profile's wait that's shorter than `--frame-time` lasts that long instead.
- Times are kept in whole microseconds, and finer digits are dropped.
- The sender's timeout is lengthened by the gap. Each wait restarts the receiver's, with no limit on
  how many there are. A frame that's ignored restarts neither.
- A timeout is reported at that direction's next frame, or at the end of the log if frames of any
  identifier show that the time ran out.
- A piece or a reply with no message is nobody's fault if it may be the rest of one that began before
  the log, or that was abandoned. That ends when a new message begins, or when that direction has
  been quiet for the timeout. For a piece, the longest gap (127 ms) is added to that time.
- The frame at which a timeout is reported is never also a stray one. A run of stray pieces is one
  fault.
- Once a sender has sent a piece without permission, sent a malformed frame or restarted a message,
  the receiver isn't blamed for when it replies to that message. It still has to answer a first frame
  that no piece has followed. A grant in the middle of a block then does bind the sender.
- A receiver may have lost a piece that came too soon, so it isn't blamed for not replying to that
  block. The message is then abandoned. Once it does reply, that excuse is over.
- If the sender goes on while a reply may be owed, that reply can still come within the timeout.
  Until one does, a reply with no message is nobody's fault, and a new message counts as restarted.
  A wait isn't that reply, and starts the timeout again.
- A reserved gap binds the sender to 127 ms.
- Padding may have any value, or be absent.
- A CAN FD frame of a checked pair, a time that runs backward within one direction of a pair, or a
  line that can't be read stops the check with exit code 2 and no summary.
- Remote frames and error frames are skipped, and aren't counted.
