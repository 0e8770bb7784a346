# Notes

## Open questions
None.

## Rules that must always hold
1. A skipped piece number abandons that message. It is never reported as delivered.
2. Padding never enters a payload. A delivered message has exactly the announced bytes, in order.
3. Generated frames always respect the latest block size and minimum gap.
4. Generated frames carry exactly the payload that was given.
5. Transfers between different address pairs are kept apart, however they interleave.
6. The side that broke the agreement is named, and a side that kept it is never blamed. A receiver
   counts as late if the sender starts again after waiting `--timeout` less `--tolerance` for it.
7. A log that couldn't be read, or in which nothing was checked, never passes.
8. A log never passes while a frame in it went unread.
9. A sender that waited the whole timeout for a reply is never blamed for starting again.
10. `--gap-within-blocks` never hides a piece that came too soon inside a block, and never changes a
    payload.
11. Terms only add faults. They never change a payload, or hide any other finding.
12. A side that keeps its terms is never blamed for them, and a log in which one is broken never
    passes.
13. Frames generated under terms always keep them.
14. Under `--tick`, every frame falls on a tick, and no two share one.
15. `--tick` never changes a frame's bytes, or the order of the frames.
16. A log never passes while a pair that was named had no frames, or a terms file that was
    named went unread.
17. A sender is never blamed for promptly obeying a late grant for its abandoned message, until it
    begins another.

## Other rules
- The log is taken to be complete. A frame that the logger lost looks like one that was never sent.
- The checker measures a gap from one piece's timestamp to the next. The generator adds
  `--frame-time` to each gap, so that the bus is idle for all of it.
- The gap also holds from the last piece of one block to the first of the next, and is the one in the
  newer grant. With `check --gap-within-blocks`, the first piece after a grant that binds the sender
  needn't keep any gap. A wait, or a reply that binds nobody, lifts nothing, and no timeout changes.
- A reply in the middle of a block binds nobody, so a sender that obeys it can be blamed as well.
- A profile's wait that's shorter than `--frame-time` lasts that long instead.
- Times are kept in whole microseconds, and finer digits are dropped.
- Each wait restarts the receiver's timeout, and only a `waits` term limits how many there are. A
  frame that's ignored restarts neither side's.
- A timeout is reported at that direction's next frame, or at the end of the log if frames of any
  identifier show that the time ran out.
- A piece or a reply with no message is nobody's fault if it may be the rest of one that began before
  the log, or that was abandoned. That ends when a new message begins, or when that direction has
  been quiet for the timeout. For a piece, the longest gap (127 ms) is added to that time, and
  a late reply never cuts it short.
- A grant, however late, renews that excuse for a piece if the direction's latest message was
  abandoned, or none has begun in the log. A wait, a refusal or a malformed reply doesn't. After a
  message that was delivered or refused, no reply begins an excuse for a piece, even one that was owed.
- Once a long message is delivered, a further piece is a stray one, whatever happened in that message.
- The rest of a message is still excused after the single frame that interrupted it, until the
  direction falls quiet. So is a piece after a sender's malformed frame, which may have begun a
  message, and after the refusal of a message in which the receiver's timing isn't judged.
- A retry after `--timeout` less `--tolerance` is reported as a timeout, with the same excuses. As
  after any timeout, no earlier reply is owed any more.
- The frame at which a timeout is reported is never also a stray one. A run of stray pieces is one
  fault, and ends as the excuse for a piece does.
- Once a sender has sent a piece without permission, sent a malformed frame or restarted a message,
  the receiver isn't blamed for when it replies to that message. It still has to answer a first frame
  that no piece has followed. A grant in the middle of a block then does bind the sender.
- A receiver may have lost a piece that came too soon, so it isn't blamed for not replying to that
  block. The message is then abandoned. Once it does reply, that excuse is over.
- If the sender goes on while a reply may be owed, that reply can still come within the timeout.
  Until one does, a reply with no message is nobody's fault, and a new message counts as restarted.
  A wait isn't that reply, and starts the timeout again.
- A reserved gap binds the sender to 127 ms.
- Unless a `padding` term binds its side, padding may have any value, or be absent.
- A CAN FD frame of a checked pair, a time that runs backward within one direction of a pair, or a
  line that can't be read stops the check with exit code 2 and no summary.
- A pair with no frames that's named twice, either way round, is listed once, as it was first named.
  If no frame at all was checked, the exit code is 2, and no pair is listed.
- Remote frames and error frames are skipped, and aren't counted.
- A terms file with only comments and blank lines counts as empty. As in a log, a comment can't go on
  after a carriage return.
- A term's time begins with a digit and has a unit, as in 500us, 2.5ms or 1s, unless it's 0.
- A malformed frame isn't judged by any term, but it is a checked frame of its identifier. A piece
  that's short or has the wrong number isn't malformed, and is judged.
- Only a grant or the end of the message ends a run of waits. A frame that's ignored doesn't.
- For `delay`, a piece always has the gap on top, even the first of a message, and even with
  `--gap-within-blocks`.
- `generate` never changes a time or an answer to keep a term, and judges `delay` with no tolerance.
- Under `--tick`, the frame time, each gap with its frame time, and each wait still last in full,
  counted from where the earlier frame was put. A frame takes the first tick that allows for that, so
  putting one off can put off all the rest.
- Terms judge the times on the tick, so a tick can make `generate` refuse a `delay` term that it
  would keep without one.
