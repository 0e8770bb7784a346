# Notes

## Open questions
None.

## Rules that must always hold
1. A skipped piece number abandons that message. It is never reported as delivered.
2. Padding never enters a payload. A delivered message has exactly the announced bytes, in order.
3. Generated frames carry exactly the payload that was given. They always respect the latest block
   size and minimum gap, and any terms.
4. Transfers between different address pairs are kept apart, however they interleave.
5. The side that broke the agreement is named, and a side that kept it is never blamed. A sender may
   start again once it has waited `--timeout` less `--tolerance` for a reply, and the receiver then
   counts as late. Until it begins another message, a sender may also promptly obey a late grant for
   the one that was abandoned.
6. A log never passes if any of it went unread, if nothing in it was checked, if a named pair had no
   frames, or if a named terms file went unread.
7. `--gap-within-blocks` never hides a piece that came too soon inside a block, and never changes a
   payload.
8. Terms only add faults, so they never change a payload or hide another finding. A side that keeps
   its terms is never blamed for them, and a log in which one is broken never passes.
9. Under `--tick`, every frame falls on a tick of its own, and keeps its bytes and its place in the
   order.

## Other rules

### Reading a log
- Times are kept in whole microseconds, and finer digits are dropped.
- Remote frames and error frames are skipped, and aren't counted.
- A CAN FD frame of a checked pair, a time that runs backward within one direction of a pair, or a
  line that can't be read stops the check with exit code 2 and no summary.
- A pair with no frames that's named twice, either way round, is listed once, as it was first named.
  If no frame at all was checked, no pair is listed.
- Unless a `padding` term binds its side, padding may have any value, or be absent.

### Gaps and timeouts
- A gap is measured from one piece's timestamp to the next. Between two blocks, it's the one in the
  newer grant. A reserved gap binds the sender to 127 ms.
- `--gap-within-blocks` only lifts the gap after a grant that binds the sender, and changes no
  timeout.
- Each wait restarts the receiver's timeout, and only a `waits` term limits how many there are. A
  frame that's ignored restarts neither side's.
- A timeout is reported at that direction's next frame, which is then never also a stray one, or at
  the end of the log if frames of any identifier show that the time ran out. A retry that rule 5
  allows is reported as a timeout, with the same excuses.

### Excuses within a message
- A message is *out of step* if it counts as restarted, or once its sender has sent a piece without
  permission or a malformed frame. The receiver then isn't blamed for when it replies, though it still
  has to answer a first frame that no piece has followed. A grant in the middle of a block then does
  bind the sender.
- A message counts as restarted if it interrupts another, or begins while a reply is owed.
- A receiver may have lost a piece that came too soon, so it isn't blamed for not replying to that
  block. The message is then abandoned. Once it does reply, that excuse is over.

### Excuses between messages
A piece or a reply with no message under way is a *stray* one, and a fault, unless it's excused:

| After | A piece is excused | A reply is excused |
|-|-|-|
| the start of the log | yes | yes |
| an abandoned message, even if a single frame interrupted it | yes | yes |
| a piece or a sender's malformed frame with no message, so a run of stray pieces is one fault | yes | yes |
| the refusal of a message that was out of step | yes | yes |
| the delivery of a long message that was out of step | no | yes |
| any other delivery or refusal | no | no |

- Both excuses end when a new message begins. A reply's also ends when its direction has been quiet
  for the timeout, and a piece's after a quiet of the timeout plus the longest gap (127 ms). No late
  reply cuts a piece's short.
- A grant, however late, renews a piece's excuse if the direction's latest message was abandoned, or
  none has begun in the log. No other reply does, even one that was owed.
- A reply that was owed is excused, and renews the excuse for replies. One is *owed* if the sender
  went on when a reply may have been due. That lasts until a reply comes, the timeout passes or a
  message times out. A wait isn't that reply, and starts the timeout again.

### Terms
- A terms file with only comments and blank lines counts as empty. As in a log, a comment can't go on
  after a carriage return.
- A term's time begins with a digit and has a unit, as in 500us, 2.5ms or 1s, unless it's 0.
- A malformed frame counts as a checked frame of its identifier. A piece that's short or has the
  wrong number isn't malformed, so terms judge it.
- Only a grant or the end of the message ends a run of waits. A frame that's ignored doesn't.
- For `delay`, even a message's first piece has the gap on top, and so does one that
  `--gap-within-blocks` spares.

### Generating
- `--frame-time` is added to each gap, so that the bus is idle for all of it. A profile's wait that's
  shorter than `--frame-time` lasts that long instead.
- Under `--tick`, each of those times counts from where the earlier frame was put, so putting one
  frame off can put off all the rest.
- `generate` never changes a time or an answer to keep a term, and judges `delay` with no tolerance.
