# Brake Bench Transfer Checker

`brakebench` works with long diagnostic messages sent over eight-byte CAN frames (ISO-TP, ISO
15765-2, with normal addressing). `check` rebuilds the messages in a timed bench log, and says which
side broke the agreement. `generate` prints a correct log for a payload and a receiver profile.
It speaks classic CAN only, and not CAN FD or extended or mixed addressing.

Build it with `stet release -o out/brakebench`, and put out/ on your PATH.

## Generating frames

    $ brakebench generate --pair 760:768 --profile 2:5ms,wait:20ms,0:1ms 0102030405060708090A0B0C0D0E0F10111213141516 | tee bench.log
    (0.000000) can0 760#1016010203040506
    (0.000500) can0 768#300205CCCCCCCCCC
    (0.001000) can0 760#210708090A0B0C0D
    (0.006500) can0 760#220E0F1011121314
    (0.007000) can0 768#310000CCCCCCCCCC
    (0.027000) can0 768#300001CCCCCCCCCC
    (0.027500) can0 760#231516CCCCCCCCCC

`--pair` is the sender's identifier, then the receiver's. `--profile` lists the receiver's answers in
order, and the last one repeats:

| Answer | Means |
|-|-|
| `2:5ms` | Send 2 pieces, at least 5 ms apart. A size of 0 allows all the rest. A gap is 0ms to 127ms, or 100us to 900us in hundreds. |
| `wait:20ms` | Wait. The next answer comes 20 ms later (at most 1000ms). |

`--file` takes the payload's raw bytes from a file. `--help` lists the options for padding, the
bus's name and timing.

A replay rig sends only on its clock's tick, one frame to a tick. With `--tick`, every time is a
whole multiple of the tick, counted from 0 and not from `--start`:

    $ brakebench generate -p 760:768 --profile 0:0ms --start 1.2345s --tick 10ms 0102030405060708
    (1.240000) can0 760#1008010203040506
    (1.250000) can0 768#300000CCCCCCCCCC
    (1.260000) can0 760#210708CCCCCCCCCC

The frames and their order stay the same. Each is put off to the first free tick that still leaves
room for the frame time, the gap and any wait. So with a gap of 5 ms and the usual frame time of
0.5 ms, pieces come 6 ms apart on a tick of 1 ms. A tick must be from 1us to 100ms, and go into one
second a whole number of times. Any other gives exit code 2 before any output.

## Checking a log

The log is in the format of `candump -L`, in a file or on standard input. Blank lines and lines that
begin with `#` are skipped. Lines end in LF or CR LF, and a comment in which anything but white
space follows a carriage return can't be read. A raw length of `_9` to `_F` may follow eight bytes
or `R8`, and is ignored.

    $ brakebench check --pair 760:768 bench.log
    line 7 (0.027500) can0 760:768 delivered 22 bytes from line 1: 0102030405060708090A0B0C0D0E0F10111213141516
    messages: 1 delivered, 0 not delivered
    faults: 0 by senders, 0 by receivers
    frames: 7 checked, 0 of other identifiers

    $ sed 's/0.006500/0.003000/; s/#23/#24/' bench.log | brakebench check --pair 760:768
    line 4 (0.003000) can0 760:768 FAULT by sender 760: sent piece 2 after 2ms, but the minimum gap is 5ms
    line 7 (0.027500) can0 760:768 FAULT by sender 760: sent piece 4 when piece 3 was due
    line 7 (0.027500) can0 760:768 abandoned the message from line 1 after 20 of 22 bytes
    messages: 0 delivered, 1 not delivered
    faults: 2 by senders, 0 by receivers
    frames: 7 checked, 0 of other identifiers

Repeat `--pair` for each pair to check, in both directions. Without it, the standard pairs are
checked: 7E0 to 7E7 with 7E8 to 7EF, and 18DAxxyy with 18DAyyxx. `--timeout` (1s) is how long either
side may keep the other waiting, and `--tolerance` (0s) lets a gap fall short by the logger's
jitter. If a reply is due, a sender may begin a new message once it has waited `--timeout` less
`--tolerance`, and the receiver then counts as late. A reply at exactly the timeout is in time, and
`--tolerance` changes no other timeout. Both options refuse a unit longer than seconds, since `150m`
is likely a slip for `150ms`. So write `90s`, and not `1m30s`.

If neither identifier of a named pair sent a checked frame on any bus, the log doesn't pass. A line
such as `pair 761:769 not checked: no frames` follows the summary, in the command line's order, and
before the lines for terms.

The minimum gap also holds from one block to the next. For stacks that send a block's first piece as
soon as it's granted, `--gap-within-blocks` lets that piece keep no gap. `generate` always keeps it.

| Side | Is at fault for | And the message is |
|-|-|-|
| sender | a wrong piece number, a short piece, a new message before the last is done, or going silent | abandoned |
| sender | a piece without permission, a piece too soon, or a malformed frame | still rebuilt |
| receiver | not replying in time, refusing after it has taken pieces, or an unknown status when a reply is due | abandoned |
| receiver | a reply in the middle of a block, a reserved gap, or another malformed reply | still rebuilt |
| either | a piece or a reply with no message under way | |

| Exit code | Means |
|-|-|
| 0 | Every message was delivered, and nobody was at fault. |
| 1 | Somebody broke the agreement, or a term. |
| 2 | The command line or the input was unusable, or no frame belonged to a pair. |
| 3 | Nobody was at fault, but a message was refused, or was cut off by the start or end of the log, or a named pair or an identifier with terms sent no checked frame. |

Where a log leaves room for doubt, the checker has these limits:
- The log is taken to be complete, so frames that the logger lost can get a correct side blamed, or
  join the start of one message to the end of another.
- A reply in the middle of a block binds nobody, so a sender that obeys it can be blamed too.
- The sender has the gap on top of the timeout, so a receiver that gives up after ISO-TP's flat
  second, on a piece that comes after 1.1 s with a gap of 127 ms, is blamed for its silence.
- The first reply to come is taken for the one that was owed, so after a sender's fault, a receiver
  that lags by a whole message, or whose refusal crosses a new one, can be blamed too.
- A reply at exactly the timeout is in time, so a retry that crosses a last-moment reply is the
  sender's fault, even if the sender had already given up.
- A last line with no line break is taken as it is, so if the logger cut whole bytes off it, the
  side that sent it can be blamed for a short frame.
- Any data frame, on any bus, shows that the logger was running, and an error frame doesn't, so
  joining two loggers' files can turn a cut-off message or a missed start into a fault, and a side
  that dies leaving only error frames gives exit code 3 and isn't named.
- A new message ends the excuse for one that isn't being followed, so a correct reply that crosses
  it can be blamed.
- A frame joined to the end of a comment is part of the comment.
- Extended or mixed addressing isn't detected, and can give a wrong payload.
- Terms don't judge a reply that never comes, or excuse a sender that gives up early, so set
  `--timeout` to the car maker's own.

## Holding each unit to its own terms

A car maker's specification is stricter than ISO-TP, so both commands take `--terms FILE`. Each line
has an identifier and one or more terms, which bind it on every bus. Blank lines and lines that begin
with `#` are skipped. A second `--terms` gives exit code 2 before any output.

    768 delay=25ms waits=2 block=4..16 gap=500us..10ms padding=AA
    760 padding=55

| Term | Judges its | Is broken by | Shown |
|-|-|-|-|
| `delay` | replies that are due, and pieces that have permission | coming more than this plus `--tolerance` after the message's latest step; a piece has the gap on top | the time since that step |
| `waits` | replies that are due | each wait beyond this many in a row in one message | its place in the run |
| `block` | grants, even those that bind nobody | a size outside the range; 0 is just the number 0 | the size |
| `gap` | grants, likewise | a gap outside the range; a reserved one counts as 127 ms | the gap |
| `padding` | frames | fewer than eight bytes, or any other byte after a single frame's payload, a reply's third byte or a delivered message's end | the frame in hex |

Ranges include their ends, and a single value is a range too. Malformed frames aren't judged, and a
grant that breaks a term still binds the sender. Neither `delay` nor `waits` is judged in a message
that has timed out or counts as restarted, or once its sender has sent a piece without permission or
a malformed frame. Nor is `delay` judged for the first reply to a block in which a piece came too
soon. An empty file, a line that can't be read, an unknown or repeated term, a repeated identifier, a
backward range or a time with a unit longer than seconds gives exit code 2 before any output.

For `check`, terms don't change which pairs are checked. A breach is a fault by the side that sent
the frame, and follows that frame's other lines. Only an identifier's first breach of each term on
each bus is printed, and counted in the summary's faults. The lines after the summary count them all:

    $ printf '768 gap=500us..2ms waits=2\n761 padding=55\n' > terms.txt
    $ brakebench check --pair 760:768 --terms terms.txt bench.log
    line 2 (0.000500) can0 760:768 FAULT by receiver 768: broke its term gap=500us..2ms with 5ms
    line 7 (0.027500) can0 760:768 delivered 22 bytes from line 1: 0102030405060708090A0B0C0D0E0F10111213141516
    messages: 1 delivered, 0 not delivered
    faults: 0 by senders, 1 by receivers
    frames: 7 checked, 0 of other identifiers
    terms broken by 768 on can0: gap 1 of 2, waits 0 of 3
    terms not checked for 761: no frames

For `generate`, a side with a `padding` term pads with that byte, whatever `--padding` says. If any
frame would still break a term, it prints nothing and exits with 2, naming the term. Under `--tick`,
it's the times on the tick that are judged. Identifiers outside the pair are ignored.

## What's proved, and what's tested

The proofs hold both commands to one statement of the agreement, in src/agreement.stet. What the
checker has to find, and when it excuses a side, is in src/judgment.stet, and the rules for terms are
in src/compliance.stet. These are our reading of the standard. Nothing has been compared with a real
bench's log or another ISO-TP implementation.

The proofs begin once the log, the terms and the options have been parsed, and end before anything
is printed. Below, a *direction* is one side's messages to the other on one bus, with the replies to
them. A *missed start* is a message that began before the log did.

Proved of `check`, for any frames, leaving aside the faults that terms add:
- A piece with the wrong number abandons its message, and delivers nothing.
- A delivered message is the bytes of its frames, in order, up to the announced length and no
  further, so padding never enters it. It is delivered as soon as it reaches that length.
- Each fault, delivery and loss is found exactly when the frames show it, once, and with the right
  numbers. That covers blocks, gaps, timeouts and the end of the log.
- A side is only blamed for being late, or for a frame of its own that the agreement forbids in the
  message that the checker takes to be under way.
- In each direction, the side that breaks the agreement first is always blamed, unless a missed start
  was reported there. After a fault or a missed start, the excuses in NOTES.md can let a fault go.
- If a reply is due, a sender that has waited `--timeout` less `--tolerance` is never blamed for
  starting again. The findings are the same as after any longer wait.
- If a direction's latest message was abandoned, or none has begun, its sender is never blamed for a
  piece that comes within the timeout plus 127 ms of a grant, however late that was. Later frames
  keep this excuse alive until a new message or a quiet of that length, and no late reply ends it.
- If a sender's latest frame delivered a message and interrupted no other, its next piece is blamed
  as having no message under way, whatever happened in that message and whatever replies have come.
- `--gap-within-blocks` changes no payload. At any frame, all that it can hide is that a block's
  first piece came too soon, and all that it can add is a missing reply that this would have excused.
- A direction's frames show no fault and no missed start if, and only if, they all keep the agreement.
- If they all keep it, none of them is blamed, even if the logger was started partway through.
- A frame goes to the right direction of its own pair, and changes no other. What's found there
  depends on no other pair, except for the times at which the log begins and ends. The frames of
  every named pair are checked, and no identifier is in two pairs.

Proved of `check` with terms:
- All of the above still holds, so terms change no payload and hide no other finding.
- Each term judges a frame just as "Holding each unit to its own terms" says, and a breach has the
  right value.
- A breach is only blamed on the side that sent the frame, for a term of its own that the frame
  broke.
- If any term is broken, at least one breach counts as a fault. That the first breach of every term
  is reported, for each identifier and bus, is only tested.
- A side is only blamed for `delay` or `waits` in its own turn. While a direction's frames all keep
  the agreement, no excuse hides a frame that's late or a wait too many.

Proved of `check`'s exit code, with terms or without:
- It's 2 if the log couldn't be read, a line of the log was refused, or no frame was checked.
- When it isn't 2, it's 1 if any fault or breach was found. If none was, it's 3 if a message wasn't
  delivered, a named pair had no frames or some identifier's terms weren't checked, and otherwise 0.

Proved of the frames that `generate` works out, for every payload, profile and tick:
- Every piece has the next number, fits in the latest block and keeps the latest gap. Neither side
  outlasts the standard timeout.
- The replies are the profile's answers in order, and each frame comes as early as those, the frame
  time and the tick allow.
- Every frame falls on a tick, and no two share one.
- A tick changes neither the frames nor their order, and makes none come earlier.
- The frames carry the payload's bytes in order, and end exactly when all are carried. A payload of
  up to seven bytes is one single frame, and a longer one is one message of pieces.

That generated frames keep their terms is checked on every call: `generate` first runs them through
the checker. It is proved to produce no line of the log if that finds a breach. That every frame goes
through this check, and that the same frames are then printed, is only tested.

Proved of both:
- Each of the 256 gap codes means what the standard's table says.
- Just the legal frames are decoded, each by the standard's layout. A frame decodes to what was
  encoded, apart from the padding after a short piece.

Only tested:
- Parsing a log's lines, and which are skipped, so that no frame goes unread. Parsing the command
  line, and passing its values and the lines' numbers on. Which pairs are the standard ones. That a
  usable log doesn't exit with 2. Which times the options and the terms accept.
- Parsing a terms file, that a bad one or a second one gives exit code 2, and passing it and
  `--tolerance` on. That each identifier's counts are right on each bus.
- All that's printed: the report's words and order, the identifier beside a side's name, the summary,
  which pairs are listed as having no frames, and the counts for terms. That `generate` prints every
  frame that it works out, with its time, its identifier and the right padding.
- That one side's fault doesn't get the other blamed, as when a reply crosses a new message, or a
  receiver loses a piece that came too soon. Tests play a correct receiver, prompt or slow, against a
  sender that does anything, and a correct sender against any receiver. The limits under "Checking a
  log" have the known cases in which it still can.

Other tests spoil runs of generated messages in any number of places and expect the exact findings,
compare interleaved pairs with each pair alone, and run a 5 MB message through the built program.

Arithmetic and indexes that aren't proved safe are checked at run time. Each command handles about
three million frames a second. `check` keeps the messages under way in memory, and a small record for
each direction that it has seen. `generate` keeps the payload. Under terms, it keeps a second copy and
takes about half as long again.
