# Brake Bench Transfer Checker

`brakebench` is for engineers who send long diagnostic messages over a CAN bus, which carries only
eight bytes at a time. `brakebench check` rebuilds the messages in a timed bench log, and says which
side broke the agreement. `brakebench generate` prints a correct log for a payload and a receiver.

The protocol is ISO-TP (ISO 15765-2) on classic CAN, with normal addressing. CAN FD isn't supported,
and nor is extended or mixed addressing.

Build the program with `stet release -o out/brakebench`, and put out/ on your PATH.

## How a message is sent

A *sender* and a *receiver* each have a CAN identifier, and together they are a *pair*. A message of
up to seven bytes goes in a *single frame*. A longer one takes several frames:

1. The sender's *first frame* announces the length and carries the first few bytes. The rest will
   follow in numbered frames of up to seven bytes each, called *pieces* (ISO-TP's consecutive frames).
2. The receiver sends a *reply* (flow control). This is usually a *grant*, which says how many pieces
   may come, and the least time between one and the next. Those pieces are a *block*, and that time
   is the *gap*. A reply can also ask the sender to *wait*, or refuse the message.
3. After each block, the sender waits for another grant, until the message is complete.

## Checking a log

In this log, 760 announces 20 bytes, and 768 grants a block of two pieces with a gap of 5 ms.

```
$ cat > bench.log <<EOF
(0.000) can0 760#1014010203040506
(0.001) can0 768#300205CCCCCCCCCC
(0.002) can0 760#210708090A0B0C0D
(0.007) can0 760#220E0F1011121314
EOF
$ brakebench check --pair 760:768 bench.log
line 4 (0.007000) can0 760:768 delivered 20 bytes from line 1: 0102030405060708090A0B0C0D0E0F1011121314
messages: 1 delivered, 0 not delivered
faults: 0 by senders, 0 by receivers
frames: 4 checked, 0 of other identifiers
```

If the second piece comes 3 ms sooner, the sender is at fault.

```
$ sed 's/0.007/0.004/' bench.log | brakebench check --pair 760:768
line 4 (0.004000) can0 760:768 FAULT by sender 760: sent piece 2 after 2ms, but the minimum gap is 5ms
line 4 (0.004000) can0 760:768 delivered 20 bytes from line 1: 0102030405060708090A0B0C0D0E0F1011121314
messages: 1 delivered, 0 not delivered
faults: 1 by senders, 0 by receivers
frames: 4 checked, 0 of other identifiers
```

The log is in the format of `candump -L`, in a file or on standard input. Blank lines and lines that
begin with `#` are skipped. Lines end in LF or CR LF, and a comment in which anything but white
space follows a carriage return can't be read. A raw length of `_9` to `_F` may follow eight bytes
or `R8`, and is ignored.

### Options

- `--pair` (or `-p`) names a pair to check in both directions, and can be repeated. Without it, the
  standard pairs are checked: 7E0 to 7E7 with 7E8 to 7EF, and 18DAxxyy with 18DAyyxx.
- `--timeout` is how long either side may keep the other waiting. It's 1s by default.
- `--tolerance` lets a gap fall short by the logger's jitter, and is 0s by default. If a reply is due,
  a sender may begin a new message once it has waited `--timeout` less `--tolerance`, and the receiver
  then counts as late. It changes no other timeout.
- `--gap-within-blocks` lets a block's first piece come as soon as it's granted. Without it, the gap
  also holds from one block to the next.
- `--terms` names a file of stricter rules for each unit, as described below.

`--timeout` and `--tolerance` refuse a unit longer than seconds, since `150m` is likely a slip for
`150ms`. So write `90s`, and not `1m30s`.

### Faults and exit codes

| Side | Is at fault for | And the message is |
|-|-|-|
| sender | a wrong piece number, a short piece, a new message before the last is done, or going silent | abandoned |
| sender | a piece without permission, a piece too soon, or a malformed frame | still rebuilt |
| receiver | not replying in time, refusing after it has taken pieces, or an unknown status when a reply is due | abandoned |
| receiver | a reply in the middle of a block, a reserved gap, or another malformed reply | still rebuilt |
| either | a piece or a reply with no message under way | |

| Exit code | Means |
|-|-|
| 0 | Every message was delivered, and nobody was at fault. |
| 1 | Somebody broke the agreement, or a term. |
| 2 | The command line or the input was unusable, or no frame belonged to a pair. |
| 3 | Nobody was at fault, but a message was refused, or was cut off by the start or end of the log, or a named pair or an identifier with terms sent no checked frame. |

If neither identifier of a named pair sent a checked frame on any bus, a line such as
`pair 761:769 not checked: no frames` follows the summary. Such lines are in the command line's
order, and come before the lines for terms.

### Limits

Where a log leaves room for doubt, the checker has these limits:
- The log is taken to be complete, so frames that the logger lost can get a correct side blamed, or
  join the start of one message to the end of another.
- A reply in the middle of a block binds nobody, so a sender that obeys it can be blamed too.
- The sender has the gap on top of the timeout, so a receiver that gives up after ISO-TP's flat
  second, on a piece that comes after 1.1 s with a gap of 127 ms, is blamed for its silence.
- The first reply to come is taken for the one that was owed, so after a sender's fault, a receiver
  that lags by a whole message, or whose refusal crosses a new one, can be blamed too.
- A reply at exactly the timeout is in time, so a retry that crosses a last-moment reply is the
  sender's fault, even if the sender had already given up.
- A last line with no line break is taken as it is, so if the logger cut whole bytes off it, the
  side that sent it can be blamed for a short frame.
- Any data frame, on any bus, shows that the logger was running, and an error frame doesn't, so
  joining two loggers' files can turn a cut-off message or a missed start into a fault, and a side
  that dies leaving only error frames gives exit code 3 and isn't named.
- A new message ends the excuse for one that isn't being followed, so a correct reply that crosses
  it can be blamed.
- A frame joined to the end of a comment is part of the comment.
- Extended or mixed addressing isn't detected, and can give a wrong payload.
- Terms don't judge a reply that never comes, or excuse a sender that gives up early, so set
  `--timeout` to the car maker's own.

## Generating frames

```
$ brakebench generate --pair 760:768 --profile 2:5ms,wait:20ms,0:1ms 0102030405060708090A0B0C0D0E0F10111213141516
(0.000000) can0 760#1016010203040506
(0.000500) can0 768#300205CCCCCCCCCC
(0.001000) can0 760#210708090A0B0C0D
(0.006500) can0 760#220E0F1011121314
(0.007000) can0 768#310000CCCCCCCCCC
(0.027000) can0 768#300001CCCCCCCCCC
(0.027500) can0 760#231516CCCCCCCCCC
```

`--pair` is the sender's identifier, then the receiver's. `--profile` lists the receiver's answers in
order, and the last one repeats. The gap is always kept from one block to the next.

| Answer | Means |
|-|-|
| `2:5ms` | Send 2 pieces, at least 5 ms apart. A size of 0 allows all the rest. A gap is 0ms to 127ms, or 100us to 900us in hundreds. |
| `wait:20ms` | Wait. The next answer comes 20 ms later (at most 1000ms). |

- `--file` (or `-f`) takes the payload's raw bytes from a file, in place of the hex.
- `--padding` is the byte that fills a frame, or `none`. It's CC by default.
- `--bus` names the bus, and `--start` is the first frame's time. They default to can0 and 0s.
- `--frame-time` is how long a frame takes on the bus. It's 0.5ms by default.
- `--tick` is for a replay rig that sends only on its clock's tick, one frame to a tick.

With `--tick`, every time is a whole multiple of the tick, counted from 0 and not from `--start`. The
frames and their order stay the same. Each is put off to the first free tick that still leaves room
for the frame time, the gap and any wait. So with a gap of 5 ms and the usual frame time, pieces come
6 ms apart on a tick of 1 ms. A tick must be from 1us to 100ms, and go into one second a whole number
of times. Any other gives exit code 2 before any output.

## Holding each unit to its own terms

A car maker's specification is stricter than ISO-TP, so both commands take `--terms FILE`. Each line
has an identifier and one or more *terms*, which bind it on every bus. Blank lines and lines that
begin with `#` are skipped.

```
768 delay=25ms waits=2 block=4..16 gap=500us..10ms padding=AA
760 padding=55
```

| Term | Judges its | Is broken by | Shown |
|-|-|-|-|
| `delay` | replies that are due, and pieces that have permission | coming more than this plus `--tolerance` after the message's latest step; a piece has the gap on top | the time since that step |
| `waits` | replies that are due | each wait beyond this many in a row in one message | its place in the run |
| `block` | grants, even those that bind nobody | a size outside the range; 0 is just the number 0 | the size |
| `gap` | grants, likewise | a gap outside the range; a reserved one counts as 127 ms | the gap |
| `padding` | frames | fewer than eight bytes, or any other byte after a single frame's payload, a reply's third byte or a delivered message's end | the frame in hex |

A message's *latest step* is its last frame that wasn't ignored. Ranges include their ends, and a
single value is a range too. Malformed frames aren't judged, and a grant that breaks a term still
binds the sender. Neither `delay` nor `waits` is judged in a message that has timed out or counts as
restarted, or once its sender has sent a piece without permission or a malformed frame. Nor is `delay`
judged for the first reply to a block in which a piece came too soon.

A second `--terms` gives exit code 2 before any output. So does an empty file, a line that can't be
read, an unknown or repeated term, a repeated identifier, a backward range or a time with a unit
longer than seconds.

For `check`, terms don't change which pairs are checked. A *breach* of a term is a fault by the side
that sent the frame, and follows that frame's other lines. Only an identifier's first breach of each
term on each bus is printed, and counted in the summary's faults. The lines after the summary count
them all. This example uses the bench.log from above.

```
$ printf '768 gap=500us..2ms waits=2\n761 padding=55\n' > terms.txt
$ brakebench check --pair 760:768 --terms terms.txt bench.log
line 2 (0.001000) can0 760:768 FAULT by receiver 768: broke its term gap=500us..2ms with 5ms
line 4 (0.007000) can0 760:768 delivered 20 bytes from line 1: 0102030405060708090A0B0C0D0E0F1011121314
messages: 1 delivered, 0 not delivered
faults: 0 by senders, 1 by receivers
frames: 4 checked, 0 of other identifiers
terms broken by 768 on can0: gap 1 of 1, waits 0 of 1
terms not checked for 761: no frames
```

For `generate`, a side with a `padding` term pads with that byte, whatever `--padding` says. If any
frame would still break a term, it prints nothing and exits with 2, naming the term. Under `--tick`,
it's the times on the tick that are judged. Identifiers outside the pair are ignored.

## What's proved, and what's tested

The proofs hold both commands to our reading of the standard, which is in src/agreement.stet,
src/judgment.stet and src/compliance.stet. Nothing has been compared with a real bench's log or another
ISO-TP implementation. The proofs begin once the input has been parsed, and end before anything is
printed.

These things are proved of `check`, for any frames:
- A piece with the wrong number abandons its message. A delivered message is the bytes of its frames,
  in order and up to the announced length, so padding never enters it.
- Each fault, delivery and loss is found exactly when the frames show it, with the right numbers. No
  pair's findings depend on another's, except for the times at which the log begins and ends.
- Terms aside, a side is only blamed for being late, or for a frame of its own that the agreement
  forbids in the message that the checker takes to be under way. No frame of a correct exchange is
  blamed, even if the logger was started partway through.
- In each direction of a pair, the first side to break the agreement is blamed, unless the log is
  reported to have missed a message's start there. The excuses in NOTES.md can let later faults go.
- Terms and `--gap-within-blocks` change no payload. Terms hide no other finding, and all that
  `--gap-within-blocks` can hide is a short gap before a block's first piece.
- Each term judges a frame as described above, and if any is broken, at least one fault is counted.
- A log that can't be read, or has no checked frame, exits with 2. Any exit code other than 2 is the
  one that the findings call for.

The frames that `generate` works out are proved to carry exactly the payload, and to keep the latest
block size, the gap and the standard timeout. They follow the profile, and each falls on a tick of its
own. A tick changes neither the frames nor their order. That they keep their terms is checked on every
call, by running them through the checker before any is printed.

These things are only tested:
- The log, the terms and the command line are parsed and passed on correctly, with the right standard
  pairs, and a usable log doesn't exit with 2.
- The right text is printed. That includes the summary, each identifier's first breaches and counts,
  and every generated frame with its padding. The frames that `generate` prints are those it checked.
- One side's fault doesn't get the other blamed. Tests play a correct sender or receiver against one
  that does anything, and "Limits" has the known cases in which it still can.

Arithmetic and indexes that aren't proved safe are checked at run time.

## Speed and memory

Each command handles about three million frames a second. `check` keeps the messages under way in
memory, and a small record for each direction that it has seen. `generate` keeps the payload. Under
terms, it keeps a second copy and takes about half as long again.

## Changing the program

NOTES.md has the rules that a change must keep. The commands begin in src/check_command.stet and
src/generate_command.stet. A module's tests are beside it, and those that run a whole command are in
src/end_to_end/, with a file for each subject. Before a change lands, run `stet prove --thorough` and
`stet test --thorough --scripts`.
