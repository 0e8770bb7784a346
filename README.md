# Brake Bench Transfer Checker

`brakebench` works with long diagnostic messages sent over eight-byte CAN frames (ISO-TP, ISO
15765-2, with normal addressing). `check` rebuilds the messages in a timed bench log, and says which
side broke the agreement. `generate` prints a correct log for a payload and a receiver profile.

Build it with `stet release -o out/brakebench`, and put out/ on your PATH.

## Generating frames

    $ brakebench generate --pair 760:768 --profile 2:5ms,wait:20ms,0:1ms 0102030405060708090A0B0C0D0E0F10111213141516 | tee bench.log
    (0.000000) can0 760#1016010203040506
    (0.000500) can0 768#300205CCCCCCCCCC
    (0.001000) can0 760#210708090A0B0C0D
    (0.006500) can0 760#220E0F1011121314
    (0.007000) can0 768#310000CCCCCCCCCC
    (0.027000) can0 768#300001CCCCCCCCCC
    (0.027500) can0 760#231516CCCCCCCCCC

`--pair` is the sender's identifier, then the receiver's. `--profile` lists the receiver's answers in
order, and the last one repeats:

| Answer | Means |
|-|-|
| `2:5ms` | Send 2 pieces, at least 5 ms apart. A size of 0 allows all the rest. A gap is 0ms to 127ms, or 100us to 900us in hundreds. |
| `wait:20ms` | Wait. The next answer comes 20 ms later (at most 1000ms). |

`--file` takes the payload's raw bytes from a file. `--help` lists the options for padding, the
bus's name and timing.

## Checking a log

The log is in the format of `candump -L`, in a file or on standard input. Blank lines and lines that
begin with `#` are skipped.

    $ brakebench check --pair 760:768 bench.log
    line 7 (0.027500) can0 760:768 delivered 22 bytes from line 1: 0102030405060708090A0B0C0D0E0F10111213141516
    messages: 1 delivered, 0 not delivered
    faults: 0 by senders, 0 by receivers
    frames: 7 checked, 0 of other identifiers

    $ sed 's/0.006500/0.003000/; s/#23/#24/' bench.log | brakebench check --pair 760:768
    line 4 (0.003000) can0 760:768 FAULT by sender 760: sent piece 2 after 2ms, but the minimum gap is 5ms
    line 7 (0.027500) can0 760:768 FAULT by sender 760: sent piece 4 when piece 3 was due
    line 7 (0.027500) can0 760:768 abandoned the message from line 1 after 20 of 22 bytes
    messages: 0 delivered, 1 not delivered
    faults: 2 by senders, 0 by receivers
    frames: 7 checked, 0 of other identifiers

Repeat `--pair` for each pair to check, in both directions. Without it, the standard pairs are
checked: 7E0 to 7E7 with 7E8 to 7EF, and 18DAxxyy with 18DAyyxx. `--timeout` (1s) is how long either
side may keep the other waiting, and `--tolerance` (0s) lets a gap fall short by the logger's jitter.

| Side | Is at fault for | And the message is |
|-|-|-|
| sender | a wrong piece number, a short piece, a new message before the last is done, or going silent | abandoned |
| sender | a piece without permission, a piece too soon, or a malformed frame | still rebuilt |
| receiver | not replying in time, refusing after it has taken pieces, or an unknown status when a reply is due | abandoned |
| receiver | a reply in the middle of a block, a reserved gap, or another malformed reply | still rebuilt |
| either | a piece or a reply with no message under way | |

| Exit code | Means |
|-|-|
| 0 | Every message was delivered, and nobody was at fault. |
| 1 | Somebody broke the agreement. |
| 2 | The command line or the input was unusable, or no frame belonged to a pair. |
| 3 | Nobody was at fault, but a message was refused, or was cut off by the start or end of the log. |

## What's proved, and what's tested

Proved, for every input:
- A piece with the wrong number abandons its message, and delivers nothing.
- A delivered message is the bytes of its frames, in order, up to the announced length and no
  further, so padding never enters it. It is delivered as soon as it reaches that length.
- Every generated piece has the next number, fits in the latest block and keeps the latest gap. The
  generated frames carry the payload's bytes in order, and end exactly when all are carried. What
  each gap code means in microseconds is only tested.
- A frame decodes to what was encoded, apart from the padding after a short piece.
- A frame changes the state of just one direction of its own pair, on its own bus, and no
  identifier is in two pairs. All that pairs share is the time at which the log begins and ends.

Only tested: reading and printing logs, passing their frames to and from the proved parts, the
command line and exit codes, the checker's judgment of blocks, gaps and timeouts, and which side it
blames. The tests generate correct transfers, spoil them in known ways and compare the blame, and
compare interleaved pairs with each pair alone. Nothing has been compared with a real bench's log or
another ISO-TP implementation.

Arithmetic and indexes that aren't proved safe are checked at run time. Each command handles about
three million frames a second, and keeps only the messages under way in memory.
