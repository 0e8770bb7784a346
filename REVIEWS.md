# Reviews

## 2027-01-07, at 9533462
No bug found.

Tried on the built program:
- 3,000 drawn `generate` runs against a separate model, over every allowed tick, lengths around 7 and
  4,095, and extreme waits, frame times and starts. Each log was then checked, with and without terms.
- 600 logs of four damaged transfers, interleaved over pairs, directions and buses, against each alone.
- The largest payload, 4,294,967,295 bytes, through `generate --tick 100ms | check`. It was delivered
  in 110 s, and one byte more is refused. Messages of 800,000 pieces with a fault or a reply after
  each, and 800,000 buses, took under 2 s.
- Odd ticks, times, terms and payloads. Logs cut short, doubled, or with odd line ends. Links, pipes,
  a full disk, and closed streams.

### For the owner to decide
All were seen, and each may be as intended. Frames are given as a time and `ID#DATA`, on can0.
FIRST is `7E0#1014010203040506`, and bench.log is README.md's.

1. **A second `--terms` silently replaces the first.** With `768 padding=AA` in a.txt and
   `760 padding=CC` in b.txt, `check -p 760:768 --terms a.txt bench.log` exits with 1. Add
   `--terms b.txt`, and it exits with 0. `generate` likewise prints frames that break the first file.
   The last value wins for other options too, but `check --pair` adds up, and a file for each unit
   is natural. Should a repeat be refused?
2. **A named pair with no frames isn't mentioned.** `check -p 7E0:7E8 -p 761:769`, a slip for
   760:768, exits with 0 on a good message from 7E0 and a skipped piece from 760. Should it exit with
   3, as for terms with no frames?
3. **A term that judged nothing passes.** Under `7E8 delay=25ms`, `0 7E0#023E00` and
   `0.9 7E8#027E00` give "delay 0 of 0" and exit code 0.
4. **Frames that the logger lost can join two messages.** Generate 20 bytes of AA and then 20 of BB,
   and delete lines 4 to 7. `check` delivers 13 of AA and 7 of BB, and exits with 0.
5. **A `--tolerance` as long as `--timeout` is accepted.** With `--tolerance 1s`, `0 FIRST` and
   `0.0001 FIRST` say that the receiver "sent no reply in time".
6. **Delays add up under `--tick`.** With `--profile 0:5ms --tick 1ms`, four pieces come at 2, 8, 14
   and 20 ms, against 1, 6.5, 12 and 17.5 with no tick. 2, 7, 12 and 18 pass `check` too, but don't
   leave the bus idle for the whole gap. Which does "no further than it has to be" mean?
7. **A tick must be whole microseconds.** `--tick 62.5us` is in range and goes into a second, but is
   refused with "has to be a length of time". A log's times couldn't show it.

### Gaps that the owner has already accepted
Each was seen, and can still mislead a user.
- After `0 FIRST`, `0.001 7E8#300014`, piece 1 and a refusal in the middle of the block, a sender that
  stops is blamed too, for its silence.
- `0 FIRST`, `0.001 7E0#1008010203040506`, `0.002 7E8#320000`, `0.003 7E0#023E00` and
  `0.004 7E8#300000` blame the receiver too, which gave one reply to each first frame.
- With a gap of 127 ms, a block's last piece comes after 1.1 s. Only the silent receiver is blamed.
- `0 FIRST`, `1 7E8#300000` and `1.0002 FIRST` blame the sender, whose retry crossed the reply.
- A log whose last line is cut to `7E0#` blames the sender for "a frame with no data".
- `0 123#00` and a piece from 7E0 at 100 s, as when two loggers' files are joined, blame the sender.
  FIRST with only an error frame 5 s later names nobody.
- `generate -p 760:768` ignores the terms of 786, a slip for 768, and exits with 0.

## 2027-01-07, at 8d7b979
One bug found. The seven questions above are still open.

Tried on the built program, where the first review didn't look:
- 20,000 drawn logs, with terms, options and times at each limit, comparing `check`'s output and exit
  code with a model. It was written after reading the code, so it may share a misreading. 63 logs
  differed, all by the bug below.
- By hand, a correct side against a faulty one after a timeout, a short piece or a missed start.
- A live feed: idle for two minutes, sent a byte at a time, or stopped by a signal. A stalled reader.
  A log replaced, cut or added to during the check, and one cut at every byte. Odd file names and
  forms of options, UTF-16, and zeros in a log.
- 500,000 open messages that each announce 4 GB, 500,000 lines of terms, and 20,000 pairs. Each took
  under a second. A payload of 100 MB takes about that much memory, as README.md says.

FIRST is as above, ONE is `7E0#210708090A0B0C0D`, and TWO is `7E0#220E0F1011121314`.

### Bug: a receiver's late grant gets a prompt sender blamed
Give this to `check`, with no options:

    (0.000) can0 7E0#1014010203040506
    (1.050) can0 7E8#300100
    (1.051) can0 7E0#210708090A0B0C0D
    (2.100) can0 7E8#300100
    (2.101) can0 7E0#220E0F1011121314

**The right answer** blames only the receiver. NOTES.md says that a piece of an abandoned message is
nobody's fault until a new message begins, or the direction has been quiet for the timeout plus
127 ms. No message begins, and the longest quiet is 1.05 s. See also rule 6. README.md's limits don't
have this case.

**The program** blames the receiver at lines 2 and 4, and then prints this, with "1 by senders":

    line 5 (2.101000) can0 7E0:7E8 FAULT by sender 7E0: sent a piece with no message under way

Delete the receiver's line 4, and the same piece is excused. The exit code is rightly 1 either way.

After a missed start, one late grant is enough: `0 ONE`, `1.05 7E8#300100` and `1.051 TWO`. It also
happens to `generate`'s own sender, when a slow receiver is held to a shorter timeout:

    brakebench generate -p 7E0:7E8 --profile wait:100ms,1:0ms,wait:100ms,0:0ms \
      0102030405060708090A0B0C0D0E0F1011121314 | brakebench check --timeout 75ms

### For the owner to decide
All were seen, and each may be as intended. The numbers go on from the first review's.

8. **Should a sender ever be blamed for obeying a late grant?** Move the bug's frames to 0, 1.2,
   1.201, 2.4 and 2.401 s. The sender is blamed, now as NOTES.md says, though it kept nobody waiting
   and its first piece was excused. README.md's limits don't have this.
9. **In a message that isn't being followed, a restart gets a correct receiver blamed.** `0 FIRST`,
   `0.0005 7E8#300100`, `0.001 ONE`, `0.002 7E0#023E00` and `0.003 7E8#300100` blame only the sender,
   which cut in. If the log begins at ONE, only the receiver is blamed. Both are blamed if the sender
   first sends a short piece, which the receiver ignores. NOTES.md ends the excuse at a new message,
   but README.md's limits don't name these cases.
10. **A unit of `m` is taken as minutes, with no warning.** A reply after 900 ms breaks
    `7E8 delay=25ms`, but with the last letter lost, the log exits with 0. So does a piece after 1 ms
    of a gap of 127 ms, under `--tolerance 1m`. Should a `delay` beyond the timeout be refused?
11. **A comment with no line break swallows the next file's first frame.** With `# run 12` and no
    break in head.txt, and `0 7E0#09` and `0.1 7E0#023E00` in the log, `cat head.txt log | check`
    exits with 0. The log alone exits with 1. Does rule 8 cover this? It looks like a frame that was
    commented out.
12. **Extended or mixed addressing can pass, with a wrong payload.** README.md says that neither is
    spoken, but nothing warns. `7E0#07021003CCCCCCCC`, which is 1003 for address 07, is delivered as
    021003CCCCCCCC, padding and all, with exit code 0.
13. **A sender that gives up on a broken term is blamed.** Under `7E8 delay=25ms`, with FIRST, no
    reply and a new message 150 ms later, only the sender is blamed, and the unit has "delay 0 of 0".
    Under `7E8 waits=2`, a sender that starts again after the third wait is blamed too.

## Since then
The bug is fixed, and the owner has settled all thirteen questions. The program changed for 1, 2, 8
and 10, and stays as it was for the others. README.md and NOTES.md have today's rules.
