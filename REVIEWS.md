# Reviews

## 2027-01-07, at 9533462
No bug found.

Tried on the built program:
- 3,000 drawn `generate` runs against a separate model, over every allowed tick, lengths around 7 and
  4,095, and extreme waits, frame times and starts. Each log was then checked, with and without terms.
- 600 logs of four damaged transfers, interleaved over pairs, directions and buses, against each alone.
- The largest payload, 4,294,967,295 bytes, through `generate --tick 100ms | check`. It was delivered
  in 110 s, and one byte more is refused. Messages of 800,000 pieces with a fault or a reply after
  each, and 800,000 buses, took under 2 s.
- Odd ticks, times, terms and payloads. Logs cut short, doubled, or with odd line ends. Links, pipes,
  a full disk, and closed streams.

### For the owner to decide
All were seen, and each may be as intended. Frames are given as a time and `ID#DATA`, on can0.
FIRST is `7E0#1014010203040506`, and bench.log is README.md's.

1. **A second `--terms` silently replaces the first.** With `768 padding=AA` in a.txt and
   `760 padding=CC` in b.txt, `check -p 760:768 --terms a.txt bench.log` exits with 1. Add
   `--terms b.txt`, and it exits with 0. `generate` likewise prints frames that break the first file.
   The last value wins for other options too, but `check --pair` adds up, and a file for each unit
   is natural. Should a repeat be refused?
2. **A named pair with no frames isn't mentioned.** `check -p 7E0:7E8 -p 761:769`, a slip for
   760:768, exits with 0 on a good message from 7E0 and a skipped piece from 760. Should it exit with
   3, as for terms with no frames?
3. **A term that judged nothing passes.** Under `7E8 delay=25ms`, `0 7E0#023E00` and
   `0.9 7E8#027E00` give "delay 0 of 0" and exit code 0.
4. **Frames that the logger lost can join two messages.** Generate 20 bytes of AA and then 20 of BB,
   and delete lines 4 to 7. `check` delivers 13 of AA and 7 of BB, and exits with 0.
5. **A `--tolerance` as long as `--timeout` is accepted.** With `--tolerance 1s`, `0 FIRST` and
   `0.0001 FIRST` say that the receiver "sent no reply in time".
6. **Delays add up under `--tick`.** With `--profile 0:5ms --tick 1ms`, four pieces come at 2, 8, 14
   and 20 ms, against 1, 6.5, 12 and 17.5 with no tick. 2, 7, 12 and 18 pass `check` too, but don't
   leave the bus idle for the whole gap. Which does "no further than it has to be" mean?
7. **A tick must be whole microseconds.** `--tick 62.5us` is in range and goes into a second, but is
   refused with "has to be a length of time". A log's times couldn't show it.

### Gaps that the owner has already accepted
Each was seen, and can still mislead a user.
- After `0 FIRST`, `0.001 7E8#300014`, piece 1 and a refusal in the middle of the block, a sender that
  stops is blamed too, for its silence.
- `0 FIRST`, `0.001 7E0#1008010203040506`, `0.002 7E8#320000`, `0.003 7E0#023E00` and
  `0.004 7E8#300000` blame the receiver too, which gave one reply to each first frame.
- With a gap of 127 ms, a block's last piece comes after 1.1 s. Only the silent receiver is blamed.
- `0 FIRST`, `1 7E8#300000` and `1.0002 FIRST` blame the sender, whose retry crossed the reply.
- A log whose last line is cut to `7E0#` blames the sender for "a frame with no data".
- `0 123#00` and a piece from 7E0 at 100 s, as when two loggers' files are joined, blame the sender.
  FIRST with only an error frame 5 s later names nobody.
- `generate -p 760:768` ignores the terms of 786, a slip for 768, and exits with 0.
