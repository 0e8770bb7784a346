#!/bin/sh
# Runs large inputs through the built program, $PROGRAM.
set -eu

# One message of 5 MB, which needs the 32-bit length, comes back byte for byte.
seq 1 900000 | head -c 5000000 > payload
"$PROGRAM" generate -p 7E0:7E8 --profile 8:1ms,wait:50ms,255:200us -f payload > long.log
"$PROGRAM" check long.log > report
od -An -v -tx1 payload | tr -d ' \n' | tr a-f A-F > expected
head -n 1 report | sed 's/.*: //' | tr -d '\n' | cmp - expected

# On a rig's tick it has the same frames, each on a tick of its own, and still keeps the agreement.
"$PROGRAM" generate -p 7E0:7E8 --profile 8:1ms,wait:50ms,255:200us -f payload --tick 1ms > tick.log
cut -d ' ' -f 2- long.log > frames
cut -d ' ' -f 2- tick.log | cmp - frames
[ "$(cut -d ' ' -f 1 tick.log | uniq | grep -c '000)$')" = "$(grep -c '' long.log)" ]
"$PROGRAM" check tick.log > report

# Its terms are judged to the last frame, by both commands.
printf '7E8 delay=50ms waits=1 block=8..255 gap=200us..1ms padding=CC\n7E0 delay=500us\n' > terms
"$PROGRAM" generate -p 7E0:7E8 --profile 8:1ms,wait:50ms,255:200us -f payload --terms terms | cmp - long.log
echo '7E0 padding=55' > terms
code=0
"$PROGRAM" check --terms terms long.log > report || code=$?
[ "$code" = 1 ]
grep -qx 'terms broken by 7E0 on can0: padding 1 of 714287' report

# With one piece gone, it isn't delivered.
code=0
sed 500000d long.log | "$PROGRAM" check > report || code=$?
[ "$code" = 1 ]
grep -qx 'messages: 0 delivered, 1 not delivered' report

# All 65,280 standard 29-bit routes have a transfer under way at once, each with its own payload.
awk 'BEGIN {
  for (step = 0; step < 3; step++) for (a = 0; a < 256; a++) for (b = 0; b < 256; b++) {
    if (a == b) continue
    if (step == 0) printf "(0.0) can0 18DA%02X%02X#1008%02X%02X00000000\n", a, b, a, b
    if (step == 1) printf "(0.1) can0 18DA%02X%02X#300000\n", b, a
    if (step == 2) printf "(0.2) can0 18DA%02X%02X#21%02X%02XAAAAAAAAAA\n", a, b, a, b
  }
}' > wide.log
"$PROGRAM" check wide.log > report
[ "$(grep -c ' 18DA\(....\):.* delivered 8 bytes .*: \100000000\1$' report)" = 65280 ]

# Each of those identifiers has terms of its own.
head -n 65280 wide.log | sed 's/.* \(.*\)#.*/\1 delay=100ms block=0/' > terms
"$PROGRAM" check --terms terms wide.log > report
[ "$(grep -c '^terms broken by .* on can0: delay 0 of 2, block 0 of 1$' report)" = 65280 ]
