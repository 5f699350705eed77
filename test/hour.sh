#!/bin/sh
# Rehearses 36 voices for an hour. The program itself fails if a frame breaks a rule.
set -e

# This takes about 6 s in an optimized build, and several times that in a draft. The limit
# leaves room for a slow machine.
report=$(timeout 180 "$PROGRAM" --voices 36 --minutes 60)
echo "$report"
echo "$report" | grep -q '^48,600,055 packets\.'

# Each kind of link has its own limit on the mean delay. On all of them, under 0.5% of the packets
# may be late, and none may overflow the ring.
echo "$report" | awk '
  BEGIN { limit["fiber"] = 6; limit["cable"] = 12; limit["wifi"] = 25; limit["mobile"] = 50 }
  $1 in limit && $3 < limit[$1] && $5 + 0 > 97 && $8 + 0 < 0.5 && $9 == "0.00%" { passed++ }
  END { exit passed != 4 }'

status=0
"$PROGRAM" --voices 0 2>/dev/null || status=$?
test "$status" = 2
