#!/bin/sh
# Rehearses 36 voices for an hour. The program itself fails if a frame breaks a rule.
set -e

# This takes about 6 s in an optimized build, and several times that in a draft. The limit
# leaves room for a slow machine.
report=$(timeout 180 "$PROGRAM" --voices 36 --minutes 60)
echo "$report"
echo "$report" | grep -q '^48,600,055 packets\.'

# Each kind of link has its own limit on the mean delay. On all of them, under 0.5% of the packets
# may be late, and none may overflow the ring.
echo "$report" | awk '
  BEGIN { limit["fiber"] = 6; limit["cable"] = 12; limit["wifi"] = 25; limit["mobile"] = 50 }
  $1 in limit && $3 < limit[$1] && $5 + 0 > 97 && $8 + 0 < 0.5 && $9 == "0.00%" { passed++ }
  END { exit passed != 4 }'

# Nor may the delay be more than a tenth above these, or the share played 0.1 of a point below.
echo "$report" | awk '
  BEGIN {
    delay["fiber"] = 4.2; delay["cable"] = 10.0; delay["wifi"] = 21.8; delay["mobile"] = 43.1
    played["fiber"] = 99.94; played["cable"] = 99.67; played["wifi"] = 98.71; played["mobile"] = 97.68
  }
  $1 in delay && $3 <= 1.1 * delay[$1] && $5 + 0 >= played[$1] - 0.1 { passed++ }
  END { exit passed != 4 }'

status=0
"$PROGRAM" --voices 0 2>/dev/null || status=$?
test "$status" = 2
