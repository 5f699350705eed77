#!/bin/sh
# Rehearses for an hour in noisy rooms, with and without checking them. The program itself fails if
# a frame breaks a rule. Set PROGRAM to a build of src/rehearsal/main.stet.
set -e

# With no rests to retune in, fast clocks fill their rings within the hour.
report=$(timeout 180 "$PROGRAM" --noisy-rooms)
echo "$report"
echo "$report" | awk '$1 ~ /^(fiber|cable|wifi|mobile)$/ && $3 > 40 { slow++ } END { exit slow != 4 }'

# Once they're checked, the limits are those that test/hour.sh has for quiet rooms.
report=$(timeout 180 "$PROGRAM" --noisy-rooms --check-rooms)
echo "$report"
echo "$report" | grep -qx 'Room checks: 12 set to 450, 8 set to 390, 8 set to 330, 8 set to 270\.'
echo "$report" | awk '
  BEGIN { limit["fiber"] = 6; limit["cable"] = 12; limit["wifi"] = 25; limit["mobile"] = 50 }
  $1 in limit && $3 < limit[$1] && $5 + 0 > 97 && $8 + 0 < 0.5 && $9 == "0.00%" { passed++ }
  END { exit passed != 4 }'
