#!/bin/sh
# Rehearses for five minutes in noisy rooms, with and without checking them. The program itself
# fails if a frame breaks a rule. slow/noisy_hour.sh has the whole hour.
set -e

# Without a check there are no rests, so nothing is trimmed.
report=$(timeout 180 "$PROGRAM" --minutes 5 --noisy-rooms)
echo "$report"
echo "$report" | awk '$2 == 9 && $12 == "0.00%" { passed++ } END { exit passed != 4 }'

# With one, the limits are those that hour.sh has for quiet rooms.
report=$(timeout 180 "$PROGRAM" --minutes 5 --noisy-rooms --check-rooms)
echo "$report"
echo "$report" | grep -qx 'Room checks: 12 set to 450, 8 set to 390, 8 set to 330, 8 set to 270\.'
echo "$report" | awk '
  BEGIN { limit["fiber"] = 6; limit["cable"] = 12; limit["wifi"] = 25; limit["mobile"] = 50 }
  $1 in limit && $3 < limit[$1] && $5 + 0 > 97 && $8 + 0 < 0.5 && $9 == "0.00%" { passed++ }
  END { exit passed != 4 }'
