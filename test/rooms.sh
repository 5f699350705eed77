#!/bin/sh
# Rehearses for five minutes in noisy rooms, with and without checking them. slow/noisy_hour.sh has
# the whole hour.
set -e
. "$(dirname "$0")/bounds.sh"

# Without a check there are no rests, so nothing is trimmed.
rehearse --minutes 5 --noisy-rooms
echo "$report" | awk '$2 == 9 && $12 == "0.00%" { passed++ } END { exit passed != 4 }'

rehearse --minutes 5 --noisy-rooms --check-rooms
expect_fitted_rooms
expect_good_links 5
