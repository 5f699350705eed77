#!/bin/sh
# Rehearses for an hour in noisy rooms, with and without checking them. Set PROGRAM to a build of
# src/rehearsal/main.stet.
set -e
. "$(dirname "$0")/../test/bounds.sh"

# With no rests to retune in, fast clocks fill their rings within the hour.
rehearse --minutes 60 --noisy-rooms
echo "$report" | awk '$1 ~ /^(fiber|cable|wifi|mobile)$/ && $3 > 40 { slow++ } END { exit slow != 4 }'

rehearse --minutes 60 --noisy-rooms --check-rooms
expect_fitted_rooms
expect_good_links 60
