#!/bin/sh
# Rehearses for an hour in quiet rooms.
set -e
. "$(dirname "$0")/bounds.sh"

rehearse --minutes 60
echo "$report" | grep -q '^48,600,055 packets\.'
expect_good_links 60

status=0
"$PROGRAM" --voices 0 2>/dev/null || status=$?
test "$status" = 2
