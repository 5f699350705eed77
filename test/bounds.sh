# What a rehearsal of 36 voices has to achieve. The other scripts source this.

# Rehearses with the given options, and prints the report and keeps it in $report. The program
# itself fails if a frame breaks a rule. An hour takes about 6 s in an optimized build, and several
# times that in a draft, so the timeout leaves room for a slow machine.
rehearse() {
  report=$(timeout 180 "$PROGRAM" --voices 36 "$@")
  echo "$report"
}

# Checks the report of a rehearsal in which the rests could be found, given its minutes. On every
# kind of link, under 0.5% of the packets may be late, and none may overflow the ring.
expect_good_links() {
  echo "$report" | awk -v minutes="$1" '
    BEGIN {
      # An hour may have a mean delay a tenth above these, and a share played 0.1 of a point below.
      delay["fiber"] = 4.2; delay["cable"] = 10.0; delay["wifi"] = 21.8; delay["mobile"] = 43.1
      played["fiber"] = 99.94; played["cable"] = 99.67; played["wifi"] = 98.71; played["mobile"] = 97.68

      # A shorter run feels the starting delay and each outage more, so it has more room.
      short["fiber"] = 6; short["cable"] = 12; short["wifi"] = 25; short["mobile"] = 50
    }
    $1 in delay && $8 + 0 < 0.5 && $9 == "0.00%" {
      if (minutes >= 60) passed += ($3 <= 1.1 * delay[$1] && $5 + 0 >= played[$1] - 0.1)
      else passed += ($3 < short[$1] && $5 + 0 > 97)
    }
    END { exit passed != 4 }'
}

# Checks that each noisy room was given the level that fits it.
expect_fitted_rooms() {
  echo "$report" | grep -qx 'Room checks: 12 set to 450, 8 set to 390, 8 set to 330, 8 set to 270\.'
}
