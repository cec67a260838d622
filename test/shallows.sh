#!/bin/sh
# Checks the report for layouts that turn on where a shallow's water is.
set -eu
. "$(dirname "$0")/helpers.sh"

# Equal drippers on a shallow's two sides give spots that pair up about its middle.
run_layout 'tank 60 by 40' 'shallow 25,0 35,0 35,10 25,10 speed 10' 'dripper 25,6' \
  'dripper 35,6' 'line 0,28 60,28'
awk -F, 'NR > 1 { x[++n] = $3 }
  END { for (i = 1; i <= n; i++) if ((x[i] + x[n + 1 - i] - 60) ^ 2 > 0.0002) exit 1; exit n < 2 }' \
  out/calm-spots.csv || fail "the spots don't pair up: $(cat printed)"

# Opposite drippers on its two sides leave the middle line still.
expect_report 'tank 30 by 20' 'friction 3' 'shallow 12,0 18,0 18,6 12,6 speed 10' 'dripper 12,3' \
  'dripper 18,3 phase 180' 'line 15,8 15,20' 'snapshot 9' <<'REPORT'
Ripple tank
Settled: each period repeated the pattern to within 0.1%

Waves      10 Hz, 2 cm long in open water
Friction   waves lose 3% of their height each period
Grid       600 by 400 cells of 0.05 cm
Time step  1/60 of a period, for the fastest water's 20 cm/s
Average    19 drip periods, from 7.7 s to 9.6 s

The water is still all along the line from 15,8 to 15,20

Saved snapshot-1.svg, snapshot-last.svg, energy.svg, calm-spots.csv, report.txt
REPORT

# Where shallows overlap, the slowest wins. With no open water left, it sets the time step too.
expect_report 'tank 12 by 4' 'paddle 1,0 1,4' 'shallow 0,0 12,0 12,4 0,4 speed 15' \
  'shallow 0,0 12,0 12,4 0,4 speed 10' 'barrier 10,0 10,4' 'line 8,2 9.5,2' 'snapshot 9' <<'REPORT'
Ripple tank
Settled: each period repeated the pattern to within 0.1%

Waves      10 Hz, 2 cm long in open water
Grid       240 by 80 cells of 0.05 cm
Time step  1/32 of a period, for the fastest water's 10 cm/s
Average    19 drip periods, from 7.7 s to 9.6 s

3 calm spots along the line from 8,2 to 9.5,2
  spot  along (cm)    x (cm)    y (cm)  energy (% of the line's highest)
     1        0.25      8.25      2.00     0.2
     2        0.75      8.75      2.00     0.0
     3        1.25      9.25      2.00     0.2

Saved snapshot-1.svg, snapshot-last.svg, energy.svg, calm-spots.csv, report.txt
REPORT
