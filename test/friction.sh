#!/bin/sh
# Checks the whole report for layouts with a `friction` line.
set -eu
. "$(dirname "$0")/helpers.sh"

# With friction, waves in a closed box settle.
expect_report 'tank 30 by 20' 'dripper 10,8' 'barrier 4,3 26,3 26,17 4,17 4,3' 'friction 5' \
  'line 28,0 28,20' 'snapshot 20' <<'REPORT'
Ripple tank
Settled: each period repeated the pattern to within 0.1%

Waves      10 Hz, 2 cm long in open water
Friction   waves lose 5% of their height each period
Grid       300 by 200 cells of 0.1 cm
Time step  1/32 of a period, for the fastest water's 20 cm/s
Average    46 drip periods, from 18.7 s to 23.3 s

The water is still all along the line from 28,0 to 28,20

Saved snapshot-1.svg, snapshot-last.svg, energy.svg, calm-spots.csv, report.txt
REPORT

# With friction 0, they ring on.
expect_report 'tank 30 by 20' 'dripper 10,8' 'barrier 4,3 26,3 26,17 4,17 4,3' 'friction 0' \
  <<'REPORT'
Ripple tank
NOT SETTLED: after 300 drip periods, parts of the pattern still changed by 118.3%

Waves      10 Hz, 2 cm long in open water
Grid       300 by 200 cells of 0.1 cm
Time step  1/32 of a period, for the fastest water's 20 cm/s
Average    67 drip periods, from 23.3 s to 30 s

Saved snapshot-1.svg, snapshot-2.svg, snapshot-last.svg, energy.svg, calm-spots.csv, report.txt
REPORT

# Friction may come first, and leaves a calm spot where it was.
expect_report 'friction 2.50' 'tank 30 by 20' 'dripper 5,9' 'dripper 5,11 phase 180' \
  'line 20,6 20,14' 'snapshot 9' <<'REPORT'
Ripple tank
Settled: each period repeated the pattern to within 0.1%

Waves      10 Hz, 2 cm long in open water
Friction   waves lose 2.5% of their height each period
Grid       300 by 200 cells of 0.1 cm
Time step  1/32 of a period, for the fastest water's 20 cm/s
Average    19 drip periods, from 7.7 s to 9.6 s

1 calm spot along the line from 20,6 to 20,14
  spot  along (cm)    x (cm)    y (cm)  energy (% of the line's highest)
     1        4.00     20.00     10.00     0.0

Saved snapshot-1.svg, snapshot-last.svg, energy.svg, calm-spots.csv, report.txt
REPORT
