#!/bin/sh
# Checks the whole report for layouts whose waves die away.
set -eu
. "$(dirname "$0")/helpers.sh"

# With friction, waves in a closed box settle.
expect_report 'tank 30 by 20' 'dripper 10,8' 'barrier 4,3 26,3 26,17 4,17 4,3' 'friction 5' \
  'line 28,0 28,20' 'snapshot 20' <<'REPORT'
Ripple tank
Settled: each period repeated the pattern to within 0.1%

Waves      10 Hz, 2 cm long in open water
Friction   waves lose 5% of their height each period
Grid       300 by 200 cells of 0.1 cm
Time step  1/32 of a period, for the fastest water's 20 cm/s
Average    46 drip periods, from 18.7 s to 23.3 s

The water is still all along the line from 28,0 to 28,20

Saved snapshot-1.svg, snapshot-last.svg, energy.svg, calm-spots.csv, report.txt
REPORT

# With friction 0, they ring on.
expect_report 'tank 30 by 20' 'dripper 10,8' 'barrier 4,3 26,3 26,17 4,17 4,3' 'friction 0' \
  <<'REPORT'
Ripple tank
NOT SETTLED: after 300 drip periods, parts of the pattern still changed by 118.3%

Waves      10 Hz, 2 cm long in open water
Grid       300 by 200 cells of 0.1 cm
Time step  1/32 of a period, for the fastest water's 20 cm/s
Average    67 drip periods, from 23.3 s to 30 s

Saved snapshot-1.svg, snapshot-2.svg, snapshot-last.svg, energy.svg, calm-spots.csv, report.txt
REPORT

# Friction may come first, and leaves a calm spot where it was.
expect_report 'friction 2.50' 'tank 30 by 20' 'dripper 5,9' 'dripper 5,11 phase 180' \
  'line 20,6 20,14' 'snapshot 9' <<'REPORT'
Ripple tank
Settled: each period repeated the pattern to within 0.1%

Waves      10 Hz, 2 cm long in open water
Friction   waves lose 2.5% of their height each period
Grid       300 by 200 cells of 0.1 cm
Time step  1/32 of a period, for the fastest water's 20 cm/s
Average    19 drip periods, from 7.7 s to 9.6 s

1 calm spot along the line from 20,6 to 20,14
  spot  along (cm)    x (cm)    y (cm)  energy (% of the line's highest)
     1        4.00     20.00     10.00     0.0

Saved snapshot-1.svg, snapshot-last.svg, energy.svg, calm-spots.csv, report.txt
REPORT

# Young's experiment settles, with soft barriers and no friction.
expect_report 'tank 60 by 40' 'dripper 3,20' 'barrier 8,0 8,40 soft' 'slit 8,20 width 1' \
  'barrier 18,0 18,40 soft' 'slit 18,17 width 1' 'slit 18,23 width 1' 'snapshot 14' <<'REPORT'
Ripple tank
Settled: each period repeated the pattern to within 0.1%

Waves      10 Hz, 2 cm long in open water
Grid       600 by 400 cells of 0.1 cm
Time step  1/32 of a period, for the fastest water's 20 cm/s
Average    30 drip periods, from 12 s to 15 s

Saved snapshot-1.svg, snapshot-last.svg, energy.svg, calm-spots.csv, report.txt
REPORT

# So does a closed soft box, which lets nothing out and counts for the choice of detail.
expect_report 'tank 24 by 20' 'dripper 11,9' 'barrier 4,10 12,2 20,10 12,18 4,10 soft' \
  'line 12.5,18 20.5,10' 'snapshot 14' <<'REPORT'
Ripple tank
Settled: each period repeated the pattern to within 0.1%

Waves      10 Hz, 2 cm long in open water
Grid       480 by 400 cells of 0.05 cm
Time step  1/60 of a period, for the fastest water's 20 cm/s
Average    30 drip periods, from 12 s to 15 s

The water is still all along the line from 12.5,18 to 20.5,10

Saved snapshot-1.svg, snapshot-last.svg, energy.svg, calm-spots.csv, report.txt
REPORT

# A soft barrier along an ordinary one leaves no standing wave.
expect_report 'tank 30 by 10' 'paddle 2,0 2,10' 'barrier 20,0 20,10 soft' 'barrier 20,0 20,10' \
  'line 5,5 30,5' 'snapshot 14' <<'REPORT'
Ripple tank
Settled: each period repeated the pattern to within 0.1%

Waves      10 Hz, 2 cm long in open water
Grid       300 by 100 cells of 0.1 cm
Time step  1/32 of a period, for the fastest water's 20 cm/s
Average    30 drip periods, from 12 s to 15 s

No calm spots along the line from 5,5 to 30,5

Saved snapshot-1.svg, snapshot-last.svg, energy.svg, calm-spots.csv, report.txt
REPORT
