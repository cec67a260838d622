#!/bin/sh
# Checks the whole report for layouts with soft barriers.
set -eu
. "$(dirname "$0")/helpers.sh"

# Young's experiment settles, with soft barriers and no friction.
expect_report 'tank 60 by 40' 'dripper 3,20' 'barrier 8,0 8,40 soft' 'slit 8,20 width 1' \
  'barrier 18,0 18,40 soft' 'slit 18,17 width 1' 'slit 18,23 width 1' 'snapshot 14' <<'REPORT'
Ripple tank
Settled: each period repeated the pattern to within 0.1%

Waves      10 Hz, 2 cm long in open water
Grid       600 by 400 cells of 0.1 cm
Time step  1/32 of a period, for the fastest water's 20 cm/s
Average    30 drip periods, from 12 s to 15 s

Saved snapshot-1.svg, snapshot-last.svg, energy.svg, calm-spots.csv, report.txt
REPORT

# A closed soft box settles, lets nothing out and counts for the choice of detail.
expect_report 'tank 24 by 20' 'dripper 11,9' 'barrier 4,10 12,2 20,10 12,18 4,10 soft' \
  'line 12.5,18 20.5,10' 'snapshot 14' <<'REPORT'
Ripple tank
Settled: each period repeated the pattern to within 0.1%

Waves      10 Hz, 2 cm long in open water
Grid       480 by 400 cells of 0.05 cm
Time step  1/60 of a period, for the fastest water's 20 cm/s
Average    30 drip periods, from 12 s to 15 s

The water is still all along the line from 12.5,18 to 20.5,10

Saved snapshot-1.svg, snapshot-last.svg, energy.svg, calm-spots.csv, report.txt
REPORT

# A soft barrier along an ordinary one leaves no standing wave.
expect_report 'tank 30 by 10' 'paddle 2,0 2,10' 'barrier 20,0 20,10 soft' 'barrier 20,0 20,10' \
  'line 5,5 30,5' 'snapshot 14' <<'REPORT'
Ripple tank
Settled: each period repeated the pattern to within 0.1%

Waves      10 Hz, 2 cm long in open water
Grid       300 by 100 cells of 0.1 cm
Time step  1/32 of a period, for the fastest water's 20 cm/s
Average    30 drip periods, from 12 s to 15 s

No calm spots along the line from 5,5 to 30,5

Saved snapshot-1.svg, snapshot-last.svg, energy.svg, calm-spots.csv, report.txt
REPORT
