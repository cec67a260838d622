#!/bin/sh
# Checks the whole report for a line beside a tilted screen, and for one that just crosses it.
set -eu
. "$(dirname "$0")/helpers.sh"

# A line beside the screen gets twice the detail.
expect_report 'tank 26 by 30' 'dripper 2,12' 'dripper 2,18' 'barrier 20,0 22,30' \
  'line 19.9,0 21.9,30' <<'REPORT'
Ripple tank
Settled: each period repeated the pattern to within 0.5%

Waves      10 Hz, 2 cm long in open water
Grid       520 by 600 cells of 0.05 cm
Time step  1/60 of a period, for the fastest water's 20 cm/s
Average    8 drip periods, from 3.2 s to 4 s

4 calm spots along the line from 19.9,0 to 21.9,30
  spot  along (cm)    x (cm)    y (cm)  energy (% of the line's highest)
     1        4.38     20.19      4.37     0.0
     2       11.82     20.69     11.79     0.1
     3       18.34     21.12     18.30     0.0
     4       26.57     21.67     26.52     0.1

Saved snapshot-1.svg, snapshot-2.svg, snapshot-last.svg, energy.svg, calm-spots.csv, report.txt
REPORT

# A line that crosses the screen keeps the usual detail.
expect_report 'tank 26 by 30' 'dripper 2,15' 'barrier 20,0 22,30' 'line 17,15 26,15' <<'REPORT'
Ripple tank
Settled: each period repeated the pattern to within 1.9%

Waves      10 Hz, 2 cm long in open water
Grid       260 by 300 cells of 0.1 cm
Time step  1/32 of a period, for the fastest water's 20 cm/s
Average    8 drip periods, from 3.2 s to 4 s

4 calm spots along the line from 17,15 to 26,15
  spot  along (cm)    x (cm)    y (cm)  energy (% of the line's highest)
     1        0.52     17.52     15.00     1.5
     2        1.45     18.45     15.00     3.1
     3        2.52     19.52     15.00     2.8
     4        3.50     20.50     15.00     6.2

Saved snapshot-1.svg, snapshot-2.svg, snapshot-last.svg, energy.svg, calm-spots.csv, report.txt
REPORT

# A detail that's given is obeyed beside a tilted screen.
expect_report --detail 10 --max-periods 1 'tank 26 by 30' 'dripper 2,12' 'barrier 20,0 22,30' \
  'line 19.9,0 21.9,30' <<'REPORT'
Ripple tank
NOT SETTLED: a run of 1 drip period is too short to tell

Waves      10 Hz, 2 cm long in open water
Grid       130 by 150 cells of 0.2 cm
Time step  1/16 of a period, for the fastest water's 20 cm/s
Average    1 drip period, from 0 s to 0.1 s

The water is still all along the line from 19.9,0 to 21.9,30

Saved snapshot-last.svg, energy.svg, calm-spots.csv, report.txt
REPORT
