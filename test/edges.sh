#!/bin/sh
# Checks the whole report for layouts with barriers at the tank's edge.
set -eu
. "$(dirname "$0")/helpers.sh"

# Waves that are trapped in a bay keep their height, however long the exposure.
expect_report --max-periods 1 'tank 4 by 5' 'dripper 0.4,1.2' \
  'barrier 0,0.5 2,0.5 2,4.5 0,4.5' 'barrier 0.2,3 2,3' 'line 1,1 1,4' 'exposure 1000' <<'REPORT'
Ripple tank
NOT SETTLED: a run of 1 drip period is too short to tell

Waves      10 Hz, 2 cm long in open water
Grid       40 by 50 cells of 0.1 cm
Time step  1/32 of a period, for the fastest water's 20 cm/s
Average    10,000 drip periods, from 0.1 s to 1000.1 s

2 calm spots along the line from 1,1 to 1,4
  spot  along (cm)    x (cm)    y (cm)  energy (% of the line's highest)
     1        1.29      1.00      2.29     0.1
     2        2.78      1.00      3.78     2.3

Saved snapshot-last.svg, energy.svg, calm-spots.csv, report.txt
REPORT

key_top=$(grep -A 20 'Average wave energy' out/energy.svg | grep '"middle"' | sed -n 5p)
case $key_top in *'>25<'*) ;; *) fail "the key should go up to 25: $key_top" ;; esac

# A barrier that lies along the edge meets these waves edge on, and sends nothing back.
expect_report 'tank 40 by 20' 'paddle 2,0 2,20' 'barrier 20,0 40,0' 'line 4,0.5 19,0.5' \
  'snapshot 14' <<'REPORT'
Ripple tank
Settled: each period repeated the pattern to within 0.1%

Waves      10 Hz, 2 cm long in open water
Grid       400 by 200 cells of 0.1 cm
Time step  1/32 of a period, for the fastest water's 20 cm/s
Average    30 drip periods, from 12 s to 15 s

No calm spots along the line from 4,0.5 to 19,0.5

Saved snapshot-1.svg, snapshot-last.svg, energy.svg, calm-spots.csv, report.txt
REPORT

# One that turns away from the edge still seals there.
expect_report 'tank 30 by 20' 'dripper 8,6' 'barrier 10,0 20,0 20,20' 'line 25,0 25,20' \
  'snapshot 14' <<'REPORT'
Ripple tank
Settled: each period repeated the pattern to within 0.1%

Waves      10 Hz, 2 cm long in open water
Grid       300 by 200 cells of 0.1 cm
Time step  1/32 of a period, for the fastest water's 20 cm/s
Average    30 drip periods, from 12 s to 15 s

The water is still all along the line from 25,0 to 25,20

Saved snapshot-1.svg, snapshot-last.svg, energy.svg, calm-spots.csv, report.txt
REPORT
