#!/bin/sh
# Checks the whole report for plain layouts, with their titles and lists of snapshots.
set -eu
. "$(dirname "$0")/helpers.sh"

# The report has the title, the label, the run's figures and the calm spots.
expect_report 'title Two drippers' 'tank 8 by 10' 'dripper 1,3' 'dripper 1,7' 'line 7,0 7,10' \
  <<'REPORT'
Two drippers
Settled: each period repeated the pattern to within 0.1%

Waves      10 Hz, 2 cm long in open water
Grid       80 by 100 cells of 0.1 cm
Time step  1/32 of a period, for the fastest water's 20 cm/s
Average    8 drip periods, from 1.6 s to 2.4 s

2 calm spots along the line from 7,0 to 7,10
  spot  along (cm)    x (cm)    y (cm)  energy (% of the line's highest)
     1        3.36      7.00      3.36     0.3
     2        6.64      7.00      6.64     0.3

Saved snapshot-1.svg, snapshot-2.svg, snapshot-last.svg, energy.svg, calm-spots.csv, report.txt
REPORT

# A title keeps any # that doesn't stand alone.
expect_report 'title Lesson #3: water in C# minor # for Monday' 'tank 16 by 12#small' \
  'dripper 8,6 #middle' 'snapshot 9' <<'REPORT'
Lesson #3: water in C# minor
Settled: each period repeated the pattern to within 0.1%

Waves      10 Hz, 2 cm long in open water
Grid       160 by 120 cells of 0.1 cm
Time step  1/32 of a period, for the fastest water's 20 cm/s
Average    19 drip periods, from 7.7 s to 9.6 s

Saved snapshot-1.svg, snapshot-last.svg, energy.svg, calm-spots.csv, report.txt
REPORT

# With no title and no line, it's called Ripple tank and lists no spots.
expect_report 'tank 16 by 12' 'dripper 8,6' 'snapshot 0.5' <<'REPORT'
Ripple tank
Settled: each period repeated the pattern to within 0.1%

Waves      10 Hz, 2 cm long in open water
Grid       160 by 120 cells of 0.1 cm
Time step  1/32 of a period, for the fastest water's 20 cm/s
Average    8 drip periods, from 1.6 s to 2.4 s

Saved snapshot-1.svg, snapshot-last.svg, energy.svg, calm-spots.csv, report.txt
REPORT
