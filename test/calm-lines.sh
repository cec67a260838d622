#!/bin/sh
# Checks which lines get calm spots, and which are called still.
set -eu
. "$(dirname "$0")/helpers.sh"

# Real fringes keep their spots, even when they are faint all along the line.
expect_report 'tank 60 by 40' 'friction 5' 'dripper 3,20' 'barrier 8,0 8,40 soft' \
  'slit 8,20 width 1' 'barrier 18,0 18,40 soft' 'slit 18,17 width 1' 'slit 18,23 width 1' \
  'line 50,0 50,40' 'snapshot 9' <<'REPORT'
Ripple tank
Settled: each period repeated the pattern to within 0.1%

Waves      10 Hz, 2 cm long in open water
Friction   waves lose 5% of their height each period
Grid       600 by 400 cells of 0.1 cm
Time step  1/32 of a period, for the fastest water's 20 cm/s
Average    19 drip periods, from 7.7 s to 9.6 s

2 calm spots along the line from 50,0 to 50,40
  spot  along (cm)    x (cm)    y (cm)  energy (% of the line's highest)
     1       14.47     50.00     14.47     0.4
     2       25.53     50.00     25.53     0.4

Saved snapshot-1.svg, snapshot-last.svg, energy.svg, calm-spots.csv, report.txt
REPORT

# A line that follows a slanting calm line is still.
expect_report 'tank 40 by 40' 'dripper 17,16' 'dripper 23,24 phase 180' 'line 4,32 36,8' \
  'snapshot 14' <<'REPORT'
Ripple tank
Settled: each period repeated the pattern to within 0.1%

Waves      10 Hz, 2 cm long in open water
Grid       400 by 400 cells of 0.1 cm
Time step  1/32 of a period, for the fastest water's 20 cm/s
Average    30 drip periods, from 12 s to 15 s

The water is still all along the line from 4,32 to 36,8

Saved snapshot-1.svg, snapshot-last.svg, energy.svg, calm-spots.csv, report.txt
REPORT

# A line that follows a calm line through a shallow is still.
expect_report 'tank 24 by 20' 'friction 2' 'dripper 3,7' 'dripper 3,13 phase 180' \
  'shallow 8,5 24,5 24,15 8,15 speed 10' 'line 0,10 24,10' 'snapshot 11' <<'REPORT'
Ripple tank
Settled: each period repeated the pattern to within 0.1%

Waves      10 Hz, 2 cm long in open water
Friction   waves lose 2% of their height each period
Grid       480 by 400 cells of 0.05 cm
Time step  1/60 of a period, for the fastest water's 20 cm/s
Average    24 drip periods, from 9.6 s to 12 s

The water is still all along the line from 0,10 to 24,10

Saved snapshot-1.svg, snapshot-last.svg, energy.svg, calm-spots.csv, report.txt
REPORT

# Drippers that differ in phase and strength have calm spots that are off center, and not quite
# calm.
expect_report 'tank 20 by 16' 'speed 25' 'dripper 3,5 phase 90' 'dripper 3,11 strength 0.8' \
  'line 15,0 15,16' 'snapshot 9' <<'REPORT'
Ripple tank
Settled: each period repeated the pattern to within 0.1%

Waves      10 Hz, 2.5 cm long in open water
Grid       162 by 130 cells of 0.124 cm
Time step  1/32 of a period, for the fastest water's 25 cm/s
Average    19 drip periods, from 7.7 s to 9.6 s

3 calm spots along the line from 15,0 to 15,16
  spot  along (cm)    x (cm)    y (cm)  energy (% of the line's highest)
     1        0.47     15.00      0.47     2.4
     2        6.69     15.00      6.69     1.6
     3       12.10     15.00     12.10     0.6

Saved snapshot-1.svg, snapshot-last.svg, energy.svg, calm-spots.csv, report.txt
REPORT
