#!/bin/sh
# Checks the whole report for layouts that set their exposure time.
set -eu
. "$(dirname "$0")/helpers.sh"

# The shutter opens where the run would have ended.
expect_report 'tank 30 by 20' 'dripper 5,9' 'dripper 5,11 phase 180' 'line 20,6 20,14' \
  'exposure 2' <<'REPORT'
Ripple tank
Settled: each period repeated the pattern to within 0.1%

Waves      10 Hz, 2 cm long in open water
Grid       300 by 200 cells of 0.1 cm
Time step  1/32 of a period, for the fastest water's 20 cm/s
Average    20 drip periods, from 3.2 s to 5.2 s

1 calm spot along the line from 20,6 to 20,14
  spot  along (cm)    x (cm)    y (cm)  energy (% of the line's highest)
     1        4.00     20.00     10.00     0.0

Saved snapshot-1.svg, snapshot-2.svg, snapshot-last.svg, energy.svg, calm-spots.csv, report.txt
REPORT

# One period is enough to stay settled.
expect_report 'tank 16 by 12' 'dripper 8,6' 'exposure 0.1' <<'REPORT'
Ripple tank
Settled: each period repeated the pattern to within 0.1%

Waves      10 Hz, 2 cm long in open water
Grid       160 by 120 cells of 0.1 cm
Time step  1/32 of a period, for the fastest water's 20 cm/s
Average    1 drip period, from 2.4 s to 2.5 s

Saved snapshot-1.svg, snapshot-2.svg, snapshot-last.svg, energy.svg, calm-spots.csv, report.txt
REPORT

# The line may come first, and the shutter waits for the last snapshot.
expect_report 'exposure 0.80' 'tank 30 by 20' 'frequency 12.5' 'friction 2' 'dripper 5,7' \
  'dripper 5,13' 'line 20,0 20,20' 'snapshot 9' <<'REPORT'
Ripple tank
Settled: each period repeated the pattern to within 0.1%

Waves      12.5 Hz, 1.6 cm long in open water
Friction   waves lose 2% of their height each period
Grid       375 by 250 cells of 0.08 cm
Time step  1/32 of a period, for the fastest water's 20 cm/s
Average    10 drip periods, from 9.6 s to 10.4 s

4 calm spots along the line from 20,0 to 20,20
  spot  along (cm)    x (cm)    y (cm)  energy (% of the line's highest)
     1        3.29     20.00      3.29     0.2
     2        7.92     20.00      7.92     0.0
     3       12.08     20.00     12.08     0.0
     4       16.71     20.00     16.71     0.2

Saved snapshot-1.svg, snapshot-last.svg, energy.svg, calm-spots.csv, report.txt
REPORT

# The default limit counts only the wait, which the second line tells of.
expect_report 'tank 30 by 20' 'dripper 10,8' 'barrier 4,3 26,3 26,17 4,17 4,3' 'line 28,0 28,20' \
  'exposure 10' <<'REPORT'
Ripple tank
NOT SETTLED: after 300 drip periods, parts of the pattern still changed by 118.3%

Waves      10 Hz, 2 cm long in open water
Grid       300 by 200 cells of 0.1 cm
Time step  1/32 of a period, for the fastest water's 20 cm/s
Average    100 drip periods, from 30 s to 40 s

The water is still all along the line from 28,0 to 28,20

Saved snapshot-1.svg, snapshot-2.svg, snapshot-last.svg, energy.svg, calm-spots.csv, report.txt
REPORT

# An exposure may be longer than the limit.
expect_report 'tank 12 by 8' 'dripper 4,4' 'exposure 40' <<'REPORT'
Ripple tank
Settled: each period repeated the pattern to within 0.1%

Waves      10 Hz, 2 cm long in open water
Grid       120 by 80 cells of 0.1 cm
Time step  1/32 of a period, for the fastest water's 20 cm/s
Average    400 drip periods, from 2.4 s to 42.4 s

Saved snapshot-1.svg, snapshot-2.svg, snapshot-last.svg, energy.svg, calm-spots.csv, report.txt
REPORT

# A limit that's given counts only the wait too.
expect_report --max-periods 6 'tank 30 by 20' 'frequency 4' 'dripper 10,8' 'exposure 7.5' \
  <<'REPORT'
Ripple tank
NOT SETTLED: after 6 drip periods, parts of the pattern still changed by 272.4%

Waves      4 Hz, 5 cm long in open water
Grid       120 by 80 cells of 0.25 cm
Time step  1/32 of a period, for the fastest water's 20 cm/s
Average    30 drip periods, from 1.5 s to 9 s

Saved snapshot-1.svg, snapshot-last.svg, energy.svg, calm-spots.csv, report.txt
REPORT

# The time is rounded to whole periods. A narrow slit's short steps keep two close snapshots apart.
expect_report 'tank 12 by 10' 'paddle 1,0 1,10' 'barrier 4,0 4,10' 'slit 4,5 width 0.2' \
  'snapshot 9 0.501 0.502' 'exposure 0.25' <<'REPORT'
Ripple tank
Settled: each period repeated the pattern to within 0.1%

Waves      10 Hz, 2 cm long in open water
Grid       240 by 200 cells of 0.05 cm
Time step  1/60 of a period, for the fastest water's 20 cm/s
Average    3 drip periods, from 9.6 s to 9.9 s

Saved snapshot-1.svg, snapshot-2.svg, snapshot-3.svg, snapshot-last.svg, energy.svg, calm-spots.csv, report.txt
REPORT

# Faint waves build up in this box, too slowly for the wait to notice, and the exposure takes the
# label away.
expect_report 'tank 6 by 6' 'dripper 1,1 strength 10' 'barrier 3,3 5,3 5,5 3,5 3,3' \
  'paddle 4,3 4,5 strength 0.003' 'snapshot 0.5 2' 'exposure 2' <<'REPORT'
Ripple tank
NOT SETTLED: after 44 drip periods, parts of the pattern still changed by 2.3%

Waves      10 Hz, 2 cm long in open water
Grid       60 by 60 cells of 0.1 cm
Time step  1/32 of a period, for the fastest water's 20 cm/s
Average    20 drip periods, from 2.4 s to 4.4 s

Saved snapshot-1.svg, snapshot-2.svg, snapshot-last.svg, energy.svg, calm-spots.csv, report.txt
REPORT
