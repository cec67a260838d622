#!/bin/sh
# Checks the whole report for narrow gaps between barriers.
set -eu
. "$(dirname "$0")/helpers.sh"

# A gap that's drawn open and acts as closed gets a caution.
expect_report 'tank 30 by 20' 'paddle 2,0 2,20' 'barrier 10,0 10,9.92' 'barrier 10,10.08 10,20' \
  'line 20,0 20,20' <<'REPORT'
Ripple tank
Settled: each period repeated the pattern to within 0.1%

Waves      10 Hz, 2 cm long in open water
Grid       300 by 200 cells of 0.1 cm
Time step  1/32 of a period, for the fastest water's 20 cm/s
Average    8 drip periods, from 1.6 s to 2.4 s
Caution    the gap at 10,9.92 is too narrow for these cells, and may act as closed

The water is still all along the line from 20,0 to 20,20

Saved snapshot-1.svg, snapshot-2.svg, snapshot-last.svg, energy.svg, calm-spots.csv, report.txt
REPORT

# A joint of 0.1 cm gets no caution, nor does a gap of 0.15 cm and two cells.
expect_report 'tank 30 by 20' 'paddle 2,0 2,20' 'barrier 10,0 10,5' 'barrier 10,5.1 10,9.8' \
  'barrier 10,10.15 10,20' <<'REPORT'
Ripple tank
Settled: each period repeated the pattern to within 0.4%

Waves      10 Hz, 2 cm long in open water
Grid       300 by 200 cells of 0.1 cm
Time step  1/32 of a period, for the fastest water's 20 cm/s
Average    8 drip periods, from 2.4 s to 3.2 s

Saved snapshot-1.svg, snapshot-2.svg, snapshot-last.svg, energy.svg, calm-spots.csv, report.txt
REPORT

# With larger cells, a wider gap at a barrier's side gets the caution.
expect_report 'tank 30 by 20' 'frequency 5' 'dripper 20,15' 'barrier 10,0 10,20' \
  'barrier 30,8 10.5,8' <<'REPORT'
Ripple tank
Settled: each period repeated the pattern to within 0.1%

Waves      5 Hz, 4 cm long in open water
Grid       150 by 100 cells of 0.2 cm
Time step  1/32 of a period, for the fastest water's 20 cm/s
Average    8 drip periods, from 3.2 s to 4.8 s
Caution    the gap at 10.5,8 is too narrow for these cells, and may act as closed

Saved snapshot-1.svg, snapshot-2.svg, snapshot-last.svg, energy.svg, calm-spots.csv, report.txt
REPORT

# A gap beside a soft barrier gets the caution, and a limit is obeyed with friction.
expect_report --max-periods 1 'tank 30 by 20' 'friction 20' 'paddle 2,0 2,20' \
  'barrier 10,0 10,9.92 soft' 'barrier 10,10.08 10,20' <<'REPORT'
Ripple tank
NOT SETTLED: a run of 1 drip period is too short to tell

Waves      10 Hz, 2 cm long in open water
Friction   waves lose 20% of their height each period
Grid       300 by 200 cells of 0.1 cm
Time step  1/32 of a period, for the fastest water's 20 cm/s
Average    1 drip period, from 0 s to 0.1 s
Caution    the gap at 10,9.92 is too narrow for these cells, and may act as closed

Saved snapshot-last.svg, energy.svg, calm-spots.csv, report.txt
REPORT
