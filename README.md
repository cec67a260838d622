# Ripple Tank Pictures

`ripple` is a ripple tank that can't leak. You lay out drippers, paddles, barriers and shallows in a
text file. It steps the wave equation until the pattern settles, and saves snapshots, a long
exposure that shows the calm lines, and the positions of the calm spots along a line that you choose.

    stet release -o out/ripple
    out/ripple examples/two-slits.tank --out out/two-slits

That takes about a second. Open the pictures in a web browser. [examples/](examples) has five more
layouts: one slit, two drippers, refraction, a lens and a curved mirror.

| File | What's in it |
|-|-|
| snapshot-1.svg, snapshot-2.svg, … | The water at the times that you ask for, or else twice as the first waves spread |
| snapshot-last.svg | The water at the end of the run |
| energy.svg | The long exposure, with your line, its calm spots and a graph of the energy along it |
| calm-spots.csv | Each calm spot's position |
| report.txt | What was printed: whether the pattern settled, the grid, the time step and the calm spots |

Everything that shows a pattern is labeled **Settled** or **NOT SETTLED**. The tank has no friction,
so waves in a closed box never settle, and those between two facing barriers can take very long.
`--max-periods N` sets how many drip periods to wait. `--detail N` sets how many cells span the
shortest wavelength, which is 20 unless you say.

## A layout
Lengths are in centimeters, and a point is `x,y` from the tank's bottom left corner. Only `tank` and
one dripper or paddle are needed.

    title A bit of everything
    tank 60 by 40
    frequency 10                        # drips a second; 10 unless you say
    speed 20                            # cm/s in open water; 20 unless you say
    paddle 2,0 2,40                     # a straight bar, from one point to another
    dripper 30,5 phase 180 strength 0.5 # both are optional, and a paddle can have them too
    barrier 12,0 12,40                  # more points make a barrier with corners
    slit 12,20 width 2                  # a gap centered here, in a barrier listed above
    shallow 40,0 60,0 60,30 speed 14    # three or more corners, and its slower speed
    line 35,0 35,40                     # where to look for calm spots
    snapshot 0.8 1.5                    # times in seconds

The exit code is 0 whether or not the pattern settled. It's 1 for a mistake in the layout, 2 for a
wrong option or a layout that can't be read, and 3 if the results can't be saved.

## What's proved, and what's tested
**Proved,** for every layout:
- **Barriers.** Two neighboring cells are never coupled if the line between their centers meets a
  barrier that has no slits. A still cell stays exactly still unless a dripper or a paddle pushes on
  it, or it's coupled to a neighbor that isn't flat.
- **The time step.** It's short enough for the Courant condition, which keeps the calculation
  stable, to hold between every two neighboring cells.
- **Averages.** An exposure lasts a whole number of drip periods, and at least one.
- **Settling.** A run only counts as settled if its measured drift was at most 2% over at least 8
  periods. It never passes its limit, and only gives up when it gets there.
- **Dips.** Each dip that's found in the line's readings has a crest at least twice as high on both
  sides, with nothing lower in between.

**Only tested:**
- That waves don't slip round a barrier at the tank's edge or through a joint, that a barrier with
  slits is closed everywhere else, and that a dripper only pushes on its own side of a barrier.
- The physics, against theory: wavelength, the height of rings, reflection from a wall and from a
  shallow, the lack of echoes from the edges, and the calm spots of two drippers, one slit and a
  standing wave.
- That the time step is no shorter than the fastest water needs, that the motor repeats exactly once
  a period, and that a long run stays bounded, absorbing border and all.
- Working out the average and the drift, and putting the label on each file.
- Reading a layout, and drawing the pictures.

The largest grid, of 16 million cells, takes about 3 minutes and 1.1 GB (slow/largest.sh).
[NOTES.md](NOTES.md) has the finer rules.
