# Ripple Tank Pictures

`ripple` is a ripple tank that can't leak. It makes the pictures that a physics teacher would get from
a real one. You lay out drippers, paddles, barriers and shallows in a text file, and it steps the wave
equation until the pattern settles. It then saves snapshots, a long exposure that shows the calm lines,
and the positions of the calm spots along a line that you choose.

## A first run
This layout is examples/two-slits.tank. In a tank that's 60 cm by 40 cm, a paddle sends straight waves
at a barrier with two slits. The last line asks for the calm spots 30 cm behind the barrier.

    title Young's two slits
    tank 60 by 40
    paddle 2,0 2,40
    barrier 12,0 12,40
    slit 12,16 width 1
    slit 12,24 width 1
    line 42,0 42,40

From this folder, build the program once, which takes a few minutes, and then run the layout:

    stet release -o out/ripple
    out/ripple examples/two-slits.tank --out out/two-slits

The run takes about a second, and prints this report:

    Young's two slits
    Settled: each period repeated the pattern to within 1.6%

    Waves      10 Hz, 2 cm long in open water
    Grid       600 by 400 cells of 0.1 cm
    Time step  1/32 of a period, for the fastest water's 20 cm/s
    Average    10 drip periods, from 4 s to 5 s

    4 calm spots along the line from 42,0 to 42,40
      spot  along (cm)    x (cm)    y (cm)  energy (% of the line's highest)
         1        7.64     42.00      7.64     0.1
         2       16.13     42.00     16.13     0.0
         3       23.87     42.00     23.87     0.0
         4       32.36     42.00     32.36     0.1

    Saved snapshot-1.svg, snapshot-2.svg, snapshot-last.svg, energy.svg, calm-spots.csv, report.txt

The files are in out/two-slits. Open the pictures in a web browser.

| File | What's in it |
|-|-|
| snapshot-1.svg, snapshot-2.svg, … | These show the water at the times that you ask for, or else as the first waves spread. |
| snapshot-last.svg | This shows the water at the end of the run. |
| energy.svg | This is the long exposure, or map, with your line, its calm spots and a graph of the energy along it. |
| calm-spots.csv | This gives each calm spot's position. |
| report.txt | This is the report that was printed. |

[examples/](examples) has seven more layouts: one slit, two drippers, refraction, a lens, a curved
mirror, a glass block with friction, and Young's experiment with soft barriers.

## Writing a layout
Lengths are in centimeters, and a point is `x,y` from the tank's bottom left corner. Only `tank` and
one dripper or paddle are needed. A `#` starts a comment. In a title it only does if it stands alone
as a word, so `title Lesson #3` keeps its number.

    title A bit of everything
    tank 60 by 40
    frequency 10                        # drips a second; 10 unless you say
    speed 20                            # cm/s in open water; 20 unless you say
    friction 3                          # % of height lost each period; 0 unless you say
    paddle 2,0 2,40                     # a straight bar, from one point to another
    dripper 30,5 phase 180 strength 0.5 # both are optional, and a paddle can have them too
    barrier 12,0 12,40                  # more points make a barrier with corners
    slit 12,20 width 2                  # a gap centered here, in a barrier listed above
    barrier 20,0 20,10 soft             # this one soaks up waves
    shallow 40,0 60,0 60,30 speed 14    # three or more corners, and its slower speed
    line 35,0 35,40                     # where to look for calm spots; not along a barrier
    snapshot 0.8 1.5                    # times in seconds
    exposure 2                          # seconds that the map averages; the run chooses unless you say

A long title in capitals can run under the label in the pictures, so shorten it if it does.

### Snapshots
With no `snapshot` line, a run takes two numbered snapshots as the first waves spread. Snapshots that
fall on the same time step are merged without a word, so any later ones are numbered one lower. That
goes for the default two as well, so a small tank may get just one. A low `--max-periods` can end the
run before either is taken.

### Exposure time
One `exposure` line sets the exposure time, as on a camera, from 0.001 to 10,000 seconds. The run first
waits for the pattern to settle just as it would without the line, with the same numbered snapshots.
Where it would have ended, settled or not, the shutter opens. `--max-periods` and the default limit
count only the wait. The map, its graph and the calm spots come from this exposure, and
snapshot-last.svg shows the water at its end.

An average always covers whole drip periods, so the time is rounded to the nearest whole number of them,
and to at least one. A half rounds up, so at 10 Hz, `exposure 0.25` lasts 0.3 s. The report's `Average`
line and the map's caption give the time that was really averaged.

The label and the report's second line are the wait's, so an exposure never turns NOT SETTLED into
Settled. But if settled water changes by more than 2% during it, the run and all of its pictures are
NOT SETTLED, and that line gives the whole run's length and that change.

### Friction and shallows
Friction is 0, or from 0.5 to 20. Waves lose that percentage of their height in each drip period of
travel, in open water and shallows alike, and keep their speed and wavelength. So with `friction 5`,
a paddle's waves of height 1 are down to 0.60 after ten wavelengths. The report and every picture
give the friction.

A point on a shallow's outline is in that shallow, on every side, for drippers, paddles and the water
alike.

### Barriers
A soft barrier soaks up waves on both faces. At detail 20 or more, a wave that meets it head on comes
back with at most a tenth of its height, and one at 45 degrees with at most a quarter. A wave that
grazes it may reflect more, and one that runs along it may fade. In all else it's a barrier. Laid
along an ordinary one, it makes their shared stretch soft, and a slit through both needs a `slit` line
after each. Pictures show it wide and striped, with a key.

A barrier that comes within 0.05 cm of the tank's edge carries on straight out beyond it, unseen, so
no wave slips round. But a stretch with both ends within 0.05 cm of one edge lies along that edge, and
doesn't carry on through it.

**A slanting barrier turns square beyond the edge, and that unseen part echoes.** A mirror at 45 degrees
that reaches the edge sends some of a paddle's waves straight back. Ending it 0.1 cm short makes the
echo much weaker, but lets waves slip round.

### Narrow gaps
A gap that's just left between two barriers may be too narrow for the cells, and act as closed although
it's drawn open. So the first and last point of each `barrier` line are measured to the nearest solid
part of any other. If that's more than 0.1 cm, and less than 0.15 cm plus two cells, the report has a
`Caution` line that names the first such point. To open the gap, cut it as a `slit` in one barrier, or
give more `--detail`. One of 0.15 cm or less keeps its caution at any detail, so make that a slit.

Some gaps aren't looked for, and never get the caution:
- A gap of 0.1 cm or less is taken for a joint.
- Nothing is measured between two parts of the same `barrier` line, or between a barrier and the tank's
  edge.
- A corner isn't measured to another barrier's corner or side.
- An end isn't measured to any barrier but its nearest.

## Reading the results
### Settled or not
Everything that shows a pattern is labeled **Settled** or **NOT SETTLED**. With no friction and no
soft barriers, waves in a closed box seldom settle, and those between two facing barriers can take
very long.

`--max-periods N` sets how many drip periods to wait. Without it, the limit is 300 periods, unless one
of these makes it longer:
- It allows time for the slowest wave to cross the tank's diagonal ten times.
- With friction, it allows 4,000 periods divided by its percentage, which is long enough to settle even
  in a closed box. That's 1,334 for `friction 3`, and 8,000 for `friction 0.5`.
- It allows time for your last snapshot.

### Still water
The report says that the water is **still** all along your line if, at every point of it, one of these
holds:
- Its waves are under a thousandth of the height of the tank's highest.
- It's on a calm line: straight out to both sides, the waves are over 5 times as high (25 times the
  energy) within a tenth of the distance to the nearest dripper or paddle, and a fifth of your line's
  length.

So a line that stays within about a degree of a calm line, as seen from the sources, counts as following
it. That allows for the grid, which turns a slanting calm line by a quarter of a degree. A line that
crosses a calm line at over about 4 degrees isn't taken to follow it, and a long one needs less. Two
kinds of line may need more `--detail` to be called still: one that's under an eighth as long as its
distance from the sources, and one between drippers that are over 15 wavelengths apart.

### Detail
`--detail N` sets how many cells span the shortest wavelength.
With no `--detail` it's 20, or 40 if your line runs beside slanting barriers, since on the grid those
are staircases whose ripples can pass for calm spots. "Beside" means that more than two wavelengths of
the line, in all, lie within half a wavelength of their solid parts, by the open water's wavelength.
"Slanting" means parallel to neither of the tank's sides. If 40 would make the grid too fine to be
allowed, it stays at 20. A line beside a slanting barrier may still need more, so if its spots look
doubtful, double the detail and compare. A `--detail` that you give is always obeyed.

On the grid, waves are a little shorter than they should be. So far from a wall, a standing wave's calm
spots shift by about 0.25% of that distance at detail 20, which is 0.14 cm at 57 cm. More `--detail`
lessens it.

A grid of over 16 million cells is refused. One of that size takes 3 to 10 minutes and 1.2 GB, or 1.4 GB
with an `exposure` line (slow/largest.sh). With friction and soft barriers, a run of the same length
takes up to about a third longer.

### Old snapshots and exit codes
Once a run's files are all saved, any other snapshot-N.svg in the folder is removed, and a `Removed`
line lists them. N is a whole number from 1, with no leading zero, so rename a snapshot to keep it.
Folders and the layout itself are left alone, and of a link only the link is removed. A run that's
refused, or that can't save, removes nothing.

The exit code is 0 whether or not the pattern settled. It's 1 for a mistake in the layout, 2 for a
wrong option or a layout that can't be read, and 3 if the results can't be saved or an old snapshot
can't be removed.

[NOTES.md](NOTES.md) has the finer rules.

## What's proved, and what's tested
The proofs hold for every layout, and are about the numbers that a run works out. Reading your layout,
handing your options to the run, drawing the pictures, and each file's name and folder are only tested.
Nor is it proved that a run won't stop with an error.

### What is proved
- **Barriers.** Water that's fenced off from every dripper and paddle stays exactly flat, in every
  snapshot, and has no energy on the map. The fence can be made of unbroken barriers, soft or not, and
  the 1 mm posts at their ends in the tank. It can be a closed loop, or run from edge to edge of the
  tank. Here a slanting paddle counts as the whole upright box around it. And there's no wall but your
  barriers, and the parts of them that carry on beyond an edge that they run into.
- **Slits.** Waves only spread from a cell to its neighbors, and never across a solid part of a
  barrier, to the nearest cell. Finding a slit's place along its barrier is only tested.
- **The time step.** It's short enough for the fastest water in the tank (the Courant condition). That
  alone doesn't stop waves from growing without end, and the rest is only tested.
- **Averages.** An exposure lasts a whole number of drip periods, and at least one. It looks at the
  water four times in each period, and counts each look once. A cell's energy is twice the mean of its
  height squared.
- **Exposure time.** With an `exposure` line, the shutter opens just as the wait ends. It stays open for
  your time, rounded to the nearest whole number of periods and to at least one, and the last snapshot
  is taken as it closes. Two things are only tested: that the line leaves the wait and its snapshots
  unchanged, and that the report and the caption print the right times.
- **Settling.** A run is only Settled if every cell repeated itself for at least the last 8 periods of
  the wait, and all through any timed exposure. A snapshot is only Settled if its run is, and the water
  was repeating itself when it was taken. "Repeated" means to within 2% of the waves nearby, even those
  across a barrier, or 2% of a thousandth of the tank's highest. Settled water may still change slowly
  afterwards. That "nearby" is one wavelength, and that steady water does get the label, are only tested.
- **The limit.** The wait never passes its limit, and only gives up when it gets there. The limit is
  your `--max-periods`. Without one, it's at least 300 periods, and at least 4,000 divided by the
  friction. That this is long enough is only tested.
- **Labels.** The run's label is on the report's second line, and on the last row of calm-spots.csv if
  there are any spots. The map is given that label to draw, and each snapshot its own. Nothing else is
  saved. That the label then shows in a picture, and on each other row, is only tested.
- **Calm spots.** The line is read in stretches, none of which crosses a solid part of a barrier. A line
  that's called still gets no spots. On any other, each dip in a stretch to half the crests on both sides
  and to a quarter of the line's highest gets one spot, and nothing else does. Water under a thousandth
  of the tank's highest doesn't count as a crest. The rest is only tested: telling whether a point is on
  a calm line, taking the readings, splitting them only at barriers, placing a spot between two of them,
  and what the report says of them. So it isn't proved that a dip is real.
- **Removing files.** Nothing is removed until every file has been saved. What's then removed is in
  the `--out` folder, is named snapshot-N.svg, and isn't one that this run saved. That folders, the
  layout and what a link leads to are spared, and that every leftover goes, is only tested.

### What is only tested
Tests try each of these on some layouts, and nothing proves it for all of them.
- **Sources.** Drippers and paddles do make waves, and the motor repeats exactly once a period. A
  slanting paddle that touches or comes near a barrier only pushes on its own side of it.
- **The physics.** The waves are compared with theory. That covers their wavelength, the height of
  rings, reflection from a wall and from a shallow, and a dripper's mirror image. It covers the angle
  and the height of a wave that's refracted, by Snell's law, or reflected at a slant. The edges give no
  echo at any detail. Mirroring a layout of shallows, drippers and paddles mirrors its waves.
- **Calm spots.** They're where theory puts them for two drippers, one slit, a standing wave and a
  shadow. A calm line is found once wherever your line crosses it, even at a fine angle, and faint
  fringes keep their spots.
- **Still water.** Sources that balance each other leave the water still. A line that follows a calm
  line is called still, at any slant.
- **Detail.** It's chosen as described above. In the layouts that were tried, that leaves a line in
  front of a tilted screen with just its true calm spots.
- **Slits and gaps.** A slit that fits its barrier is accepted. A gap of more than 0.1 cm, between a
  barrier's end and the nearest other barrier, either lets waves through or gets the caution.
- **Timing.** Four looks a period give the average over every step, once the waves are steady. The time
  step is no shorter than the fastest water needs. Snapshots are taken at the times that you ask for.
- **Stability.** The calculation never blows up. There are 13 absorbing borders, for waves of different
  lengths, and each is checked to drain trapped waves, over a fine sweep of their frequencies and
  shapes. That check leaves out the border's corners. Random bays beside each edge are run too, and
  never gain energy. With no friction, a dripper that's in tune with trapped waves still builds them up
  steadily, as in a closed box.
- **Friction.** It takes its share and leaves the wavelength alone, and the edges still give no echo.
  With friction every layout settles, unless an `exposure` line then takes the label away.
- **Soft barriers.** They reflect as little as is said above, at any slant and in a shallow, and the
  right stretches are soft.

### What is checked as it runs
The program checks each index and whole-number sum that the compiler hasn't proved safe. A slip there
stops the program, and doesn't give a wrong picture.
