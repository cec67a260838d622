# Notes

## Open questions about the spec
None.

## Rules that must always hold
1. No wave passes through an unbroken barrier, soft or not, or slips round one that runs into the
   tank's edge.
2. The calculation never blows up, whatever the layout and however long the run. The time step is
   short enough for the fastest water, and nothing but the drippers and paddles gives it energy.
3. An average covers a whole number of drip periods.
4. A pattern that hasn't settled says so, on everything that shows it.
5. Waves that reach the tank's edge don't come back.
6. A calm spot is reported where the waves really cancel, and nowhere else.
7. A gap of more than 0.1 cm between a barrier's end and the nearest other barrier either lets waves
   through, or the report has the caution.
8. A run removes nothing but leftover numbered snapshots in its own folder.
9. With friction and no `--max-periods`, every layout's wait ends settled. A timed exposure may still
   take the label away.
10. The map and the calm spots are averaged over the very time that the report gives.
11. Asking for an exposure never turns NOT SETTLED into Settled.
12. A shallow acts alike on all its sides, so mirroring a layout of shallows, drippers and paddles
    mirrors its pattern.

## Other rules
- Energy is that of the surface's rise and fall, which goes as its height squared. The sideways flow's
  is left out, since it would fill in the calm lines of a standing wave.
- One motor drives every dripper and paddle, so they share a period. Each may have its own phase and
  strength.
- Friction takes the same share of a wave's height in each period, in open water and shallows alike,
  and leaves its speed and length alone. A source's strength is its waves' height before that loss.
- The friction's range is checked before it's rounded, so 0.4999 and 0.0001 are both mistakes.
- Neither friction nor softness changes the grid, the time step, the lengths of exposures, or how
  settling and calm spots are judged.
- The water has settled when, all through an exposure, it repeats itself each period to within 2% of
  the highest waves nearby (in the same square, one wavelength wide). Waves under a thousandth of the
  tank's highest count as still, and are only held to 2% of that thousandth.
- The waves nearby include those across a barrier. So a box under a wavelength wide can be labeled
  Settled while faint waves build up in it, if those outside are far higher.
- While a run waits for the water to settle, exposures follow one another, and each lasts 8 periods or
  a quarter of the run so far, whichever is more. The last is stretched to the limit. The map shows
  that one, unless an `exposure` line adds a timed one after it. A snapshot from before the water was
  seen to be steady is labeled NOT SETTLED.
- A timed exposure lasts the nearest whole number of periods, and at least one. A half rounds up. Its
  change is measured from its own first period, so one of a single period never changes the label.
- If settled water changes by more than 2% during a timed exposure, every file is labeled NOT SETTLED,
  even a numbered snapshot that would have been Settled without it.
- With no `--max-periods`, the limit is 300 periods, or ten crossings of the tank's diagonal by its
  slowest wave if that's more. Friction may raise it, and never lowers it. A run goes on until its
  last snapshot, and one that's after a given `--max-periods` is refused.
- A calm spot is a dip to half the energy of the crests on both sides, or less, and to a quarter of
  the line's highest, or less. The line's ends are never listed, nor is the drop into shadow where it
  crosses a barrier. Within a shadow, waves that come round a barrier's two ends can cancel, and
  those spots are listed.
- Since a spot's depth is judged against the line's highest energy, a line that starts near a dripper
  also lists the shallow dips of a weak echo, which a shorter line leaves out.
- The line is read about once a cell, from the water's height at each point, so it can find a calm
  line that runs between cells.
- Waves go a little faster along the grid's diagonals. That can turn a calm line by a quarter of a
  degree, and twice the `--detail` leaves a quarter of that.
- A line may cross a barrier or end on one. One that runs along a solid part of a barrier, to within
  0.001 cm, is refused, since it doesn't say which side's water to read.
- In judging whether a line follows a calm line, the water to each side is looked at for at least a
  cell, and never through a barrier. Where the tank's edge cuts one side short, the other is enough.
- calm-spots.csv has the label on each spot's row. With no spots it has only its header, even if the
  run ended before the waves reached the line.
- The motor takes 6 periods to reach its full stroke. At strength 1, a paddle's waves have height 1
  and energy 1, and so do a dripper's at one wavelength from it.
- Waves pass through drippers and paddles, and a paddle sends waves both ways. A dripper on a barrier,
  or a paddle that lies wholly along one, is refused. Where a slanting paddle is within about
  0.001 cm of a barrier, that part of it is on the barrier and pushes nothing.
- Ordinary barriers reflect fully. No barrier has any thickness, but each end is a post 1 mm wide,
  which seals a joint whose coordinates were rounded. A post stops a cell beyond the tank's edge.
- At detail 20 or more, either face of a soft barrier sends back at most a tenth of a wave that meets
  it head on, and a quarter at 45 degrees. Each face suits the water on its own side.
- An ordinary barrier is soft wherever it's under 0.05 cm from a solid part of a soft one, so rounded
  coordinates still count as laid along it. Further apart, each is just what its own line says.
- Barriers and shallows that reach the tank's edge carry on straight out beyond it, and a soft barrier
  stays soft there. So does a paddle carry on, if it meets the edge squarely. A stretch of barrier
  that lies along one edge still carries on through any other that it reaches.
- Cells are small enough for 4 to span each slit and 40 to span the tank. Barriers and slits act to
  the nearest cell, so a slit can be half a cell out of place, or up to a cell too wide or narrow. A
  gap that's just left between two barriers loses 1 mm to their posts, and may act as closed if
  what's left is narrower than a cell.
- On the grid, a slanting barrier is a staircase. Close to one, a wave's height can be off by about
  0.2, and more `--detail` makes that less.
- A shallow has to be slower than open water. Where shallows overlap, the slowest wins.
- Drippers and paddles push on the grid to the nearest 0.001 cm, so a mirrored layout's may be that
  far from their exact mirror images.
- Sizes, speeds, frequencies and times are rounded to thousandths, and go from 0.001 to 10,000. A grid
  of over 16 million cells, or with cells under 0.002 cm, is refused. A run that may take a minute or
  more, with its timed exposure, says so on standard error before it starts.
- Colors follow a partly logarithmic scale, which is the same for all of a run's pictures. The highest
  half percent of waves are off its top. But with an `exposure` line, the numbered snapshots keep the
  scale that they'd have had without it, while the map and the last snapshot get that exposure's.
- A run replaces the files that it writes. If an old snapshot can't be removed, the others still are,
  and the report and the `Removed` line are printed before it exits with 3.
- A hard link to the layout counts as the layout, and is never removed. A symbolic link only counts
  if it's the name that the command was given.
