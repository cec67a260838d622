# Notes

## Open questions about the spec
None.

## Rules that must always hold
1. No wave passes through an unbroken barrier, soft or not, or slips round one that runs into the
   tank's edge.
2. The calculation never blows up, whatever the layout and however long the run. The time step is
   short enough for the fastest water, and nothing but the drippers and paddles gives it energy.
3. The map and the calm spots are averaged over a whole number of drip periods, and over the very time
   that the report gives.
4. A pattern that hasn't settled says so, on everything that shows it. Asking for an exposure never
   turns NOT SETTLED into Settled.
5. Waves that reach the tank's edge don't come back.
6. A calm spot is reported where the waves really cancel, and nowhere else.
7. A gap of more than 0.1 cm between a barrier's end and the nearest other barrier either lets waves
   through, or the report has the caution.
8. A run removes nothing but leftover numbered snapshots in its own folder.
9. With friction and no `--max-periods`, every layout's wait ends settled. A timed exposure may still
   take the label away.
10. A shallow acts alike on all its sides, so mirroring a layout of shallows, drippers and paddles
    mirrors its pattern.

## Other rules
These are the ones that neither SPEC.md nor README.md gives.

### Drippers and paddles
- One motor drives them all, and takes 6 periods to reach its full stroke.
- At strength 1, and before any loss to friction, a paddle's waves have height 1 and energy 1. So do a
  dripper's at one wavelength from it.
- Waves pass through drippers and paddles, and a paddle sends waves both ways.
- A dripper on a barrier, or a paddle that lies wholly along one, is refused. Where a slanting paddle is
  within about 0.001 cm of a barrier, that part of it is on the barrier and pushes nothing.
- They push on the grid to the nearest 0.001 cm, so a mirrored layout's may be that far from their exact
  mirror images.

### Barriers and shallows
- Ordinary barriers reflect fully. Each face of a soft one suits the water on its own side.
- No barrier has any thickness, but each end is a post 1 mm wide, which seals a joint whose coordinates
  were rounded, and takes 1 mm in all from a gap between two barriers. A post stops a cell beyond the
  tank's edge.
- An ordinary barrier is soft wherever it's under 0.05 cm from a solid part of a soft one, so rounded
  coordinates still count as laid along it. Further apart, each is just what its own line says.
- Beyond the tank's edge, a soft barrier stays soft. A shallow that reaches the edge carries on straight
  out, and so does a paddle that meets it squarely. A stretch of barrier that lies along one edge still
  carries on through any other that it reaches.
- Where shallows overlap, the slowest wins.

### Numbers and the grid
- Sizes, speeds, frequencies and times are rounded to thousandths, and go from 0.001 to 10,000. The
  friction's range is checked before it's rounded, so 0.4999 and 0.0001 are both mistakes.
- Cells are small enough for 4 to span each slit and 40 to span the tank. A grid with cells under
  0.002 cm is refused.
- Since barriers act to the nearest cell, a slit can be half a cell out of place, or up to a cell too
  wide or narrow. Close to a slanting barrier, a wave's height can be off by about 0.2, and more
  `--detail` makes that less.
- The grid turns a calm line because waves go a little faster along its diagonals. Twice the `--detail`
  leaves a quarter of that turn.

### Settling
- While a run waits for the water to settle, exposures follow one another, and each lasts 8 periods or
  a quarter of the run so far, whichever is more. The last is stretched to the limit. The map shows
  that one, unless an `exposure` line adds a timed one after it.
- An exposure's change is measured from its own first period, so a timed one of a single period never
  changes the label.
- The change is judged against the highest waves in the same square, one wavelength wide. So a box
  that's narrower than that can be labeled Settled while faint waves build up in it, if those outside
  are far higher.
- The wait goes on until the last snapshot, and one that's after a given `--max-periods` is refused.
- A run that may take a minute or more, with its timed exposure, says so on standard error before it
  starts.

### The line and its calm spots
- Energy is that of the surface's rise and fall. The sideways flow's is left out, since it would fill in
  the calm lines of a standing wave.
- A line may cross a barrier or end on one. It counts as running along one, and is refused, if it's
  within 0.001 cm of a solid part, since it doesn't say which side's water to read.
- The line is read about once a cell, from the water's height at each point, so it can find a calm
  line that runs between cells.
- The line's ends are never listed, nor is the drop into shadow where it crosses a barrier. Within a
  shadow, waves that come round a barrier's two ends can cancel, and those spots are listed.
- Since a spot's depth is judged against the line's highest energy, a line that starts near a dripper
  also lists the shallow dips of a weak echo, which a shorter line leaves out.
- In judging whether a line follows a calm line, the water to each side is looked at for at least a
  cell, and never through a barrier. Where the tank's edge cuts one side short, the other is enough.

### Pictures and files
- Colors follow a partly logarithmic scale, which is the same for all of a run's pictures. The highest
  half percent of waves are off its top. But with an `exposure` line, the numbered snapshots keep the
  scale that they'd have had without it, while the map and the last snapshot get that exposure's.
- With no spots, calm-spots.csv has only its header, and so no label, even if the run ended before the
  waves reached the line.
- A run replaces the files that it writes. If an old snapshot can't be removed, the others still are,
  and the report and the `Removed` line are printed before it exits with 3.
- A hard link to the layout counts as the layout, and is never removed. A symbolic link only counts
  if it's the name that the command was given.
