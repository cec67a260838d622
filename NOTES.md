# Notes

## Open questions about the spec
- **Which energy is "average wave energy"?** The map shows the energy of the surface's rise and
  fall, which goes as its height squared. Adding the energy of the sideways flow would fill in the
  calm lines of a standing wave, which the map is meant to reveal.
- **May drippers have different periods?** No. One motor drives every dripper and paddle, as in a
  school's tank, so that "a whole number of drip periods" has one meaning. Each may have its own
  phase and strength.

## Rules that must always hold
1. No wave passes through an unbroken barrier, or slips round one that reaches the tank's edge.
2. The time step is short enough for the fastest water, so the calculation never blows up.
3. An average covers a whole number of drip periods.
4. A pattern that hasn't settled says so, on everything that shows it.
5. Waves that reach the tank's edge don't come back.
6. A calm spot is reported where the waves really cancel, and nowhere else.
