# Reviews

## 2027-01-07, at edb9e28

I read the code, and ran the built program on the eight examples, the largest grid and about 1,250
random layouts with long exposures. I also tried the edges of `exposure`, `snapshot` and
`--max-periods`, the smallest and largest tanks, waves that graze the edge, odd titles and line ends,
links, a piped layout, a layout inside its own folder, a save that fails and three runs into one folder.
Nothing panicked, and no file was lost. There are two bugs.

### Bug 1. A line that follows a slanting calm line gets false calm spots

    tank 40 by 40
    dripper 17,16
    dripper 23,24 phase 180
    line 4,32 36,8

**The right answer** is that the water is still, or that there are no calm spots. Every point of the
line is equally far from two opposite drippers, so the waves cancel all along it. NOTES.md says that a
line which follows a calm line is reported in one of those two ways. With `--detail 40` it's "still".

**The program** says Settled and `3 calm spots`, at 15.00, 20.00 and 25.00 cm, with no caution. The
graph shows three dips between high crests, under a map on which the whole line is black. A teacher
would conclude that the rest of the line isn't calm. Eleven more such pairs of drippers, 4.5 to 10 cm
apart at other slants, each got three spots. Level and upright lines were rightly called still.

### Bug 2. The calculation blows up with ordinary barriers alone, and no shallow

    tank 4 by 5
    dripper 0.4,1.2
    barrier 0,0.5 2,0.5 2,4.5 0,4.5
    barrier 0.2,3 2,3
    line 1,1 1,4
    exposure 100

**The right answer** is bounded waves, by SPEC.md and rule 2 of NOTES.md. Without the `exposure` line
the run is Settled, with two calm spots and a key that goes up to an energy of 25. With
`barrier 3.5,1 3.5,4 soft` added outside the bay, this exposure gives those figures too.

**The program** draws a key that goes up to 4,302,376,591, and finds no calm spots. With
`exposure 1000` it says `still changed by NaN%` and `The water is still all along the line`. Both runs
are labeled NOT SETTLED and exit with 0. A small tank or a long exposure isn't needed. This one's key
goes up to 252,839 where 180 is right:

    tank 30 by 20
    dripper 0.4,1.2
    barrier 0,0.5 2,0.5 2,5.5 0,5.5
    barrier 0.2,1 2,1
    barrier 0.2,2 2,2
    barrier 0.2,3 2,3
    barrier 0.2,4 2,4
    barrier 0.2,5 2,5
    exposure 30

The owner has put off mending the older border, and this may belong with that work. But the exception
that she accepted was for waves trapped in a shallow, and these layouts have none.

### For the owner to decide
Each of these follows a written rule, and could still mislead a teacher.

1. **An exposure can break the rule that with friction every layout settles** (rule 9). Take
   `tank 8 by 8`, `frequency 5`, `dripper 0.7,0.7`, `barrier 0.8,0 8,0`, `barrier 8,8 5,8` and
   `friction 0.5`. It's Settled, but with `exposure 5` it's NOT SETTLED, by 2.8%. So were 7 of 312
   random layouts with friction. The exposure ticket asks for that label, so which rule gives way?
2. **Strong friction hides calm spots.** examples/young.tank with `friction 12` is Settled, and "the
   water is still all along the line". Its waves are there, but under a thousandth of the tank's
   highest. Should the report tell faint water from water that no wave reaches?
3. **Settled water may still be changing slowly.** `tank 8 by 8`, `dripper 0.3,1.2`,
   `barrier 8,6.3 8,8` and `barrier 6,8 6,2` is Settled at 4 s, and changes by 6.9% in the next 30 s.
   The most that I saw, short of a blow-up, was 14%.
4. **Gaps that aren't looked for do act as closed, with no caution.** In `tank 30 by 20`, with
   `dripper 10,10` and `friction 3`, the box `barrier 20,9.92 20,4 4,4 4,16 20,16 20,10.08` is drawn
   with a gap, and the water outside is reported as still. A gap between two corners does the same.
5. **A run that ends before the waves reach the line** saves a calm-spots.csv with only its header, and
   so with no NOT SETTLED in it.
6. **A `#` ends a title.** `title Lesson #3` is shown as "Lesson", without a word.
7. **After a blow-up, the line is reported as still.** That also happens with the known exception, a
   shallow beside the edge. Until the border is mended, should such a run say that it blew up?
