# Reviews

## 2027-01-07, at edb9e28

I read the code, and ran the built program on the eight examples, the largest grid and about 1,250
random layouts with long exposures. I also tried the edges of `exposure`, `snapshot` and
`--max-periods`, the smallest and largest tanks, waves that graze the edge, odd titles and line ends,
links, a piped layout, a layout inside its own folder, a save that fails and three runs into one folder.
Nothing panicked, and no file was lost. There are two bugs.

### Bug 1. A line that follows a slanting calm line gets false calm spots

    tank 40 by 40
    dripper 17,16
    dripper 23,24 phase 180
    line 4,32 36,8

**The right answer** is that the water is still, or that there are no calm spots. Every point of the
line is equally far from two opposite drippers, so the waves cancel all along it. NOTES.md says that a
line which follows a calm line is reported in one of those two ways. With `--detail 40` it's "still".

**The program** says Settled and `3 calm spots`, at 15.00, 20.00 and 25.00 cm, with no caution. The
graph shows three dips between high crests, under a map on which the whole line is black. A teacher
would conclude that the rest of the line isn't calm. Eleven more such pairs of drippers, 4.5 to 10 cm
apart at other slants, each got three spots. Level and upright lines were rightly called still.

### Bug 2. The calculation blows up with ordinary barriers alone, and no shallow

    tank 4 by 5
    dripper 0.4,1.2
    barrier 0,0.5 2,0.5 2,4.5 0,4.5
    barrier 0.2,3 2,3
    line 1,1 1,4
    exposure 100

**The right answer** is bounded waves, by SPEC.md and rule 2 of NOTES.md. Without the `exposure` line
the run is Settled, with two calm spots and a key that goes up to an energy of 25. With
`barrier 3.5,1 3.5,4 soft` added outside the bay, this exposure gives those figures too.

**The program** draws a key that goes up to 4,302,376,591, and finds no calm spots. With
`exposure 1000` it says `still changed by NaN%` and `The water is still all along the line`. Both runs
are labeled NOT SETTLED and exit with 0. A small tank or a long exposure isn't needed. This one's key
goes up to 252,839 where 180 is right:

    tank 30 by 20
    dripper 0.4,1.2
    barrier 0,0.5 2,0.5 2,5.5 0,5.5
    barrier 0.2,1 2,1
    barrier 0.2,2 2,2
    barrier 0.2,3 2,3
    barrier 0.2,4 2,4
    barrier 0.2,5 2,5
    exposure 30

The owner has put off mending the older border, and this may belong with that work. But the exception
that she accepted was for waves trapped in a shallow, and these layouts have none.

### For the owner to decide
Each of these follows a written rule, and could still mislead a teacher.

1. **An exposure can break the rule that with friction every layout settles** (rule 9). Take
   `tank 8 by 8`, `frequency 5`, `dripper 0.7,0.7`, `barrier 0.8,0 8,0`, `barrier 8,8 5,8` and
   `friction 0.5`. It's Settled, but with `exposure 5` it's NOT SETTLED, by 2.8%. So were 7 of 312
   random layouts with friction. The exposure ticket asks for that label, so which rule gives way?
2. **Strong friction hides calm spots.** examples/young.tank with `friction 12` is Settled, and "the
   water is still all along the line". Its waves are there, but under a thousandth of the tank's
   highest. Should the report tell faint water from water that no wave reaches?
3. **Settled water may still be changing slowly.** `tank 8 by 8`, `dripper 0.3,1.2`,
   `barrier 8,6.3 8,8` and `barrier 6,8 6,2` is Settled at 4 s, and changes by 6.9% in the next 30 s.
   The most that I saw, short of a blow-up, was 14%.
4. **Gaps that aren't looked for do act as closed, with no caution.** In `tank 30 by 20`, with
   `dripper 10,10` and `friction 3`, the box `barrier 20,9.92 20,4 4,4 4,16 20,16 20,10.08` is drawn
   with a gap, and the water outside is reported as still. A gap between two corners does the same.
5. **A run that ends before the waves reach the line** saves a calm-spots.csv with only its header, and
   so with no NOT SETTLED in it.
6. **A `#` ends a title.** `title Lesson #3` is shown as "Lesson", without a word.
7. **After a blow-up, the line is reported as still.** That also happens with the known exception, a
   shallow beside the edge. Until the border is mended, should such a run say that it blew up?

## 2027-01-07, a second look, at 6ed3769

I read the code, and checked Settled answers against known ones: mirror images, standing waves, and the
same layout moved by a hair or given more detail. That found four more bugs. All four are labeled
Settled, with no caution. The numbers go on from the review above, whose findings are still open.

I also tried odd numbers, encodings and folder names, long thin tanks, a barrier of 2,000 stretches,
39 slits, 300 snapshots, and pictures in Chromium, up to one of 15 million cells. Nothing panicked. Nor
did anything blow up with a soft barrier and no friction (150 random shallows beside the edge, with
`exposure 1000`), or with `friction 0.5` and waves 10,000 cells long or more (three layouts).

### Bug 3. Waves echo from an unseen wall, where a barrier lies along the tank's edge

    tank 40 by 20
    paddle 2,0 2,20
    barrier 20,0 40,0
    line 4,0.5 19,0.5

**The right answer** is no calm spots, and an energy of 1 all along the line. The waves meet the barrier
edge on, and it has no thickness, so nothing comes back (rules 5 and 6 of NOTES.md). The program agrees
if the barrier is 0.6 mm further in, as `barrier 20,0.06 40,0.06`, or runs the whole width.

**The program** lists `15 calm spots`, a centimeter apart, and draws fringes across the whole map. It
lists 15 with `--detail 40` too. NOTES.md says that a barrier carries on "straight out" beyond the edge,
but this one never heads for the bottom edge, and nothing in the picture faces the waves. See also
question 8.

### Bug 4. Equal drippers on a shallow's two sides make unequal waves

    tank 60 by 40
    shallow 25,0 35,0 35,10 25,10 speed 10
    dripper 25,6
    dripper 35,6
    line 0,28 60,28

**The right answer** is a pattern that's its own mirror image about x = 30, as the layout is. That holds
whichever water a point on a shallow's outline belongs to. With both drippers 0.001 cm further out, or
both that much further in, the deep calm spots are a pair, near 28.5 and 31.9.

**The program** lists five, at 8.56, 16.76, 21.90, 25.59 and 28.75, and none in the right half, which is
far brighter. `--detail 40` doesn't help. Alone, the left dripper's key goes up to an energy of 0.45,
and the right one's to 6.5. Paddles along a shallow's left and right sides differ too.

### Bug 5. Far from a wall, a standing wave's calm spots are put almost on its crests

    tank 60 by 4
    frequency 30
    paddle 1,0 1,4
    barrier 59,0 59,4
    line 2,2 3,2

**The right answer** is x = 2.17, 2.50 and 2.83, which are odd numbers of quarter wavelengths (1/6 cm)
from the wall. With `--detail 80` the program gives 2.17, 2.51 and 2.84.

**The program** gives 2.30, 2.63 and 2.96, four cells away, where the true energy is over 85% of a
crest's. That's against rule 6. Beside the wall, its spots are right. At the default 10 Hz, the spot
that belongs at 2.50 is at 2.64. Some such error comes with any grid, but the only one that NOTES.md
allows for the waves' speed is a turn of a quarter of a degree, and nothing tells the teacher that a
long path needs more detail.

### Bug 6. A level calm line through a symmetric shallow gets false calm spots

    tank 40 by 40
    friction 1
    dripper 5,16
    dripper 5,24 phase 180
    shallow 15,10 40,10 40,30 15,30 speed 10
    line 0,20 40,20

**The right answer** is that the water is still. The layout is its own mirror image about the line, and
the drippers are opposite. The program says so with `--detail 21` or `40`, or with the shallow's sides
at y = 10.01 and 29.99.

**The program** lists `3 calm spots`, at 28.23, 31.10 and 33.78. This breaks the same rule as bug 1, but
here nothing slants, so a cure for that one may miss it.

### For the owner to decide

8. **Should a slanting barrier keep its slant beyond the edge?** It turns square to the edge there, as
   NOTES.md can be read to say, and that unseen part sends a paddle's waves straight back. Take the
   usual lesson on reflection: `tank 60 by 40`, `paddle 2,0 2,40` and `barrier 15,0 55,40`. The
   `line 4,0.5 14,0.5` gets 10 calm spots. If the barrier starts at 15.06,0.06, it gets none.
9. **A title in capitals can run under the label.** In Chromium, the pictures for
   `title WAVES ON WATER: HOW TWO NARROW WINDOWS MAKE CALM WATER` lose most of the last word.
10. **Snapshots that fall on the same step are merged, without a word.** In `tank 8 by 8`,
    `snapshot 0.501 0.502` saves one picture, so any later ones are numbered one lower. With
    `frequency 1` and no `snapshot` line, that tank gets one numbered snapshot where README.md says two.
