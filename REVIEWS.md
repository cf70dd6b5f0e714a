# Reviews

## 2027-01-08, at ee50be2

Two bugs were found. Neither gives walls that break a limit.

### Bugs

**1. A stepped bar of eight strips gets no answer in 25 minutes.**

    joint j0 0 0
    joint j1 0 41
    joint j2 0 66
    joint j3 0 103
    joint j4 0 158
    joint j5 0 178
    joint j6 0 219
    joint j7 0 260
    joint j8 0 297
    strip s0 j0 j1 12
    strip s1 j1 j2 10
    strip s2 j2 j3 12
    strip s3 j3 j4 12
    strip s4 j4 j5 10
    strip s5 j5 j6 12
    strip s6 j6 j7 2
    strip s7 j7 j8 10
    limits stress 137.0 twist 0.27
    case c0 shear -2400 0 at 0 126 torque -14 moment-x -90 moment-y -240
    case c1 shear 2700 -600 at 0 126 moment-x 300

- Right answer: a report in seconds, or at worst in about the two minutes that README.md gives for
  its slowest trial. It's a small section, at the default step and minimum.
- What it did: it printed nothing, and was stopped after 25 minutes. So was a second such bar. With
  `thinning step 0.5` it takes 19 s, and gives 1665.5 mm². With `j0` moved to `0.00001 0`, so that
  it isn't mirrored, it takes 0.3 s, and gives 1750.3 mm².
- NOTES.md does say that this search never stops early, however long it takes. But nothing tells
  the user why it's silent, or for how long. It's rare: of 1,424 thick-walled mirrored sections,
  each with one group, two took over a minute (157 and 381 s). The two bars above are those, with
  their groups taken off.

**2. Two groups are left unequal where one would do, depending on a strip's name.**

    joint A 0 0
    joint B 100 0
    joint C 100 50
    joint D 0 50
    joint E 130 50
    joint F -30 50
    strip floor A B 4 group faces
    strip roof C D 3 group faces
    strip left D A 3.5 group sides
    strip right B C 3 group sides
    strip lip1 C E 3.5 group lips
    strip lip2 D F 3 group lips
    limits stress 100 twist 1
    case pull axial 111000

- Right answer: only `faces` is left as drawn, since NOTES.md says "A mix with fewer groups left
  unequal always beats one with more". The stress is just force over area, so any mix of 1110 mm²
  or more is adequate. Bringing `sides` and `lips` down to 3 mm leaves 1180 mm².
- What it did: it made `faces` 3 mm, and left both `sides` and `lips` as drawn, with a warning for
  each that no one thickness was found. That saves 8.2%. Rename the strip `floor` to `sole`, and
  it gives `sides` 2.9 and `lips` 2.0, warns only of `faces`, and saves 9.0%.
- NOTES.md allows that names may change what the search finds. But this mix needs no other wall to
  move. The same miss came up in 1 of 2,127 random sections with groups drawn unequal.

### For the owner to decide

These follow README.md and NOTES.md, but could hurt a user.

- **A `#` in a group's name starts a comment, and nothing says that it did.** `group web#1` and
  `group web#2` make one group. `strip right B C 3 group web#1 min 2.9` loses its minimum, and the
  wall came out at 2.0 mm. A strip's or a joint's name with a `#` gets its line refused. No-break
  spaces, as in pasted text, do the same: they make `min 2.9` part of the group's name.
- **A slip in a group's name goes unnoticed.** With `Sides` on one web and `sides` on the other, they
  came out at 2.0 and 1.0 mm. The report doesn't show groups.
- **A group that's left unequal leaves no sign in a saved report, or in the exit code.** The warning
  is only on standard error. This is part of the first open question in NOTES.md.
- **A token lip counts as holding a flange.** A 100 × 60 channel under `axial -20000`, with
  `buckling 1.5`, gets 2.9 mm flanges. With 0.5 mm lips they're 1.2 mm, and the report says that
  the buckling limits are met. As free flanges they'd be several times over.
- **A stubby section passes a twist limit that it really breaks.** A 20 mm square bar under
  `torque 40` is reported at 1.65 °/m, and passes a limit of 2 with no warning. The handbook gives
  3.9 °/m.
- **A lopsided section may be heavier than it need be.** Of 1,457 with up to seven strips, 1,147 were
  checked against every mix. Three were heavier, by 4 to 7%.

### What else was tried, and held

- About 5,300 random sections with groups, some with buckling, against a separate model that solves
  for warping. The stresses and exit codes agreed, every thinned section met its limits, and each
  unequal group got its warning. For 3,483 mirrored ones, no mirrored mix with equal groups was
  lighter.
- 682 sections of 9 to 24 strips, with tight limits and a hidden mix that has equal groups. Every
  group came out equal.
- 408 files with their lines shuffled and ended by CR LF, their groups renamed and each lone strip
  given its own, some with buckling. The walls were the same. Cutting one wall in two never made a
  mirrored section heavier than its best mirrored mix, in 321 tries.
- 6,852 files with numbers at the ends of their ranges. None crashed, or printed a NaN. One, with
  walls a kilometer thick, took 82 s.
- `group` given twice or with no name, a byte order mark, a folder, an empty file, a file given
  twice over, the report as input, and a full or closed standard error.
- Tubes, ribbed floors and grids with groups. A grid of 20,200 strips in two groups took 50 s, and
  a tube of 1,000 with none took 53 s.

## 2027-01-08, at bd74317

The code is the same as in the review above, so what that found still stands. This one left groups
alone, and found one bug. It costs time, and the answer is sound.

### Bugs

**1. A plain octagonal tube under a plain pull takes six minutes.**

    joint j0 100 41.42
    joint j1 41.42 100
    joint j2 -41.42 100
    joint j3 -100 41.42
    joint j4 -100 -41.42
    joint j5 -41.42 -100
    joint j6 41.42 -100
    joint j7 100 -41.42
    strip s0 j0 j1 12
    strip s1 j1 j2 12
    strip s2 j2 j3 12
    strip s3 j3 j4 12
    strip s4 j4 j5 12
    strip s5 j5 j6 12
    strip s6 j6 j7 12
    strip s7 j7 j0 12
    limits stress 130 twist 1
    case pull axial 600000

- Right answer: a report in seconds. The stress is just force over area, so any mix of 4615.4 mm² or
  more is adequate. README.md says that a small section usually takes under a second, and that its
  slowest trial took about two minutes.
- What it did: it printed nothing for 6 min 18 s, on an idle machine, and then gave 4622.5 mm². With
  `j0` moved to `100.00001 41.42`, so that it isn't mirrored, it gives the same area in 0.2 s. With
  `thinning step 0.05` it gives 4618.4 mm² in 0.2 s, and with `axial 700000` it takes 0.3 s.
- It's like bug 1 above, but this is an everyday shape, with no strip along a mirror's line, and
  it isn't rare for that shape. Of 60 regular octagons under a pull, with walls of 5 to 12 mm, five
  took from 54 s to 4 minutes. All five were drawn with a flat on top. Of 12 more like the one here,
  five took about six minutes. So try a cure on both inputs.

### For the owner to decide

These follow README.md and NOTES.md, but could hurt a user. None gets a warning.

- **A round tube passes its buckling check at three times the stress that buckles it.** A ring of 48
  strips is refused, for having no corner of 8°, so the natural thing is to draw it with 36. One of
  100 mm radius and 3 mm walls, with `limits stress 110 twist 2 buckling 1.5` and `torque 3500`, is
  thinned to 1 mm. Its usage is 0.077, and the report says that the buckling limits are met. It then
  carries 56 MPa of shear, and by Timoshenko's formula a long tube of that size buckles at 18 MPa.
- **Thinning can move the centroid for no gain, and the axial force is taken to follow it.** A
  100 × 50 box of 3 mm walls, with a stress limit of 110 and `axial 60000`, gets a 1.4 mm floor and
  a 2.1 mm roof. That moves its centroid by 3.3 mm. The report says 109 MPa, but if the pull stays
  at the middle of the box it's 134. Faces of 1.8 mm and sides of 1.9 weigh just the same, and leave
  the centroid where it was.
- **A material that's given in part keeps the rest of aluminum's values.** With `material E 3000`,
  for a plastic, G stays at 26000, which no such material has. That box, under `torque 100`, is
  reported at 0.22 °/m, passes a limit of 0.5, and is thinned by 56%. With `G 1100` it's 5.2 °/m.
  The report doesn't show the material.
- **Walls that overlap count their shared metal twice.** A hem of two 100 mm walls, 3 mm thick and
  with centerlines 2 mm apart, has no joint in the other wall's metal. It's reported at 606 mm²,
  and 96 MPa under `axial 58000`, and so passes a limit of 100. It has 503 mm² of metal, which
  gives 115 MPa.

### What else was tried, and held

- 1,347 random sections of up to 93 strips, against a separate model that solves for warping. Some
  were turned to any angle, or 900 m from the origin, and 258 had a fin or an island inside a cell.
  The cells, section properties, strong axis, `--flows`, wall stresses and panels' usages agreed,
  as drawn and for the 337 that were thinned. Those kept their walls when their lines were shuffled,
  with names in several scripts.
- 3,891 mirrored sections with no groups, each against all of its up to 20 million mirrored mixes.
  They had one mirror or two, walls cut at random places, joints that were only mirrored to within
  rounding, three materials and up to six cases, and many had buckling. All met their limits, and no
  mix was lighter. About a quarter were also run through the program as it was before groups, and
  got the same report.
- About 3,600 stock shapes, such as boxes, channels, hats, Zs, I-beams and planks, for their time.
  With up to 10 cases, only octagons took over 25 s. With 360 cases, a box of two cells took 40 s.
  On about 400, a finer step gave up to 8% more weight, which README.md allows.
- A wheel, a star, a double tube and nested boxes, of 10,000 to 20,000 strips, were each analyzed in
  under 5 s. A plank of 139 strips was thinned in under 10 s, with 47 cases or a step of 0.001.
- Numbers such as `1,000`, `1 000`, `0x10`, `5kN` and `nan`, and files in UTF-16 or Latin-1, are
  refused. A link and a pipe are read as a file is. The example, cut short at each byte, gave no
  crash, though a cut that leaves a valid file can't be noticed.
