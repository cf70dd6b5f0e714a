# Reviews

## 2027-01-08, at ee50be2

Two bugs were found. Neither gives walls that break a limit.

### Bugs

**1. A stepped bar of eight strips gets no answer in 25 minutes.**

    joint j0 0 0
    joint j1 0 41
    joint j2 0 66
    joint j3 0 103
    joint j4 0 158
    joint j5 0 178
    joint j6 0 219
    joint j7 0 260
    joint j8 0 297
    strip s0 j0 j1 12
    strip s1 j1 j2 10
    strip s2 j2 j3 12
    strip s3 j3 j4 12
    strip s4 j4 j5 10
    strip s5 j5 j6 12
    strip s6 j6 j7 2
    strip s7 j7 j8 10
    limits stress 137.0 twist 0.27
    case c0 shear -2400 0 at 0 126 torque -14 moment-x -90 moment-y -240
    case c1 shear 2700 -600 at 0 126 moment-x 300

- Right answer: a report in seconds, or at worst in about the two minutes that README.md gives for
  its slowest trial. It's a small section, at the default step and minimum.
- What it did: it printed nothing, and was stopped after 25 minutes. So was a second such bar. With
  `thinning step 0.5` it takes 19 s, and gives 1665.5 mm². With `j0` moved to `0.00001 0`, so that
  it isn't mirrored, it takes 0.3 s, and gives 1750.3 mm².
- NOTES.md does say that this search never stops early, however long it takes. But nothing tells
  the user why it's silent, or for how long. It's rare: of 1,424 thick-walled mirrored sections,
  each with one group, two took over a minute (157 and 381 s). The two bars above are those, with
  their groups taken off.

**2. Two groups are left unequal where one would do, depending on a strip's name.**

    joint A 0 0
    joint B 100 0
    joint C 100 50
    joint D 0 50
    joint E 130 50
    joint F -30 50
    strip floor A B 4 group faces
    strip roof C D 3 group faces
    strip left D A 3.5 group sides
    strip right B C 3 group sides
    strip lip1 C E 3.5 group lips
    strip lip2 D F 3 group lips
    limits stress 100 twist 1
    case pull axial 111000

- Right answer: only `faces` is left as drawn, since NOTES.md says "A mix with fewer groups left
  unequal always beats one with more". The stress is just force over area, so any mix of 1110 mm²
  or more is adequate. Bringing `sides` and `lips` down to 3 mm leaves 1180 mm².
- What it did: it made `faces` 3 mm, and left both `sides` and `lips` as drawn, with a warning for
  each that no one thickness was found. That saves 8.2%. Rename the strip `floor` to `sole`, and
  it gives `sides` 2.9 and `lips` 2.0, warns only of `faces`, and saves 9.0%.
- NOTES.md allows that names may change what the search finds. But this mix needs no other wall to
  move. The same miss came up in 1 of 2,127 random sections with groups drawn unequal.

### For the owner to decide

These follow README.md and NOTES.md, but could hurt a user.

- **A `#` in a group's name starts a comment, and nothing says that it did.** `group web#1` and
  `group web#2` make one group. `strip right B C 3 group web#1 min 2.9` loses its minimum, and the
  wall came out at 2.0 mm. A strip's or a joint's name with a `#` gets its line refused. No-break
  spaces, as in pasted text, do the same: they make `min 2.9` part of the group's name.
- **A slip in a group's name goes unnoticed.** With `Sides` on one web and `sides` on the other, they
  came out at 2.0 and 1.0 mm. The report doesn't show groups.
- **A group that's left unequal leaves no sign in a saved report, or in the exit code.** The warning
  is only on standard error. This is part of the first open question in NOTES.md.
- **A token lip counts as holding a flange.** A 100 × 60 channel under `axial -20000`, with
  `buckling 1.5`, gets 2.9 mm flanges. With 0.5 mm lips they're 1.2 mm, and the report says that
  the buckling limits are met. As free flanges they'd be several times over.
- **A stubby section passes a twist limit that it really breaks.** A 20 mm square bar under
  `torque 40` is reported at 1.65 °/m, and passes a limit of 2 with no warning. The handbook gives
  3.9 °/m.
- **A lopsided section may be heavier than it need be.** Of 1,457 with up to seven strips, 1,147 were
  checked against every mix. Three were heavier, by 4 to 7%.

### What else was tried, and held

- About 5,300 random sections with groups, some with buckling, against a separate model that solves
  for warping. The stresses and exit codes agreed, every thinned section met its limits, and each
  unequal group got its warning. For 3,483 mirrored ones, no mirrored mix with equal groups was
  lighter.
- 682 sections of 9 to 24 strips, with tight limits and a hidden mix that has equal groups. Every
  group came out equal.
- 408 files with their lines shuffled and ended by CR LF, their groups renamed and each lone strip
  given its own, some with buckling. The walls were the same. Cutting one wall in two never made a
  mirrored section heavier than its best mirrored mix, in 321 tries.
- 6,852 files with numbers at the ends of their ranges. None crashed, or printed a NaN. One, with
  walls a kilometer thick, took 82 s.
- `group` given twice or with no name, a byte order mark, a folder, an empty file, a file given
  twice over, the report as input, and a full or closed standard error.
- Tubes, ribbed floors and grids with groups. A grid of 20,200 strips in two groups took 50 s, and
  a tube of 1,000 with none took 53 s.
