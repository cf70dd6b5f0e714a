# Notes

## Open questions about the spec
None.

## Rules that must always hold
1. A wall is thinned only if every load case still meets the limits: stress, twist and, with `buckling` given, every panel's usage. Here and below, a value that's over its limit by up to one part in ten billion meets it.
2. No wall ends up thicker than I drew it, or is thinned below the minimum that I gave.
3. The cells that are found are the real holes in my section, and there are always strips − joints + 1 of them.
4. A section in separate pieces, or with strips that cross away from a joint, is refused. One that's properly joined is accepted.
5. The shear flows balance at every joint and add up to my load, and every cell twists by the same amount.
6. A load through the shear center causes no twist.
7. The stress that's printed for a wall is the worst anywhere in it, in any load case.
8. The order of the lines in my file never changes the thickness that a wall gets.
9. Where the section and its minimums are mirrored about a vertical or horizontal line, and it has at most eight strips, with none drawn more than 120 steps above its minimum, the result is no heavier than any adequate mix in which mirrored walls are equal, whatever the loads. With groups, only mixes that keep each group equal count, and if there's such a mix, no group is left unequal. The groups have to be mirrored too: the images of a group's walls make up that group or another. Only a run that warns that a lighter mix may exist is let off.
10. No group, and no wall outside a group, can lose another step and still meet the limits. A group loses a step as a whole.
11. A joint that touches a wall's metal always gets a warning, unless it's an end of that strip or one strip away from an end. A joint that's 0.1 mm or more from every other strip's metal never does.
12. A warning changes nothing else in the report.
13. Cutting a straight wall into more strips of the same thickness, or reversing a strip, never changes its usage as drawn, beyond rounding.
14. The walls of a group are thinned to one thickness. Where rule 1 or 2 forbids that, none of them is thinned. A mix with fewer groups left unequal beats one with more, even if it's heavier. With up to eight groups drawn unequal, no more are left so than with the best adequate choice of groups to bring down to their thinnest wall, with all other walls as drawn.
15. Groups change nothing in the as-drawn numbers, or with `--as-drawn`. A strip that's alone in its group is thinned as if it had none.
16. A minimum or a load that I write is used or refused, unless it's in a comment. Any `#` starts one, except that it's refused straight after a group's name.
17. A section of up to eight strips and ten cases, at the usual step and thicknesses, is answered in about a minute at worst.
18. A file's answer, with its warnings, never depends on the machine's speed or load.

## Other rules

### Reading a file
- Lengths are rounded to a nanometer. The 8° and the 35° of buckling are measured after that, so a turn that's meant to be exactly one of those may fall on either side.
- Coordinates run from −1,000,000 to 1,000,000 mm, and thicknesses and the step from 0.001 to 1,000,000 mm. Loads run from −1e12 to 1e12, and stress and twist limits and material values from 1e-6 to 1e12.
- Lines end with LF or CR LF. Any other line break inside a line is refused, even in a comment.
- The Unicode spaces that are refused include those with no width: U+180E, U+200B and U+FEFF. A byte order mark at the start of the file is allowed.
- No two joints, strips or cases may share a name with one of their own kind, and no setting may be given twice.
- The word after `group` is its name, even if that's `min` or `group`.
- With no load cases, the report has only the cells and the properties. A section with no held edge is then accepted even with `buckling`, though a bad safety factor is still refused.

### Thinning
- A wall that's drawn at or below its minimum is left as it is. A minimum that isn't a multiple of the step acts as the next multiple up, except that a wall may come down to its group's thinnest as drawn if that's at or above its minimum.
- A group that's drawn unequal takes its first step by coming down to its thinnest wall, even if that isn't a multiple of the step. So walls of 3.175 and 4 mm both become 3.175 if 3.1 is too thin.
- The search takes joints and strips in order of their names, so renaming them may change what it finds. The report lists them in the file's order.

### Mirrors
- A joint still counts as mirrored if rounding has put it up to 2 nm from its place, in x and in y. The mirror's line is halfway between the outermost joints.
- A joint in the middle of a straight wall needs no image, if the wall has the same thickness and minimum on both sides of it. In rule 9, the strips on its two sides then count as one wall, but as two strips.
- A section that's outside rule 9's eight strips or 120 steps never gets the warning that a lighter mix may exist.
- The fixed amount of work for ruling out mirrored mixes is for both mirrors together, with any number of cases. It has to be enough for any search that would end within twenty seconds if it had no limit.
- Of mixes that weigh the same, a mirrored section may get an uneven one.

### Warnings
- A strip's metal is a rectangle that's as long as the strip and as wide as it's drawn. A joint can touch it however many strips meet at the joint.
- A joint gets one warning at most, which names the first such strip in the file. If it's less than 0.1 mm from a centerline, the warning gives that distance, and it gets none for touching metal. These warnings come in the file's order of joints.
- The warning about shallow bends goes by the order of the `joint` lines, and is given even if the section fails as drawn.

### The report
- Limits are compared before numbers are rounded for printing, and a line that says what's over a limit has enough digits to show it.
- A limit that would show as zero in the `(limit)` row gets five significant digits, as a property does.
- A panel that comes back to the held edge where it began, as a ring with one fin does, has both edges held.
- Panels are numbered in the order of their first strip in the file, and list their walls in the file's order.
- A wall's or a panel's worst case is the first in the file on a tie. A panel's usages that differ only by rounding count as tied, but a wall's stresses have to be exactly equal.
