# Notes

## Open questions about the spec
None.

## Rules that must always hold
1. A wall is thinned only if every load case still meets the stress and twist limits.
2. No wall ends up thicker than I drew it, or is thinned below the minimum that I gave.
3. The cells that are found are the real holes in my section, and there are always strips − joints + 1 of them.
4. A section in separate pieces, or with strips that cross away from a joint, is refused. One that's properly joined is accepted.
5. The shear flows balance at every joint and add up to my load, and every cell twists by the same amount.
6. A load through the shear center causes no twist.
7. The stress that's printed for a wall is the worst anywhere in it, in any load case.
8. The order of the lines in my file never changes the thickness that a wall gets.
9. Where the section and its minimums are mirrored about a vertical or horizontal line, and it has at most eight strips at the usual step and thicknesses, the result is no heavier than any adequate mix in which mirrored walls are equal, whatever the loads. With groups, only mixes that keep each group equal count, and the groups have to be mirrored too: the images of a group's walls make up that group or another. Only a run that warns that a lighter mix may exist is let off.
10. No group, and no wall outside a group, can lose another step and still meet the limits. A group loses a step as a whole.
11. A joint that touches a wall's metal always gets a warning, unless it's an end of that strip or one strip away from an end. A joint that's 0.1 mm or more from every other strip's metal never does.
12. A warning changes nothing else in the report.
13. With `buckling` given, a wall is thinned only if no panel is then over its limit, in any load case. Rules 8, 9 and 10 then hold with buckling among the limits.
14. Cutting a straight wall into more strips of the same thickness, or reversing a strip, never changes its usage as drawn, beyond rounding.
15. The walls of a group are thinned to one thickness. Where rule 1 or 2 forbids that, none of them is thinned.
16. Groups change nothing in the as-drawn numbers, or with `--as-drawn`. A strip that's alone in its group is thinned as if it had none, and a file with no groups gets the report that it got before there were any.
17. A minimum or a load that I write is used or refused, unless it's in a comment. Any `#` starts one, except that it's refused straight after a group's name.
18. With up to eight groups drawn unequal, no more are left unequal than with the best adequate choice of groups to bring down to their thinnest wall, with all other walls as drawn.
19. A section of up to eight strips and ten cases, at the usual step and thicknesses, is answered in about a minute at worst.
20. A file's answer, with its warnings, never depends on the machine's speed or load.

## Other rules
- In rule 9, "the usual step and thicknesses" are at most 120 steps from each wall's minimum to how it's drawn. Outside that there's no such promise, and so no warning that a lighter mix may exist.
- Ruling out mirrored mixes gets a fixed amount of work, for both mirrors together and with any number of cases. It has to be enough for every file that took under twenty seconds when there was no limit.
- If the section fails its limits as drawn, nothing is thinned, and the report says what fails.
- A joint still counts as mirrored if rounding has put it up to 2 nm from its place, in x and in y. The mirror's line is halfway between the outermost joints.
- A joint in the middle of a straight wall needs no image, if the wall has the same thickness and minimum on both sides of it. In rule 9, the strips on its two sides then count as one wall, but as two strips.
- A strip that touches another anywhere but at a joint that they share counts as crossing it. Two joints in one place, a strip from a joint to itself, and a joint that no strip reaches are refused too.
- A strip's metal is the rectangle around its centerline, as long as the strip and as wide as it's drawn. A joint touches it if it's inside, on its edge or less than 0.1 mm from it, however many strips meet at the joint.
- A joint that's less than 0.1 mm from a strip's centerline, and isn't one of its ends, gets a warning that gives the distance, even if it's one strip away from an end. It then gets none for touching metal.
- A joint gets one warning at most, which names the first such strip in the file. Warnings come in the file's order of joints.
- A stubby section gets neither a warning nor a refusal.
- Lengths are rounded to a nanometer. Coordinates run from −1,000,000 to 1,000,000 mm, and thicknesses and the step from 0.001 to 1,000,000 mm. Loads run from −1e12 to 1e12, stress and twist limits and material values from 1e-6 to 1e12, and the safety factor for buckling from 1 to 100.
- Lines end with LF or CR LF. Any other line break inside a line is refused, even in a comment.
- The Unicode spaces that are refused include those with no width: U+180E, U+200B and U+FEFF. A byte order mark at the start of the file is allowed.
- No two joints, strips or cases may share a name with one of their own kind, and no setting may be given twice.
- With no load cases, the report has only the cells and the properties. A section with no held edge is then accepted even with `buckling`, though a bad safety factor is still refused.
- A wall that's drawn at or below its minimum is left as it is. A minimum that isn't a multiple of the step acts as the next multiple up, except that a wall may come down to its group's thinnest as drawn if that's at or above its minimum.
- A group that's drawn unequal takes its first step by coming down to its thinnest wall, even if that isn't a multiple of the step. So walls of 3.175 and 4 mm both become 3.175 if 3.1 is too thin.
- A mix with fewer groups left unequal always beats one with more, even if it's heavier. Where rule 9 applies, an adequate mirrored mix that keeps every group equal is never missed without the warning that a lighter mix may exist. Elsewhere, finding one is a search.
- The word after `group` is its name, even if that's `min` or `group`.
- A stress, a twist or a panel's usage that's exactly at its limit passes, and so does one that's over by up to one part in ten billion. Rules 1, 9, 10 and 13 go by that too. Limits are compared before numbers are rounded for printing, and a line that says what's over a limit has enough digits to show it.
- The 8° and the 35° are measured after the joints are rounded to a nanometer. So a turn that's meant to be exactly one of those may fall on either side.
- The warning about shallow bends goes by the order of the `joint` lines, and is given even if the section fails as drawn.
- A panel that comes back to the held edge where it began, as a ring with one fin does, has both edges held.
- Panels are numbered in the order of their first strip in the file, and list their walls in the file's order.
- A panel's worst case is the first in the file on a tie. Usages that differ only by rounding count as tied.
- A limit that would show as zero in the `(limit)` row gets five significant digits, as a property does.
- A shear force stays at its point as walls are thinned, so its torque changes as the shear center moves. An axial force follows the centroid.
- Of mixes that weigh the same, a mirrored section may get an uneven one.
- The search takes joints and strips in order of their names, so renaming them may change what it finds. The report lists them in the file's order.
