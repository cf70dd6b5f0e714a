# twist

Solves the shear flow around a thin-walled section with any number of closed cells, such as an
aluminum extrusion. It finds the cells, the bending and twisting stiffness and the shear center.
Then it thins the walls as far as your limits allow, and prints the stress in each before and after.

    stet build                            # writes tmp/main
    tmp/main examples/rail.txt
    tmp/main --flows examples/rail.txt    # also prints the shear flow along each wall
    tmp/main --as-drawn - < examples/rail.txt    # thins nothing, and reads standard input

It exits with 0 if all is well, 1 if the section fails its limits as drawn, 2 if the input is
refused or can't be read, and 3 if the report or the help couldn't be written, or 141 if that's
because a pipe was closed.

## Describing a section

Joints are points on the walls' centerlines, and each strip is a straight wall between two of them.
Where a web meets the middle of a wall, put a joint there and give that wall as two strips.

    # A box, with a load that hangs off to one side.
    joint A 0 0
    joint B 100 0
    joint C 100 50
    joint D 0 50
    strip floor A B 3
    strip right B C 3 min 2.5
    strip roof  C D 3
    strip left  D A 3
    limits stress 110 twist 1.5
    case hanging shear 0 -6000 at 120 0 moment-x -800

| Line | Meaning |
|-|-|
| `joint NAME X Y` | A point, in mm. x is to the right, y is up, and z is toward you. |
| `strip NAME FROM TO THICKNESS [min T] [group NAME]` | A wall, in mm. `min` gives it a minimum of its own, and `group` one thickness with other walls. They may come in either order. |
| `case NAME LOAD...` | What the section carries at one place along the beam. Give as many cases as you like. |
| `limits stress MPA twist DEGREES_PER_M [buckling F]` | Needed if there's a case. Include your safety factor in the stress and twist. F is the one for buckling, from 1 to 100. |
| `thinning [min T] [step T]` | A thinned wall is a multiple of `step` (0.1 mm), and at least `min` (1 mm). |
| `material [E MPA] [G MPA] [density KG_PER_M3]` | The defaults are aluminum's: 69000, 26000 and 2700. Giving just one of E and G is refused, unless E is then from 2 to 3 times G. |

A case has any of `shear FX FY at X Y` (N and mm), `torque T`, `moment-x M`, `moment-y M` (N·m) and
`axial N` (N, pulling on the centroid). Moments follow the right-hand rule: a positive torque is
counterclockwise, `moment-x` stretches the top, and `moment-y` stretches the left. Lines may come in
any order, and `#` starts a comment. So that no part of a line is lost, a `#` straight after a
group's name is refused, and so is a no-break space or any other Unicode space outside a comment.
Plain spaces and tabs separate words.

## Groups

Each wall is thinned by itself, unless you put it in a group. The walls of a group are thinned to
one thickness, which usually costs a little weight, and is easier to draw and to extrude.

    strip right B C 3 group sides
    strip left  D A 3 group sides

They needn't touch, or be drawn equally thick. A strip can be in only one group, and a group may
have the same name as a joint, a strip or a case. Groups change nothing in the as-drawn numbers, and
the report still has a row for each wall.

No wall gains metal, or is thinned below its own minimum. So a group's thickness is at most that of
its thinnest wall as drawn. It's either just that, or a multiple of the step that's at or above
every minimum in the group.

**A group that's drawn unequal may not be able to have one thickness,** if one wall's minimum is
above how another is drawn, or if the limits need one wall to stay thicker than that. The group is
then left as drawn, and a warning on standard error names it. The other walls are still thinned, and
the exit code is 0. Drawing its thinnest walls thicker gives it more room.

With up to eight groups drawn unequal, every choice of them is tried at their thinnest walls, with
all other walls as drawn. No more are left unequal than with the best such choice that's adequate.
With nine or more, a better choice may be missed.

## What it takes for granted

- Walls are thin beside the section, and elastic. Each is a rectangle around its centerline, so
  fillets, overlaps at joints and stress concentrations are left out. That isn't checked, and a
  stubby section gets too much twisting stiffness: 2.4 times too much for a solid square.
- Walls are only joined at the joints that they share, even where their metal overlaps. So run a web
  to the centerline of the wall that it meets, and not just to its face. A joint gets a warning if
  it's in a wall's metal as drawn, or less than 0.1 mm from it, unless it's an end of that strip or
  one strip away from an end. If it's that near the centerline, only the ends are let off. A warning
  changes nothing else, so the numbers are still those of the section with that joint left free.
- The beam is free to warp. Near a clamped end, an open section has further stresses.
- A stress, a twist or a panel's usage that's exactly at its limit passes. To allow for rounding, so
  does one that's over by up to one part in ten billion.
- The stress is the largest von Mises stress anywhere in a wall. **Fatigue and bending deflection
  aren't checked, and nor is buckling unless you give `buckling`,** so choose minimum thicknesses
  with those in mind.

## Buckling

With `buckling F` and a load case, each panel is checked for local buckling. Its usage is a third
limit: no wall is thinned so that a usage goes over 1, and a section that's over 1 as drawn fails.
The report gives each case's largest usage, and each panel's.

A joint where only one strip ends is a free edge. A joint where just two meet, and the wall turns by
less than 8°, isn't an edge. Every other joint is a held edge. A panel is the run of strips from one
edge to the next. Its width b is the sum of their lengths, and t is the thickness of the thinnest. A
section with no held edge, such as a flat bar or a finely drawn ring, is refused.

In each load case, P is the greatest normal stress along the panel's centerline and p is the least,
counting compression as positive. τ is the panel's largest shear flow, in either direction, divided
by t. S is 0.9 E (t/b)².

| Edges | c | m | s |
|-|-|-|-|
| both held | (P + p) / (8 S) | (P − p) / (47.8 S) | τ / (5.34 S) |
| one free | P / (0.425 S) | 0 | τ / (0.66 S) |

The usage is F × (c/2 + √(c²/4 + m² + s²)). Tension makes c negative, which helps.

The method has its limits:
- The beam is taken to be long, so its ends and any bulkheads give a panel no support.
- A gentle curve counts as flat, and gets no strength from being curved. But one that's drawn with
  turns of 8° or more counts as a row of narrow panels, each of them held.
- **A tube or a curve may buckle as a whole, and that isn't checked.** The method can't tell whether
  a shallow bend holds, so the usages may be far too low. If any held edge is a joint where just two
  strips meet and the wall turns by less than 35°, one warning on standard error counts those joints
  and names the first in the file. It changes neither the report nor the exit code.
- **Any corner or fork holds, however small its lip or rib.** Whether that's stiff enough to hold
  the edge is for you to check.
- **The whole beam's buckling isn't checked,** as a column or by tipping sideways.

## How light the result is

You can count on these:
- Every load case still meets the limits, including buckling if you give it. No group, and no wall
  outside a group, can lose another step. A group loses a step as a whole.
- The order of the lines in your file never changes the thickness that a wall gets.
- **A mirrored section of up to eight strips is no heavier than any adequate mix in which mirrored
  walls are equal,** to one part in a million. Its shape, drawn thicknesses and minimums have to be
  mirrored about a vertical or horizontal line, and its loads may be anything. A straight wall may
  be drawn as several strips where its image is one. No wall may be drawn more than 120 steps above
  its minimum, which allows 13 mm at the default step and minimum. With groups, only mixes that keep
  each group equal count, and the groups have to be mirrored too: the images of a group's walls make
  up that group or another. The one exception is a run that warns that a lighter mix may exist.

Ruling out every mirrored mix can take too long, so that search stops after a fixed amount of work,
which is some 25 to 55 seconds' worth. You then get the lightest mix that was found, with that
warning on standard error, and the exit code is 0. It still meets the limits. The work is counted
and not timed, so a file gets the same answer however slow or busy the machine is. A coarser step or
fewer strips may let the search finish, and may even give a lighter mix.

The rest comes from a search, so a lighter mix may exist. A mirrored section of any size is searched
both with its mirrored walls equal and without, and you get an uneven mix if it finds a lighter one.
The search has most trouble with an open section that's loaded at its shear center, under a tight
twist limit. In trials, mirrored ones that were drawn at a slant came within 1% of their upright
weight with up to 7 strips, and within 6% with about 15. One lopsided section in 60 was 12% over a
known mix. So draw a mirrored section upright and exactly mirrored where you can.

Keeping groups equal comes before weight, and outside that promise it's a search too. In 750 trials
of lopsided open sections, with groups drawn unequal and tight limits, it always found an equal mix.
Of the 600 with up to eight strips, 16 were heavier than a known mix, and the worst by 45%.

Thinning a small section usually takes under a second. With up to eight strips and ten cases, at the
usual step and thicknesses, it takes about a minute at worst. Of 1,165 random mirrored sections with
thick walls, 14 took over ten seconds, and three of those got the warning. The slow ones have many
strips along the mirror's line, or several cells. They can take several times as long if they're
only mirrored to within rounding, or their two sides are cut into strips differently. Thinning takes
a second or two for 140 strips, and from 6 seconds for a grid of 1,000 to three minutes for a ribbed
floor of 1,000. A mirrored section uses up to four cores. Analysis alone takes a few seconds for
20,000 strips (10,000 cells), and about a minute for 50,000.

With buckling, thinning takes about twice as long, and up to eight cores. Of 600 random mirrored
sections of up to eight strips, nine in ten took under half a second, and the worst took 11 seconds.
Sections of 140 strips took up to about three.

Groups seldom add to the time. A grid of 1,000 strips took 14 seconds in place of 6 when hundreds
of its groups had to be left as drawn.

## How it's checked

The proofs begin once the file has been read, and stop before the report is printed. They go by the
stresses, twists and buckling usages that the program computes. **That those are physically right is
only tested.** So are the promises above about the order of lines and about mirrored sections. Except
for the check on the section's shape, the proofs don't rule out a crash or a search that never ends.

**Proved**
- With the thinned walls, the twist and every wall's stress are within the limits in every load
  case, to one part in ten billion.
- With `buckling`, so is every panel's usage. If the section has any panels, every wall is in one.
  That they're the right panels, and that a section with none is refused, is only tested.
- No group, and no wall outside a group, could lose another step and still meet the limits, with the
  other walls kept as they are. For a group that's left unequal, that step is coming down to its
  thinnest wall.
- The walls of a group have one thickness, or else are all left as drawn. It isn't proved that a
  group is only left unequal when it has to be, or that as few as possible are.
- No wall is made thicker than it was drawn, or thinned below its minimum. Nothing is thinned if the
  section fails as drawn or has no load cases.
- A section's shape passes its check if it's properly joined, and is refused if it isn't. That means
  that it has a strip, it's in one piece, no two joints are in one place, and each strip joins two
  joints and meets others only at joints that they share.
- The number of cells is strips − joints + 1. That they're the section's real holes is only tested.
- A joint that's in a strip's metal, or less than 0.1 mm from it, is picked for a warning, unless
  it's an end of that strip or one strip away from an end. One that's 0.1 mm or more from every other
  strip's metal never is. That this check is given every joint and strip, as drawn, is only tested.

**Checked on every run:** each cell has a positive area, and the outside doesn't. The program would
stop if that weren't so.

**Only tested**
- The cells are the real holes, and have the right areas.
- A wall's stress is the largest of thousands of spots along it and through its depth.
- Stiffness, shear center and stresses match handbook formulas. On random sections, the flows
  balance, add up to the load and twist every cell alike, a force through the shear center causes no
  twist, and the twisting stiffness and shear center match a second method, which solves for warping.
- A stress or a twist that's exactly at its limit passes, and one that's a billionth over fails.
  That's tried on thousands of bars, and on a zigzag of 1,000 strips.
- The panels and their usages match a plain model of the method above, and a plate buckles at the
  handbook's stress. Cutting or reversing strips leaves each usage the same. An angle that's exactly
  at its buckling limit passes, and one that's a billionth over fails.
- On 30 small problems, with buckling and without, the search matches the lightest of all mixes.
- On 60 lopsided open sections that are loaded at the shear center of a hidden mix, the search does
  at least as well as that mix on all but one.
- No mirrored mix beats the result on a small mirrored section. The random sections have lopsided
  loads too, and walls of up to 120 steps that may be drawn between two steps or below their minimum,
  or have a minimum between two. With up to 20,000 mixes, each one is tried. Beyond that, one is
  picked that only just meets the limits, and the search mustn't rule it out, even if the section is
  only mirrored to within rounding, or has its walls cut into strips at random places. Both
  ways are tried with buckling too. With mirrored groups, each of up to 100,000 mixes is tried.
- With the work cut to almost nothing, the result is still no heavier than such a mix, or else the
  search says that it was cut short. A stepped bar gets the warning in about a minute at most, and
  thick octagonal tubes get their lightest mirrored mixes in under ten seconds, with none.
  slow/small_sections.sh, which is run by hand, times 24 more hard sections.
- Shuffling a file's lines leaves each wall's thickness the same, with buckling or without. Without
  buckling, that's tried with groups too, and so are renaming them and giving a strip its own.
- On 30 lopsided open sections that have a hidden mix with equal groups, every group comes out
  equal. A group that's left as drawn gets its warning.
- On random sections with up to eight groups drawn unequal, no choice of groups to bring down to
  their thinnest walls is adequate and leaves fewer unequal.
- Which warning a joint gets, which strip it names, the order of the warnings, and that they change
  nothing else. On random, crowded sections, the printed warnings match a second method.
- No Unicode space or `#` can hide a minimum or a load, outside a comment.
- E or G only keeps its default where that suits the other.
- Shallow bends get their warning, with the right count and first joint, and nothing else does.
- A limit is never printed as zero, and a report or help that's lost gives exit code 3.
- Reading the file, and printing the report. On random sections, the printed walls are read back and
  meet the limits, and each printed stress is the wall's worst in any case. So is each panel's
  usage as drawn.
