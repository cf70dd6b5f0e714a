# twist

twist is a command for an engineer who is designing an aluminum extrusion, or another beam with thin
walls. You describe its cross-section as strips that are joined together, and give the loads that it
has to carry. twist finds the closed cells, the bending and twisting stiffness, and the shear
center, which is the point where a load causes no twist. Then it thins the walls as far as your
limits allow, and prints the stress in each wall before and after.

## An example

The file examples/rail.txt describes a rail that's 100 mm wide and 50 mm high. It gives the joints,
the strips between them with their thicknesses, the limits, and two load cases. In the first case,
6,000 N pulls down on the lip while 1,100 N·m bends the rail. The stress may reach 110 MPa, and the
twist 1.5° for each meter of rail.

    # A rail with two cells, and a lip that a load hangs from.
    #
    #   F-------E-----------D
    #   |       |           |
    #   A-------B-----------C----G

    joint A 0 0
    joint B 40 0
    joint C 100 0
    joint D 100 50
    joint E 40 50
    joint F 0 50
    joint G 125 0

    strip floor-1 A B 3
    strip floor-2 B C 3
    strip right   C D 3
    strip roof-2  D E 3
    strip roof-1  E F 3
    strip left    F A 3
    strip web     B E 3
    strip lip     C G 4 min 3

    limits stress 110 twist 1.5
    thinning min 1.2 step 0.1

    case hanging shear 0 -6000 at 120 0 moment-x -1100
    case side    shear 4000 0 at 0 50 moment-y 900 axial 5000

Build the program, and run it on that file:

    stet build
    tmp/main examples/rail.txt

It prints this report:

    8 strips, 7 joints, 2 closed cells

    Cell  Area (mm²)  Joints, counterclockwise
    1         2000.0  A B E F
    2         3000.0  B C D E

    Property                               as drawn  thinned
    Area (mm²)                               1150.0   702.00
    Mass (kg/m)                              3.1050   1.8954
    Centroid x (mm)                          54.130   62.504
    Centroid y (mm)                          22.826   24.537
    Shear center x (mm)                      47.758   59.801
    Shear center y (mm)                      25.387   30.993
    Ixx (mm⁴)                                526399   336737
    Iyy (mm⁴)                               1641551   964438
    Ixy (mm⁴)                               -145924   -47124
    Torsion constant J (mm⁴)                1006379   579044
    Strong axis, from x (°)                   82.67    85.73
    Bending stiffness, strong axis (N·m²)    114563    66789
    Bending stiffness, weak axis (N·m²)       35026    22992
    Twisting stiffness GJ (N·m²)              26166    15055

               Stress (MPa)  Stress (MPa)  Twist (°/m)  Twist (°/m)
    Load case      as drawn       thinned     as drawn      thinned
    hanging           83.87        109.99      -0.9491      -1.3746
    side              39.18         69.64      -0.2156      -0.2893
    (limit)          110.00        110.00       1.5000       1.5000

             Thick (mm)  Thick (mm)  Stress (MPa)           Stress (MPa)
    Wall       as drawn     thinned      as drawn  in case       thinned  in case
    floor-1        3.00        1.90         64.44  hanging         98.31  hanging
    floor-2        3.00        1.40         59.25  hanging        109.99  hanging
    right          3.00        2.50         81.43  hanging        109.77  hanging
    roof-2         3.00        2.90         83.87  hanging        109.38  hanging
    roof-1         3.00        1.20         65.88  hanging         92.15  hanging
    left           3.00        1.20         60.89  hanging         92.39  hanging
    web            3.00        1.20         59.58  hanging         90.05  hanging
    lip            4.00        3.00         44.85  hanging         80.82  hanging

    Thinned 8 of 8 walls, which saves 39.0% of the mass.
    Every load case still meets the stress and twist limits. Buckling isn't checked.

Read it from the top:
- The first table lists the closed cells. Check that they're the holes that you meant to draw, since
  a web that isn't joined at both ends closes no cell.
- The second gives the section's properties, as you drew it and after thinning. This rail drops from
  3.1 to 1.9 kg/m, and its twisting stiffness from 26,166 to 15,055 N·m².
- The third gives each load case's largest stress and its twist, with your limits below them. A
  negative twist is clockwise. The hanging load now takes the stress to 109.99 MPa of the 110 that's
  allowed, so that's what stopped the thinning.
- The last table has the answer, which is the thickness of each thinned wall. It also gives the
  wall's worst stress, and the case that causes it. Three walls have reached the minimum of 1.2 mm,
  and the lip has reached its own minimum of 3 mm.

## Running it

Give `-` in place of the file to read standard input. With `--flows`, the report also has the shear
flow along each wall. With `--as-drawn`, the section is analyzed and nothing is thinned.

If the section fails its limits as drawn, nothing is thinned, and the report says what fails. The
exit code is then 1. It's 0 if all is well, and 2 if the input is refused or can't be read. It's 3
if the report or the help couldn't be written, or 141 if that's because a pipe was closed.

**Three warnings go only to standard error, so a saved report doesn't show them.** They say that a
group is left as drawn, that a shallow bend counts as a held edge, and that a lighter mix of
thicknesses may exist. None of them changes the exit code. To keep them with the report, run
`tmp/main examples/rail.txt > report.txt 2>&1`.

## Describing a section

Joints are points on the walls' centerlines, and each strip is a straight wall between two of them.
Where a web meets the middle of a wall, put a joint there and give that wall as two strips.

A section has to be properly joined, or it's refused. That means that it has a strip, it's in one
piece, no two joints are in one place, and each strip joins two joints and meets other strips only
at joints that they share.

| Line | Meaning |
|-|-|
| `joint NAME X Y` | This is a point, in mm. x is to the right, y is up, and z is toward you. |
| `strip NAME FROM TO THICKNESS [min T] [group NAME]` | This is a wall, in mm. `min` gives it a minimum of its own, and `group` gives it one thickness with other walls. They may come in either order. |
| `case NAME LOAD...` | This is what the section carries at one place along the beam. Give as many cases as you like. |
| `limits stress MPA twist DEGREES_PER_M [buckling F]` | You need this if there's a case. Include your safety factor in the stress and twist. F is the one for buckling, from 1 to 100. |
| `thinning [min T] [step T]` | A thinned wall is a multiple of `step` (0.1 mm), and at least `min` (1 mm). |
| `material [E MPA] [G MPA] [density KG_PER_M3]` | The defaults are aluminum's: 69000, 26000 and 2700. Giving just one of E and G is refused, unless E is then from 2 to 3 times G. |

A case has any of `shear FX FY at X Y` (N and mm), `torque T`, `moment-x M`, `moment-y M` (N·m) and
`axial N` (N, pulling on the centroid). Moments follow the right-hand rule: a positive torque is
counterclockwise, `moment-x` stretches the top, and `moment-y` stretches the left. Lines may come in
any order, and `#` starts a comment. So that no part of a line is lost, a `#` straight after a
group's name is refused, and so is a no-break space or any other Unicode space outside a comment.
Plain spaces and tabs separate words.

## Groups

Each wall is thinned by itself, unless you put it in a group. The walls of a group are thinned to
one thickness, which usually costs a little weight, and is easier to draw and to extrude.

    strip right B C 3 group sides
    strip left  D A 3 group sides

They needn't touch, or be drawn equally thick. A strip can be in only one group, and a group may
have the same name as a joint, a strip or a case. Groups change nothing in the as-drawn numbers, and
the report still has a row for each wall.

**Groups' names are case-sensitive, and a slip in one isn't noticed.** `Sides` and `sides` are two
groups, which may get different thicknesses, and the report doesn't show which group a wall is in.

No wall gains metal, or is thinned below its own minimum. So a group's thickness is at most that of
its thinnest wall as drawn. It's either just that, or a multiple of the step that's at or above
every minimum in the group.

**A group that's drawn unequal may not be able to have one thickness,** if one wall's minimum is
above how another is drawn, or if the limits need one wall to stay thicker than that. The group is
then left as drawn, and a warning on standard error names it. The other walls are still thinned, and
the exit code is 0. Drawing its thinnest walls thicker gives it more room.

With up to eight groups drawn unequal, every choice of them is tried at their thinnest walls, with
all other walls as drawn. No more are left unequal than with the best such choice that's adequate.
With nine or more, a better choice may be missed.

## Buckling

With `buckling F` and a load case, each panel is checked for local buckling. Its usage is a third
limit: no wall is thinned so that a usage goes over 1, and a section that's over 1 as drawn fails.
The report gives each case's largest usage, and each panel's.

A joint where only one strip ends is a free edge. A joint where just two meet, and the wall turns by
less than 8°, isn't an edge. Every other joint is a held edge. A panel is the run of strips from one
edge to the next. Its width b is the sum of their lengths, and t is the thickness of the thinnest. A
section with no held edge, such as a flat bar or a finely drawn ring, is refused.

In each load case, P is the greatest normal stress along the panel's centerline and p is the least,
counting compression as positive. τ is the panel's largest shear flow, in either direction, divided
by t. S is 0.9 E (t/b)².

| Edges | c | m | s |
|-|-|-|-|
| both held | (P + p) / (8 S) | (P − p) / (47.8 S) | τ / (5.34 S) |
| one free | P / (0.425 S) | 0 | τ / (0.66 S) |

The usage is F × (c/2 + √(c²/4 + m² + s²)). Tension makes c negative, which helps.

The method has its limits:
- The beam is taken to be long, so its ends and any bulkheads give a panel no support.
- A gentle curve counts as flat, and gets no strength from being curved. But one that's drawn with
  turns of 8° or more counts as a row of narrow panels, each of them held.
- **A tube or a curve may buckle as a whole, and that isn't checked.** The method can't tell whether
  a shallow bend holds, so the usages may be far too low. If any held edge is a joint where just two
  strips meet and the wall turns by less than 35°, one warning on standard error counts those joints
  and names the first in the file. It changes neither the report nor the exit code.
- **Any corner or fork holds, however small its lip or rib.** Whether that's stiff enough to hold
  the edge is for you to check.
- **The whole beam's buckling isn't checked,** as a column or by tipping sideways.

## What it takes for granted

- Walls are taken to be elastic, and thin beside the section. That isn't checked, so a stubby one
  gets no warning, and too much twisting stiffness: 2.4 times too much for a solid square.
- Each wall is a rectangle around its centerline, so fillets and stress concentrations are left out.
  **Walls that overlap count their shared metal twice,** whether at a joint or along a tight hem.
  The area then comes out too high, and the stress may come out too low.
- Walls are only joined at the joints that they share, even where their metal overlaps. So run a web
  to the centerline of the wall that it meets, and not just to its face. A joint gets a warning if
  it's in a wall's metal as drawn, or less than 0.1 mm from it, unless it's an end of that strip or
  one strip away from an end. If it's that near the centerline, only the ends are let off. A warning
  changes nothing else, so the numbers are still those of the section with that joint left free.
- A shear force stays at its point as the walls are thinned. But **thinning may move the centroid,
  and the axial force is taken to follow it.** If the real force stays put, it also bends the beam,
  and the stress can be over the limit. A 100 × 50 mm box under a pull of 60 kN is thinned until its
  stress is 109 MPa, but that would be 134 if the pull stayed at the middle of the box. So compare
  the two centroids in the report.
- The beam is free to warp. Near a clamped end, an open section has further stresses.
- A stress, a twist or a panel's usage that's exactly at its limit passes. To allow for rounding, so
  does one that's over by up to one part in ten billion.
- The stress is the largest von Mises stress anywhere in a wall. **Fatigue and bending deflection
  aren't checked, and nor is buckling unless you give `buckling`,** so choose minimum thicknesses
  with those in mind.

## How light the result is

You can count on these:
- Every load case still meets the limits, including buckling if you give it. No group, and no wall
  outside a group, can lose another step. A group loses a step as a whole.
- The order of the lines in your file never changes the thickness that a wall gets.
- **A mirrored section of up to eight strips is no heavier than any adequate mix in which mirrored
  walls are equal,** to one part in a million. Its shape, drawn thicknesses and minimums have to be
  mirrored about a vertical or horizontal line, and its loads may be anything. A straight wall may
  be drawn as several strips where its image is one. No wall may be drawn more than 120 steps above
  its minimum, which allows 13 mm at the default step and minimum. With groups, only mixes that keep
  each group equal count, and the groups have to be mirrored too: the images of a group's walls make
  up that group or another. The one exception is a run that warns that a lighter mix may exist.

Ruling out every mirrored mix can take too long, so that search stops after a fixed amount of work.
You then get the lightest mix that was found, which still meets the limits, and that warning. The
work is counted and not timed, so a file gets the same answer however slow or busy the machine is. A
coarser step or fewer strips may let the search finish, and may even give a lighter mix.

Outside that promise, the result comes from a search, and a lighter mix may exist:
- A mirrored section of any size is searched both with its mirrored walls equal and without. You get
  an uneven mix if that's lighter.
- The search has most trouble with an open section that's loaded at its shear center, under a tight
  twist limit. A lopsided one has come out 12% heavier than a known mix. Drawing a mirrored one at a
  slant has cost up to 1% with seven strips, and 6% with about 15. So draw a mirrored section
  upright and exactly mirrored where you can.
- Keeping groups equal comes before weight, and finding such a mix is a search too. With groups that
  are drawn unequal and tight limits, a lopsided open section has come out 45% heavier than a known
  mix, though that's rare.

## How long it takes

A small section usually takes under a second. With up to eight strips and ten cases, at the usual
step and thicknesses, it takes about a minute at worst, since the search for mirrored mixes stops
after some 25 to 55 seconds' worth of work. The slow ones are mirrored and thick, and have several
cells or many strips along the mirror's line. They can take several times as long if they're only
mirrored to within rounding, or if their two sides are cut into strips differently.

Thinning 140 strips takes a second or two. Thinning 1,000 takes from 6 seconds for a grid to three
minutes for a ribbed floor. A mirrored section uses up to four cores. Analysis alone takes a few
seconds for 20,000 strips (10,000 cells), and about a minute for 50,000.

With buckling, thinning takes about twice as long, and uses up to eight cores. Sections of 140
strips then take up to about three seconds.

Groups can add to the time, so allow for it to double or more. A grid of 1,000 strips took 14
seconds in place of 6 when hundreds of its groups had to be left as drawn. Two groups have doubled
the time for a ribbed floor too, though they now add little to the one in test/ribbed_floor.sh.

## What's proved, and what's only tested

A proof covers every input, while a test covers only the inputs that it tries. `stet prove` checks
the proofs, and `stet test --scripts` runs the tests.

The proofs begin once the file has been read, and stop before the report is printed. They go by the
stresses, twists and buckling usages that the program computes. **That those are physically right is
only tested.** So are the promises above about the order of lines and about mirrored sections. Except
for the check on the section's shape, the proofs don't rule out a crash or a search that never ends.

**These are proved:**
- With the thinned walls, the twist and every wall's stress are within the limits in every load
  case, to one part in ten billion.
- With `buckling`, so is every panel's usage. If the section has any panels, every wall is in one.
  That they're the right panels, and that a section with none is refused, is only tested.
- No group, and no wall outside a group, could lose another step and still meet the limits, with the
  other walls kept as they are. For a group that's left unequal, that step is coming down to its
  thinnest wall.
- Walls that name the same group have one thickness, or else are all left as drawn. It isn't proved
  that a group is only left unequal when it has to be, or that as few as possible are.
- No wall is made thicker than it was drawn, or thinned below its minimum. Nothing is thinned if the
  section fails as drawn or has no load cases.
- A section's shape passes its check if it's properly joined, and is refused if it isn't.
- The number of cells is strips − joints + 1. That they're the section's real holes is only tested.
- A joint that's in a strip's metal, or less than 0.1 mm from it, is picked for a warning, unless
  it's an end of that strip or one strip away from an end. One that's 0.1 mm or more from every other
  strip's metal never is. That this check is given every joint and strip, as drawn, is only tested.

**This is checked on every run:** each cell has a positive area, and the outside doesn't. The
program would stop if that weren't so.

**These are only tested,** mostly on random sections:
- The cells are the real holes, and have the right areas.
- Stiffness, shear center and stresses match handbook formulas, and the twisting stiffness and shear
  center match a second method, which solves for warping.
- The shear flows balance, add up to the load and twist every cell alike. A force through the shear
  center causes no twist.
- A wall's stress is the largest anywhere along it and through its depth.
- The panels and their usages match a plain model of the method above, and a plate buckles at the
  handbook's stress. Cutting or reversing strips leaves each usage the same.
- A stress, a twist or a usage that's exactly at its limit passes, and one that's a billionth over
  fails.
- No mirrored mix beats the result on a small mirrored section, with or without buckling or groups,
  unless the search says that it was cut short. Where there are too many mixes to try, the tests
  pick one that only just meets the limits.
- On a fixed set of small sections, the search finds the lightest of all mixes. On a fixed set of
  lopsided ones, it does as well as a known mix on all but one.
- Shuffling a file's lines leaves each wall's thickness the same. So does renaming groups, or giving
  a strip a group of its own. Groups are only tried that way without buckling.
- With up to eight groups drawn unequal, no adequate choice of groups to bring down to their
  thinnest walls leaves fewer unequal. On a fixed set of sections that are known to have a mix with
  equal groups, every group comes out equal.
- The warnings about joints and shallow bends are given just when they should be, name the right
  places, and change nothing else. A group that's left as drawn gets its warning.
- A hard section of eight strips is answered in about a minute at most, and a thick octagonal tube
  in under ten seconds. slow/small_sections.sh, which is run by hand, times more of them.
- The file is read as this page says. No Unicode space or `#` can hide a minimum or a load, and E or
  G only keeps its default where that suits the other.
- The report prints what was computed, and the example above is what the program prints. Each stress
  and usage is the worst in any case, and a limit is never printed as zero. A report or help that's
  lost gives exit code 3.
