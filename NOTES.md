# Notes

## Open questions about the spec
- **How light is "lightest"?** Finding the very lightest mix of thicknesses means trying them all. The program searches, and stops at a design in which no wall can lose another step. It never makes a wall thicker than it was drawn.
- **Which stress is limited?** The spec doesn't say. It's the largest von Mises stress anywhere in a wall, from shear, twist, bending and axial force together. Buckling isn't checked, though thin walls can fail that way first.
- **What if the section fails its limits as drawn?** Then nothing is thinned, and the report says what fails.

## Rules that must always hold
1. A wall is thinned only if every load case still meets the stress and twist limits.
2. No wall ends up thicker than I drew it, or is thinned below the minimum that I gave.
3. The cells that are found are the real holes in my section, and there are always strips − joints + 1 of them.
4. A section in separate pieces, or with strips that cross away from a joint, is refused. Any other is accepted.
5. The shear flows balance at every joint and add up to my load, and every cell twists by the same amount.
6. A load through the shear center causes no twist.
7. The stress that's printed for a wall is the worst anywhere in it, in any load case.
