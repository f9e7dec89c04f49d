# Notes

## Open questions about the spec
The spec is silent on these, so each has an answer for now.
- **Which output type?** Squared distances and nearest cells are both `u32`. That holds a grid whose far corners are under 65,536 units apart.
- **What is nearest when nothing is marked?** Nothing is, so measuring is refused, and no number stands for "infinitely far".
- **Is the edge of the map a wall?** No. There are no cells beyond it, marked or unmarked.
- **What exactly is the ridge?** Wherever two cells side by side have different walls nearest, it takes the one that's closer to midway. The caller says how far apart two marked cells must be to count as different walls.
- **Should one slanted wall have a ridge?** It does for now: a branch runs out from each of its steps, though no other wall is near. A wall that drops a row every 8 cells needs a gap of over 8 to lose them, and that also takes the ridge out of corridors up to 7 cells wide. Pruning by the angle between the two nearest cells could tell those apart, but would change `trace_ridge`'s arguments and answers.

## Rules that must always hold
1. Every squared distance is exact: it's the distance to the cell that's named as nearest, and no marked cell is closer.
2. A tie always goes the same way: to the topmost of the nearest cells, and then to the leftmost.
3. Growing a shape marks precisely the cells within the radius, and shrinking clears precisely those within the radius of an unmarked cell.
4. A grid whose distances could overflow is refused, one whose distances can't isn't refused for its size, and a refused call leaves my grids untouched.
5. Closing cracks never removes a wall, and rounding off never adds one.
6. The ridge runs midway between walls, and never through one.
7. The time grows in step with the number of cells, whatever the mask and the radius.

## Other rules that a user would notice
- An output mask holds only 0 and 1, whichever bytes marked the input.
- A grid with no cells is accepted, and there's nothing to write.
- A spacing of 0 is rejected by the crate as a bad argument, before the call begins.
- If a call could be refused for several reasons, it gives the first of these: the grid could overflow, a slice has the wrong size (the first such argument), and nothing is marked or an index is off the grid.
- A grid that could overflow is refused even if this mask's own distances would fit.
- Since the edge isn't a wall, a full mask never shrinks, and a ridge can run off the map.
- No disk is centered beyond the edge, so closing fills the gap between the edge and a wall that runs along it, if it's no wider than the radius.
- Two marked cells that touch, even at a corner, are one wall to the ridge, whatever the gap. Being joined through other marked cells doesn't count.
- Where midway falls exactly between two cells, the ridge takes the upper or left one.
- `trace_ridge` only checks that its indexes are on the grid. If they aren't what `measure` wrote, its output means nothing.
- The level-building tool takes a length as plain digits, with or without a point, and uses it exactly. It exits with 1 for any failure, even a closed pipe.
