# Notes

## Rules that must always hold
1. Every squared distance is exact: it's the distance to the cell that's named as nearest, and no other candidate is closer. The candidates are the marked cells, or for a signed distance the cells of the other kind, and the named cell is always one of them.
2. A tie always goes the same way: to the topmost of the nearest cells, and then to the leftmost.
3. A cell's signed distance always tells floor from wall: it's above 0 on floor, and below 0 on a wall.
4. Growing a shape marks precisely the cells within the radius, and shrinking clears precisely those within the radius of an unmarked cell.
5. Closing cracks never removes a wall, and rounding off never adds one.
6. The ridge runs midway between walls, and never through one.
7. The ridge never refuses the nearest cells that measuring wrote for that grid, and always refuses those of signed distances, on a grid that has cells.
8. Each reach and each route's clearance is exact: some way is that wide, and none is wider. Regions, reach and routes always agree.
9. A route is unbroken, and on measured distances no point along it is nearer to a wall's center than its clearance says.
10. A grid whose distances could overflow is refused, and one whose distances can't isn't refused for its size. Any call that's refused leaves my grids untouched.
11. The time grows in step with the number of cells, whatever the mask, the distances and the radius, and even in a maze.
12. README.md's programs run as shown, and give the answers that it says.

## Other rules that a user would notice
- If a call could be refused for several reasons, it gives the first of these: the grid could overflow, a slice has the wrong size (the first such argument), then nothing is marked, every cell is marked or an index is off the grid (a route's start before its goal, or the highest of the ridge's nearest cells), and last, no cell names itself as its nearest.
- A grid with no cells is accepted, and there's nothing to write. It has no regions, but a route on it is refused, since its start is off the grid.
- There are no cells beyond the edge of the map. So a full mask never shrinks, and a ridge can run off the map.
- No disk is centered beyond the edge, so closing fills the gap between the edge and a wall that runs along it, if it's no wider than the radius.
- Where midway falls exactly between two cells, the ridge takes the upper or left one.
- A slanted wall that drops a row every 8 cells needs a gap of over 8 to lose its ridge, and that also takes the ridge out of corridors up to 7 cells wide.
- A start on a wall is accepted, and reaches nothing.
- The level-building tool takes a length as plain digits, with or without a point, and uses it exactly.
- The tool takes a map whose lines end in LF or CR LF, and the last needs no ending. It fails if the first line is empty, or if any line has another length or a character other than `#` and `.`.
- The tool exits with 1 for any failure, even a closed pipe. A position that's off the map is one, and `no route` isn't.
- The tool's `regions`, `reach` and `route` measure the map first, so they fail on one with no wall, as `distances` does. Its `signed` also fails on one with no floor.
