# Notes

## Open questions about the spec
- Should `close 1` on the two rooms fill (5, 1), (7, 1), (5, 8) and (7, 8)? A ticket's case says so, but it also says that no answer changes. They're beside doorways, so a disk of open cells covers each, such as the one on (5, 2). Closing keeps its rule, and fills only (1, 1), (11, 1), (1, 8) and (11, 8).

## Rules that must always hold
1. Every squared distance is exact: it's the distance to the cell that's named as nearest, and no marked cell is closer. For a signed distance, rule 11 says which cells count.
2. A tie always goes the same way: to the topmost of the nearest cells, and then to the leftmost.
3. Growing a shape marks precisely the cells within the radius, and shrinking clears precisely those within the radius of an unmarked cell.
4. A grid whose distances could overflow is refused, one whose distances can't isn't refused for its size, and a refused call leaves my grids untouched.
5. Closing cracks never removes a wall, and rounding off never adds one.
6. The ridge runs midway between walls, and never through one.
7. The time grows in step with the number of cells, whatever the mask, the distances and the radius, and even in a maze.
8. Each reach and each route's clearance is exact: some way is that wide, and none is wider. Regions, reach and routes always agree.
9. A route is unbroken, and on measured distances no point along it is nearer to a wall's center than its clearance says.
10. A cell's signed distance always tells floor from wall: it's above 0 on floor, and below 0 on a wall.
11. The cell that's named with a signed distance is always of the other kind, and none of that kind is closer.
12. README.md's programs run as shown, and give the answers that it says.
13. The ridge always refuses the nearest cells of signed distances, on a grid that has cells, and leaves my output untouched.
14. The ridge never refuses the nearest cells that measuring wrote for that grid.

## Other rules that a user would notice
- Squared distances and nearest cells are both `u32`. That holds a grid whose far corners are under 65,536 units apart.
- A signed distance is an `i32`, which holds less. So that call refuses a grid whose far corners' squared distance is over 2,147,483,647, as one that could overflow. The largest square that it takes has 32,768 cells a side.
- When nothing is marked, nothing is nearest, so measuring is refused, and no number stands for "infinitely far". Signed distances are also refused when every cell is marked, for a reason of its own.
- An output mask holds only 0 and 1, whichever bytes marked the input.
- A grid with no cells is accepted, and there's nothing to write. It has no regions, but a route on it is refused, since its start is off the grid.
- A spacing of 0 is rejected by the crate as a bad argument, before the call begins.
- If a call could be refused for several reasons, it gives the first of these: the grid could overflow, a slice has the wrong size (the first such argument), then nothing is marked, every cell is marked or an index is off the grid (a route's start before its goal), and last, no cell names itself as its nearest.
- A grid that could overflow is refused even if this mask's own distances would fit.
- The edge of the map is neither wall nor floor, and there are no cells beyond it. So a full mask never shrinks, and a ridge can run off the map.
- No disk is centered beyond the edge, so closing fills the gap between the edge and a wall that runs along it, if it's no wider than the radius.
- Wherever two cells side by side have different walls nearest, the ridge takes the one that's closer to midway. The caller says how far apart two marked cells must be to count as different walls.
- One slanted wall has a ridge: a branch runs out from each of its steps, though no other wall is near. A wall that drops a row every 8 cells needs a gap of over 8 to lose them, and that also takes the ridge out of corridors up to 7 cells wide.
- Two marked cells that touch, even at a corner, are one wall to the ridge, whatever the gap. Being joined through other marked cells doesn't count.
- Where midway falls exactly between two cells, the ridge takes the upper or left one.
- `trace_ridge` only checks that its indexes are on the grid, and that some cell names itself. If they pass, but aren't what `measure` wrote, its output means nothing.
- A cell's clearance is the squared distance that's given for it, whatever that is. A body fits where that's more than its radius squared.
- A way is made of steps up, down, left or right, so nothing slips between walls that touch at a corner. Its clearance is the least of its cells', both ends included.
- Two cells share a region just when the body fits all along some way between them. Regions are numbered from 1 in the order of their first cells, and 0 is where the body doesn't fit.
- A cell's reach is the clearance of the widest way to it from any start. A start on a wall is accepted, and reaches nothing.
- A route is the shortest, in units, of the widest ways. If several remain, each step from the start goes to the topmost, and then leftmost, cell that continues one of them.
- A route's choke is its cell just after the last one that a wider way from the start reaches, or the start if there's none.
- If the widest way's clearance is 0, there's no route. That isn't a refusal, and the mask is all zeros.
- The level-building tool takes a length as plain digits, with or without a point, and uses it exactly. It exits with 1 for any failure, even a closed pipe.
- The tool's positions count from 0 at the top left, and one that's off the map is a failure. `no route` isn't one. `regions`, `reach` and `route` measure the map first, so they fail on one with no wall, as `distances` does.
- The tool's `signed` draws floor as `distances` does, and a wall by its distance from the floor, rounded down: `a` to `i` for 1 to 9, and `#` from 10 up. It fails on a map with no wall or no floor.
