// Exact distances from the marked cells of a mask.

import ./grid
