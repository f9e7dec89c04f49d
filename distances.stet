// Exact distances from the marked cells of a mask. A mask has a byte for each cell, and any byte
// but 0 marks it.

// The crate is built from this file, and has each `export fn` of the modules that it imports. That
// is all that these imports are for. A module's helpers are in its folder, apart from grid.stet,
// bits.stet and packed.stet, which the folders share.

import ./grid               // Grid.is_measurable
import ./measuring/measure  // measure
import ./measuring/signed   // measure_signed
import ./shaping/shapes     // grow, shrink, close_cracks and round_off
import ./shaping/within     // mark_within
import ./ridge/ridge        // trace_ridge
import ./bodies/regions     // find_regions
import ./bodies/reach       // measure_reach
import ./bodies/route       // find_route
