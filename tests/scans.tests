// Loads made-up scans for the tests of private modules, which need runs or a patch and not a Page.

import ../demo/netpbm
import ../patch { Patch, margin, patch_side, row_count }
import ../runs { Loader, Runs }
import ../shifts { max_shift }

pub fn runs_of(width: Int, height: Int, is_ink: fn(Int, Int) -> Bool) -> Runs {
  var loader = Loader.new(width)
  for y in 0..height { loader.add_row(netpbm.run_lengths(width, x => is_ink(x, y))) }
  loader.finish()
}

// Returns a patch, whose pixels are counted from the corner of its margins.
pub fn patch_of(is_ink: fn(Int, Int) -> Bool) -> Patch {
  Patch.at(runs_of(patch_side + 2 * margin, row_count, is_ink), margin, max_shift)
}
