// What's rounded off the particles' logs when a wild record's log density is added to them.
//
// That only matters if the record is wild for every particle. The best ones may then have the same
// density, and differ by just what was rounded off.

import cpu/simd512
import ./columns { Numbers }
import ./queue { Lanes }
import ./weights { impossible }

// Adding such a log to another leaves fewer than six of the other's places.
internal inline fn is_wild(log: F64) -> Bool { (log < -1e10) & (log > impossible) }

internal data Losses { lanes: List<u32> = [], amounts: List<F64> = [] }

// Call this before the densities are added to these lanes' logs.
internal simd fn Losses.note(edit self, densities: Numbers, lanes: Lanes, logs: [F64]) {
  simd512.enable()
  if densities.all(density => not is_wild(density)) { return }
  for i, lane in lanes.list(logs.size) {
    (log, density) = (logs[lane], densities.at(i))
    if is_wild(density) and is_wild(log + density) {
      @lanes.push(lane)
      @amounts.push(rounded_off(log, density))
    }
  }
}

// The exact sum, minus the one that F64s give.
fn rounded_off(a: F64, b: F64) -> F64 {
  (large, small) = if a.abs() < b.abs() { (b, a) } else { (a, b) }
  small - ((large + small) - large)
}

expect rounded_off(-0.25, -1e20) == -0.25 and rounded_off(-1e40, -1e20) == -1e20
