// Sorts spacings into bins that are 0.2% to 0.4% wide, which is close to the usual tolerance.
must not panic

import ./peaks { Peak, Spacing, Tolerance, Window, is_within, max_spacing }

// A bin is like a small float: the spacing's leading bits, and how many were dropped after them.
// Changing this changes the index's format.
const bins_per_doubling = 256

pub const bin_count = 25 * bins_per_doubling
pub type Bin = Int where 0 <= it < bin_count

pub fn bin_of(spacing: Spacing) -> Bin {
  dropped = u64(spacing / (2 * bins_per_doubling)).bit_width()
  dropped * bins_per_doubling + (spacing >> dropped)
}

pub proof fn bins_are_in_order(narrow: Spacing, wide: Spacing) {
  require narrow <= wide
  claim bin_of(narrow) <= bin_of(wide) by bits
}

pub type BinSet { members: [Bool; bin_count] }

pub fn BinSet.has(self, bin: Bin) -> Bool { @members[bin] }

// Returns every bin that one of the windows reaches into, however slightly.
pub fn touched_by(windows: [Window]) -> BinSet {
  // No boundary between bins can hide a spacing that's in a window.
  claim every window in windows {
    every spacing: Spacing {
      if window.has(spacing) { result.has(bin_of(spacing)) }
    }
  }

  var touched = BinSet { members: [false; bin_count] }
  for window in windows { touched.add_window(window) }
  touched
}

// Returns every bin that has a spacing within the tolerance of a measured peak.
pub fn around(measured: [Peak], tolerance: Tolerance) -> BinSet {
  claim every peak in measured {
    every spacing: Spacing {
      if is_within(tolerance, peak.spacing, spacing) { result.has(bin_of(spacing)) }
    }
  }

  touched_by(measured.map(peak => tolerance.window(peak.spacing)))
}

fn BinSet.add_window(edit self, window: Window) {
  claim every bin: Bin {
    if (old self).has(bin) { @has(bin) }
  }

  claim every spacing: Spacing {
    if window.has(spacing) { @has(bin_of(spacing)) }
  }

  // A window can reach past the ends of what a spacing may be.
  low = window.low.clamp(1, max_spacing)
  high = window.high.clamp(1, max_spacing)
  for bin in bin_of(low)..bin_of(high) + 1 { @members[bin] = true }
  prove every spacing: Spacing {
    if window.has(spacing) { @has(bin_of(spacing)) }
  } by {
    bins_are_in_order(low, spacing)
    bins_are_in_order(spacing, high)
  }
}
