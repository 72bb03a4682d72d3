// Weighs a packed pattern against a sample's unexplained peaks, with one lookup for each slot.
//
// The table has a cell for every few codes, and a cell counts as matched if any spacing in it
// matches. So a pattern never looks worse here than it does to fit.stet, which has the last word.
import ./peaks { Peak, Tolerance, max_spacing }
import ./slots { code_of, each_slot, percent_mask }

// With this many, the part of the table that's in use fits in the processor's nearest cache.
const codes_per_cell = 4
const cell_count = 0x1_0000 / codes_per_cell

// A cell's lowest byte is `percent_mask` if it matches an unexplained peak.
//
// Its next byte has a bit for each witness that it matches. A witness is one of the peaks that the
// last round explained, which a look-alike has to match.
const first_witness_bit = 8
const max_witnesses = 8

// The rest is more than the strength of any unexplained peak that it matches, in `unit`s.
const first_strength_bit = 16
const units_in_strongest = 65_000.0

pub type Sieve { cells: List<u32>, all_witnesses: u32, unit: F64 } where cells.size == cell_count

// `just_explained` runs from the narrowest spacing to the widest.
pub fn Sieve.new(unexplained: [Peak], just_explained: [Peak], tolerance: Tolerance) -> Sieve {
  var cells = List.filled(cell_count, u32(0))
  unit = F64(unexplained.max_by(peak => peak.strength)?.strength else 1) / units_in_strongest
  for peak in unexplained {
    // One more rounds it up, and another outweighs the rounding of any float in a score.
    units = u32((F64(peak.strength) / unit).to_int() else panic("it's a small number")) + 2
    matched = (units << first_strength_bit) | percent_mask
    (from, to) = cells_of(peak, tolerance)
    for edit cell in cells[from..to] { cell = max(cell, matched) }
  }

  // The widest make the best witnesses, since fewer substances have peaks there.
  var all_witnesses = u32(0)
  for at, peak in just_explained.last_items(max_witnesses) {
    bit = u32(1) << (first_witness_bit + at)
    (from, to) = cells_of(peak, tolerance)
    for edit cell in cells[from..to] { cell |= bit }
    all_witnesses |= bit
  }

  Sieve { cells, all_witnesses, unit }
}

// Returns the first cell that the peak's window reaches into, and the one after the last.
fn cells_of(peak: Peak, tolerance: Tolerance) -> (Int, Int) {
  // A window can reach past the ends of what a spacing may be.
  window = tolerance.window(peak.spacing)
  low = window.low.clamp(1, max_spacing)
  high = window.high.clamp(1, max_spacing)
  (cell_of(code_of(low)), cell_of(code_of(high)) + 1)
}

fn cell_of(code: u16) -> Int { Int(code) / codes_per_cell }

// `new_percent` is at least the total of the pattern's peaks that match unexplained ones, and
// `units` is more than the total strength of the peaks that they match.
pub type Weight { pub readonly new_percent: Int, units: Int, pub readonly may_look_alike: Bool }

pub inline fn Sieve.weigh(self, packed: [u8]) -> Weight {
  var new_percent = 0, units = 0, seen = u32(0)
  each_slot(packed, (code, byte) => {
    cell = @cells[cell_of(code)]
    new_percent += cell & byte
    units += cell >> first_strength_bit
    seen |= cell
  })

  Weight { new_percent, units, may_look_alike: (seen & @all_witnesses) == @all_witnesses }
}

// Returns a score that the pattern can't reach. `missing_percent` may be too low.
//
// By the Cauchy-Schwarz inequality, the square of a pattern's overlap is at most its new percent
// times the total strength of the peaks that it matches.
pub inline fn Sieve.ceiling(self, weight: Weight, missing_percent: u16) -> F64 {
  new_percent = F64(weight.new_percent)
  F64(weight.units) * @unit * (new_percent / (new_percent + F64(missing_percent))).powi(2)
}
