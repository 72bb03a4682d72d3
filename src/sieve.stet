// Weighs a packed pattern against a sample's unexplained peaks, with one lookup for each slot.
//
// The tables have a cell for every few codes, and a cell counts as matched if any spacing in it
// matches. So a pattern never looks worse here than it does to fit.stet, which has the last word.
import ./peaks { Peak, Tolerance, max_spacing }
import ./slots { code_of, each_slot, percent_mask }

// With this many, a table fits in the processor's nearest cache.
const codes_per_cell = 4
const cell_count = 0x1_0000 / codes_per_cell

// A witness is one of the peaks that the last round explained, which a look-alike has to match.
// Each has a bit in the high byte of a mark.
const first_witness_bit = 8
const max_witnesses = 16 - first_witness_bit

const units_in_strongest = 65_000.0

pub type Sieve {
  // A cell's mark has `percent_mask` if it matches an unexplained peak, and its witnesses' bits.
  marks: List<u16>,
  all_witnesses: u16,

  // For each cell, more than the strength of any unexplained peak that it matches, in `unit`s.
  strengths: List<u16>,
  unit: F64,
} where marks.size == cell_count and strengths.size == cell_count

// `just_explained` runs from the narrowest spacing to the widest.
pub fn Sieve.new(unexplained: [Peak], just_explained: [Peak], tolerance: Tolerance) -> Sieve {
  var marks = List.filled(cell_count, u16(0)), strengths = List.filled(cell_count, u16(0))
  unit = F64(unexplained.max_by(peak => peak.strength)?.strength else 1) / units_in_strongest
  for peak in unexplained {
    (from, to) = cells_of(peak, tolerance)
    marks[from..to].fill(percent_mask)

    // One more rounds it up, and another outweighs the rounding of any float in a score.
    units = u16((F64(peak.strength) / unit).to_int() else panic("it's a small number")) + 2
    for edit strength in strengths[from..to] { strength = max(strength, units) }
  }

  // The widest make the best witnesses, since fewer substances have peaks there.
  var all_witnesses = u16(0)
  for at, peak in just_explained.last_items(max_witnesses) {
    (from, to) = cells_of(peak, tolerance)
    bit = u16(1) << (first_witness_bit + at)
    for edit mark in marks[from..to] { mark |= bit }
    all_witnesses |= bit
  }

  Sieve { marks, all_witnesses, strengths, unit }
}

// Returns the first cell that the peak's window reaches into, and the one after the last.
fn cells_of(peak: Peak, tolerance: Tolerance) -> (Int, Int) {
  // A window can reach past the ends of what a spacing may be.
  window = tolerance.window(peak.spacing)
  low = window.low.clamp(1, max_spacing)
  high = window.high.clamp(1, max_spacing)
  (cell_of(code_of(low)), cell_of(code_of(high)) + 1)
}

fn cell_of(code: u16) -> Int { Int(code) / codes_per_cell }

// `new_percent` is at least the total of the pattern's peaks that match unexplained ones.
pub data Weight { new_percent: Int, may_look_alike: Bool }

pub inline fn Sieve.weigh(self, packed: [u8]) -> Weight {
  var new_percent = 0, seen = u16(0)
  each_slot(packed, (code, byte) => {
    mark = @marks[cell_of(code)]
    new_percent += mark & u16(byte)
    seen |= mark
  })

  Weight { new_percent, may_look_alike: (seen & @all_witnesses) == @all_witnesses }
}

// Returns a score that the pattern can't reach. `new_percent` may be too high, and
// `missing_percent` too low.
//
// By the Cauchy-Schwarz inequality, the square of a pattern's overlap is at most its new percent
// times the total strength of the peaks that it matches.
pub inline fn Sieve.ceiling(self, packed: [u8], new_percent: Int, missing_percent: Int) -> F64 {
  var units = 0
  each_slot(packed, (code, _) => { units += @strengths[cell_of(code)] })
  F64(units) * @unit * (F64(new_percent) / F64(new_percent + missing_percent)).powi(2)
}
