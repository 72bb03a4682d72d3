// Weighs packed patterns against a sample's unexplained peaks, by looking their codes up in tables.
//
// A table has one entry for several codes, which counts as matched if any of them matches. So a
// pattern never looks worse here than it does to fit.stet, which has the last word.
import chip { VectorWidth }
import cpu/simd512
import ./block { Candidate }
import ./peaks { Peak, Tolerance, max_spacing }
import ./slots { Codes, code_of, lanes, percent_mask }

// A table that fits in eight vector registers. A code's high byte picks a lane and some of the
// rows, and two bits of its low byte pick among those. Narrow spacings have the narrowest windows,
// so the first quarter of the codes has four rows, the next has two, and the others have one each.
type Table = [[u8; lanes]; 8]

fn lane_of(code: u16) -> Int { Int(code >> 8) % lanes }

fn row_of(code: u16, lower_bit: Int) -> Int {
  part = Int((code >> lower_bit) & 3)
  [part, 4 + part / 2, 6, 7][Int(code >> 14)]
}

// Like `table[row_of(code, lower_bit)][lane_of(code)]`, for a code in each lane.
inline fn look_up(
  table: Table,
  high: [u8; lanes],
  low: [u8; lanes],
  lower_bit: Int,
) -> [u8; lanes] {
  var found = [u8(0); lanes]
  for k in 0..lanes {
    lane = Int(high[k] % lanes)
    rows = [
      table[0][lane],
      table[1][lane],
      table[2][lane],
      table[3][lane],
      table[4][lane],
      table[5][lane],
      table[6][lane],
      table[7][lane],
    ]
    first_pair = choose(low[k], lower_bit, rows[0], rows[1])
    second_pair = choose(low[k], lower_bit, rows[2], rows[3])
    first_quarter = choose(low[k], lower_bit + 1, first_pair, second_pair)
    second_quarter = choose(low[k], lower_bit + 1, rows[4], rows[5])
    first_half = choose(high[k], 6, first_quarter, second_quarter)
    found[k] = choose(high[k], 7, first_half, choose(high[k], 6, rows[6], rows[7]))
  }

  found
}

inline fn choose(byte: u8, bit: Int, if_clear: u8, if_set: u8) -> u8 {
  if (byte & (u8(1) << bit)) != 0 { if_set } else { if_clear }
}

// In the table of marks, the top three bits of a code's low byte pick a bit of the entry.
const marks_bit = 3
const codes_per_mark = 1 << marks_bit
const bits: [u8; 8] = [1, 2, 4, 8, 16, 32, 64, 128]

inline fn mark_of(low: u8) -> u8 { bits[Int(low >> 5)] }

const strengths_bit = 6
const units_in_strongest = 254.0

// For each percent, more than its square root times `root_scale`.
const root_scale = 11.0
const percent_roots = make_percent_roots()

fn make_percent_roots() -> [u8; 2 * lanes] {
  var roots = [u8(0); 2 * lanes]
  for percent in 1..2 * lanes {
    roots[percent] = byte_above(F64(percent).sqrt() * root_scale)
  }

  roots
}

fn byte_above(number: F64) -> u8 { u8((number.to_int() else panic("it's a small number")) + 1) }

// This outweighs the rounding of every float in a score.
const margin = 1.000_001

// What both tables say of some codes.
type Cell { percent_mask: u8, units: u8 }

pub type Sieve {
  // Which codes match an unexplained peak.
  marks: Table = [[0; lanes]; 8],

  // More than the square root of the strength of any unexplained peak that a code matches, in
  // `unit`s.
  strengths: Table = [[0; lanes]; 8],
  unit: F64,

  // Without vectors of 64 bytes, it's quicker to look up one slot at a time in this.
  cells: List<Cell>? = none,
}

pub fn Sieve.new(unexplained: [Peak], tolerance: Tolerance, width: VectorWidth) -> Sieve {
  strongest = unexplained.max_by(peak => peak.strength)?.strength else 1
  var sieve = Sieve { unit: F64(strongest).sqrt() / units_in_strongest }
  for peak in unexplained {
    units = byte_above(F64(peak.strength).sqrt() / sieve.unit)
    codes = codes_near(peak, tolerance)
    for mark in Int(codes.first) / codes_per_mark..=Int(codes.last) / codes_per_mark {
      code = u16(mark * codes_per_mark)
      sieve.marks[row_of(code, marks_bit)][lane_of(code)] |= mark_of(u8.wrap(code))
      edit strength = sieve.strengths[row_of(code, strengths_bit)][lane_of(code)]
      strength = max(strength, units)
    }
  }

  if width is not :bytes64 {
    sieve.cells =
      List.filled_by(0x1_0000 / codes_per_mark, mark => sieve.cell(u16(mark * codes_per_mark)))
  }

  sieve
}

fn Sieve.cell(self, code: u16) -> Cell {
  if (@marks[row_of(code, marks_bit)][lane_of(code)] & mark_of(u8.wrap(code))) == 0 {
    return Cell { percent_mask: 0, units: 0 }
  }

  Cell { percent_mask, units: @strengths[row_of(code, strengths_bit)][lane_of(code)] }
}

// Returns the codes of all the spacings that match the peak.
pub fn codes_near(peak: Peak, tolerance: Tolerance) -> Codes {
  // A window can reach past the ends of what a spacing may be.
  window = tolerance.window(peak.spacing)
  Codes {
    first: code_of(window.low.clamp(1, max_spacing)),
    last: code_of(window.high.clamp(1, max_spacing)),
  }
}

// `new_percent` is at least the total of a pattern's peaks that match unexplained ones. `overlap`
// is at least the one that fit.stet works out, in `unit`s over `root_scale`. It's as if each of
// those peaks were in the middle of a window, and had the measured peak to itself.
pub type Weight { pub readonly new_percent: Int = 0, overlap: Int = 0 }

pub fn Sieve.weigh(self, records: [u8], candidates: [Candidate]) -> List<Weight> {
  var weights = List.filled(candidates.size, Weight {})
  match @cells {
    some(cells) => weigh_by_slots(cells, records, candidates, edit weights)
    none => @weigh_by_vectors(records, candidates, edit weights)
  }

  weights
}

fn weigh_by_slots(cells: [Cell], records: [u8], candidates: [Candidate], edit weights: [Weight]) {
  require cells.size == 0x1_0000 / codes_per_mark, weights.size == candidates.size

  for position, candidate in candidates {
    packed = candidate.slots(records)
    var new_percent = 0, overlap = 0
    for at in 0..packed.count {
      cell = cells[Int(packed.code(at)) / codes_per_mark]
      percent = Int(packed.last_byte(at) & cell.percent_mask & percent_mask)
      new_percent += percent
      overlap += Int(cell.units) * percent_roots[percent]
    }

    weights[position] = Weight { new_percent, overlap }
  }
}

simd fn Sieve.weigh_by_vectors(
  self,
  records: [u8],
  candidates: [Candidate],
  edit weights: [Weight],
) {
  require weights.size == candidates.size

  simd512.enable()
  (marks, strengths) = (copy @marks, copy @strengths)  // These stay in registers.
  for position, candidate in candidates {
    packed = candidate.slots(records)
    var new_percent = 0, overlap = 0
    for done in 0..packed.count by lanes {
      high = row_at(packed.padded, done)
      low = row_at(packed.padded, packed.count + done)
      var percents = row_at(packed.padded, 2 * packed.count + done)
      units = look_up(strengths, high, low, strengths_bit)
      marked = look_up(marks, high, low, marks_bit)
      left = u8(min(packed.count - done, lanes))
      for k in 0..lanes {
        is_new = ((marked[k] & mark_of(low[k])) != 0) & (u8(k) < left)
        percents[k] = if is_new { percents[k] & percent_mask } else { 0 }
      }

      new_percent += sum_of(percents)
      overlap += overlap_of(percents, units)
    }

    weights[position] = Weight { new_percent, overlap }
  }
}

inline fn row_at(bytes: [u8], at: Size) -> [u8; lanes] {
  require at + lanes <= bytes.size

  var row = [u8(0); lanes]
  for k in 0..lanes { row[k] = bytes[at + k] }
  row
}

inline fn sum_of(row: [u8; lanes]) -> Int {
  var total = 0
  for k in 0..lanes { total += row[k] }
  total
}

inline fn overlap_of(percents: [u8; lanes], units: [u8; lanes]) -> Int {
  (first_roots, last_roots) = (row_at(percent_roots, 0), row_at(percent_roots, lanes))
  var roots = [i8(0); lanes], total = i32(0)
  for k in 0..lanes {
    lane = Int(percents[k] % lanes)
    roots[k] = i8.wrap(choose(percents[k], 6, first_roots[lane], last_roots[lane]))
  }

  for k in 0..lanes { total += i32(units[k]) * i32(roots[k]) }
  total
}

// Returns a score that the pattern can't reach. `missing_percent` may be too low.
pub inline fn Sieve.ceiling(self, weight: Weight, missing_percent: u16) -> F64 {
  overlap = F64(weight.overlap) * (@unit / root_scale * margin)
  new_percent = F64(weight.new_percent)
  (overlap / (new_percent + F64(missing_percent))).powi(2) * new_percent
}
