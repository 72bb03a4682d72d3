// Weighs packed patterns against a sample's unexplained peaks, by looking their codes up in tables.
//
// A table has one entry for several codes, which counts as matched if any of them matches. So a
// pattern never looks worse here than it does to fit.stet, which has the last word.
part proofs/sieve

import ./block { Candidate }
import ./peaks { Peak, Spacing, Strength, Tolerance, Window, max_spacing }
import ./rules { Stage }
import ./slots { Codes, Slots, code_of, lanes, percent_mask }
import ./substance { ReferencePeak }

// A table that fits in eight vector registers. A code's high byte picks a lane and some of the
// rows, and two bits of its low byte pick among those. Narrow spacings have the narrowest windows,
// so the first quarter of the codes has four rows, the next has two, and the others have one each.
type Table = [[u8; lanes]; 8]

fn lane_of(code: u16) -> Int { Int(code >> 8) % lanes }

fn row_of(code: u16, lower_bit: Int) -> Int {
  part = Int((code >> lower_bit) & 3)
  [part, 4 + part / 2, 6, 7][Int(code >> 14)]
}

// Like `table[row_of(code, lower_bit)][lane_of(code)]`, in a form that can be vectorized.
inline fn look_up(table: Table, high: u8, low: u8, lower_mask: u8, upper_mask: u8) -> u8 {
  lane = Int(high % lanes)
  first_pair = choose(low, lower_mask, table[0][lane], table[1][lane])
  second_pair = choose(low, lower_mask, table[2][lane], table[3][lane])
  first_quarter = choose(low, upper_mask, first_pair, second_pair)
  second_quarter = choose(low, upper_mask, table[4][lane], table[5][lane])
  first_half = choose(high, 64, first_quarter, second_quarter)
  choose(high, 128, first_half, choose(high, 64, table[6][lane], table[7][lane]))
}

inline fn choose(byte: u8, mask: u8, if_clear: u8, if_set: u8) -> u8 {
  if (byte & mask) != 0 { if_set } else { if_clear }
}

// In the table of marks, the top three bits of a code's low byte pick a bit of the entry.
const marks_bit = 3
const codes_per_mark = 1 << marks_bit
const marks_per_high = 256 / codes_per_mark
const bits: [u8; 8] = [1, 2, 4, 8, 16, 32, 64, 128]

inline fn mark_of(low: u8) -> u8 { bits[Int(low >> 5)] }

const strengths_bit = 6
const units_in_strongest = 254.0

// For each percent, more than its square root times `root_scale`.
const root_scale = 11.0
const percent_roots = make_percent_roots()

fn make_percent_roots() -> [u8; 2 * lanes] {
  var roots = [u8(0); 2 * lanes]
  for percent in 1..2 * lanes {
    roots[percent] = byte_above(F64(percent).sqrt() * root_scale)
  }

  roots
}

fn byte_above(number: F64) -> u8 {
  require 0.0 <= number < 255.0
  claim result > 0

  u8(number.to_int_clamped(0, 254) + 1)
}

// This outweighs the rounding of every float in a score.
const margin = 1.000_001

type Tables {
  // Which codes are in one of the spans.
  marks: Table = [[0; lanes]; 8],

  // More than the square root of the strength of any span that a code is in, in units.
  strengths: Table = [[0; lanes]; 8],
}

// Returns the strength for a code, or 0 if it matches nothing.
inline fn Tables.units(self, high: u8, low: u8) -> u8 {
  mark = look_up(@marks, high, low, 1 << marks_bit, 2 << marks_bit)
  strength = look_up(@strengths, high, low, 1 << strengths_bit, 2 << strengths_bit)
  choose(mark, mark_of(low), 0, strength)
}

// The code weighs something.
spec fn Tables.has(self, code: u16) -> Bool {
  @units(u8(code / 256), u8(code % 256 / codes_per_mark * codes_per_mark)) != 0
}

// Marks a code that's the first of its mark, and so all the others.
inline fn Tables.mark(edit self, code: u16, units: u8) {
  proved require code % codes_per_mark == 0 and units > 0
  claim every other: u16 {
    if (old self).has(other) or other / codes_per_mark == code / codes_per_mark { @has(other) }
  }

  @marks[row_of(code, marks_bit)][lane_of(code)] |= mark_of(u8.wrap(code))
  edit strength = @strengths[row_of(code, strengths_bit)][lane_of(code)]
  strength = max(strength, units)
  prove every other: u16 {
    if (old self).has(other) or other / codes_per_mark == code / codes_per_mark { @has(other) }
  } by {
    looks_up_entries(old self, other)
    looks_up_entries(self, other)
  }
}

// What the tables say of each mark, by its code's low byte and then its high byte.
type Flat = [[u8; 256]; marks_per_high]

spec fn agrees(flat: Flat, tables: Tables) -> Bool {
  every part in 0..marks_per_high {
    every high in 0..256 {
      flat[part][high] == tables.units(u8(high), u8(part * codes_per_mark))
    }
  }
}

simd fn Tables.flat(self) -> Flat {
  claim agrees(result, self)

  var flat: Flat = [[0; 256]; marks_per_high]
  for part in 0..marks_per_high { flat[part] = @units_by_high(u8(part * codes_per_mark)) }

  flat
}

inline fn Tables.units_by_high(self, low: u8) -> [u8; 256] {
  claim every high in 0..256 { result[high] == @units(u8(high), low) }

  var found = [u8(0); 256]
  for high in 0..256 { found[high] = @units(u8(high), low) }
  found
}

// Some reference spacings, and the strength of the peak that they match.
type Span { window: Window, strength: Strength }

type Mesh { tables: Tables, flat: Flat, unit: F64 }
  claim agrees(@flat, @tables)

fn Mesh.of(spans: [Span]) -> Mesh {
  claim never panics
  claim every span in spans { result.tables.covers(span.window) }

  strongest = spans.max_by(span => span.strength)?.strength else 1
  unit = F64(strongest).sqrt() / units_in_strongest
  var tables = Tables {}
  for at, span in spans {
    invariant every done in spans[..at] { tables.covers(done.window) }

    tables.mark_all(codes_in(span.window), byte_above(F64(span.strength).sqrt() / unit))
  }

  Mesh { flat: tables.flat(), tables, unit }
}

spec fn Tables.covers(self, window: Window) -> Bool {
  every spacing: Spacing {
    if window.has(spacing) { @has(code_of(spacing)) }
  }
}

fn Tables.mark_all(edit self, codes: Codes, units: u8) {
  proved require units > 0
  claim every code: u16 {
    if (old self).has(code) or codes.first <= code <= codes.last { @has(code) }
  }

  first = Int(codes.first) / codes_per_mark
  for mark in first..Int(codes.last) / codes_per_mark + 1 {
    invariant every code: u16 {
      if (old self).has(code) or first <= code / codes_per_mark < mark { @has(code) }
    }

    @mark(u16(mark * codes_per_mark), units)
  }
}

// A sample as it stands in one round of the search. `neutral` has the spacings that only match
// explained peaks or are past the scan's ends, if there are any.
pub type Sieve { unexplained: Mesh, neutral: Mesh?, pub readonly stage: ProofOnly<Stage> }
  claim every spacing: Spacing {
    if @stage.is_new(spacing) { @unexplained.tables.has(code_of(spacing)) }
  }

  claim every spacing: Spacing {
    if @stage.is_outside(spacing) { @neutral is some(mesh) and mesh.tables.has(code_of(spacing)) }
  }

// Both lists run from the narrowest spacing to the widest.
pub fn Sieve.new(
  measured: [Peak],
  unexplained: [Peak],
  tolerance: Tolerance,
  scanned: Window,
) -> Sieve {
  claim never panics
  claim result.stage == Stage { measured, unexplained, tolerance, scanned }

  shared = measured.filter_map(peak => shared_span(peak, unexplained, tolerance))
  neutral = shared + outside_spans(scanned)
  Sieve {
    unexplained: Mesh.of(unexplained.map(peak => Span {
      window: tolerance.window(peak.spacing),
      strength: peak.strength,
    })),
    neutral: if neutral.is_empty() { none } else { Mesh.of(neutral) },
    stage: proof_only(Stage { measured, unexplained, tolerance, scanned }),
  }
}

// Returns the part of the peak's window that no unexplained peak's overlaps.
fn shared_span(peak: Peak, unexplained: [Peak], tolerance: Tolerance) -> Span? {
  var window = tolerance.window(peak.spacing)
  above = unexplained.partition_point(other => other.spacing < peak.spacing)
  if above > 0 {
    window.low = max(window.low, tolerance.window(unexplained[above - 1].spacing).high + 1)
  }

  if above < unexplained.size {
    next_low = tolerance.window(unexplained[above].spacing).low
    if next_low <= window.low { return none }
    window.high = min(window.high, next_low - 1)
  }

  if window.low > window.high { none } else { Span { window, strength: peak.strength } }
}

// They match no peak, so their strength is never used.
fn outside_spans(scanned: Window) -> List<Span> {
  claim every spacing: Spacing {
    scanned.has(spacing) or any span in result { span.window.has(spacing) }
  }

  var spans = List<Span>()
  if scanned.low > 1 {
    spans.push(Span { window: Window { low: 1, high: scanned.low - 1 }, strength: 1 })
  }

  if scanned.high < max_spacing {
    spans.push(Span { window: Window { low: scanned.high + 1, high: max_spacing }, strength: 1 })
  }

  spans
}

// Returns the codes of all the spacings in the window.
pub fn codes_in(window: Window) -> Codes {
  claim every spacing: Spacing {
    if window.has(spacing) { result.first <= code_of(spacing) <= result.last }
  } by {
    slots.codes_are_in_order(window.low.clamp(1, max_spacing), spacing)
    slots.codes_are_in_order(spacing, window.high.clamp(1, max_spacing))
  }

  // A window can reach past the ends of what a spacing may be.
  Codes {
    first: code_of(window.low.clamp(1, max_spacing)),
    last: code_of(window.high.clamp(1, max_spacing)),
  }
}

// What some of a pattern's peaks weigh: its new ones from `weigh_new`, or its neutral ones from
// `weigh_neutral`. `percent` is at least their total. For new peaks, `overlap` is at least the one
// that fit.stet works out, in `unit`s over `root_scale`. It's as if each of those peaks were in the
// middle of a window, and had the measured peak to itself.
pub type Weight { pub readonly percent: Size = 0, overlap: Int = 0 }

// Weighs the peaks that may match unexplained ones.
pub fn Sieve.weigh_new(self, records: [u8], candidates: [Candidate]) -> List<Weight> {
  proved require every candidate in candidates { candidate.fits(records.size) }
  claim result.size == candidates.size

  // No pattern weighs less than its peaks that match unexplained ones.
  claim every at, candidate in candidates {
    every pattern: List<ReferencePeak> {
      if candidate.is_for(records, pattern) { result[at].percent >= @stage.new_percent(pattern) }
    }
  }

  @unexplained.weigh(records, candidates)
}

// Weighs the peaks that may count neither for a candidate nor against it.
pub fn Sieve.weigh_neutral(self, records: [u8], candidates: [Candidate]) -> List<Weight> {
  proved require every candidate in candidates { candidate.fits(records.size) }
  claim result.size == candidates.size

  // No peak that's outside the scan is left out.
  claim every at, candidate in candidates {
    every pattern: List<ReferencePeak> {
      if candidate.is_for(records, pattern) {
        result[at].percent >= @stage.outside_percent(pattern)
      }
    }
  }

  mesh = @neutral else return List.filled(candidates.size, Weight {})
  mesh.weigh(records, candidates)
}

spec fn Tables.percent_of(self, pattern: [ReferencePeak]) -> Int {
  pattern.sum(peak => if @has(code_of(peak.spacing)) { peak.percent } else { 0 })
}

simd fn Mesh.weigh(self, records: [u8], candidates: [Candidate]) -> List<Weight> {
  proved require every candidate in candidates { candidate.fits(records.size) }
  claim never panics
  claim result.size == candidates.size
  claim every at, candidate in candidates {
    every pattern: List<ReferencePeak> {
      if candidate.is_for(records, pattern) { result[at].percent >= @tables.percent_of(pattern) }
    }
  }

  tables = copy @tables  // These stay in registers.
  var weights = List.filled(candidates.size, Weight {})
  for position, candidate in candidates {
    weights[position] = weight_of(tables, @flat, candidate.slots(records))
  }

  weights
}

inline fn weight_of(tables: Tables, flat: Flat, packed: Slots) -> Weight {
  proved require agrees(flat, tables) and packed.count <= u32.max_value()
  claim every pattern: List<ReferencePeak> {
    if packed.holds(pattern) { result.percent >= tables.percent_of(pattern) }
  } by {
    slots.weighs_every_peak(packed, pattern, pattern.size, code => tables.has(code))
  }

  var percent = 0, overlap = 0
  for done in 0..packed.count by lanes {
    invariant percent == tables.percent_in(packed, 0, min(done, packed.count))
    invariant 0 <= percent <= 256 * done and overlap.abs() <= 0x1_0000 * done

    high = row_at(packed.padded, done)
    low = row_at(packed.padded, packed.count + done)
    units = units_of(tables, flat, high, low, min(packed.count - done, lanes))
    percents = marked_percents(row_at(packed.padded, 2 * packed.count + done), units)

    proof adds_row(tables, packed, done, percents, lanes)
    percent += sum_of(percents)
    overlap += overlap_of(percents, units)
  }

  Weight { percent, overlap }
}

inline fn marked_percents(take last_bytes: Row, units: Row) -> Row {
  claim every k in 0..lanes {
    result[k] == if units[k] != 0 { (old last_bytes)[k] % 128 } else { 0 }
  }

  for k in 0..lanes {
    last_bytes[k] = if units[k] != 0 { last_bytes[k] & percent_mask } else { 0 }
  }

  last_bytes
}

type Row = [u8; lanes]
type Used = Int where 0 <= it <= lanes

// Without vectors of 64 bytes, it's quicker to look up one slot at a time.
inline fn units_of(tables: Tables, flat: Flat, high: Row, low: Row, used: Used) -> Row {
  proved require agrees(flat, tables)
  claim result == units_by_vector(tables, high, low, used)
  claim never panics
  claim terminates

  if has_avx512() { return units_by_vector(tables, high, low, used) }

  units_by_slots(flat, high, low, used)
}

inline fn units_by_slots(flat: Flat, high: Row, low: Row, used: Used) -> Row {
  claim every k in 0..lanes {
    result[k] == if k < used { flat[Int(low[k]) / codes_per_mark][Int(high[k])] } else { 0 }
  }

  var units = [u8(0); lanes]
  for k in 0..used { units[k] = flat[Int(low[k]) / codes_per_mark][Int(high[k])] }
  units
}

inline fn units_by_vector(tables: Tables, high: Row, low: Row, used: Used) -> Row {
  claim every k in 0..lanes {
    result[k]
      == if k < used {
        tables.units(high[k], low[k] / codes_per_mark * codes_per_mark)
      } else {
        0
      }
  }

  var units = [u8(0); lanes]
  for k in 0..lanes {
    found = tables.units(high[k], low[k] / codes_per_mark * codes_per_mark)
    units[k] = if u8(k) < u8(used) { found } else { 0 }
  }

  units
}

inline fn row_at(bytes: [u8], at: Size) -> [u8; lanes] {
  require at + lanes <= bytes.size
  claim every k in 0..lanes { result[k] == bytes[at + k] }

  var row = [u8(0); lanes]
  for k in 0..lanes { row[k] = bytes[at + k] }
  row
}

inline fn sum_of(row: [u8; lanes]) -> Int {
  claim result == row.sum() and 0 <= result <= 255 * lanes

  var total = 0
  for k in 0..lanes { total += row[k] }
  total
}

inline fn overlap_of(percents: [u8; lanes], units: [u8; lanes]) -> Int {
  claim result.abs() <= 0x8000 * lanes

  (first_roots, last_roots) = (row_at(percent_roots, 0), row_at(percent_roots, lanes))
  var roots = [i8(0); lanes], total = i32(0)
  for k in 0..lanes {
    lane = Int(percents[k] % lanes)
    roots[k] = i8.wrap(choose(percents[k], lanes, first_roots[lane], last_roots[lane]))
  }

  for k in 0..lanes { total += i32(units[k]) * i32(roots[k]) }
  total
}

// Returns a score that each candidate can't reach, given what its new peaks weigh.
//
// A score is divided by the total of the peaks that aren't neutral, so this needs the least that
// that can be. A peak that weighs as new may really be neutral, so it can't be counted on.
pub fn Sieve.ceilings(
  self,
  records: [u8],
  candidates: [Candidate],
  new_weights: [Weight],
) -> List<F64> {
  require new_weights.size == candidates.size
  proved require every candidate in candidates { candidate.fits(records.size) }
  claim never panics
  claim result.size == candidates.size

  neutral_weights = @weigh_neutral(records, candidates)
  scale = @unexplained.unit / root_scale * margin
  List.filled_by(candidates.size, at => {
    counted_percent = max(candidates[at].total_percent - neutral_weights[at].percent, 1)
    new_percent = min(new_weights[at].percent, counted_percent)
    (F64(new_weights[at].overlap) * scale / F64(counted_percent)).powi(2) * F64(new_percent)
  })
}
