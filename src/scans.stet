// What's known of the scan that a list of peaks came from.
import ./angles { Instrument }
import ./peaks { Angle, Peak, Spacing, Window, all_spacings }

// A *position* is a line's first number, in ten-thousandths. With an instrument it's one of its
// angles, and otherwise it's a spacing.
pub data Scan { instrument: Instrument? = none, range: Range? = none }

// The positions that a scan ran between, and the spacings that it so covered. Both ends are inside.
pub type Range { pub readonly from: Int, pub readonly to: Int, pub readonly spacings: Window }

// Returns none unless `from` is below `to`, and a peak could be at each.
pub fn Scan.limited_to(self, from: Int, to: Int) -> Scan? {
  claim match (@spacing_at(from), @spacing_at(to)) {
    (some(first), some(last)) if from < to => result is some(scan)
      and scan.instrument == @instrument
      and scan.range is some(range)
      and range.from == from
      and range.to == to
      and range.spacings.low == min(first, last)
      and range.spacings.high == max(first, last)
    else => result is none
  }

  if from >= to { return none }

  // Spacings fall as angles rise.
  (first, last) = (try @spacing_at(from), try @spacing_at(to))
  spacings = Window { low: min(first, last), high: max(first, last) }
  Scan { instrument: @instrument, range: Range { from, to, spacings } }
}

// A reference peak can only be missing if it's among these.
pub fn Scan.spacings(self) -> Window { @range?.spacings else all_spacings }

pub fn Scan.covers(self, position: Int) -> Bool {
  range = @range else return true
  range.from <= position <= range.to
}

// Returns none if no peak may be there.
pub fn Scan.spacing_at(self, position: Int) -> Spacing? {
  instrument = @instrument else return Spacing.of(position)
  instrument.spacing_at(try Angle.of(position))
}

// Returns none if there's no instrument, or none of its angles reaches the spacing.
pub fn Scan.angle_of(self, spacing: Spacing) -> Angle? { (try @instrument).angle_of(spacing) }

// The peak is in any range. It has an angle just if there's an instrument, and its spacing is then
// that angle's.
pub spec fn Scan.admits(self, peak: Peak) -> Bool {
  position = peak.angle else peak.spacing
  (if @range is some(range) { range.from <= position <= range.to }) and match @instrument {
    some(instrument) => peak.angle is some(angle) and instrument.spacing_at(angle) == peak.spacing
    none => peak.angle is none
  }
}
