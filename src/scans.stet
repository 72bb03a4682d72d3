// What's known of the scan that a list of peaks came from.
import ./angles { Instrument }
import ./peaks { Angle, Peak, Spacing }

// A *position* is a line's first number, in ten-thousandths. With an instrument it's one of its
// angles, and otherwise it's a spacing.
pub data Scan { instrument: Instrument? = none }

// Returns none if no peak may be there.
pub fn Scan.spacing_at(self, position: Int) -> Spacing? {
  instrument = @instrument else return Spacing.of(position)
  instrument.spacing_at(try Angle.of(position))
}

// Returns none if there's no instrument, or none of its angles reaches the spacing.
pub fn Scan.angle_of(self, spacing: Spacing) -> Angle? { (try @instrument).angle_of(spacing) }

// The peak has an angle just if there's an instrument, and its spacing is then that angle's.
pub spec fn Scan.admits(self, peak: Peak) -> Bool {
  match @instrument {
    some(instrument) => peak.angle is some(angle) and instrument.spacing_at(angle) == peak.spacing
    none => peak.angle is none
  }
}
