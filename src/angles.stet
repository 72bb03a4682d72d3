// Converts between a diffractometer's angles and spacings, by Bragg's law.
import ./peaks { Angle, Number, Spacing }

// In millionths of an ångström.
pub type Millionths = Int where 100_000 <= it <= 10_000_000
const millionths_per_unit = 100

pub data Wavelength { millionths: Millionths }

type Angstroms = Decimal(6)

pub Wavelength is Shown {
  fn text(self) -> Text { Angstroms.units(@millionths).text().without_trailing_zeros() }
}

pub Wavelength is FromText {
  misfit = "must be Cu, Co, Mo, or from 0.1 to 10 angstroms with at most six decimals"

  fn read(text: Str) -> Wavelength? {
    millionths = match text {
      "Cu" => 1_540_600
      "Co" => 1_789_000
      "Mo" => 709_300
      else => (try Angstroms.read(text.replace(",", "."))).units
    }

    Wavelength { millionths: try Millionths.of(millionths) }
  }
}

// In ten-thousandths of a degree.
pub type Offset = Int where -5_0000 <= it <= 5_0000

// How much too high an instrument reads.
pub data Zero { offset: Offset = 0 }

pub Zero is Shown {
  fn text(self) -> Text { Number.units(@offset).text().without_trailing_zeros() }
}

pub Zero is FromText {
  misfit = "must be from -5 to 5 degrees, with at most four decimals"

  fn read(text: Str) -> Zero? {
    Zero { offset: try Offset.of((try Number.read(text.replace(",", "."))).units) }
  }
}

pub data Instrument { wavelength: Wavelength, zero: Zero = Zero {} }

const units_per_degree = 10_000.0

// Returns none unless the angle, less the zero, is from 1 to 179 degrees.
pub fn Instrument.spacing_at(self, angle: Angle) -> Spacing? {
  claim never panics
  claim if result is not none { 1_0000 <= angle - @zero.offset <= 179_0000 }

  corrected = angle - @zero.offset
  if not (1_0000 <= corrected <= 179_0000) { return none }

  sine = (F64(corrected) / units_per_degree / 2.0).to_radians().sin()
  spacing = F64(@wavelength.millionths) / F64(millionths_per_unit) / (2.0 * sine)
  Spacing.of(try spacing.round().to_int())
}

// Returns where the instrument would show a peak, or none if no angle reaches it.
pub fn Instrument.angle_of(self, spacing: Spacing) -> Angle? {
  claim never panics
  claim if 2 * 100 * spacing <= @wavelength.millionths { result is none }

  twice_spacing = 2 * millionths_per_unit * spacing
  if twice_spacing <= @wavelength.millionths { return none }

  degrees = 2.0 * (F64(@wavelength.millionths) / F64(twice_spacing)).asin().to_degrees()
  Angle.of((try (degrees * units_per_degree).round().to_int(0, 180_0000)) + @zero.offset)
}

// In ten-thousandths of a degree. It's an Offset plus a Shift, so --zero may not take it.
pub type SuggestedZero = Int where -195_0000 <= it <= 195_0000

// Returns the zero that would put the measured angles on the reference ones. Both are as this
// instrument shows them. It's none if either list is empty.
pub fn Instrument.suggested_zero(self, measured: [Angle], references: [Angle]) -> SuggestedZero? {
  claim never panics
  claim (result is none) == (measured.is_empty() or references.is_empty())

  var shifts = List<Shift>()
  for angle in measured { shifts.push(angle - try nearest(references, angle)) }
  @zero.offset + try lower_median(shifts)
}

// One angle less another.
type Shift = Int where -190_0000 <= it <= 190_0000

fn nearest(references: [Angle], angle: Angle) -> Angle? {
  claim (result is none) == references.is_empty()
  claim if result is some(found) {
    references.has(found) and every other in references {
      (angle - found).abs() < (angle - other).abs()
        or ((angle - found).abs() == (angle - other).abs() and found <= other)
    }
  }

  references.min_by(reference => ((angle - reference).abs(), reference))
}

fn lower_median(shifts: [Shift]) -> Shift? {
  if shifts.is_empty() { none } else { shifts.sorted()[(shifts.size - 1) / 2] }
}
