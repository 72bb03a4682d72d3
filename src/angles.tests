const copper = Wavelength { millionths: 1_540_600 }

test "a wavelength is a tube's metal, or a number of angstroms" {
  expect ["Cu", "Co", "Mo", "0.1", "10", "1,78897", "1.540598"].map(
    text => Wavelength.read(text)?.millionths
  ) == [1_540_600, 1_789_000, 709_300, 100_000, 10_000_000, 1_788_970, 1_540_598]
  expect Wavelength.read(each("", "Fe", "cu", "0.099999", "10.000001", "1.5405981", "-1")) is none
}

test "a zero is within five degrees, and has at most four decimals" {
  expect ["-5", "5", "-0,3", "+0.0001"].map(text => Zero.read(text)?.offset)
    == [-5_0000, 5_0000, -3000, 1]
  expect Zero.read(each("", "-5.0001", "5.0001", "0.00001", "nan")) is none
}

test "a wavelength and a zero read back as they're printed" (wavelength: Wavelength, zero: Zero) {
  expect Wavelength.read("{wavelength}") == wavelength and Zero.read("{zero}") == zero
}

test "the zero is taken from a measured angle, and added to a reference one" {
  offset = each(0, 2000, -5_0000)
  instrument = Instrument { wavelength: copper, zero: Zero { offset } }
  expect instrument.spacing_at(26_6500 + offset) == 3_3422
  expect instrument.angle_of(1_6280) == 56_4789 + offset
}

test "just the angles from 1 to 179 degrees past the zero have a spacing" (
  instrument: Instrument,
  angle: Angle,
) {
  offset = instrument.zero.offset
  for tried in [angle, 9999 + offset, 1_0000 + offset, 179_0000 + offset, 179_0001 + offset] {
    expect (instrument.spacing_at(tried) is not none) == (1_0000 <= tried - offset <= 179_0000)
  }
}

test "a higher angle never has a wider spacing" {
  instrument = Instrument { wavelength: Wavelength { millionths: each(100_000, 10_000_000) } }
  var widest = peaks.max_spacing
  for angle in 1_0000..=179_0000 {
    spacing = instrument.spacing_at(angle) else panic("{angle} has no spacing")
    expect spacing <= widest
    widest = spacing
  }
}

// This is the only angle whose spacing can be exactly between two others.
test "at 60 degrees the spacing is the wavelength, and a tie rounds up" {
  for spacing in 1000..10_0000 {
    wavelength = Wavelength { millionths: 100 * spacing + 50 }
    expect Instrument { wavelength }.spacing_at(60_0000) == spacing + 1
  }
}

test "a spacing has an angle just when it's over half the wavelength" (
  instrument: Instrument,
  spacing: Spacing,
) {
  half = instrument.wavelength.millionths / 200
  for tried in [spacing, half, half + 1] {
    expect (instrument.angle_of(tried) is not none) == (tried > half)
  }
}

test "a spacing of exactly half the wavelength has no angle" {
  expect Instrument { wavelength: copper }.angle_of(7703) is none
}

test "a spacing comes back from its angle" (zero: Zero) {
  instrument = Instrument { wavelength: copper, zero }
  for spacing in 7800..8_0000 by 97 {
    expect instrument.spacing_at(instrument.angle_of(spacing) else panic("it's wide")) == spacing
  }
}

test "the suggested zero adds the median shift, or the lower of the middle two" {
  instrument = Instrument { wavelength: copper, zero: Zero { offset: 1000 } }
  references: List<Angle> = [40_0000, 30_0000, 20_0000]
  expect instrument.suggested_zero([20_0300], references) == 1300
  expect instrument.suggested_zero([20_0300, 29_9000, 40_9000], references) == 1300
  expect instrument.suggested_zero([20_0300, 29_9000, 40_9000, 40_0100], references) == 1100
  expect instrument.suggested_zero([20_0300, 29_9000, 20_0300], references) == 1300
  expect instrument.suggested_zero([20_0300], []) is none
}

test "of two reference angles that are equally near, the lower is nearest" {
  references: List<Angle> = each([20_0000, 20_2000], [20_2000, 20_0000])
  expect Instrument { wavelength: copper }.suggested_zero([20_1000], references) == 1000
}

test "exact peaks suggest the true zero, whichever was given" (given: Instrument, truth: Zero) {
  // They're too far apart for any zero to bring one nearer to another's reference angle.
  exact: List<Int> = [10_0000, 35_0000, 60_0000]
  measured: List<Angle> = exact.map(angle => angle + truth.offset)
  references: List<Angle> = exact.map(angle => angle + given.zero.offset)
  expect given.suggested_zero(measured, references) == truth.offset
}
