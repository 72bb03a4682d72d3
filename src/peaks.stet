// Diffraction peaks, and the rule for when two of them match.
must not panic

// Spacings and strengths are whole numbers of ten-thousandths, so that whether two peaks match
// never depends on how a float was rounded.
pub type Number = Decimal(4)

// In ten-thousandths of an ångström. The index's bins cover 32 bits, which is about 43 micrometers.
pub const max_spacing = 0xffff_ffff
pub type Spacing = Int where 1 <= it <= max_spacing

// In ten-thousandths of whatever unit the peak's list uses, such as counts or percent.
pub type Strength = Int where it >= 1

// 2θ in ten-thousandths of a degree, as an instrument reads it. Its zero may be 5 degrees off.
pub type Angle = Int where -5_0000 <= it <= 185_0000

// A peak as someone wrote it down. If that was as an angle, its spacing was worked out from it.
pub data Peak { spacing: Spacing, strength: Strength, angle: Angle? = none }

// In hundredths of a percent.
pub type BasisPoints = Int where 0 <= it <= 10_000

// How far a reference peak may lie from a measured one, as a share of the measured spacing.
pub data Tolerance { basis_points: BasisPoints }

type Percentage = Decimal(2)

Tolerance is Shown {
  fn text(self) -> Text {
    "{Percentage.units(@basis_points).text().without_trailing_zeros()}%"
  }
}

pub Tolerance is FromText {
  misfit = "must be from 0% to 100%, with its % sign and at most two decimals"

  // The sign is required, so that a number of ångströms isn't taken for a percentage.
  fn read(text: Str) -> Tolerance? {
    percentage = try Percentage.read((try text.strip_suffix("%")).replace(",", "."))
    Tolerance { basis_points: try BasisPoints.of(percentage.units) }
  }
}

// The rule that every claim about matching refers to.
pub spec fn is_within(tolerance: Tolerance, measured: Int, reference: Int) -> Bool {
  (reference - measured).abs() * 10_000 <= measured * tolerance.basis_points
}

pub spec fn is_ascending(listed: [Peak]) -> Bool {
  every later in 0..listed.size {
    every earlier in 0..later { listed[earlier].spacing <= listed[later].spacing }
  }
}

// The reference spacings from `low` to `high`, inclusive.
pub data Window { low: Size, high: Size }

pub const all_spacings = Window { low: 1, high: max_spacing }

pub fn Window.has(self, reference: Spacing) -> Bool { @low <= reference <= @high }

// Returns the reference spacings that match a measured one.
pub fn Tolerance.window(self, measured: Spacing) -> Window {
  claim every reference: Spacing {
    result.has(reference) == is_within(self, measured, reference)
  }

  claim result.low <= measured <= result.high <= 2 * measured

  reach = measured * @basis_points / 10_000
  Window { low: measured - reach, high: measured + reach }
}

// A peak that lies between a reference spacing and a peak that matches it matches it too.
pub proof fn nearer_matches_too(
  tolerance: Tolerance,
  far: Spacing,
  near: Spacing,
  reference: Spacing,
) {
  require far <= near <= reference or reference <= near <= far
  claim if is_within(tolerance, far, reference) { is_within(tolerance, near, reference) }
}
