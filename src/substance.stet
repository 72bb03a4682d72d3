// A substance in the reference library, and the peaks that it's looked up by.
import ./peaks { Peak, Spacing }

// A strength, as a share of the strongest peak in the same pattern.
pub type Percent = Int where 1 <= it <= 100

pub data ReferencePeak { spacing: Spacing, percent: Percent }

// The pattern runs from the narrowest spacing to the widest.
pub data Substance { name: Text, pattern: List<ReferencePeak> }

// The printed Hanawalt index pairs up about this many. It leaves a pair to search by when two of
// them are weakened by the way that the grains lie.
const key_peak_count = 4

pub fn Substance.of(name: Str, listed: [Peak]) -> Substance {
  require listed.size > 0

  strongest = listed.map(peak => peak.strength).max() else never
  pattern = listed.sorted_by(peak => peak.spacing).map(peak => {
    percent = peak.strength.mul_div(100, strongest, :half_up) else panic("it's at most 100")
    ReferencePeak { spacing: peak.spacing, percent: max(percent, 1) }  // A faint peak still counts.
  })

  Substance { name, pattern }
}

// Returns the spacings of the strongest peaks, strongest first. The wider spacing wins a tie.
pub fn key_spacings(pattern: [ReferencePeak]) -> List<Spacing> {
  ranked = pattern.sorted_by(peak => (-peak.percent, -peak.spacing))
  ranked.first_items(key_peak_count).map(peak => peak.spacing)
}
