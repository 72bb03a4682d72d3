// A substance in the reference library, and the peaks that it's looked up by.
import ./peaks { Peak, Spacing, Strength }

// A strength, as a share of the strongest peak in the same pattern.
pub type Percent = Int where 1 <= it <= 100

pub data ReferencePeak { spacing: Spacing, percent: Percent }

// The pattern runs from the narrowest spacing to the widest.
pub data Substance { name: Text, pattern: List<ReferencePeak> }

// The printed Hanawalt index pairs up about this many. It leaves a pair to search by when two of
// them are weakened by the way that the grains lie.
pub const key_peak_count = 4

pub fn Substance.of(name: Str, listed: [Peak]) -> Substance {
  var pattern = List<ReferencePeak>()
  scale(listed, edit pattern)
  Substance { name, pattern: pattern.sorted_by(peak => peak.spacing) }
}

// Up to this, a percent can be worked out in 64 bits.
const max_usual_strength = 1 << 55

// Replaces what's in `pattern` with the listed peaks, in the same order.
pub inline fn scale(listed: [Peak], edit pattern: List<ReferencePeak>) {
  var strongest: Strength = 1
  for peak in listed { strongest = max(strongest, peak.strength) }

  pattern.clear()
  for peak in listed {
    percent = if strongest <= max_usual_strength {
      (200 * peak.strength + strongest) / (2 * strongest)
    } else {
      peak.strength.mul_div(100, strongest, :half_up) else panic("it's at most 100")
    }

    // A faint peak still counts.
    pattern.push(ReferencePeak { spacing: peak.spacing, percent: max(percent, 1) })
  }
}

// A pattern's strongest peaks. Each has its percent above its spacing, so the wider wins a tie.
pub type Keys { ranks: [u64; key_peak_count] = [0; key_peak_count] }

pub inline fn Keys.of(pattern: [ReferencePeak]) -> Keys {
  var keys = Keys {}
  for peak in pattern {
    var rank = (u64(peak.percent) << 32) | u64(peak.spacing)
    for k in 0..key_peak_count {
      (keys.ranks[k], rank) = (max(keys.ranks[k], rank), min(keys.ranks[k], rank))
    }
  }

  keys
}

// The strongest is first. It's none if the pattern has too few peaks.
pub fn Keys.spacing(self, at: Int) -> Spacing? { Spacing.of(u32.wrap(try @ranks.get(at))) }

pub fn key_spacings(pattern: [ReferencePeak]) -> List<Spacing> {
  keys = Keys.of(pattern)
  List.filled_by(
    min(pattern.size, key_peak_count),
    at => keys.spacing(at) else panic("there's a peak for each"),
  )
}
