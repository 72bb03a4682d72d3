// A substance in the reference library, and the peaks that it's looked up by.
import ./peaks { Peak, Spacing, Strength }

// A strength, as a share of the strongest peak in the same pattern.
pub type Percent = Int where 1 <= it <= 100

pub data ReferencePeak { spacing: Spacing, percent: Percent }

// The pattern runs from the narrowest spacing to the widest.
pub data Substance { name: Text, pattern: List<ReferencePeak> }

// The printed Hanawalt index pairs up about this many. It leaves a pair to search by when two of
// them are weakened by the way that the grains lie.
pub const key_peak_count = 4

// The name is all of `whole`, or the part before its first comma.
pub spec fn is_name_for(whole: [u8], name: [u8]) -> Bool {
  whole == name or (whole.starts_with(name + [',']) and not name.has(','))
}

// Whether a substance that the library calls `whole` answers to a name that someone gave.
pub fn answers_to(whole: [u8], name: [u8]) -> Bool {
  claim result == is_name_for(whole, name)

  whole.starts_with(name) and (whole == name or whole.cut(',').0 == name)
}

// It's under 0.5% of the strongest.
spec fn is_faint(peak: Peak, listed: [Peak]) -> Bool {
  any other in listed { 1000 * peak.strength < 5 * other.strength }
}

spec fn outranks(one: Peak, other: Peak) -> Bool {
  one.strength > other.strength or (one.strength == other.strength and one.spacing >= other.spacing)
}

// No classroom scan shows a very faint peak, and at 1% each they would outweigh those that it does.
pub simd fn leave_out_faint(edit listed: List<Peak>) {
  require listed.size >= 2

  // Just the faint ones go, unless that would leave no pair. Then the two strongest stay.
  spec visible = (old listed).filter(peak => not is_faint(peak, old listed))
  claim if visible.size >= 2 { listed == visible } else { listed.size == 2 }
  claim if visible.size < 2 {
    any left_out: List<Peak> {
      is_permutation(listed + left_out, old listed) and every peak in left_out {
        is_faint(peak, old listed) and listed.all(kept => outranks(kept, peak))
      }
    }
  }

  var strongest: Strength = 1, weakest: Strength = Int.max_value()
  for at, peak in listed {
    invariant every earlier in listed[..at] { weakest <= earlier.strength <= strongest }
    invariant strongest == 1 or any earlier in listed[..at] { earlier.strength == strongest }

    strongest = max(strongest, peak.strength)
    weakest = min(weakest, peak.strength)
  }

  least = strongest.ceil_div(200)
  prove every peak in listed { is_faint(peak, listed) == (peak.strength < least) }
  prove visible == listed.filter(peak => peak.strength >= least)
  prove visible.size == listed.count(peak => peak.strength >= least)
  if weakest >= least { return }  // This is the usual case, and only saves time.

  if listed.count(peak => peak.strength >= least) >= 2 {
    listed.retain(peak => peak.strength >= least)
  } else {
    listed.sort_by(peak => (-peak.strength, -peak.spacing))
    spec ranked = listed
    listed.truncate(2)

    // The rest of the ranking is what's left out.
    prove listed + ranked[2..] == ranked
    prove is_permutation(listed + ranked[2..], old listed)
    prove ranked.count(peak => peak.strength >= least) < 2
  }
}

// Up to this, a float is far too exact to put a percent on the wrong side of a whole number.
const max_float_strength = 1 << 40

// Replaces what's in `pattern` with the listed peaks, in the same order.
pub simd fn scale(listed: [Peak], edit pattern: List<ReferencePeak>) {
  claim pattern.size == listed.size
  claim every at, peak in listed { pattern[at].spacing == peak.spacing }

  var strongest: Strength = 1
  for at, peak in listed {
    invariant every earlier in 0..at { listed[earlier].strength <= strongest }

    strongest = max(strongest, peak.strength)
  }

  pattern.clear()
  if strongest > max_float_strength {
    for peak in listed {
      percent = peak.strength.mul_div(100, strongest, :half_up) else panic("it's at most 100")
      pattern.push(ReferencePeak { spacing: peak.spacing, percent: max(percent, 1) })
    }

    return
  }

  // It's a little over a half, so that a tie rounds up. Nothing else comes that close to one.
  (factor, half) = (100.0 / F64(strongest), 0.5 + 0.25 / F64(strongest))
  for peak in listed {
    // A faint peak that makes up a pair still counts.
    percent = (F64(peak.strength) * factor + half).to_int_clamped(1, 100)
    pattern.push(ReferencePeak { spacing: peak.spacing, percent })
  }
}

// Puts peaks in order of their percents, and the wider wins a tie.
pub spec fn rank_of(peak: ReferencePeak) -> Int { peak.percent * 0x1_0000_0000 + peak.spacing }

// The rank of the pattern's strongest peak if `place` is 0, of the next if it's 1, and so on. It's
// 0 past the weakest.
pub spec fn key_rank(pattern: [ReferencePeak], place: Int) -> Int {
  claim result >= 0
  claim if place >= 0 {
    every rank in 1..1 << 40 {
      (result >= rank) == (pattern.count(peak => rank_of(peak) >= rank) > place)
    }
  }

  last = pattern.last() else return 0
  earlier = pattern[..pattern.size - 1]
  pushed_down = if place <= 0 {
    rank_of(last)
  } else {
    min(key_rank(earlier, place - 1), rank_of(last))
  }

  max(key_rank(earlier, place), pushed_down)
}

pub spec fn key_total(pattern: [ReferencePeak]) -> Int { min(pattern.size, key_peak_count) }

pub spec fn key_spacing(pattern: [ReferencePeak], place: Int) -> Int {
  key_rank(pattern, place) % 0x1_0000_0000
}

pub proof fn key_is_a_peak(pattern: [ReferencePeak], place: Int) {
  require place >= 0
  claim if place < pattern.size {
    1 <= key_spacing(pattern, place) and key_rank(pattern, place) < 1 << 39
  } else {
    key_rank(pattern, place) == 0
  }
}

pub proof fn keys_ignore_order(one: [ReferencePeak], other: [ReferencePeak], place: Int) {
  require is_permutation(one, other), 0 <= place < one.size
  claim key_rank(one, place) == key_rank(other, place)

  key_is_a_peak(one, place)
}

// A pattern's strongest peaks. Each has its percent above its spacing, so the wider wins a tie.
pub type Keys { ranks: [u64; key_peak_count] }

pub inline fn Keys.of(pattern: [ReferencePeak]) -> Keys {
  claim every place in 0..key_peak_count {
    if place < pattern.size {
      result.spacing(place) is some(spacing) and spacing == key_spacing(pattern, place)
    } else {
      result.spacing(place) is none
    }
  } by {
    key_is_a_peak(pattern, place)
  }

  var first = u64(0), second = u64(0), third = u64(0), fourth = u64(0)
  for at, peak in pattern {
    invariant first == key_rank(pattern[..at], 0) and second == key_rank(pattern[..at], 1)
    invariant third == key_rank(pattern[..at], 2) and fourth == key_rank(pattern[..at], 3)

    rank = (u64(peak.percent) << 32) | u64(peak.spacing)
    fourth = max(fourth, min(third, rank))
    third = max(third, min(second, rank))
    second = max(second, min(first, rank))
    first = max(first, rank)
  }

  Keys { ranks: [first, second, third, fourth] }
}

// The strongest is first. It's none if the pattern has too few peaks.
pub fn Keys.spacing(self, at: Int) -> Spacing? { Spacing.of(u32.wrap(try @ranks.get(at))) }

pub fn key_spacings(pattern: [ReferencePeak]) -> List<Spacing> {
  claim result.size == key_total(pattern)
  claim every place, spacing in result { spacing == key_spacing(pattern, place) }

  keys = Keys.of(pattern)
  var spacings = List<Spacing>()
  for at in 0..key_peak_count {
    if keys.spacing(at) is some(spacing) { spacings.push(spacing) }
  }

  spacings
}

pub spec fn total_percent(pattern: [ReferencePeak]) -> Int { pattern.sum(peak => peak.percent) }
