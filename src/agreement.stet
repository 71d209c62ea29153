// Decides whether the intervals between a spot's echoes can be believed.
import ./probe { Interval }

pub const tolerance_ps = 3000  // This is about 0.01 mm of aluminium.

// True if two different intervals are within 3 ns of each other.
pub spec fn two_agree(intervals: [Interval]) -> Bool {
  any second in 0..intervals.size {
    any first in 0..second { (intervals[first] - intervals[second]).abs() <= 3000 }
  }
}

// Returns the mean of the first two intervals that agree. Earlier echoes are stronger, so they're
// timed better.
pub fn agreed_interval(intervals: [Interval]) -> Interval? {
  claim (result is not none) == two_agree(intervals)

  // A stray interval never drags the answer away from the two that agree.
  claim if result is some(agreed) {
    any second in 0..intervals.size {
      any first in 0..second {
        (intervals[first] - agreed).abs() <= 1500 and (intervals[second] - agreed).abs() <= 1500
      }
    }
  }

  for second in 0..intervals.size {
    for first in 0..second {
      if (intervals[first] - intervals[second]).abs() <= tolerance_ps {
        return (intervals[first] + intervals[second]) / 2
      }
    }
  }

  none
}

test agreed_interval {
  []                          => none
  [500_000]                   => none
  [500_000, 503_000]          => 501_500
  [503_001, 500_000]          => none
  [500_000, 500_000, 500_000] => 500_000
  [500_000, 520_000, 501_000] => 500_500
  [520_000, 500_000, 501_000] => 500_500
  [500_000, 504_000, 508_000] => none
}
