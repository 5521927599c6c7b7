// How far a move has got in each of its frames.

import ./counts { Count }

pub type Easing = steady | ease | ease_in | ease_out

// `is_back` says that the move runs against its guides, from their second picture to their first.
pub data Pace { easing: Easing = :steady, is_back: Bool = false }

// A share of the way from the guides' first picture to their second. It's exact, so that a move and
// its reverse can't round differently.
pub data Share { part: Int, whole: Int }

// Returns where frame `k`, from 1, is in a move of `count` frames.
pub fn Pace.share(self, k: Int, count: Count) -> Share {
  require 1 <= k <= count

  // A move never reaches or passes either pose, so neither is shown twice.
  claim 0 < result.part < result.whole
  claim if self == Pace {} { result.part == k and result.whole == count + 1 }

  // These are the easings' formulas at t = k / n.
  n = count + 1
  (done, whole) = match @easing {
    :steady => (k, n)
    :ease => (k * k * (3 * n - 2 * k), n * n * n)
    :ease_in => (k * k, n * n)
    :ease_out => (n * n - (n - k) * (n - k), n * n)
  }

  Share { part: if @is_back { whole - done } else { done }, whole }
}

// Each frame is further along than the one before.
pub proof fn never_turns_round(pace: Pace, k: Int, count: Count) {
  require 1 <= k < count

  spec (now, next) = (pace.share(k, count), pace.share(k + 1, count))
  claim now.whole == next.whole
  claim if pace.is_back { next.part < now.part } else { next.part > now.part }
}

// What an easing looks like when it's played in reverse.
spec fn reversed(easing: Easing) -> Easing {
  match easing {
    :ease_in => :ease_out
    :ease_out => :ease_in
    :steady | :ease => easing
  }
}

// A move back is at exactly the times of the opposite move, in reverse.
pub proof fn back_is_reverse(easing: Easing, k: Int, count: Count) {
  require 1 <= k <= count
  claim Pace { easing, is_back: true }.share(k, count)
    == Pace { easing: reversed(easing) }.share(count + 1 - k, count)
}

// An F64 holds both numbers exactly, so only the division rounds.
pub fn Share.time(self) -> F64 { F64(@part) / F64(@whole) }

// A tie goes to the first picture.
pub fn Share.is_nearer_first(self) -> Bool { 2 * @part <= @whole }
