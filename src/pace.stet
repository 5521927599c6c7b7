// How far a move has got in each of its frames.

// How many frames a step has.
pub type Count = Int where 1 <= it <= 10_000

pub type Easing = steady | ease | ease_in | ease_out

// `is_back` says that the move runs against its guides, from their second picture to their first.
pub data Pace { easing: Easing = :steady, is_back: Bool = false }

// A share of the way from the guides' first picture to their second. It's exact, so that a move and
// its reverse can't round differently.
pub data Share { part: Int, whole: Int }

// Returns where frame `k`, from 1, is in a move of `count` frames.
pub fn Pace.share(self, k: Int, count: Count) -> Share {
  require 1 <= k <= count

  // These are the easings' formulas at t = k / n.
  n = count + 1
  (done, whole) = match @easing {
    :steady => (k, n)
    :ease => (k * k * (3 * n - 2 * k), n * n * n)
    :ease_in => (k * k, n * n)
    :ease_out => (n * n - (n - k) * (n - k), n * n)
  }

  Share { part: if @is_back { whole - done } else { done }, whole }
}

// An F64 holds both numbers exactly, so only the division rounds.
pub fn Share.time(self) -> F64 { F64(@part) / F64(@whole) }

// A tie goes to the first picture.
pub fn Share.is_nearer_first(self) -> Bool { 2 * @part <= @whole }
