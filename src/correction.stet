// A revised depth scale, which takes an original measurement to its corrected depth.
import ./depth { Depth, meters }
import ./span { Interval, Span }

pub data Pair { measured: Depth, corrected: Depth }

pub type Correction { pub readonly pairs: List<Pair> }
  claim @pairs.size > 0
  claim every j in 0..@pairs.size {
    every i in 0..j { precedes(@pairs[i], @pairs[j]) }
  }

pub type BadPairs = empty | contradictory(Pair, Pair) | reversed(upper: Pair, lower: Pair)

pub fn BadPairs.message(self) -> Text {
  match self {
    :empty => "there are no pairs of depths"
    :contradictory(a, b) => "{meters(a.measured)} m is corrected to both {meters(a.corrected)} m"
      + " and {meters(b.corrected)} m"
    :reversed(upper, lower) => "the order would be reversed: {meters(upper.measured)} m goes to"
      + " {meters(upper.corrected)} m, but the deeper {meters(lower.measured)} m goes to"
      + " {meters(lower.corrected)} m"
  }
}

spec fn precedes(a: Pair, b: Pair) -> Bool {
  a == b or (a.measured < b.measured and a.corrected <= b.corrected)
}

spec fn keeps_order(pairs: [Pair]) -> Bool {
  every a in pairs {
    every b in pairs {
      if a.measured <= b.measured { a.corrected <= b.corrected }
    }
  }
}

// The pairs may come in any order.
pub fn Correction.new(pairs: [Pair]) -> Correction {
  claim succeeds == (pairs.size > 0 and keeps_order(pairs))
  claim if succeeds { is_permutation(result.pairs, pairs) }

  if pairs.is_empty() { fail BadPairs.empty }
  sorted = pairs.sorted_by(pair => pair.measured)
  for at in 1..sorted.size {
    invariant every j in 0..at {
      every i in 0..j { precedes(sorted[i], sorted[j]) }
    }

    (upper, lower) = (sorted[at - 1], sorted[at])
    if upper.measured == lower.measured and upper != lower {
      fail BadPairs.contradictory(upper, lower)
    }

    if upper.corrected > lower.corrected { fail BadPairs.reversed(upper, lower) }
  }

  Correction { pairs: sorted }
}

// Returns none if the corrected depth would be above the surface, or too large for an Int.
pub fn Correction.correct(self, measured: Depth) -> Depth? {
  below = @pairs.partition_point(pair => pair.measured <= measured)
  if below == 0 { return shift(@pairs[0], measured) }
  if below == @pairs.size { return shift(@pairs[below - 1], measured) }
  interpolate(@pairs[below - 1], @pairs[below], measured)
}

// Corrects each end by itself, and returns none if either has no corrected depth.
pub fn Correction.correct_span(self, measured: Span) -> Span? {
  claim (result is none) == (@correct(measured.top()) is none or @correct(measured.base()) is none)
  claim if result is some(corrected) { @takes(measured, corrected) }

  base = try @correct(measured.base())
  match measured {
    :single(_) => :single(base)
    :interval(interval) => :interval(Interval { top: try @correct(interval.top), base })
  }
}

// Whether each end of `corrected` is the depth that a single sample measured there would get.
pub spec fn Correction.takes(self, measured: Span, corrected: Span) -> Bool {
  corrected.kind() == measured.kind()
    and @correct(measured.top()) == corrected.top()
    and @correct(measured.base()) == corrected.base()
}

fn shift(nearest: Pair, measured: Depth) -> Depth? {
  Depth.of(try measured.checked_add(nearest.corrected - nearest.measured))
}

// Half a millimeter rounds to the deeper side.
fn interpolate(upper: Pair, lower: Pair, measured: Depth) -> Depth {
  require upper.measured <= measured < lower.measured, upper.corrected <= lower.corrected
  claim is_nearest_on_line(upper, lower, measured, result)
  claim upper.corrected <= result <= lower.corrected

  old_span = i128(lower.measured - upper.measured)
  new_span = i128(lower.corrected - upper.corrected)
  offset = i128(measured - upper.measured)
  upper.corrected + Int((offset * new_span + old_span / 2) / old_span)
}

// Whether `depth` is within half a millimeter of the straight line through the two pairs.
pub spec fn is_nearest_on_line(upper: Pair, lower: Pair, measured: Int, depth: Int) -> Bool {
  span = lower.measured - upper.measured
  error = (depth - upper.corrected) * span
    - (measured - upper.measured) * (lower.corrected - upper.corrected)
  -span < 2 * error <= span
}

pub proof fn samples_keep_their_order(correction: Correction, upper: Depth, lower: Depth) {
  require upper <= lower
  claim if correction.correct(upper) is some(a) and correction.correct(lower) is some(b) { a <= b }
}

pub proof fn pairs_are_met_exactly(correction: Correction, at: Size) {
  require at < correction.pairs.size
  claim correction.correct(correction.pairs[at].measured) == correction.pairs[at].corrected
}

pub proof fn depths_between_pairs_are_interpolated(
  correction: Correction,
  at: Size,
  measured: Depth,
) {
  require at + 1 < correction.pairs.size
  require correction.pairs[at].measured <= measured < correction.pairs[at + 1].measured
  claim correction.correct(measured) is some(depth)
    and is_nearest_on_line(correction.pairs[at], correction.pairs[at + 1], measured, depth)
}

pub proof fn depths_beyond_the_pairs_are_shifted(
  correction: Correction,
  measured: Depth,
  depth: Depth,
) {
  spec first = correction.pairs[0]
  spec last = correction.pairs[correction.pairs.size - 1]
  claim if measured < first.measured {
    (correction.correct(measured) == depth)
      == (depth - measured == first.corrected - first.measured)
  }

  claim if measured > last.measured {
    (correction.correct(measured) == depth) == (depth - measured == last.corrected - last.measured)
  }
}
