// Finds the best path, taking no notice of the bounds.
//
// A span's total fixes the weighted mean of its ratios. The difference between two neighboring
// means is a sum of the changes in the ratio, each multiplied by a "hat" that rises from 0 to 1
// across the first span and falls back across the second. The smallest changes that give every
// difference are a combination of the hats. Only neighboring hats overlap, so their heights come
// from a tridiagonal system. Each hat has its peak to itself, which keeps that system well
// conditioned whatever the weights are.

import math
import ./estimates { Estimate }
import ./float_error
import ./paths { FirmPath, FloatPath }
import ./problem { Problem }
import ./running_sum { RunningSum }
import ./tridiagonal { Row }

// Returns the path with its last step's ratio.
pub fn best_path(problem: Problem, weight_at: fn(Size) -> F64) -> FirmPath<Estimate> {
  proved require problem.is_sound()
  claim result.path.values.size == problem.size

  var weights = List.filled(problem.size, 0.0)
  for step in problem.start()..problem.end() { weights[step] = weight_at(step) }
  span_weights = problem.spans.map(span => math.exact_sum(weights[span.start..span.end]))
  (values, last_ratio) = best_values(problem, weights, span_weights)
  (errors, last_error) = float_error.estimate(problem, span_weights, weights)
  latest = Estimate { value: last_ratio, error: last_error }
  FirmPath { path: FloatPath { values, errors }, end: problem.end(), latest }
}

// Returns the path's values, and its last ratio. `span_weights` has the sum of the weights in each
// span.
fn best_values(problem: Problem, weights: [F64], span_weights: [F64]) -> (List<F64>, F64) {
  proved require problem.is_sound() and weights.size == problem.size
  proved require span_weights.size == problem.spans.size
  claim result.0.size == problem.size

  // This is what the offsets leave of each total.
  rests = problem.spans.map(span => {
    offsets = problem.offsets else return span.total
    span.total - math.exact_sum(offsets[span.start..span.end])
  })

  heights = tridiagonal.solve(hat_equations(problem, weights, span_weights, rests))
  var values = List.filled(weights.size, 0.0), last_ratio = 0.0
  for at, span in problem.spans {
    falling = if at > 0 { heights[at - 1] } else { 0.0 }
    rising = if at < heights.size { heights[at] } else { 0.0 }
    own_weights = weights[span.start..span.end]
    for step, ratio in ratios(own_weights, span_weights[at], falling, rising, rests[at]) {
      values[span.start + step] = own_weights[step] * ratio
      last_ratio = ratio
    }
  }

  if problem.offsets is some(offsets) {
    for step in problem.start()..problem.end() { values[step] += offsets[step] }
  }

  (values, last_ratio)
}

// Returns an equation for each boundary between two spans, whose unknown is the height of its hat.
fn hat_equations(problem: Problem, weights: [F64], span_weights: [F64], rests: [F64]) -> List<Row> {
  proved require problem.is_sound() and weights.size == problem.size
  proved require span_weights.size == rests.size == problem.spans.size
  claim result.size == max(problem.spans.size - 1, 0)

  spans = problem.spans
  var rows = List<Row>()
  rows.reserve(spans.size)
  for at, span in spans {
    own_weights = weights[span.start..span.end]
    mean_ratio = rests[at] / span_weights[at]
    shares = splits(own_weights, span_weights[at])
    if at > 0 {
      edit row = rows[at - 1]
      row.diagonal += math.sum_of(shares, split => split.after * split.after)
      row.next = math.sum_of(shares, split => split.before * split.after)
      row.target += mean_ratio - problem.rise(at)
    }

    if at + 1 < spans.size {
      // The 1 is the hat's peak, at the change from this span to the next.
      diagonal = 1.0 + math.sum_of(shares, split => split.before * split.before)
      rows.push(Row { diagonal, next: 0.0, target: -mean_ratio })
    }
  }

  rows
}

// The shares of a span's weight on the two sides of a change. These are the values there of the
// rising hat and the falling one.
data Split { before: F64, after: F64 }

fn Split.change(self, falling: F64, rising: F64) -> F64 { rising * @before + falling * @after }

// Returns a Split for each pair of neighboring steps in a span. Each side is added up separately,
// since `1 - before` would lose a tiny share.
fn splits(weights: [F64], span_weight: F64) -> List<Split> {
  require not weights.is_empty()

  var shares = List.filled(weights.size - 1, Split { before: 0.0, after: 0.0 })
  var before = RunningSum(), after = RunningSum()
  for at in 0..shares.size {
    before.add(weights[at])
    shares[at].before = before.value() / span_weight
  }

  for at in reverse 0..shares.size {
    after.add(weights[at + 1])
    shares[at].after = after.value() / span_weight
  }

  shares
}

// Returns the ratios in one span, given the heights of the hats that fall and rise across it.
fn ratios(weights: [F64], span_weight: F64, falling: F64, rising: F64, total: F64) -> List<F64> {
  require not weights.is_empty()

  // This works outward from the heaviest step, where an error in the ratio would cost the most.
  heaviest = weights.find_max_by(weight => weight) else never
  shares = splits(weights, span_weight)
  var found = List.filled(weights.size, 0.0)
  var later = RunningSum(), earlier = RunningSum()
  for at in heaviest..shares.size {
    later.add(shares[at].change(falling, rising))
    found[at + 1] = later.value()
  }

  for at in reverse 0..heaviest {
    earlier.add(shares[at].change(falling, rising))
    found[at] = -earlier.value()
  }

  base = (total - math.exact_dot(weights, found)) / span_weight
  for edit ratio in found { ratio += base }
  found
}
