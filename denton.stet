// Spreads totals over periods of uneven length into a smooth finer series of whole numbers, by
// Denton benchmarking.
//
// Time is counted in steps, such as days or months, from 0 at the start of the first period. Each
// period begins where the one before it ends.

pub module

must not panic

part spread/checks, spread/placing, spread/unrounded, spread/whole_numbers
part spread/definitions, spread/wording

import ./bounds { Bounds }

// A run of `length` steps, whose values have to add up to `total`.
pub data Period { length: Int, total: Int }

// Returns the series that best preserves the indicator's movements, while its values add up to each
// period's total. The indicator has a value for each step. With none, the series is as level as it
// can be.
//
// `frozen` is the history that's been published, from step 0 on. It may end partway through a
// period. The series begins with those values, and carries on smoothly from the last of them.
// That was rounded, so its steady value is used instead if it's less than 1 away. Where carrying
// on would make later figures swing, a proportional series starts afresh. README.md has both rules.
//
// `unfinished` is the number of steps after the last period, which have no total yet. They keep the
// latest ratio to the indicator, or the latest difference from it. If the last period is frozen in
// part, they keep its overall ratio or difference.
//
// No value that isn't frozen is below `floor` or above `ceiling`. The benchmarked values are the
// best that those allow, and a provisional one is cut to the bound that it would pass.
//
// Each provisional value then becomes the nearest multiple of `grain` inside the bounds, if there
// is one. A tie goes away from zero.
pub fn spread(
  periods: [Period],
  indicator: [F64]? = none,
  adjustment: Adjustment = :proportional,
  frozen: [Int] = [],
  unfinished: Int = 0,
  floor: Int? = none,
  ceiling: Int? = none,
  grain: Int = 1,
) -> Series fails Refusal {
  // The terms in these claims are defined in spread/definitions.stet.
  spec input = Input { periods, indicator, frozen, unfinished, floor, ceiling, grain }

  // A series meets every total, keeps the frozen values and the bounds, and is labeled truly.
  claim if succeeds {
    result.values.size == result.statuses.size == input.steps()
      and meets_totals(result.values, periods)
      and begins_with(result.values, frozen)
      and are_between(result.values[frozen.size..], floor, ceiling)
      and are_marked_truly(result.statuses, periods, frozen)
      and is_called_for(result.method, indicator, adjustment)
  }

  // Input with a fault is refused, and a refusal is always for the right reason.
  claim if succeeds { input.has_no_fault() }
  claim if fails refusal { is_deserved(refusal, input) }

  // The grain only rounds the provisional values of a series that's found without it. A number is
  // too large only if the input or the unrounded path has a huge one, or if a grain has to round
  // one.
  claim if succeeds or fails :out_of_range {
    bounds = Bounds { floor, ceiling }
    path = find_path(periods, frozen, input.steps(), indicator, adjustment, bounds).0
    if succeeds {
      round_path(path, periods, frozen, bounds) returns plain
        and is_rounded_from(result.values, plain, input.firm_steps(), grain, bounds)
    } else if is_modest(path, periods, frozen) {
      grain > 1
        and round_path(path, periods, frozen, bounds) returns plain
        and has_huge(plain[input.firm_steps()..])
    }
  }

  finished = count_steps(periods)
  size = check_layout(finished, unfinished, indicator, frozen)
  if floor is some(least) and ceiling is some(most) and least > most {
    fail :floor_above_ceiling(least, most)
  }

  if grain < 1 { fail :grain_below_one(grain) }

  bounds = Bounds { floor, ceiling }
  check_frozen(frozen, periods)
  check_reach(frozen, periods, bounds)

  (path, method) = find_path(periods, frozen, size, indicator, adjustment, bounds)
  var values = round_path(path, periods, frozen, bounds)
  round_to_grain(edit values, max(frozen.size, finished), grain, bounds)
  Series {
    values,
    statuses: List.filled_by(size, step => status_at(step, frozen.size, finished)),
    method,
  }
}

// Which of an indicator's movements to preserve: its rates of growth, or its rises and falls. An
// additive indicator has to be in the same units as the totals.
pub type Adjustment = proportional | additive

// The fine series, with a value and a status for each step.
pub data Series { values: List<Int>, statuses: List<Status>, method: Method }

// Returns the values before the first provisional one. Once they've been published, pass them as
// `frozen`.
pub fn Series.firm_values(self) -> List<Int> {
  copy @values.first_items(@statuses.find(:provisional) else @statuses.size)
}

// How far a value can be relied on.
pub type Status =
  // It was passed in as published history.
  | frozen
  // Its period adds up to a total. Later totals may still reshape that period, until it's frozen.
  | benchmarked
  // It's in the unfinished period, and is only an extrapolation.
  | provisional

fn status_at(step: Int, frozen_steps: Size, finished_steps: Size) -> Status {
  if step < frozen_steps { return :frozen }
  if step < finished_steps { :benchmarked } else { :provisional }
}

// How a series was made.
pub type Method =
  | no_indicator
  | proportional
  | additive
  // Proportional adjustment was asked for, but the indicator isn't positive, first at this step.
  | additive_fallback(step: Int)

// Why the input couldn't be spread. Periods and steps are numbered from 0.
pub type Refusal =
  | empty_period(period: Int)
  | negative_unfinished
  | too_many_steps
  // There are steps to fill, but no total or frozen value says how large they are.
  | no_level
  | indicator_size(expected: Int, found: Int)
  | indicator_not_finite(step: Int)
  | too_many_frozen(steps: Int, frozen: Int)
  // Every step of this period is frozen, and the values don't add up to its total.
  | contradicted(period: Int, total: Int, frozen_sum: i128)
  | out_of_range
  | floor_above_ceiling(floor: Int, ceiling: Int)
  // The period's frozen values, with a bound for each of its other steps, put its total out of
  // reach.
  | below_floor(period: Int, total: Int, least: i128)
  | above_ceiling(period: Int, total: Int, most: i128)
  | grain_below_one(grain: Int)
