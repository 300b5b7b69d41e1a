// What a method and a refusal print as.

part of denton

Method is Shown {
  fn text(self) -> Text {
    match self {
      :no_indicator => "smoothed with no indicator"
      :proportional => "proportional adjustment"
      :additive => "additive adjustment"
      :additive_fallback(step) =>
        "additive fallback, as the indicator isn't positive at step {step}"
    }
  }
}

Refusal is Shown {
  fn text(self) -> Text {
    match self {
      :empty_period(period) => "period {period} has to have at least one step"
      :negative_unfinished => "the unfinished period can't have a negative number of steps"
      :too_many_steps => "the series has more steps than a list can hold"
      :no_level => "an unfinished period needs a total or a frozen value before it"
      :indicator_size(expected, found) =>
        "the indicator's size is {found}, but should be {expected}"
      :indicator_not_finite(step) => "the indicator isn't a finite number at step {step}"
      :too_many_frozen(steps, frozen) =>
        "{frozen} values are frozen, but the series' size is {steps}"
      :contradicted(period, total, frozen_sum) =>
        "period {period} has a total of {total}, but its frozen values add up to {frozen_sum}"
      :out_of_range => "the series needs a number that's too large to represent"
      :floor_above_ceiling(floor, ceiling) =>
        "the floor of {floor} is above the ceiling of {ceiling}"
      :below_floor(period, total, least) =>
        "period {period} has a total of {total}, but the floor makes it at least {least}"
      :above_ceiling(period, total, most) =>
        "period {period} has a total of {total}, but the ceiling makes it at most {most}"
      :grain_below_one(grain) => "the grain is {grain}, but has to be at least 1"
    }
  }
}
