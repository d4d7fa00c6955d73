test "each problem says what's wrong" {
  cases: List<(Problem, Text)> = [
    (:repeated_name("fat"), "fat is listed twice"),
    (:unknown_source("oats"), "there's no source named oats"),
    (:unknown_property("ash"), "there's no property named ash"),
    (:missing_level("corn", "fat"), "corn has no expected level of fat"),
    (:impossible_level("corn", "fat"), "the fat of corn is outside its `possible` range"),
    (:bad_number("the cost of corn", F64.nan()), "the cost of corn can't be NaN"),
    (:bad_range("fat"), "a range of fat is backward, or has a limit that can't be used"),
    (:bad_size(0), "a batch needs at least 1 unit, but this one would have 0"),
    (:negative_amount(-2), "an amount can't be negative, but this one is -2"),
    (:overfull(1), "the batch would be 1 unit over its size"),
    (:short_of_stock(3), "the stock is 3 units short"),
    (
      :empty_sample(Moment.epoch()),
      "the sample taken at 1970-01-01T00:00:00.000Z would be of an empty mixer",
    ),
    (:not_reported, "there's no such report to withdraw"),
    (
      :old_count("soy"),
      "this count of soy is too old, so report it to the earlier batch, or count again",
    ),
    (:bad_share("soy"), "the share of soy is backward, or has an end that isn't from 0 to 1"),
    (:short_of_shares(3), "the stock is 3 units short within the sources' shares"),
  ]

  for (problem, text) in cases { expect "{problem}" == text }
}
