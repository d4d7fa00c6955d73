// Why a call was refused.
pub type Problem =
  | repeated_name(Text)
  | unknown_source(Text)
  | unknown_property(Text)
  | missing_level(source: Text, property: Text)
  | impossible_level(source: Text, property: Text)
  | bad_number(what: Text, number: F64)
  | bad_range(property: Text)
  | bad_size(Int)
  | negative_amount(Int)
  | overfull(excess: Int)
  | short_of_stock(lacking: Int)
  | empty_sample(sampled_at: Moment)
  | not_reported
  | old_count(source: Text)
  | bad_share(source: Text)
  | short_of_shares(lacking: Int)

pub Problem is Shown {
  fn text(self) -> Text {
    match self {
      :repeated_name(name) => "{name} is listed twice"
      :unknown_source(name) => "there's no source named {name}"
      :unknown_property(name) => "there's no property named {name}"
      :missing_level(source, property) => "{source} has no expected level of {property}"
      :impossible_level(source, property) =>
        "the {property} of {source} is outside its `possible` range"
      :bad_number(what, number) => "{what} can't be {number}"
      :bad_range(property) => "a range of {property} is backward, or has a limit that can't be used"
      :bad_size(size) => "a batch needs at least 1 unit, but this one would have {size}"
      :negative_amount(amount) => "an amount can't be negative, but this one is {amount}"
      :overfull(excess) => "the batch would be {excess.with_noun("unit", "units")} over its size"
      :short_of_stock(lacking) => "the stock is {lacking.with_noun("unit", "units")} short"
      :empty_sample(moment) => "the sample taken at {moment} would be of an empty mixer"
      :not_reported => "there's no such report to withdraw"
      :old_count(source) =>
        "this count of {source} is too old, so report it to the earlier batch, or count again"
      :bad_share(source) =>
        "the share of {source} is backward, or has an end that isn't from 0 to 1"
      :short_of_shares(lacking) =>
        "the stock is {lacking.with_noun("unit", "units")} short within the sources' shares"
    }
  }
}

// Numbers within this limit can be divided by each other and squared without overflowing a float.
pub const largest_number = 1e30

// Whether a number is safe to compute with. NaN and the infinities aren't.
pub fn is_usable(number: F64) -> Bool { number.abs() <= largest_number }

// Whether a number is positive, and safe to divide by.
pub fn is_divisor(number: F64) -> Bool { 1.0 / largest_number <= number <= largest_number }
