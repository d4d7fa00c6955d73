// Sources that are kept to their shares of the batch.
import blend { Batch, Level, Property, Range, Source }
import ./mill { feed, minute, missed, recipe_of }

const at_most = Range { high: 0.145 }
const at_least = Range { low: 0.035 }

fn formula(
  corn: Range = Range {},
  soy: Range = Range {},
  grains: Range = at_most,
  premix: Range = at_least,
) -> Batch {
  Batch(
    200,
    [Property { name: "protein", target: Range { low: 18.0, high: 20.0 } }],
    [
      Source { ..feed("corn", 0.20, 8.0, 1.0, 5000), share: corn },
      Source { ..feed("soy", 0.45, 46.0, 2.0, 5000), share: soy },
      Source { ..feed("grains", 0.21, 27.0, 2.0, 5000), share: grains },
      Source { ..feed("premix", 2.00, 0.0, 0.0, 5000), share: premix },
    ],
  )
}

const grains_makeup: List<Level> = [Level("protein", 27.0, 2.0)]

// It holds two lots of grains.
fn part_mixed() -> Batch {
  var batch = formula()
  for (source, amount) in [("corn", 50), ("grains", 20), ("premix", 2)] {
    batch.add(source, amount, minute(0))
  }

  batch.new_lot("grains", grains_makeup, minute(10))
  batch.add("grains", 5, minute(10))
  batch
}

fn shares(batch: Batch) -> List<Range> { batch.sources().map(source => source.share) }

test "a share carries over as it was given, even after a new lot or a fresh makeup" {
  given: List<Range> = [Range {}, Range {}, at_most, at_least]
  expect shares(part_mixed()) == given and shares(part_mixed().next(200).next(50)) == given
  expect shares(part_mixed().next(200, [:makeup("grains", grains_makeup)])) == given
}

test "a change replaces both ends of a share, in this batch and later ones" {
  batch = formula().next(200, [:share("grains", at_least), :share("premix", Range {})])
  expect shares(each(batch, batch.next(200))) == [Range {}, Range {}, at_least, Range {}]
}

test "a share that's backward, or has an end that isn't from 0 to 1, is refused" {
  share = each(
    Range { high: 15.0 },
    Range { low: -0.1 },
    Range { low: F64.nan() },
    Range { high: F64.nan() },
    Range { low: 0.3, high: 0.2 },
    Range { low: 1.1 },
    Range { high: -0.1 },
    Range { low: F64.infinity() },
    Range { high: -F64.infinity() },
  )

  peas = Source { ..feed("peas", 0.3, 22.0, 1.0), share }
  expect formula(soy: share) fails :bad_share("soy")
  expect formula().next(200, [:add(peas)]) fails :bad_share("peas")
  expect formula().next(200, [:share("soy", share)]) fails :bad_share("soy")
  expect formula().next(200, [:share("soy", share), :share("soy", at_most)]) fails :bad_share("soy")
}

test "a share may end at 0 or 1, and only a known source can be given one" {
  share = each(Range { high: 0.0 }, Range { low: 1.0 }, Range { low: 0.0, high: 1.0 })
  expect shares(formula().next(200, [:share("soy", share)]))[1] == share
  expect formula().next(200, [:share("oats", share)]) fails :unknown_source("oats")
}

fn off_share(batch: Batch) -> List<Text> { recipe_of(batch.plan()).off_share }

// Its protein is in range. Grains are of two lots, and their stock was counted between them.
fn finished(grains: Int, premix: Int) -> Batch {
  var batch = formula()
  batch.add("grains", 20, minute(0))
  batch.new_lot("grains", grains_makeup, minute(10))
  batch.count_stock("grains", 100, minute(10))
  for (source, amount) in [("premix", premix), ("grains", grains - 20), ("soy", 44)] {
    batch.add(source, amount, minute(10))
  }

  batch.add("corn", batch.remaining(), minute(20))
  batch
}

test "a share includes its ends, and counts every lot" {
  expect off_share(finished(29, 7)).is_empty()
  expect off_share(finished(30, 7)) == ["grains"] and off_share(finished(29, 6)) == ["premix"]
}

test "sources that are off their shares are named in order, and the plan is still on target" {
  batch = finished(30, 6)
  expect off_share(batch) == ["grains", "premix"] and missed(batch.plan()).is_empty()
}
