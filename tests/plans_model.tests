// Compares a plan with every recipe of a small batch, each judged by its own predictions. Their
// uncertainties come from a Kalman filter.
import blend { Batch, Level, Property, Range, Source }
import random
import ./kit/judging { Verdict, all_recipes }
import ./kit/kalman { Kalman, fractions }
import ./kit/mill { amounts, minute, recipe_of }

// There's a filter for each property. A `replaced` source stands for a lot that's no longer listed.
data Trial {
  batch: Batch,
  properties: List<Property>,
  filters: List<Kalman>,
  mixer: List<Int>,
  replaced: Int? = none,
}

// Its range may be open at either end, narrow enough to cut its margin, or end where `possible`
// does.
fn any_property(edit rng: random.Rng, name: Str) -> Property {
  (low, width) = (2.0 + 4.0 * rng.float(), 5.0 * rng.float())
  targets = [
    Range { low },
    Range { high: low + 2.0 },
    Range { low, high: low + width },
    Range { low, high: low + width },
    Range { low: 0.0, high: low + 2.0 },
    Range { low, high: 10.0 },
  ]

  possible = if rng.chance(0.5) { Range { low: 0.0, high: 10.0 } } else { Range {} }
  Property { name, target: targets[rng.below(targets.size)], possible }
}

// Some levels are exact, and the others are known to between 0.03 and 3.
fn any_level(edit rng: random.Rng, property: Str) -> Level {
  uncertainty = if rng.chance(0.1) { 0.0 } else { 0.03 * F64.pow(100.0, rng.float()) }
  Level(property, 10.0 * rng.float(), uncertainty)
}

// It may be partly mixed and assayed, and may follow a batch that was.
fn any_trial(edit rng: random.Rng, source_count: Size, size: Int, shares: [Range] = []) -> Trial {
  properties = List.filled_by(rng.between(1, 3), i => any_property(edit rng, "{i}"))
  sources = List.filled_by(source_count, i => Source {
    name: "{i}",
    cost: rng.float(),
    stock: if i == 0 { 2 * size } else { rng.between(size / 2, 2 * size) },
    makeup: properties.map(each => any_level(edit rng, each.name)),
    share: shares.get(i) else Range {},
  })

  var batch = Batch(size, properties, sources), mixer = List.filled(source_count, 0)
  var filters = List.filled_by(properties.size, i => Kalman(sources.map(each => each.makeup[i])))
  for step in 0..rng.below(5) {
    (source, amount) = (rng.below(source_count), rng.between(1, size / 8))
    batch.add(sources[source].name, amount, minute(step))
    mixer[source] += amount
    for i, edit filter in filters {
      if rng.chance(0.4) { continue }

      value = filter.mean_of(fractions(mixer)) + rng.normal()
      reading = Level(properties[i].name, value, 0.02 + 0.5 * rng.float())
      batch.assay(minute(step + 1), [reading])
      filter.measure(mixer, reading)
    }

    if rng.chance(0.2) {
      (batch, mixer) = (batch.next(size), List.filled(source_count, 0))
    }
  }

  Trial { batch, properties, filters, mixer }
}

fn Trial.judge(self, sources: [Source], recipe: [Int], deviations: F64) -> Verdict {
  mix = fractions(List.filled_by(recipe.size, i => @mixer[i] + recipe[i]))
  var verdict = Verdict(sources, recipe)
  for p, Property { target, possible, .. } in @properties {
    var level = 0.0, strongest = 0.0
    for i, source in sources {
      level += mix[i] * source.makeup[p].value
      if @replaced != i { strongest = max(strongest, source.makeup[p].value.abs()) }
    }

    Range { low, high } = target
    unit = min(if low == 0.0 { max(strongest, 1e-30) } else { low.abs() }, high)
    uncertainty = max(@filters[p].variance_of(mix), 0.0).sqrt()
    verdict.add(target, possible, level, deviations * uncertainty, unit)
  }

  verdict
}

fn Trial.can_beat(self, recipe: [Int], deviations: F64) -> Bool {
  sources = @batch.sources()
  verdict = @judge(sources, recipe, deviations)
  all_recipes(amounts(@batch.stock()), @batch.remaining())
    .any(other => @judge(sources, other, deviations).is_better_than(verdict))
}

test "the best recipe of a few sources is found, and marked as the best" (seed: u32) {
  var rng = random.new(seed)
  (source_count, size) = each((2, 500), (3, 50), (4, 16), (5, 9))
  (trial, margin) = (any_trial(edit rng, source_count, size), [0.5, 2.0, 2.0, 4.0][rng.below(4)])
  recipe = recipe_of(trial.batch.plan(margin))
  expect not trial.can_beat(amounts(recipe.portions), margin)
  expect recipe.is_best
}

test "a search that's cut short marks no recipe as the best that can be beaten" (seed: u32) {
  var rng = random.new(seed)
  trial = any_trial(edit rng, 4, 16)
  recipe = recipe_of(trial.batch.plan(max_trials: each(1, 2, 5)))
  expect not (recipe.is_best and trial.can_beat(amounts(recipe.portions), 2.0))
}

// A share in whole percents, so that it can be judged without floats.
data Percents { low: Int, high: Int }

fn any_percents(edit rng: random.Rng) -> Percents {
  low = if rng.chance(0.3) { 0 } else { rng.below(60) }
  Percents { low, high: if rng.chance(0.3) { 100 } else { low + rng.below(30) } }
}

fn Percents.range(self) -> Range {
  Range {
    low: if @low == 0 { -F64.infinity() } else { F64(@low) / 100.0 },
    high: if @high == 100 { F64.infinity() } else { F64(@high) / 100.0 },
  }
}

// `lack` is how many units the sources would be under their leasts, in all.
data Keeping { lack: Int = 0, off_share: List<Text> = [] }

fn Keeping.rank(self) -> (Int, Int) { (@lack, @off_share.size) }

// Returns how well a recipe keeps the shares, or none if it takes a source past its most.
fn Trial.keeping(self, shares: [Percents], recipe: [Int]) -> Keeping? {
  size = @mixer.sum() + recipe.sum()
  var keeping = Keeping {}
  for i, Percents { low, high } in shares {
    total = @mixer[i] + recipe[i]
    if recipe[i] > 0 and 100 * total > high * size { return none }
    if not (low * size <= 100 * total <= high * size) { keeping.off_share.push("{i}") }
    keeping.lack += max((low * size).ceil_div(100) - total, 0)
  }

  keeping
}

test "no recipe keeps the shares better, and none that keeps them as well is better" (seed: u32) {
  var rng = random.new(seed)
  (source_count, size) = each((2, 200), (3, 50), (4, 20), (5, 9))
  shares = List.filled_by(source_count, _ => any_percents(edit rng))
  var trial = any_trial(edit rng, source_count, size, shares.map(share => share.range()))
  if rng.chance(0.3) {
    trial.batch.count_stock("1", rng.below(size / 2), minute(10))
  }

  allowed = all_recipes(amounts(trial.batch.stock()), trial.batch.remaining())
    .filter_map(other => trial.keeping(shares, other).map(keeping => (other, keeping)))

  best_rank = allowed.map(((_, keeping)) => keeping.rank()).min() else {
    expect trial.batch.plan() fails :short_of_shares(_)
    return
  }

  (sources, margin) = (trial.batch.sources(), [0.0, 2.0][rng.below(2)])
  recipe = recipe_of(trial.batch.plan(margin))
  own = trial.keeping(shares, amounts(recipe.portions)) else panic("it goes past a most")
  expect recipe.off_share == own.off_share and own.rank() == best_rank

  verdict = trial.judge(sources, amounts(recipe.portions), margin)
  for (other, keeping) in allowed {
    is_rival = keeping.rank() == best_rank and (recipe.is_best or keeping == own)
    expect not (is_rival and trial.judge(sources, other, margin).is_better_than(verdict))
  }

  // It's marked best unless it passes over a share that another recipe keeps.
  expect recipe.is_best
    == allowed.all(((_, keeping)) => { own.off_share.all(name => keeping.off_share.has(name)) })
}

// The trial's batch has the old lot as a fourth source, which runs out.
test "the best recipe is found when the mixer holds a lot that's been replaced" (seed: u32) {
  var rng = random.new(seed)
  properties = List.filled_by(rng.between(1, 3), i => any_property(edit rng, "{i}"))
  var sources = List.filled_by(4, i => Source {
    name: "{i}",
    cost: rng.float(),
    stock: if i == 3 { rng.between(1, 20) } else { 100 },
    makeup: properties.map(each => any_level(edit rng, each.name)),
  })

  var plain = Batch(50, properties, sources), mixer = [0, 0, 0, 0]
  var filters = List.filled_by(properties.size, i => Kalman(sources.map(each => each.makeup[i])))
  new_lot = replace(edit sources[0].makeup, sources[3].makeup)
  var refilled = Batch(50, properties, sources[..3])
  refilled.new_lot("0", new_lot, minute(1))
  for step in 0..rng.between(1, 4) {
    (source, amount) = if step == 0 { (3, sources[3].stock) } else { (rng.below(3), 5) }
    plain.add("{source}", amount, minute(step))
    refilled.add("{source % 3}", amount, minute(step))
    mixer[source] += amount
    for i, edit filter in filters {
      if rng.chance(0.6) { continue }

      reading = Level(properties[i].name, filter.mean_of(fractions(mixer)) + rng.normal(), 0.2)
      plain.assay(minute(step + 1), [reading])
      refilled.assay(minute(step + 1), [reading])
      filter.measure(mixer, reading)
    }
  }

  trial = Trial { batch: plain, properties, filters, mixer, replaced: 3 }
  recipe = recipe_of(refilled.plan())
  expect recipe.is_best and not trial.can_beat(amounts(recipe.portions) + [0], 2.0)
}

// No uncertainty can be over 1e12, so these trials shrink theirs by this much and grow the margin.
const shrinking = F64.pow(2.0, 60.0)

// The filter's own arithmetic couldn't bear an assay of these, so there's none.
fn vague_trial(seed: Int) -> Trial {
  var rng = random.new(seed)
  properties = List.filled_by(rng.between(1, 3), i => any_property(edit rng, "{i}"))
  sources = List.filled_by(4, i => Source {
    name: "{i}",
    cost: rng.float(),
    stock: rng.between(5, 10),
    makeup: properties.map(each => {
      level = any_level(edit rng, each.name)
      uncertainty = if rng.chance(0.4) { F64.pow(1e30, rng.float()) } else { level.uncertainty }
      Level { ..level, uncertainty: uncertainty / shrinking }
    }),
  })

  filters = List.filled_by(properties.size, i => Kalman(sources.map(each => each.makeup[i])))
  Trial { batch: Batch(10, properties, sources), properties, filters, mixer: [0, 0, 0, 0] }
}

fn expect_no_false_best(trial: Trial) {
  margin = 2.0 * shrinking
  recipe = recipe_of(trial.batch.plan(margin))
  expect not (recipe.is_best and trial.can_beat(amounts(recipe.portions), margin))
}

test "no recipe is wrongly marked as the best, however vague its sources are" (seed: u32) {
  expect_no_false_best(vague_trial(seed))
}

test "a pivot between two cuts that are all but the same doesn't hide a better recipe" {
  expect_no_false_best(vague_trial(90))
}

test "a cut that's too steep for the arithmetic doesn't hide a better recipe" {
  expect_no_false_best(vague_trial(100))
}
