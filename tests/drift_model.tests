// Random series of batches whose sources drift and are refilled, against a filter that keeps every
// level that any source has had.
import blend { Batch, Change, Level, Property, Range, Source }
import random
import ./kit/kalman { Kalman, expect_near, fractions }
import ./kit/mill { amounts, minute, recipe_of }

const size = 1000
const drifts = [0.0, 0.0, 0.2, 0.6, 0.95, 1.0]

// Each has every expected level in it.
const possibles: List<Range> = [
  Range {},
  Range { low: 0.0 },
  Range { low: 0.0, high: 10.0 },
  Range { low: 2.0, high: 8.0 },
]

// `level` is the position in the filter of what the bin now holds.
data Bin { name: Text, given: Level, drift: F64, level: Int }

// `ranges` has the range that each of the filter's levels was last in.
data Model {
  filter: Kalman = Kalman([]),
  ranges: List<Range> = [],
  assayed: Set<Int> = Set(),
  bins: List<Bin> = [],
  possible: Range,
}

data Lot { name: Text, given: Level, time: Int }

type Report =
  | add(name: Text, amount: Int, time: Int)
  | assay(reading: Level, time: Int)
  | lot(Lot)
  | withdraw(Lot)

// Some are known exactly, and some are on a limit.
fn any_level(edit rng: random.Rng) -> Level {
  Level("fat", (1.0 + 8.0 * rng.float()).clamp(2.0, 8.0), F64(rng.below(4)))
}

// It takes no account of the mix, so many are surprising, and push a level to its limit.
fn any_reading(edit rng: random.Rng) -> Level {
  Level("fat", 14.0 * rng.float() - 2.0, 0.2 + rng.float())
}

fn Model.add_level(edit self, given: Level) -> Int {
  @ranges.push(@possible)
  @filter.add(given)
}

fn any_start(edit rng: random.Rng) -> (Batch, Model) {
  var model = Model { possible: possibles[rng.below(possibles.size)] }
  for i in 0..rng.between(1, 4) {
    (given, drift) = (any_level(edit rng), drifts[rng.below(drifts.size)])
    level = model.add_level(given)
    model.bins.push(Bin { name: "bin {i}", given, drift, level })
  }

  fat = Property { name: "fat", target: Range { low: 4.0, high: 6.0 }, possible: model.possible }
  sources = model.bins.map(bin => {
    Source {
      name: bin.name,
      cost: rng.float(),
      stock: 1 << 20,
      makeup: [bin.given],
      drift: bin.drift,
    }
  })

  (Batch(size, [fat], sources), model)
}

// Moves on to the next batch, and returns the changes that it's started with.
fn Model.move_on(edit self, edit rng: random.Rng) -> List<Change> {
  var changes = List<Change>()
  if rng.chance(0.3) {
    @possible = possibles[rng.below(possibles.size)]
    changes.push(:possible("fat", @possible))
  }

  for i in 0..@bins.size {
    var bin = @bins[i]
    if rng.chance(0.2) {
      bin.drift = drifts[rng.below(drifts.size)]
      changes.push(:drift(bin.name, bin.drift))
    }

    if rng.chance(0.1) {
      bin.given = any_level(edit rng)
      bin.level = @add_level(bin.given)
      changes.push(:makeup(bin.name, [bin.given]))
    } else if bin.drift > 0.0 {
      if not @assayed.has(bin.level) { @ranges[bin.level] = Range {} }
      from = bin.level
      bin.level = @filter.add_drifted(from, bin.given, bin.drift)
      @ranges.push(@possible)
      if @assayed.has(from) { @assayed.add(bin.level) }
    } else {
      @ranges[bin.level] = @possible
    }

    @bins[i] = bin
  }

  changes
}

// Returns what's known of a mix that has these amounts of the filter's levels.
fn Model.known_of(self, likeliest: [F64], contents: [Int]) -> Level {
  mix = fractions(contents)
  var value = 0.0
  for i, fraction in mix { value += fraction * likeliest[i] }
  Level("fat", value, max(@filter.variance_of(mix), 0.0).sqrt())
}

// Checks the sources and the plan of a batch whose mixer has these amounts of the filter's levels.
fn Model.check(self, batch: Batch, mixer: [Int]) {
  likeliest = @filter.likeliest_within(@ranges)
  (sources, recipe) = (batch.sources(), recipe_of(batch.plan(max_trials: 1)))
  var finished = copy mixer
  for i, bin in @bins {
    alone = List.filled_by(mixer.size, level => if level == bin.level { 1 } else { 0 })
    expect_near(sources[i].makeup, [@known_of(likeliest, alone)])
    expect sources[i].drift == bin.drift
    expect @assayed.has(bin.level) or sources[i].makeup == [bin.given]
    finished[bin.level] += amounts(recipe.portions)[i]
  }

  expect_near(recipe.predictions, [@known_of(likeliest, finished)])
}

// Puts a report somewhere among the others, no earlier than `first`. Returns where.
fn insert_anywhere(
  edit rng: random.Rng,
  edit reports: List<Report>,
  take report: Report,
  first: Int,
) -> Int {
  position = rng.between(first, reports.size)
  reports.insert(position, report)
  position
}

// Makes the reports in any order that keeps the assays in theirs, and has no sample seem empty.
fn report_jumbled(
  edit rng: random.Rng,
  edit batch: Batch,
  additions: [Report],
  assays: [Report],
  lots: [Lot],
) {
  var reports = additions.first_items(1) + assays
  for addition in additions[min(1, additions.size)..] {
    _ = insert_anywhere(edit rng, edit reports, addition, 1)
  }

  for lot in lots {
    // One at the same moment that's reported first counts for nothing, like one that's withdrawn.
    var first = 0
    if rng.chance(0.3) {
      first = 1 + insert_anywhere(
        edit rng,
        edit reports,
        :lot(Lot { ..lot, given: any_level(edit rng) }),
        0,
      )
    }

    _ = insert_anywhere(edit rng, edit reports, :lot(lot), first)
    if rng.chance(0.3) {
      mistake = Lot { ..lot, given: Level("fat", 2.0 + rng.float(), 1.0), time: rng.between(-1, 6) }
      made = insert_anywhere(edit rng, edit reports, :lot(mistake), 0)
      _ = insert_anywhere(edit rng, edit reports, :withdraw(mistake), made + 1)
    }
  }

  for report in reports {
    match report {
      :add(name, amount, time) => batch.add(name, amount, minute(time))
      :assay(reading, time) => batch.assay(minute(time), [reading])
      :lot(lot) => batch.new_lot(lot.name, [lot.given], minute(lot.time))
      :withdraw(lot) => batch.withdraw_lot(lot.name, [lot.given], minute(lot.time))
    }
  }
}

// Partly fills a batch, with refills and assays on the way, and checks all that it says. The model
// follows them as they happen.
fn Model.mix_and_check(edit self, edit rng: random.Rng, edit batch: Batch) {
  var at_start = copy self, mixer = List.filled(@ranges.size, 0), surprises = List<(Level, F64)>()
  var additions = List<Report>(), assays = List<Report>(), lots = List<Lot>()
  for time in 0..rng.below(5) {
    if rng.chance(0.3) {
      (i, given) = (rng.below(@bins.size), any_level(edit rng))
      level = @add_level(given)
      @bins[i] = Bin { ..@bins[i], given, level }
      _ = at_start.add_level(given)
      mixer.push(0)
      lots.push(Lot { name: @bins[i].name, given, time })
    }

    (bin, amount) = (@bins[rng.below(@bins.size)], rng.between(1, 100))
    additions.push(:add(bin.name, amount, time))
    mixer[bin.level] += amount
    if rng.chance(0.3) { continue }

    reading = any_reading(edit rng)
    assays.push(:assay(reading, time + 1))
    @filter.measure(mixer, reading)
    for level, held in mixer {
      if held > 0 { @assayed.add(level) }
    }

    expected = at_start.known_of(at_start.filter.likeliest_within(at_start.ranges), mixer)
    spread = expected.uncertainty.hypot(reading.uncertainty)
    if (reading.value - expected.value).abs() > 4.0 * spread {
      surprises.push((reading, expected.value))
    }
  }

  report_jumbled(edit rng, edit batch, additions, assays, lots)
  @check(batch, mixer)
  found = batch.surprises()
  expect found.size == surprises.size
  for i, surprise in found {
    expect surprise.reading == surprises[i].0 and surprise.expected.is_near(surprises[i].1, 1e-6)
  }
}

test "estimates, predictions and surprises agree with a filter of every level" (seed: u32) {
  var rng = random.new(seed)
  var (batch, model) = any_start(edit rng)
  for _ in 0..5 {
    model.mix_and_check(edit rng, edit batch)
    batch = batch.next(size, model.move_on(edit rng))
  }
}

test "drift alone only fades what's known, and only of its own source" (seed: u32) {
  var rng = random.new(seed)
  var (batch, model) = any_start(edit rng)
  for _ in 0..3 {
    batch = batch.next(size, model.move_on(edit rng))
    model.mix_and_check(edit rng, edit batch)
  }

  drifting = rng.below(model.bins.size)
  drift = [1e-8, 1e-5, 0.01, 0.6, 0.999, 1.0][rng.below(6)]
  changes = List.filled_by(model.bins.size, i => {
    Change.drift(model.bins[i].name, if i == drifting { drift } else { 0.0 })
  })

  given = model.bins[drifting].given
  for _ in 0..8 {
    before = batch.sources().map(source => source.makeup[0])
    batch = batch.next(size, changes)
    for i, source in batch.sources() {
      level = source.makeup[0]
      kept = if i == drifting { (1.0 - drift * drift).sqrt() } else { 1.0 }
      expect level.value.is_near(given.value + kept * (before[i].value - given.value), 1e-9)
      expect before[i].uncertainty - 1e-12 <= level.uncertainty <= model.bins[i].given.uncertainty
      expect i == drifting or level.uncertainty.is_near(before[i].uncertainty, 1e-12)
    }
  }
}
