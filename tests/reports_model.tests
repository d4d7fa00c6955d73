// Runs any series of reports through a batch and through a plain diary, and checks the rules after
// each.
import blend { Batch, Level, Property, Range, Source }
import ./kit/kalman { Kalman }
import ./kit/mill { amounts, minute, missed, recipe_of }

// With so few choices, reports often share a source or a moment.
type Which = Int where 0 <= it <= 2
type When = Int where 0 <= it <= 4
type Amount = Int where 0 <= it <= 12

data Entry { source: Which, amount: Amount, time: When }
data Reading { time: When, property: Which, value: Amount }

type Step =
  | add(Entry)
  | withdraw(Which)
  | count(Entry)
  | withdraw_count(Which)
  | assay(Reading)
  | withdraw_assay(Which)
  | resize(Amount)

type Steps = List<Step> where it.size <= 20

const names = ["sand", "loam", "peat"]

const properties: List<Property> = [
  Property { name: "clay", target: Range { low: 4.0, high: 6.0 } },
  Property { name: "humus", target: Range { low: 5.0 } },
  Property { name: "salt", target: Range { high: 5.0 } },
]

fn soil(which: Int) -> Source {
  levels = [[1.0, 1.0, 4.0], [9.0, 4.0, 3.0], [2.0, 11.0, 8.0]][which]
  makeup = List.filled_by(3, i => Level(properties[i].name, levels[i], 1.0))
  Source { name: names[which], cost: F64(which), stock: 12, makeup }
}

data Diary {
  size: Int = 24,
  additions: List<Entry> = [],
  counts: List<Entry> = [],
  readings: List<Reading> = [],
}

fn Reading.level(self) -> Level { Level(properties[@property].name, F64(@value), 0.2) }

fn Diary.added(self, source: Int, from: Int, until: Int) -> Int {
  @additions
    .filter(each => each.source == source and from <= each.time < until)
    .sum(each => each.amount)
}

fn Diary.stock(self, source: Int) -> Int {
  counts = @counts.filter(each => each.source == source).sorted_by(each => each.time)
  latest = counts.last() else return 12 - @added(source, 0, 9)
  latest.amount - @added(source, latest.time, 9)
}

fn Diary.is_possible(self) -> Bool {
  @size >= max(1, @additions.sum(each => each.amount))
    and [0, 1, 2].all(source => @stock(source) >= 0)
    and @readings.all(
      reading => @additions.any(each => each.amount > 0 and each.time < reading.time)
    )
}

// Writes a step in the diary whether or not it's possible, and reports it to the batch.
fn report(edit batch: Batch, edit diary: Diary, step: Step) {
  match step {
    :add(entry) => {
      diary.additions.push(entry)
      batch.add(names[entry.source], entry.amount, minute(entry.time))
    }
    :withdraw(position) => if position < diary.additions.size {
      entry = diary.additions.remove(position)
      batch.withdraw_addition(names[entry.source], entry.amount, minute(entry.time))
    }
    :count(entry) => {
      diary.counts.push(entry)
      batch.count_stock(names[entry.source], entry.amount, minute(entry.time))
    }
    :withdraw_count(position) => if diary.counts.get(position) is some(entry) {
      last = diary.counts.find_last_where(each => each == entry) else panic("it's there")
      _ = diary.counts.remove(last)
      batch.withdraw_count(names[entry.source], entry.amount, minute(entry.time))
    }
    :assay(reading) => {
      diary.readings.push(reading)
      batch.assay(minute(reading.time), [reading.level()])
    }
    :withdraw_assay(position) => if position < diary.readings.size {
      reading = diary.readings.remove(position)
      batch.withdraw_assay(minute(reading.time), [reading.level()])
    }
    :resize(amount) => {
      diary.size = 3 * amount
      batch.resize(3 * amount)
    }
  }
}

fn check_estimates(batch: Batch, diary: Diary) {
  for i, source in batch.sources() {
    for property, level in source.makeup {
      was_sampled =
        diary.readings.any(each => each.property == property and diary.added(i, 0, each.time) > 0)
      if was_sampled {
        expect level.uncertainty < 1.0
      } else {
        expect level == soil(i).makeup[property]
      }
    }
  }
}

// Each reading is given to a filter with what the diary says was in the mixer at its time.
fn check_against_filter(batch: Batch, diary: Diary) {
  sources = batch.sources()
  for property in 0..3 {
    var filter = Kalman([0, 1, 2].map(i => soil(i).makeup[property]))
    for reading in diary.readings.filter(each => each.property == property) {
      filter.measure([0, 1, 2].map(i => diary.added(i, 0, reading.time)), reading.level())
    }

    // The filter doesn't know that a level can't be negative.
    is_possible = filter.means.all(mean => mean >= 0.0)
    for i, source in sources {
      level = source.makeup[property]
      expect level.uncertainty.is_near(filter.covariance[i][i].sqrt(), 1e-9)
      expect if is_possible {
        level.value.is_near(filter.means[i], 1e-9)
      } else {
        level.value >= 0.0
      }
    }
  }
}

// Returns the finished mix's levels, if these amounts are added.
fn Diary.finish(self, sources: [Source], advice: [Int]) -> List<F64> {
  var levels = List.filled(3, 0.0)
  for i, source in sources {
    fraction = F64(@added(i, 0, 9) + advice[i]) / F64(@size)
    for p, edit level in levels { level += source.makeup[p].value * fraction }
  }

  levels
}

// Each miss counts as a fraction of its range's limit that's nearest to 0.
fn total_miss(levels: [F64]) -> F64 {
  max(max(4.0 - levels[0], levels[0] - 6.0), 0.0) / 4.0
    + max(5.0 - levels[1], 0.0) / 5.0
    + max(levels[2] - 5.0, 0.0) / 5.0
}

// Tries every way to finish the batch, whatever is already in the mixer.
fn check_none_is_better(batch: Batch, diary: Diary, margin: F64) {
  plan = batch.plan(margin)
  (recipe, sources) = (recipe_of(plan), batch.sources())
  miss = total_miss(diary.finish(sources, amounts(recipe.portions)))
  for sand in 0..=diary.stock(0) {
    for loam in 0..=diary.stock(1) {
      peat = batch.remaining() - sand - loam
      if not (0 <= peat <= diary.stock(2)) { continue }

      other_miss = total_miss(diary.finish(sources, [sand, loam, peat]))
      expect miss <= other_miss + 1e-8
      if other_miss == 0.0 {
        expect plan is :on_target(_)
        expect margin > 0.0 or recipe.cost <= F64(loam + 2 * peat)
      }
    }
  }
}

fn check_plan(batch: Batch, diary: Diary) {
  remaining = diary.size - diary.additions.sum(each => each.amount)
  if [0, 1, 2].sum(source => diary.stock(source)) < remaining {
    expect batch.plan() fails :short_of_stock(_)
    return
  }

  plan = batch.plan()
  advice = amounts(recipe_of(plan).portions)
  expect advice.sum() == remaining and [0, 1, 2].all(i => 0 <= advice[i] <= diary.stock(i))

  for margin in [0.0, 2.0] { check_none_is_better(batch, diary, margin) }

  levels = diary.finish(batch.sources(), advice)
  for p, property in properties {
    predicted = recipe_of(plan).predictions[p].value
    expect predicted.is_near(levels[p], 1e-12)
    expect missed(plan).has(property.name)
      == (predicted < property.target.low or predicted > property.target.high)
  }
}

test "a batch agrees with a plain diary" (steps: Steps) {
  var batch = Batch(24, properties, [soil(0), soil(1), soil(2)]), diary = Diary {}
  for step in steps {
    var next = copy diary, is_taken = true
    report(edit batch, edit next, step) catch _ { is_taken = false }
    expect is_taken == next.is_possible()
    if is_taken { diary = next }

    expect amounts(batch.stock()) == [0, 1, 2].map(source => diary.stock(source))
    check_estimates(batch, diary)
    check_against_filter(batch, diary)
    check_plan(batch, diary)
  }
}
