// Runs any series of reports through a batch and through a plain diary, and checks the rules after
// each.
import blend { Batch, Level, Property, Range, Source }
import ./mill { amounts, minute, missed, recipe_of }

// With so few choices, reports often share a source or a moment.
type Which = Int where 0 <= it <= 2
type When = Int where 0 <= it <= 4
type Amount = Int where 0 <= it <= 12

data Entry { source: Which, amount: Amount, time: When }

type Step =
  | add(Entry)
  | withdraw(Which)
  | count(Entry)
  | assay(When, Which, Amount)
  | resize(Amount)

type Steps = List<Step> where it.size <= 20

const names = ["sand", "loam", "peat"]

const properties: List<Property> = [
  Property { name: "clay", target: Range { low: 4.0, high: 6.0 } },
  Property { name: "humus", target: Range { low: 5.0 } },
  Property { name: "salt", target: Range { high: 5.0 } },
]

fn soil(which: Int) -> Source {
  levels = [[1.0, 1.0, 4.0], [9.0, 4.0, 3.0], [2.0, 11.0, 8.0]][which]
  makeup = List.filled_by(3, i => Level(properties[i].name, levels[i], 1.0))
  Source { name: names[which], cost: F64(which), stock: 12, makeup }
}

data Diary {
  size: Int = 24,
  additions: List<Entry> = [],
  counts: List<Entry> = [],
  // When each sample was taken, and which property was read.
  samples: List<(Int, Int)> = [],
}

fn Diary.added(self, source: Int, from: Int, until: Int) -> Int {
  @additions
    .filter(each => each.source == source and from <= each.time < until)
    .sum(each => each.amount)
}

fn Diary.stock(self, source: Int) -> Int {
  counts = @counts.filter(each => each.source == source).sorted_by(each => each.time)
  latest = counts.last() else return 12 - @added(source, 0, 9)
  latest.amount - @added(source, latest.time, 9)
}

fn Diary.is_possible(self) -> Bool {
  @size >= max(1, @additions.sum(each => each.amount))
    and [0, 1, 2].all(source => @stock(source) >= 0)
    and @samples.all(sample => @additions.any(each => each.amount > 0 and each.time < sample.0))
}

// Writes a step in the diary whether or not it's possible, and reports it to the batch.
fn report(edit batch: Batch, edit diary: Diary, step: Step) {
  match step {
    :add(entry) => {
      diary.additions.push(entry)
      batch.add(names[entry.source], entry.amount, minute(entry.time))
    }
    :withdraw(position) => if position < diary.additions.size {
      entry = diary.additions.remove(position)
      batch.withdraw_addition(names[entry.source], entry.amount, minute(entry.time))
    }
    :count(entry) => {
      diary.counts.push(entry)
      batch.count_stock(names[entry.source], entry.amount, minute(entry.time))
    }
    :assay(time, property, value) => {
      diary.samples.push((time, property))
      batch.assay(minute(time), [Level(properties[property].name, F64(value), 0.2)])
    }
    :resize(amount) => {
      diary.size = 3 * amount
      batch.resize(3 * amount)
    }
  }
}

fn check_estimates(batch: Batch, diary: Diary) {
  for i, source in batch.sources() {
    for property, level in source.makeup {
      was_sampled = diary.samples.any(each => each.1 == property and diary.added(i, 0, each.0) > 0)
      if was_sampled {
        expect level.uncertainty < 1.0
      } else {
        expect level == soil(i).makeup[property]
      }
    }
  }
}

fn check_plan(batch: Batch, diary: Diary) {
  remaining = diary.size - diary.additions.sum(each => each.amount)
  if [0, 1, 2].sum(source => diary.stock(source)) < remaining {
    expect batch.plan() fails :short_of_stock(_)
    return
  }

  plan = batch.plan()
  advice = amounts(recipe_of(plan).portions)
  expect advice.sum() == remaining and [0, 1, 2].all(i => 0 <= advice[i] <= diary.stock(i))

  for p, property in properties {
    var level = 0.0
    for i, source in batch.sources() {
      level += source.makeup[p].value * F64(diary.added(i, 0, 9) + advice[i]) / F64(diary.size)
    }

    predicted = recipe_of(plan).predictions[p].value
    expect predicted.is_near(level, 1e-12)
    expect missed(plan).has(property.name)
      == (predicted < property.target.low or predicted > property.target.high)
  }
}

test "a batch agrees with a plain diary" (steps: Steps) {
  var batch = Batch(24, properties, [soil(0), soil(1), soil(2)]), diary = Diary {}
  for step in steps {
    var next = copy diary, is_taken = true
    report(edit batch, edit next, step) catch _ { is_taken = false }
    expect is_taken == next.is_possible()
    if is_taken { diary = next }

    expect amounts(batch.stock()) == [0, 1, 2].map(source => diary.stock(source))
    check_estimates(batch, diary)
    check_plan(batch, diary)
  }
}
