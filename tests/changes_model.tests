// Makes any list of changes in one call of `next`, and compares that with a plain list. The claims
// say what a next batch holds, but not when it's accepted or how its sources are ordered.
import blend { Batch, Change, Level, Range, Source }
import ./kit/kalman { Kalman }
import ./kit/mill { ingredient, minute, new_batch }

// With so few names, a list often changes the same source several times. The last isn't in use yet.
type Name = corn | soy | bran | peas
type Step = cost(Name, u8) | stock(Name, u8) | makeup(Name) | drop(Name) | add(Name)
type Steps = List<Step> where it.size <= 8

// A source that the next batch should have. `lot` is its position in the first batch, until its
// material is replaced.
data Entry { source: Source, lot: Int? }

const fresh_makeup: List<Level> = [Level("protein", 30.0, 3.0)]

// Returns a batch whose assays link all its sources, with their entries and a filter of those
// assays.
fn assayed_batch() -> (Batch, List<Entry>, Kalman) {
  sources = [
    ingredient("corn", 1.0, [(8.0, 1.0)]),
    ingredient("soy", 3.0, [(48.0, 2.0)]),
    ingredient("bran", 2.0, [(15.0, 1.5)]),
  ]
  var batch = new_batch(1000, sources, [Range {}])
  var filter = Kalman(sources.map(source => source.makeup[0])), mixer = [0, 0, 0]
  for time, (source, amount, value) in [(2, 100, 16.0), (0, 300, 9.0), (1, 200, 23.0)] {
    batch.add(sources[source].name, amount, minute(time))
    mixer[source] += amount
    batch.assay(minute(time + 1), [Level("protein", value, 0.5)])
    filter.measure(mixer, Level("protein", value, 0.5))
  }

  entries = List.filled_by(3, i => Entry {
    source: Source { ..sources[i], stock: 1000 - mixer[i] },
    lot: i,
  })

  (batch, entries, filter)
}

fn new_source(name: Name) -> Source {
  Source { name: name.name, cost: 0.5, stock: 77, makeup: fresh_makeup }
}

fn change_for(step: Step) -> Change {
  match step {
    :cost(name, cost) => :cost(name.name, F64(cost))
    :stock(name, amount) => :stock(name.name, amount)
    :makeup(name) => :makeup(name.name, fresh_makeup)
    :drop(name) => :drop(name.name)
    :add(name) => :add(new_source(name))
  }
}

// Returns false, and changes nothing, if the step should be refused.
fn take_step(edit entries: List<Entry>, step: Step) -> Bool {
  name = match step {
    :cost(named, _) | :stock(named, _) | :makeup(named) | :drop(named) | :add(named) => named
  }

  i = entries.find_where(entry => entry.source.name == name.name) else {
    if step is :add(_) { entries.push(Entry { source: new_source(name), lot: none }) }
    return step is :add(_)
  }

  match step {
    :cost(_, cost) => entries[i].source.cost = F64(cost)
    :stock(_, amount) => entries[i].source.stock = amount
    :makeup(_) => entries[i] = Entry {
      source: Source { ..entries[i].source, makeup: fresh_makeup },
      lot: none,
    }
    :drop(_) => _ = entries.remove(i)
    :add(_) => return false
  }

  true
}

test "any list of changes leaves each bin with its own numbers, in order" (steps: Steps) {
  (earlier, first_entries, filter) = assayed_batch()
  var entries = copy first_entries, changes = List<Change>()
  for step in steps {
    if not take_step(edit entries, step) {
      refused = changes + [change_for(step)]
      if step is :add(name) {
        expect earlier.next(500, refused) fails :repeated_name(name.name)
      } else {
        expect earlier.next(500, refused) fails :unknown_source(_)
      }

      continue
    }

    changes.push(change_for(step))
    sources = earlier.next(500, changes).sources()
    expect sources.size == entries.size
    for i, Entry { source, lot } in entries {
      expect Source { ..sources[i], makeup: source.makeup } == source
      if lot is some(first) {
        expect sources[i].makeup[0].value.is_near(filter.means[first], 1e-9)
        expect sources[i].makeup[0].uncertainty.is_near(
          filter.covariance[first][first].sqrt(),
          1e-9,
        )
      } else {
        expect sources[i].makeup == fresh_makeup
      }
    }
  }
}
