// The limit of 1e12 on an expected uncertainty, and what has to hold right up to it.
import blend { Batch, Change, Level, Range, Source }
import random
import ./kit/mill { corn, ingredient, known, minute, new_batch, sample, soy }

test "an expected uncertainty of over 1e12 is refused, wherever it's given" {
  (uncertainty, is_refused) = each((1e12, false), (1.000001e12, true))
  (vague, plain) = ([Level("protein", 8.0, uncertainty)], [Level("protein", 8.0, 1.0)])
  oats = ingredient("oats", 0.3, [(8.0, uncertainty)])
  changes: List<Change> = each(
    [:makeup("corn", vague)],
    [:makeup("corn", vague), :makeup("corn", plain)],
    [:add(oats)],
    [:add(oats), :drop("oats")],
  )

  var batch = new_batch(1000, [corn(), soy()])
  if is_refused {
    expect batch.next(1000, changes) fails :bad_number(_, _)
    expect batch.new_lot("corn", vague, minute(0)) fails :bad_number(_, _)
  } else {
    expect batch.next(1000, changes) succeeds
    expect batch.new_lot("corn", vague, minute(0)) succeeds
  }
}

test "a reading's uncertainty may be larger" {
  var batch = new_batch(1000, [corn(), soy()])
  batch.add("corn", 400, minute(0))
  sample(edit batch, 5, 7.0)
  before = known(batch)
  batch.assay(minute(6), [Level("protein", 20.0, 1e30)])
  expect known(batch) == before
}

// The assays settle corn, but not how the rest is split between soy and grains.
fn with_unknown_sources(uncertainty: F64) -> Batch {
  var batch = new_batch(200, [
    ingredient("corn", 0.20, [(8.0, uncertainty)]),
    Source { ..ingredient("soy", 0.45, [(46.0, uncertainty)]), drift: 0.3 },
    ingredient("grains", 0.21, [(27.0, uncertainty)]),
  ])

  batch.add("soy", 60, minute(0))
  batch.add("grains", 50, minute(10))
  sample(edit batch, 15, 35.0)
  batch.add("corn", 40, minute(20))
  sample(edit batch, 25, 28.0)
  batch
}

test "an uncertainty that's too large for the assays to settle is refused" {
  expect with_unknown_sources(each(1e20, 1e30)) fails :bad_number(_, _)
}

test "one unknown source's drift leaves another as the assays settled it" {
  batch = with_unknown_sources(1e12)
  expect known(each(batch, batch.next(200)))[0] == "corn 8.75 ± 0.465"
}

// There are too few assays to settle every source, which is when rounding error tells most.
fn expect_others_unmoved(edit rng: random.Rng, vague: F64) {
  levels = List.filled_by(rng.between(2, 6), _ => 5.0 + 40.0 * rng.float())
  sources = List.filled_by(levels.size, i => Source {
    ..ingredient("{i}", 1.0, [
      (levels[i] + rng.float(), if rng.chance(0.8) { vague } else { 1.0 }),
    ]),
    drift: if rng.chance(0.4) { 0.3 } else { 0.0 },
  })

  var batch = new_batch(1000, sources, [Range {}]) catch _ {
    expect vague > 1e12
    return
  }

  var content = 0.0
  for time in 0..rng.between(1, 5) {
    (source, amount) = (rng.below(levels.size), rng.between(20, 100))
    batch.add("{source}", amount, minute(time))
    content += F64(amount) * levels[source]
    if rng.chance(0.6) {
      sample(edit batch, time + 1, content / F64(1000 - batch.remaining()))
    }
  }

  later = batch.next(1000).sources()
  for i, source in batch.sources() {
    if source.drift > 0.0 { continue }

    (before, after) = (source.makeup[0], later[i].makeup[0])
    expect after.value.is_near(before.value, 1e-4 * before.uncertainty)
    expect after.uncertainty.is_near(before.uncertainty, 1e-4 * before.uncertainty)
  }
}

test "drift changes nothing of another source, for any uncertainty that's accepted" (seed: u32) {
  var rng = random.new(seed)
  vague = each(1e3, 1e9, 1e12, 1e15, 1e20, 1e30)
  for _ in 0..20 { expect_others_unmoved(edit rng, vague) }
}
