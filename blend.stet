// Adjusts a batch's recipe as it's mixed, so that the finished mix meets its target ranges. It
// learns each source's real makeup from assays of the mix, however late they arrive.
//
// This file has the public calls and their claims. Batch's private methods are in batch/.

pub module

part batch/carrying, batch/estimating, batch/planning

import ./inner/bounds { is_within }
import ./inner/change {
  Draft, is_acceptable, is_renewed, is_restocked, property_after, source_after, source_named,
}
import ./inner/history { History, comes_after, extended }
import ./inner/learning { Estimate, Evidence, Sample, is_measured }
import ./inner/ledger {
  Addition, Count, Ledger, added_before, added_since, is_since, is_withdrawn, mixed_before, units,
  without_last,
}
import ./inner/lots {
  LotAddition, Lots, Refill, is_inserted, is_last_withdrawn, lot_added, lot_added_before,
  lot_totals, lot_totals_before,
}
import ./inner/plan { is_frank, judge, recipe_in }
import ./inner/problem
import ./inner/rounding { stock_lacking }
import ./inner/search { best_within }
import ./inner/setup {
  Setup, checked_makeup, is_as_given, is_from, is_in_order, is_makeup, is_too_vague,
}
import ./inner/shares { keeps_mosts, keeps_shares, names_off_share, off_share, share_limits }
import ./inner/task { OwnMargin, Target, Task, floats, is_level_of_mix, sum_of_products }

pub type Change = change.Change
pub type Level = setup.Level
pub type Miss = plan.Miss
pub type Plan = plan.Plan
pub type Portion = plan.Portion
pub type Problem = problem.Problem
pub type Property = setup.Property
pub type Range = setup.Range
pub type Recipe = plan.Recipe
pub type Source = setup.Source

// A number of standard deviations.
pub type Margin = F64 where 0.0 <= it <= problem.largest_number

pub type Trials = Int where it >= 1

// A reading, and the level that its sample was expected to have.
pub data Surprise { sampled_at: Moment, reading: Level, expected: F64 }

data Assay { sampled_at: Moment, readings: List<Level> }

// One batch, from empty to full. Every list that it returns follows the order of its sources or its
// properties.
pub type Batch {
  // Its makeups are the opening lots', as the caller gave them. Revised ones would count `earlier`
  // twice.
  setup: Setup,
  // What the assays of earlier batches showed of each property.
  earlier: List<Evidence>,
  // When earlier batches last added and counted each source.
  histories: List<History>,
  ledger: Ledger,
  lots: Lots,
  assays: List<Assay>,
}
  claim @ledger.stock.size == @setup.sources.size and @earlier.size == @setup.properties.size
  claim @histories.size == @setup.sources.size and @lots.source_count == @setup.sources.size
  claim every refill in @lots.refills { is_in_order(refill.makeup, @setup.properties) }
  // There's always some material to explain an assay.
  claim every assay in @assays { mixed_before(@ledger.additions, assay.sampled_at) > 0 }
  // Each kind of report changes only its own part of the record.
  claim every method {
    identical(@setup, old @setup)
      and identical(@earlier, old @earlier)
      and @histories == old @histories
  }
  claim every method except [add, withdraw_addition] { @ledger.additions == old @ledger.additions }
  claim every method except [assay, withdraw_assay] { identical(@assays, old @assays) }
  claim every method except [count_stock, withdraw_count] {
    @ledger.counts == old @ledger.counts and @ledger.all_counts == old @ledger.all_counts
  }
  claim every method except [new_lot, withdraw_lot] { identical(@lots, old @lots) }
  claim every method except [resize] { @ledger.size == old @ledger.size }

// Starts an empty batch that's to hold `size` units. Use any unit, but the same one throughout.
pub fn Batch.new(size: Int, properties: [Property], sources: [Source]) -> Batch fails Problem {
  claim if succeeds {
    result.ledger.size == size
      and result.ledger.additions.is_empty()
      and result.lots.refills.is_empty()
      and identical(result.setup.properties, properties)
      and result.setup.sources.size == sources.size
      and every i, source in sources {
        is_as_given(result.setup.sources[i], source)
          and result.ledger.stock[i] == source.stock
          and result.ledger.counts[i].at is none
          and result.ledger.all_counts[i].size == 1
          and result.histories[i] == History {}
      }
  }

  claim if succeeds {
    result.assays.is_empty() and every evidence in result.earlier { evidence.sampled.is_empty() }
  }

  claim if succeeds {
    every source in sources { not is_too_vague(source.makeup) }
  }

  checked = Setup(properties, sources)
  stock = sources.map(source => units(source.stock))
  earlier = properties.map(_ => Evidence())
  histories = sources.map(_ => History {})
  Batch {
    setup: checked,
    earlier,
    histories,
    ledger: Ledger(size, stock),
    lots: Lots(sources.size),
    assays: [],
  }
}

// Starts an empty batch that's to hold `size` units, with all that's been learned so far and the
// stock that's left. Any changes are made to it in order, and then each source drifts. What's
// reported to this batch afterward doesn't reach the new one.
pub fn Batch.next(self, size: Int, changes: [Change] = []) -> Batch fails Problem {
  // Nothing in this batch's mixer can explain an assay of the new one.
  claim if succeeds {
    result.ledger.size == size
      and result.ledger.additions.is_empty()
      and result.assays.is_empty()
      and result.lots.refills.is_empty()
      and (every count in result.ledger.counts { count.at is none })
      and every counts in result.ledger.all_counts { counts.size == 1 }
  }

  // No change hides a mistake in an earlier one.
  claim if succeeds {
    every change in changes { is_acceptable(change) }
  }

  claim if succeeds and changes.is_empty() { result.ledger.stock == @ledger.stock }

  // It has just the sources that the changes leave. Each has the cost, stock, makeup, drift and
  // share that they last gave it, or else its own in this batch, with its latest lot's makeup.
  claim if succeeds {
    every name: Text {
      if source_after(changes, name, @source_left(name)) is some(wanted) {
        any i, source in result.setup.sources {
          is_as_given(source, wanted) and result.ledger.stock[i] == wanted.stock
        }
      } else {
        not result.setup.has_source(name)
      }
    }
  }

  claim if succeeds {
    result.setup.properties.size == @setup.properties.size
      and every i, property in @setup.properties {
        identical(result.setup.properties[i], property_after(changes, property))
      }
  }

  // What's known of a source's latest lot follows its name, unless it's added or given a fresh
  // makeup.
  claim if succeeds {
    every property, evidence in result.earlier {
      every position, source in result.setup.sources {
        evidence.sampled.has(position)
          == (not is_renewed(changes, source.name) and any i, each in @setup.sources {
            each.name == source.name and @was_measured(i, property)
          })
      }
    }
  }

  // What's known is measured from a source's expected levels, so those have to stay as they were.
  claim if succeeds {
    every source in result.setup.sources {
      is_renewed(changes, source.name) or any i, each in @setup.sources {
        each.name == source.name and identical(@makeup_of(i), source.makeup)
      }
    }
  }

  // A count has to be new enough for this batch and all before it, unless the stock is replaced.
  claim if succeeds {
    every position, source in result.setup.sources {
      every moment: Moment {
        result.histories[position].allows(moment)
          == (is_restocked(changes, source.name) or every i, each in @setup.sources {
            each.name != source.name
              or (@histories[i].allows(moment) and comes_after(moment, @ledger, i))
          })
      }
    }
  }

  draft = @draft_after(changes)
  var batch = Batch(size, draft.properties, draft.sources)
  batch.earlier = @evidence_for(draft, batch.setup)
  batch.histories = @histories_for(draft.sources, changes)
  batch
}

// Reports an amount that went into the mixer. Additions may be reported in any order.
pub fn Batch.add(edit self, source: Str, amount: Int, at: Moment) fails Problem {
  claim succeeds
    == (amount >= 0 and any i, each in @setup.sources {
      each.name == source and (old @ledger).has_room_for(i, amount, at)
    })

  claim if fails {
    identical(self, old self)
  } else {
    @ledger.additions.last() is some(recorded)
      and @ledger.additions == old @ledger.additions + [recorded]
      and @setup.sources[recorded.source].name == source
      and recorded.amount == amount
      and recorded.at == at
      and @remaining() == (old self).remaining() - amount
  }

  // Material that came after every sample can't be used to explain one.
  claim if every assay in @assays { assay.sampled_at <= at } {
    if (old self).estimates() returns before {
      if @estimates() returns after { identical(after, before) }
    }
  }

  @ledger.add(Addition { source: @setup.find_source(source), amount: units(amount), at })
}

// Reports the lab's readings for a sample, each with the lab's own uncertainty. Give the time that
// the sample was taken, and not the time that its results came back. An assay may cover just some
// of the properties, and assays may be reported in any order.
pub fn Batch.assay(edit self, sampled_at: Moment, readings: [Level]) fails Problem {
  claim succeeds == (@setup.can_use(readings) and mixed_before(@ledger.additions, sampled_at) > 0)
  claim if fails { identical(self, old self) } else { identical(@ledger, old @ledger) }
  claim if succeeds {
    identical(@assays, old @assays + [Assay { sampled_at, readings }])
  }

  @setup.check_readings(readings)
  check_not_empty(@ledger, sampled_at)
  @assays.push(Assay { sampled_at, readings })
}

// Reports that a source was refilled with a lot that's expected to have these levels. Its additions
// from that moment on are of the new lot, until its next. Lots may be reported in any order, and of
// those at one moment the last reported holds. The stock is unchanged, so count that too.
pub fn Batch.new_lot(edit self, source: Str, levels: [Level], at: Moment) fails Problem {
  claim succeeds == (@setup.has_source(source) and is_makeup(levels, @setup.properties))
  claim identical(@ledger, old @ledger)
  claim if fails {
    identical(self, old self)
  } else {
    any refill in @lots.refills {
      is_inserted(refill, old @lots.refills, @lots.refills)
        and @setup.sources[refill.source].name == source
        and is_from(refill.makeup, levels)
        and refill.at == at
    }
  }

  position = @setup.find_source(source)
  makeup = checked_makeup(source, levels, @setup.properties)
  @lots.add(Refill { source: position, makeup, at })
}

// Takes back an addition that was reported by mistake. Pass what was passed to `add`.
pub fn Batch.withdraw_addition(edit self, source: Str, amount: Int, at: Moment) fails Problem {
  spec before = old @ledger.additions
  spec was_reported = any each in before {
    (old @setup).sources[each.source].name == source and each.amount == amount and each.at == at
  }

  // One that was reported can be taken back, unless it's all that some sample held.
  claim succeeds
    == (was_reported and every assay in @assays {
      assay.sampled_at <= at or mixed_before(before, assay.sampled_at) > amount
    })

  claim if fails {
    identical(self, old self)
  } else {
    @remaining() == (old self).remaining() + amount and any i, each in @setup.sources {
      each.name == source
        and amount >= 0
        and is_withdrawn(Addition { source: i, amount, at }, before, @ledger.additions)
    }
  }

  var corrected = @ledger
  corrected.withdraw(Addition { source: @setup.find_source(source), amount: units(amount), at })
  for assay in @assays { check_not_empty(corrected, assay.sampled_at) }
  @ledger = corrected
}

// Takes back an assay that was reported by mistake. Pass what was passed to `assay`.
pub fn Batch.withdraw_assay(edit self, sampled_at: Moment, readings: [Level]) fails Problem {
  spec report = Assay { sampled_at, readings }

  claim succeeds == (old @assays).has(report)
  claim if fails {
    identical(self, old self)
  } else {
    is_withdrawn(report, old @assays, @assays) and identical(@ledger, old @ledger)
  }

  position = @assays.find(Assay { sampled_at, readings }) else fail Problem.not_reported
  _ = @assays.remove(position)
}

// Takes back a lot that was reported by mistake. Pass what was passed to `new_lot`. Its additions
// are then of the lot before it.
pub fn Batch.withdraw_lot(edit self, source: Str, levels: [Level], at: Moment) fails Problem {
  claim succeeds == any i, each in @setup.sources {
    each.name == source and any refill in old @lots.refills { refill.is_report_of(i, levels, at) }
  }

  claim identical(@ledger, old @ledger)
  claim if fails {
    identical(self, old self)
  } else {
    any i, each in @setup.sources {
      each.name == source and is_last_withdrawn(i, levels, at, old @lots.refills, @lots.refills)
    }
  }

  @lots.withdraw(@setup.find_source(source), levels, at)
}

// Reports how much of a source there was at some moment, as after a delivery or when a bin runs
// out. Additions from that moment on come out of this count. One that's older than the latest is
// ignored, unless the later ones are withdrawn. One is refused if an earlier batch added the source
// at or after its moment, or counted it later.
pub fn Batch.count_stock(edit self, source: Str, amount: Int, at: Moment) fails Problem {
  claim if fails { identical(self, old self) }
  claim if amount < 0 or not @setup.has_source(source) { fails }

  // The count replaces this source's, unless a later one is on record, and leaves the others alone.
  claim if amount >= 0 {
    every i, each in @setup.sources {
      before = old @ledger.counts[i]
      left = amount - added_since(@ledger.additions, i, at)
      if each.name != source {
        @ledger.counts[i] == before
      } else if not @histories[i].allows(at) {
        fails
      } else if not is_since(at, before.at) {
        succeeds and @ledger.counts[i] == before
      } else if left < 0 {
        fails
      } else {
        succeeds and @ledger.counts[i] == Count { amount, at } and @ledger.stock[i] == left
      }
    }
  }

  // It's kept on record, whether or not it's the latest.
  claim if succeeds {
    every i, each in @setup.sources {
      before = old @ledger.all_counts[i]
      @ledger.all_counts[i]
        == if each.name == source { before + [Count { amount, at }] } else { before }
    }
  }

  (position, counted) = (@setup.find_source(source), units(amount))
  if not @histories[position].allows(at) { fail Problem.old_count(source) }
  @ledger.count_stock(position, counted, at)
}

// Takes back a count that was reported by mistake. Pass what was passed to `count_stock`. The
// latest of the source's other counts then holds, or else its opening stock.
pub fn Batch.withdraw_count(edit self, source: Str, amount: Int, at: Moment) fails Problem {
  claim succeeds
    == (amount >= 0 and any i, each in @setup.sources {
      each.name == source and (old @ledger).can_withdraw_count(i, Count { amount, at })
    })

  claim if fails {
    identical(self, old self)
  } else {
    every i, each in @setup.sources {
      before = old @ledger.all_counts[i]
      @ledger.all_counts[i]
        == if each.name == source { without_last(Count { amount, at }, before) } else { before }
    }
  }

  @ledger.withdraw_count(@setup.find_source(source), units(amount), at)
}

// Changes the size of the finished batch. A larger one has more room to correct an error.
pub fn Batch.resize(edit self, size: Int) fails Problem {
  claim succeeds == (size >= 1 and size >= @ledger.additions.sum(each => each.amount))
  claim if fails { identical(self, old self) } else { @ledger.size == size }

  @ledger.resize(size)
}

// Returns a recipe for the rest of the batch: the cheapest that's predicted to meet every range, or
// else the one that comes closest. Where it can, it keeps each level inside its range by `margin`
// times the uncertainty that's predicted for it with this very recipe. `max_trials` limits how long
// the search goes on. The sources' shares come before all that, and it fails if the batch can't be
// filled without taking one past its most.
pub fn Batch.plan(self, margin: Margin = 2.0, max_trials: Trials = 1000) -> Plan fails Problem {
  spec advised = recipe_in(result).portions.map(portion => portion.amount)

  // It's refused just when there's no recipe within the stock that keeps to the most shares.
  claim if succeeds { keeps_mosts(advised, @setup.sources, @ledger) }
  claim every other: List<Int> {
    if keeps_mosts(other, @setup.sources, @ledger) { succeeds }
  }

  // If any recipe keeps the least shares too, this one does, and the search is over all that do.
  claim every other: List<Int> {
    if keeps_shares(other, @setup.sources, @ledger) {
      succeeds and keeps_shares(advised, @setup.sources, @ledger)
    }
  }

  claim before best_within(_, given, _) {
    every other: List<Int> {
      if keeps_shares(other, @setup.sources, @ledger) { is_within(other, given, @ledger.remaining) }
    }
  }

  // It names just the sources that this very recipe leaves outside their shares, in their order.
  claim if succeeds {
    recipe_in(result).off_share == names_off_share(@setup.sources, @ledger, advised)
  }

  // The amounts finish the batch exactly, and each is within its source's stock.
  claim if succeeds {
    advice = recipe_in(result).portions
    advice.size == @setup.sources.size
      and advice.sum(portion => portion.amount) + @ledger.additions.sum(each => each.amount)
        == @ledger.size
      and every i, portion in advice {
        portion.source == @setup.sources[i].name and 0 <= portion.amount <= @ledger.stock[i]
      }
  }

  // Each property has a prediction, and those that are out of range are named.
  claim if succeeds {
    is_frank(result, @setup.properties) and every i, property in @setup.properties {
      recipe_in(result).predictions[i].property == property.name
    }
  }

  // The search is told what's in the mixer, and the levels that the assays show.
  claim before best_within(given, _, _) { @is_posed_by(given, @estimates()) }

  // It takes each recipe's margins from the estimates that the predictions' uncertainties come
  // from.
  claim before best_within(given, _, _) { has_margins_of(given, @estimates(), margin) }

  // The predictions are for what's in the mixer together with this very recipe, at those levels.
  claim if succeeds {
    recipe = recipe_in(result)
    @are_predicted(recipe.predictions, @estimates(), recipe.portions.map(each => F64(each.amount)))
  }

  claim if succeeds {
    recipe = recipe_in(result)
    costs = @setup.sources.map(source => source.cost)
    identical(
      recipe.cost,
      sum_of_products(costs, recipe.portions.map(each => F64(each.amount)), costs.size),
    )
  }

  lacking = stock_lacking(@ledger.stock, @ledger.remaining)
  if lacking > 0 { fail Problem.short_of_stock(lacking) }

  limits = share_limits(@setup.sources, @ledger)
  estimates = @estimates()
  choice = @task(estimates, margin)
  found = best_within(choice, limits.bounds, max_trials)
  recipe = Recipe {
    portions: portions(@setup.sources, found.amounts),
    cost: choice.cost_of(floats(found.amounts)),
    predictions: @predictions(choice, estimates, floats(found.amounts)),
    is_best: found.is_best and not limits.has_passed_over,
    off_share: off_share(@setup.sources, @ledger, found.amounts),
  }

  prove identical(recipe.portions.map(each => F64(each.amount)), floats(found.amounts))
  judge(recipe, @setup.properties)
}

// Returns the sources as they're now known, with their latest lot's revised makeup and the stock
// that's left. These levels leave out how the sources' errors are linked, so start the next batch
// with `next`.
pub fn Batch.sources(self) -> List<Source> {
  claim result.size == @setup.sources.size and every i, source in result {
    given = @setup.sources[i]
    source.name == given.name
      and identical(source.cost, given.cost)
      and identical(source.drift, given.drift)
      and identical(source.share, given.share)
      and source.stock == @ledger.stock[i]
      and source.makeup.size == given.makeup.size
  }

  // Each level is the estimator's, and one that no assay measured is just as it was given.
  claim every i, source in result {
    every property, level in source.makeup {
      level.property == @setup.properties[property].name
        and identical(level.value, @estimates()[property].values[i])
        and (@was_measured(i, property) or identical(level, @makeup_of(i)[property]))
    }
  }

  estimates = @estimates()
  List.filled_by(@setup.sources.size, i => Source {
    ..@setup.sources[i],
    stock: @ledger.stock[i],
    makeup: estimates.map(estimate => estimate.level_in(i)),
  })
}

// Returns this batch's readings that are over four standard deviations from what was known when it
// began, in the order that they were reported. One may be a typing slip, a mislabeled sample or the
// wrong ingredient in a bin. They count like any other reading until they're withdrawn.
pub fn Batch.surprises(self) -> List<Surprise> {
  at_start = List.filled_by(@earlier.size, property => @estimate(property, []))
  var found = List<Surprise>()
  for i, sample in @samples() {
    for reading in sample.readings {
      property = @setup.properties.find_where(each => each.name == reading.property)
        else panic("an assay's properties are checked when it's reported")

      expected = at_start[property].contradicted_level(sample.contents, reading) else continue
      found.push(Surprise { sampled_at: @assays[i].sampled_at, reading, expected })
    }
  }

  found
}

// Returns how many units the batch still lacks.
pub fn Batch.remaining(self) -> Int {
  claim result == @ledger.size - @ledger.additions.sum(each => each.amount)

  @ledger.remaining
}

// Returns what's left of each source.
pub fn Batch.stock(self) -> List<Portion> {
  claim result.size == @setup.sources.size and every i, portion in result {
    count = @ledger.counts[i]
    portion.source == @setup.sources[i].name
      and portion.amount == count.amount - added_since(@ledger.additions, i, count.at)
  }

  portions(@setup.sources, @ledger.stock.map(left => Int(left)))
}

// Returns what a sample taken at this moment was drawn from, which is all that was added before it.
pub fn Batch.contents_at(self, moment: Moment) -> List<Portion> {
  claim result.size == @setup.sources.size and every i, portion in result {
    portion.source == @setup.sources[i].name
      and portion.amount == added_before(@ledger.additions, i, moment)
  }

  portions(@setup.sources, @ledger.contents_before(moment))
}

// Nothing could explain an assay of an empty mixer. Its time is wrong, or an addition is missing.
fn check_not_empty(amounts: Ledger, sampled_at: Moment) {
  if amounts.contents_before(sampled_at).sum() == 0 { fail Problem.empty_sample(sampled_at) }
}

fn portions(sources: [Source], amounts: [Int]) -> List<Portion> {
  require amounts.size == sources.size

  List.filled_by(sources.size, i => Portion { source: sources[i].name, amount: amounts[i] })
}
