// What a batch tells the search, and what it predicts of the recipe that's found.

part of blend

fn Batch.task(self, estimates: [Estimate], deviations: F64) -> Task {
  proved require estimates.size == @setup.properties.size
  claim @is_posed_by(result, estimates) and has_margins_of(result, estimates, deviations)

  Task {
    size: @ledger.size,
    remaining: @ledger.remaining,
    added: lot_totals(@additions_by_lot(), @lots.count()),
    stock: @ledger.stock,
    costs: @setup.sources.map(source => source.cost),
    targets: List.filled_by(estimates.size, i => Target {
      levels: estimates[i].values,
      replaced: @lots.refills.size,
      range: @setup.properties[i].target,
      possible: @setup.properties[i].possible,
      margin: if deviations > 0.0 {
        OwnMargin { deviations, estimate: estimates[i] }
      } else {
        none
      },
    }),
  }
}

// Whether a task has this batch's amounts, costs and ranges, and these estimates' levels.
spec fn Batch.is_posed_by(self, task: Task, estimates: [Estimate]) -> Bool {
  task.size == @ledger.size
    and task.remaining == @ledger.remaining
    and task.stock == @ledger.stock
    and identical(task.costs, @setup.sources.map(source => source.cost))
    and task.added.size == @lots.count()
    and (every lot, amount in task.added { amount == lot_added(@additions_by_lot(), lot) })
    and task.targets.size == @setup.properties.size
    and estimates.size == @setup.properties.size
    and every i, target in task.targets {
      identical(target.levels, estimates[i].values)
        and target.replaced == @lots.refills.size
        and identical(target.range, @setup.properties[i].target)
        and identical(target.possible, @setup.properties[i].possible)
    }
}

// Whether each of a task's margins is this many standard deviations of its own property's estimate.
spec fn has_margins_of(task: Task, estimates: [Estimate], deviations: F64) -> Bool {
  task.targets.size == estimates.size and every i, target in task.targets {
    if target.margin is some(margin) {
      identical(margin.deviations, deviations) and identical(margin.estimate, estimates[i])
    } else {
      not (deviations > 0.0)
    }
  }
}

// Returns each property's level in the finished batch, if these amounts are added.
fn Batch.predictions(self, choice: Task, estimates: [Estimate], amounts: [F64]) -> List<Level> {
  proved require @is_posed_by(choice, estimates)
  claim @are_predicted(result, estimates, amounts)

  fractions = choice.fractions(amounts)
  List.filled_by(@setup.properties.size, i => Level {
    property: @setup.properties[i].name,
    value: choice.targets[i].level_in(fractions),
    uncertainty: estimates[i].uncertainty_of(fractions),
  })
}

// Whether these are the levels of a mix of all that's been added and these further amounts.
spec fn Batch.are_predicted(self, levels: [Level], estimates: [Estimate], amounts: [F64]) -> Bool {
  fractions = @finished_fractions(amounts)
  levels.size == @setup.properties.size
    and estimates.size == levels.size
    and every i, level in levels {
      is_level_of_mix(level.value, fractions, estimates[i].values, @setup.properties[i].target)
        and identical(level.uncertainty, estimates[i].uncertainty_of(fractions))
    }
}

// Each lot's fraction of the finished batch. The further amounts are of the sources' latest lots.
spec fn Batch.finished_fractions(self, amounts: [F64]) -> [F64] {
  range_list(0, @lots.count()).map(lot => {
    further = if lot < amounts.size { amounts[lot] } else { 0.0 }
    (F64(lot_added(@additions_by_lot(), lot)) + further) / F64(@ledger.size)
  })
}
