// How a batch's reports become an estimate of each lot.

part of blend

// Returns an estimate for each property.
fn Batch.estimates(self) -> List<Estimate> {
  // Each is made from the matched samples, and from what's known of its own property.
  claim result.size == @setup.properties.size and every i, estimate in result {
    identical(
      estimate,
      Estimate(
        @setup.properties[i],
        @lots.expected_levels(@setup, i),
        @samples(),
        @earlier_by_lot(i),
      ),
    )
  }

  // No assay is ever blamed on a lot that it didn't measure.
  claim every property, estimate in result {
    estimate.values.size == @lots.count() and every lot in 0..@lots.count() {
      identical(estimate.expected[lot], @makeup_of(lot)[property])
        and estimate.evidence.sampled.has(lot) == @was_measured(lot, property)
    }
  }

  samples = @samples()
  List.filled_by(@earlier.size, property => @estimate(property, samples))
}

// Returns one property's estimate, from its evidence in earlier batches and these samples.
fn Batch.estimate(self, property: Size, samples: [Sample]) -> Estimate {
  proved require property < @earlier.size

  expected = @lots.expected_levels(@setup, property)
  Estimate(@setup.properties[property], expected, samples, @earlier_by_lot(property))
}

// Matches each assay to the material that it was drawn from. It's worked out afresh each time, so
// an addition or a lot that's reported after the assay still counts if it came before the sample.
fn Batch.samples(self) -> List<Sample> {
  claim @are_matched(result)

  additions = @additions_by_lot()
  @assays.map(assay => Sample {
    contents: lot_totals_before(additions, @lots.count(), assay.sampled_at),
    readings: assay.readings,
  })
}

// Whether there's a sample for each assay, with just what was added of each lot before it.
spec fn Batch.are_matched(self, samples: [Sample]) -> Bool {
  samples.size == @assays.size and every i, sample in samples {
    identical(sample.readings, @assays[i].readings)
      and sample.contents.size == @lots.count()
      and every lot, amount in sample.contents {
        amount == lot_added_before(@additions_by_lot(), lot, @assays[i].sampled_at)
      }
  }
}

// Returns what earlier batches showed of one property, which is of the lots that this one opened
// with.
fn Batch.earlier_by_lot(self, property: Size) -> Evidence {
  proved require property < @earlier.size
  claim every lot: Int {
    result.sampled.has(lot) == @was_measured_earlier(lot, property)
  }

  var evidence = copy @earlier[property]
  opening: List<Int?> = List.filled_by(@setup.sources.size, source => @lots.lot_at(source, none))
  evidence.renumber(@setup.properties[property], @setup.expected_levels(property), opening)
  evidence
}

// Whether a lot's level is uncertain, and an assay of this batch or an earlier one has read it in a
// sample that was taken after some of the lot went in.
spec fn Batch.was_measured(self, lot: Int, property: Int) -> Bool {
  level = @makeup_of(lot)[property]
  @was_measured_earlier(lot, property)
    or (level.uncertainty > 0.0 and any assay in @assays {
      lot_added_before(@additions_by_lot(), lot, assay.sampled_at) > 0
        and any reading in assay.readings { reading.property == level.property }
    })
}

spec fn Batch.was_measured_earlier(self, lot: Int, property: Int) -> Bool {
  any source in @earlier[property].sampled {
    0 <= source < @setup.sources.size and @lots.lot_at(source, none) == lot
  }
}

fn Batch.makeup_of(self, lot: Size) -> [Level] { @lots.makeup_of(@setup, lot) }

fn Batch.additions_by_lot(self) -> List<LotAddition> { @lots.by_lot(@ledger.additions) }
