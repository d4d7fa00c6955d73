// What a batch passes on to the next one.

part of blend

// The source that has this name, as it was given but with its latest lot and the stock that's left.
spec fn Batch.source_left(self, name: Str) -> Source? {
  i = try @setup.sources.find_where(source => source.name == name)
  Source { ..@setup.sources[i], stock: @ledger.stock[i], makeup: @makeup_of(i) }
}

// Returns all the evidence on one property, for a batch that has its lots at these positions.
fn Batch.carried(
  self,
  property: Size,
  samples: [Sample],
  positions: [Int?],
  next: Setup,
) -> Evidence {
  proved require property < @earlier.size and positions.size == @lots.count()
  proved require @are_matched(samples)
  claim every position: Int {
    result.sampled.has(position)
      == any i, each in positions { each == position and @was_measured(i, property) }
  }

  var evidence = @earlier_by_lot(property)
  expected = @lots.expected_levels(@setup, property)
  evidence.add(@setup.properties[property], expected, samples)
  evidence.renumber(@setup.properties[property], expected, positions)
  drifts = next.sources.map(source => source.drift)
  evidence.drift(@setup.properties[property].possible, next.expected_levels(property), drifts)
  evidence
}

// Returns the history of each of the next batch's sources.
fn Batch.histories_for(self, sources: [Source], changes: [Change]) -> List<History> {
  histories = extended(@histories, @ledger)
  sources.map(source => {
    if is_restocked(changes, source.name) { return History {} }
    i = @setup.sources.find_where(each => each.name == source.name) else return History {}
    histories[i]
  })
}
