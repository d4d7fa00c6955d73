// What a batch passes on to the next one.

part of blend

// Returns the next batch's properties and sources, which are this one's with the changes made.
fn Batch.draft_after(self, changes: [Change]) -> Draft {
  // A makeup that wasn't renewed is the latest lot's. It's already in order, so checking it again
  // leaves it as it was.
  claim if succeeds {
    every source in result.sources {
      is_renewed(changes, source.name) or any i, each in @setup.sources {
        each.name == source.name and identical(@makeup_of(i), source.makeup)
      }
    }
  }

  claim if succeeds {
    every source in result.sources {
      is_renewed(changes, source.name) or is_in_order(source.makeup, result.properties)
    }
  }

  // Just the sources that weren't renewed keep what was learned of them.
  claim if succeeds {
    every position, source in result.sources {
      every each in @setup.sources {
        (result.position_of(each.name) == position)
          == (each.name == source.name and not is_renewed(changes, source.name))
      }
    }
  }

  latest = List.filled_by(@setup.sources.size, i => copy @makeup_of(i))
  var draft = Draft(@setup, @ledger.stock, latest)
  prove every name: Text {
    identical(source_named(draft.sources, name), @source_left(name))
  }

  draft.apply_all(changes)
  prove every source in draft.sources {
    identical(source_named(draft.sources, source.name), source)
  }

  draft
}

// The source that has this name, as it was given but with its latest lot and the stock that's left.
spec fn Batch.source_left(self, name: Str) -> Source? {
  i = try @setup.sources.find_where(source => source.name == name)
  Source { ..@setup.sources[i], stock: @ledger.stock[i], makeup: @makeup_of(i) }
}

// Returns all the evidence on each property, for the batch that's started from this draft.
fn Batch.evidence_for(self, draft: Draft, next: Setup) -> List<Evidence> {
  claim result.size == @earlier.size and every property, evidence in result {
    every position: Int {
      evidence.sampled.has(position) == any i, each in @setup.sources {
        draft.position_of(each.name) == position and @was_measured(i, property)
      }
    }
  }

  // Only each source's latest lot goes on.
  var positions = @setup.sources.map(source => draft.position_of(source.name))
  positions.grow_to(@lots.count(), none)
  samples = @samples()
  List.filled_by(@earlier.size, property => @carried(property, samples, positions, next))
}

// Returns all the evidence on one property, for a batch that has the lots at these positions.
fn Batch.carried(
  self,
  property: Size,
  samples: [Sample],
  positions: [Int?],
  next: Setup,
) -> Evidence {
  proved require property < @earlier.size and positions.size == @lots.count()
  proved require @are_matched(samples)
  claim every position: Int {
    result.sampled.has(position)
      == any i, each in positions { each == position and @was_measured(i, property) }
  }

  var evidence = @earlier_by_lot(property)
  expected = @lots.expected_levels(@setup, property)
  evidence.add(@setup.properties[property], expected, samples)
  evidence.renumber(@setup.properties[property], expected, positions)
  drifts = next.sources.map(source => source.drift)
  evidence.drift(@setup.properties[property].possible, next.expected_levels(property), drifts)
  evidence
}

// Returns the history of each of the next batch's sources.
fn Batch.histories_for(self, sources: [Source], changes: [Change]) -> List<History> {
  histories = extended(@histories, @ledger)
  sources.map(source => {
    if is_restocked(changes, source.name) { return History {} }
    i = @setup.sources.find_where(each => each.name == source.name) else return History {}
    histories[i]
  })
}
