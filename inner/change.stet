// What may differ between one batch and the next.
import ./ledger { Units }
import ./problem { Problem }
import ./setup {
  Level, Property, Range, Setup, Source, check_drift, check_not_too_vague, check_share, is_share,
  is_too_vague,
}

pub type Change =
  | target(property: Text, range: Range)
  | possible(property: Text, range: Range)
  | cost(source: Text, cost: F64)
  // This also lets the source be counted at any moment, whatever earlier batches did with it.
  | stock(source: Text, amount: Int)
  // These two forget what was learned of that source, and of no other.
  | makeup(source: Text, levels: List<Level>)
  | drop(source: Text)
  // The new source goes last.
  | add(Source)
  // This applies to the step into the batch that it starts, and to later ones.
  | drift(source: Text, drift: F64)
  // This replaces both ends, so one that's left out is no longer a limit.
  | share(source: Text, range: Range)

// The next batch's properties and sources. Most of their numbers are checked when it's started.
pub type Draft {
  pub readonly properties: List<Property>,
  pub readonly sources: List<Source>,
  // A source that has one of these names isn't the one that earlier assays measured.
  pub readonly forgotten: Set<Text> = Set(),
}
  claim @properties.all_distinct(property => property.name)
  claim @sources.all_distinct(source => source.name)

// Starts from a batch's setup, with the stock that it has left and each source's latest makeup.
pub fn Draft.new(setup: Setup, stock: [Units], makeups: [List<Level>]) -> Draft {
  require stock.size == setup.sources.size and makeups.size == stock.size
  claim identical(result.properties, setup.properties) and result.forgotten.is_empty()
  claim result.sources.size == stock.size and every i, source in setup.sources {
    identical(result.sources[i], Source { ..source, stock: stock[i], makeup: makeups[i] })
  }

  sources = List.filled_by(stock.size, i => Source {
    ..setup.sources[i],
    stock: stock[i],
    makeup: makeups[i],
  })

  Draft { properties: copy setup.properties, sources }
}

// What some changes make of the source that has this name. It's none while there's no such source.
pub spec fn source_after(changes: [Change], name: Str, start: Source?) -> Source? {
  claim if result is some(source) and not is_renewed(changes, name) {
    start is some(first) and identical(source.makeup, first.makeup)
  }

  last = changes.last() else return start
  changed_source(last, name, source_after(changes[..changes.size - 1], name, start))
}

spec fn changed_source(change: Change, name: Str, before: Source?) -> Source? {
  if change is :add(added) and added.name == name { return added }
  source = try before
  match change {
    :cost(named, cost) if named == name => Source { ..source, cost }
    :stock(named, stock) if named == name => Source { ..source, stock }
    :makeup(named, makeup) if named == name => Source { ..source, makeup }
    :drift(named, drift) if named == name => Source { ..source, drift }
    :share(named, share) if named == name => Source { ..source, share }
    :drop(named) if named == name => none
    else => source
  }
}

// What some changes make of a property.
pub spec fn property_after(changes: [Change], start: Property) -> Property {
  claim result.name == start.name

  last = changes.last() else return start
  changed_property(last, property_after(changes[..changes.size - 1], start))
}

spec fn changed_property(change: Change, property: Property) -> Property {
  match change {
    :target(named, target) if named == property.name => Property { ..property, target }
    :possible(named, possible) if named == property.name => Property { ..property, possible }
    else => property
  }
}

// Whether some changes add a source of this name, or give it a fresh makeup.
pub spec fn is_renewed(changes: [Change], name: Str) -> Bool {
  any change in changes { renews(change, name) }
}

spec fn renews(change: Change, name: Str) -> Bool {
  match change {
    :makeup(named, _) => named == name
    :add(source) => source.name == name
    else => false
  }
}

// Whether some changes add a source of this name, or replace its stock.
pub fn is_restocked(changes: [Change], name: Str) -> Bool {
  changes.any(change => match change {
    :stock(named, _) => named == name
    :add(source) => source.name == name
    else => false
  })
}

pub spec fn source_named(sources: [Source], name: Str) -> Source? {
  sources.first_where(source => source.name == name)
}

// Whether a change has none of the mistakes that are refused even if a later one replaces them.
pub spec fn is_acceptable(change: Change) -> Bool {
  match change {
    :add(source) =>
      0.0 <= source.drift <= 1.0 and is_share(source.share) and not is_too_vague(source.makeup)
    :makeup(_, levels) => not is_too_vague(levels)
    :drift(_, drift) => 0.0 <= drift <= 1.0
    :share(_, share) => is_share(share)
    else => true
  }
}

// Makes the changes in order.
pub fn Draft.apply_all(edit self, changes: [Change]) {
  claim if succeeds {
    every change in changes { is_acceptable(change) }
  }

  claim if changes.is_empty() { identical(self, old self) }
  claim if succeeds {
    every name: Text {
      identical(
        source_named(@sources, name),
        source_after(changes, name, source_named(old @sources, name)),
      )
    }
  }

  claim if succeeds {
    @properties.size == old @properties.size and every i, property in @properties {
      identical(property, property_after(changes, old @properties[i]))
    }
  }

  // A source is forgotten just when it's gone, or another has taken its name.
  claim if succeeds and (old @forgotten).is_empty() {
    every source in old @sources {
      @forgotten.has(source.name)
        == (is_renewed(changes, source.name) or source_named(@sources, source.name) is none)
    }
  }

  for done, change in changes {
    invariant if (old @forgotten).is_empty() {
      every source in old @sources {
        @forgotten.has(source.name)
          == (is_renewed(changes[..done], source.name)
            or source_named(@sources, source.name) is none)
      }
    }

    @apply(change)
    check_at_once(change)
  }
}

// Refuses the mistakes that no later change may hide, which README.md gives as a bad drift, a bad
// share and an expected uncertainty that's over the limit. Setup.new checks those and all the rest
// in the finished draft, but it never sees a number that was replaced.
//
// The rest wait for that. A makeup has to, since a later change may widen `possible` to fit it. A
// bad cost, stock or range is accepted if a later change replaces it, as NOTES.md says.
fn check_at_once(change: Change) {
  claim succeeds == is_acceptable(change)

  match change {
    :add(source) => {
      check_drift(source.name, source.drift)
      check_share(source.name, source.share)
      check_not_too_vague(source.name, source.makeup)
    }
    :makeup(name, levels) => check_not_too_vague(name, levels)
    :drift(name, drift) => check_drift(name, drift)
    :share(name, share) => check_share(name, share)
    :target(_, _) | :possible(_, _) | :cost(_, _) | :stock(_, _) | :drop(_) => {}
  }
}

// Fails only if a name is unknown, or is added when it's in use.
fn Draft.apply(edit self, change: Change) {
  claim if succeeds {
    every name: Text {
      identical(
        source_named(@sources, name),
        changed_source(change, name, source_named(old @sources, name)),
      )
    }
  }

  claim if succeeds {
    @properties.size == old @properties.size and every i, property in @properties {
      identical(property, changed_property(change, old @properties[i]))
    }
  }

  claim if succeeds {
    every name: Text {
      if source_named(old @sources, name) is none {
        @forgotten.has(name) == (old @forgotten).has(name)
      } else {
        @forgotten.has(name)
          == ((old @forgotten).has(name)
            or renews(change, name)
            or source_named(@sources, name) is none)
      }
    }
  }

  match change {
    :target(name, range) => @properties[@find_property(name)].target = range
    :possible(name, range) => @properties[@find_property(name)].possible = range
    :cost(name, cost) => @sources[@find_source(name)].cost = cost
    :stock(name, amount) => @sources[@find_source(name)].stock = amount
    :makeup(name, levels) => {
      @sources[@find_source(name)].makeup = levels
      @forgotten.add(name)
    }
    :drop(name) => {
      _ = @sources.remove(@find_source(name))
      @forgotten.add(name)
    }
    :add(source) => {
      if @sources.any(each => each.name == source.name) { fail Problem.repeated_name(source.name) }
      @sources.push(source)
    }
    :drift(name, drift) => @sources[@find_source(name)].drift = drift
    :share(name, share) => @sources[@find_source(name)].share = share
  }
}

// Returns where a source of the earlier batch now is, unless what was learned of it is forgotten.
pub fn Draft.position_of(self, name: Str) -> Int? {
  if @forgotten.has(name) { none } else { @sources.find_where(each => each.name == name) }
}

fn Draft.find_property(self, name: Str) -> Size {
  @properties.find_where(each => each.name == name) else fail Problem.unknown_property(name)
}

fn Draft.find_source(self, name: Str) -> Size {
  @sources.find_where(each => each.name == name) else fail Problem.unknown_source(name)
}
