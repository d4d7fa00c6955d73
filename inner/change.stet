// What may differ between one batch and the next.
import ./problem { Problem }
import ./setup { Level, Property, Range, Source }

pub type Change =
  | target(property: Text, range: Range)
  | possible(property: Text, range: Range)
  | cost(source: Text, cost: F64)
  | stock(source: Text, amount: Int)
  // These two forget what was learned of that source, and of no other.
  | makeup(source: Text, levels: List<Level>)
  | drop(source: Text)
  // The new source goes last.
  | add(Source)

// The next batch's properties and sources. Their numbers are checked when it's started.
pub data Draft {
  properties: List<Property>,
  sources: List<Source>,
  // A source that has one of these names isn't the one that earlier assays measured.
  forgotten: Set<Text> = Set(),
}

pub fn Draft.apply(edit self, change: Change) {
  match change {
    :target(name, range) => @properties[@find_property(name)].target = range
    :possible(name, range) => @properties[@find_property(name)].possible = range
    :cost(name, cost) => @sources[@find_source(name)].cost = cost
    :stock(name, amount) => @sources[@find_source(name)].stock = amount
    :makeup(name, levels) => {
      @sources[@find_source(name)].makeup = levels
      @forgotten.add(name)
    }
    :drop(name) => {
      _ = @sources.remove(@find_source(name))
      @forgotten.add(name)
    }
    :add(source) => {
      if @sources.any(each => each.name == source.name) { fail Problem.repeated_name(source.name) }
      @sources.push(source)
    }
  }
}

// Returns where a source of the earlier batch now is, unless what was learned of it is forgotten.
pub fn Draft.position_of(self, name: Str) -> Int? {
  if @forgotten.has(name) { none } else { @sources.find_where(each => each.name == name) }
}

fn Draft.find_property(self, name: Str) -> Size {
  @properties.find_where(each => each.name == name) else fail Problem.unknown_property(name)
}

fn Draft.find_source(self, name: Str) -> Size {
  @sources.find_where(each => each.name == name) else fail Problem.unknown_source(name)
}
