// What may differ between one batch and the next.
import ./problem { Problem }
import ./setup { Property, Range, Source }

pub type Change =
  | target(property: Text, range: Range)
  | possible(property: Text, range: Range)
  | cost(source: Text, cost: F64)
  | stock(source: Text, amount: Int)

// The next batch's properties and sources. Their numbers are checked when it's started.
pub data Draft { properties: List<Property>, sources: List<Source> }

pub fn Draft.apply(edit self, change: Change) {
  match change {
    :target(name, range) => @properties[@find_property(name)].target = range
    :possible(name, range) => @properties[@find_property(name)].possible = range
    :cost(name, cost) => @sources[@find_source(name)].cost = cost
    :stock(name, amount) => @sources[@find_source(name)].stock = amount
  }
}

fn Draft.find_property(self, name: Str) -> Size {
  @properties.find_where(each => each.name == name) else fail Problem.unknown_property(name)
}

fn Draft.find_source(self, name: Str) -> Size {
  @sources.find_where(each => each.name == name) else fail Problem.unknown_source(name)
}
