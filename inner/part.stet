// The sets of recipes that the search looks in, and the ways to split one.
import ./bounds { Bounds }
import ./learning { weighted_sum }
import ./margins { Sizing }
import ./setup { Range }
import ./task { Score, Task }

// The recipes whose amounts are within some bounds, and whose tallies are within some spans. With
// these sizings, none of them scores better than `hope`.
pub data Part {
  bounds: List<Bounds>,
  spans: List<Range> = [],
  sizings: List<Sizing> = [],
  hope: Score,
  depth: Int,
}

// Returns the part with each of a target's two margins, with the favorite last.
pub fn Part.split_sizing(self, target: Int, favorite: Sizing) -> List<Part> {
  [Sizing.own, Sizing.widest].sorted_by(sizing => sizing == favorite).map(sizing => {
    var sizings = copy @sizings
    sizings[target] = sizing
    Part { ..self, sizings }
  })
}

// Returns the recipes on each side of a source's amount, with the favorite amount's side last.
pub fn Part.split_amount(self, task: Task, source: Int, amount: F64, favorite: Int) -> List<Part> {
  Bounds { low, high } = @bounds[source]
  below = amount.floor().to_int_clamped(low, high - 1)
  var sides = [Bounds { low, high: below }, Bounds { low: below + 1, high }]
  if favorite <= below { sides.reverse() }
  sides.filter_map(side => {
    var bounds = copy @bounds
    bounds[source] = side
    if can_total(bounds, task.remaining) { Part { ..self, bounds } } else { none }
  })
}

// Returns the first tally that these amounts leave plainly between two whole numbers in its span.
pub fn Part.fractional_tally(self, task: Task, tallies: [List<F64>], wanted: [F64]) -> Int? {
  List.filled_by(tallies.size, i => i).first_where(i => {
    value = weighted_sum(tallies[i], wanted)
    error = 1e-11 * F64(task.size) * tallies[i].sum(multiple => multiple.abs())
    @spans[i].has(value) and not value.is_near(value.round(), error)
  })
}

// Returns the recipes on each side of a tally's value, with the favorite value's side last.
pub fn Part.split_tally(self, tally: Int, value: F64, favorite: F64) -> List<Part> {
  Range { low, high } = @spans[tally]
  var sides = [Range { low, high: value.floor() }, Range { low: value.ceil(), high }]
  if favorite < value { sides.reverse() }
  sides.map(side => {
    var spans = copy @spans
    spans[tally] = side
    Part { ..self, spans }
  })
}

fn can_total(bounds: [Bounds], total: Int) -> Bool {
  bounds.sum(bound => i128(bound.low)) <= total <= bounds.sum(bound => i128(bound.high))
}
