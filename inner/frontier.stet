// The parts that the search has yet to look in, and which of them comes next.
//
// It takes the most promising part, and dives from there toward the best recipe so far. That way
// the search keeps meeting whole recipes, even if it could never finish.
import ./margins { first_sizings }
import ./part { Part }
import ./setup { Range }
import ./task { Score, Task }

pub type Frontier { waiting: Heap<Part> = Heap(), diving: Part? = none }

// A dive that goes on for longer is probably drifting along recipes that are all but the same.
const longest_dive = 40

// Starts with one part, which holds every recipe.
pub fn Frontier.new(task: Task, tally_count: Size) -> Frontier {
  var frontier = Frontier {}
  frontier.put_off(Part {
    bounds: task.widest_bounds(),
    spans: List.filled(tally_count, Range {}),
    sizings: first_sizings(task),
    hope: Score { miss: 0.0, cost: -F64.max_value() },
    depth: 0,
  })

  frontier
}

// Goes on with a dive, or else returns the most promising part that could beat this score.
pub fn Frontier.next(edit self, rival: Score) -> Part? {
  if @diving.take() is some(part) { return part }
  while @waiting.pop(is_more_promising) is some(part) {
    if part.hope.beats(rival) { return part }
  }

  none
}

// Adds the sides of the part that was just split, and dives into the last of them.
pub fn Frontier.add(edit self, take sides: List<Part>) {
  if sides.last() is some(last) and last.depth % longest_dive != 0 { @diving = sides.pop() }
  for side in take sides { @put_off(side) }
}

fn Frontier.put_off(edit self, take part: Part) { @waiting.push(part, is_more_promising) }

// Among equals the deepest comes first, since it's nearest to a whole recipe.
fn is_more_promising(a: Part, b: Part) -> Bool {
  a.hope.beats(b.hope) or (not b.hope.beats(a.hope) and a.depth > b.depth)
}
