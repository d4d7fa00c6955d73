// The amounts in a batch: what went in and when, what's still to come, and what's left in stock.
// A source is known here by its position in the setup.
import ./problem { Problem }

pub type Units = Int where it >= 0

pub data Addition { source: Size, amount: Units, at: Moment }

// How much of a source there was at some moment. The opening stock has no moment, and comes before
// everything.
pub data Count { amount: Units, at: Moment? }

pub type Ledger {
  pub readonly size: Units,
  pub readonly remaining: Units,
  pub readonly stock: List<Units>,
  // Each source's latest count.
  pub readonly counts: List<Count>,
  // Each source's opening stock, and then all its counts in the order that they were reported.
  pub readonly all_counts: List<List<Count>>,
  // These are in the order that they were reported, which may not be the order that they happened.
  pub readonly additions: List<Addition>,
}
  claim @size >= 1 and @remaining == @size - @additions.sum(addition => addition.amount)
  claim every addition in @additions { addition.source < @stock.size }
  // A source's stock is its latest count, less all that's been added since.
  claim @counts.size == @stock.size and every source, count in @counts {
    @stock[source] == count.amount - added_since(@additions, source, count.at)
  }
  claim @all_counts.size == @counts.size and every source, counts in @all_counts {
    counts.size > 0 and counts[0].at is none and is_latest(@counts[source], counts)
  }

// Whether none of these counts is later than this one, or at its moment and reported after it.
pub spec fn is_latest(count: Count, counts: [Count]) -> Bool {
  any i, each in counts {
    each == count and every j, other in counts {
      if j <= i { not is_older(count, other) } else { is_older(other, count) }
    }
  }
}

fn is_older(count: Count, other: Count) -> Bool {
  moment = other.at else return false
  if count.at is some(own) { own < moment } else { true }
}

// Checks an amount that came from a caller.
pub fn units(amount: Int) -> Units {
  claim if amount < 0 { fails } else { succeeds and result == amount }

  Units.of(amount) else fail Problem.negative_amount(amount)
}

pub fn Ledger.new(size: Int, take stock: List<Units>) -> Ledger {
  if size < 1 { fail Problem.bad_size(size) }
  counts = stock.map(amount => Count { amount, at: none })
  all_counts: List<List<Count>> = counts.map(count => [count])
  Ledger { size, remaining: size, stock, counts, all_counts, additions: [] }
}

pub fn Ledger.add(edit self, addition: Addition) {
  require addition.source < @stock.size

  claim succeeds == (old self).has_room_for(addition.source, addition.amount, addition.at)
  claim if fails {
    identical(self, old self)
  } else {
    @additions == old @additions + [addition]
      and @size == old @size
      and @counts == old @counts
      and @all_counts == old @all_counts
  }

  drawn = addition.drawn_from(@counts[addition.source])
  if addition.amount > @remaining { fail Problem.overfull(addition.amount - @remaining) }
  if drawn > @stock[addition.source] {
    fail Problem.short_of_stock(drawn - @stock[addition.source])
  }

  @additions.push(addition)
  @remaining -= addition.amount
  @stock[addition.source] -= drawn
}

// Whether an addition fits in the batch, and in any count that it would come out of.
pub spec fn Ledger.has_room_for(self, source: Size, amount: Int, at: Moment) -> Bool {
  amount <= @remaining and (amount <= @stock[source] or not is_since(at, @counts[source].at))
}

pub fn Ledger.withdraw(edit self, addition: Addition) {
  claim fails == not (old @additions).has(addition)
  claim @size == old @size and @counts == old @counts and @all_counts == old @all_counts
  claim if succeeds {
    is_withdrawn(addition, old @additions, @additions)
      and @remaining == old @remaining + addition.amount
  }

  position = @additions.find(addition) else fail Problem.not_reported
  drawn = addition.drawn_from(@counts[addition.source])
  _ = @additions.remove(position)
  @remaining += addition.amount
  @stock[addition.source] += drawn
}

// Whether one report that equals this one is gone, and the rest are still there, in their order.
pub spec fn is_withdrawn<T: Exact + Equal>(report: T, before: [T], after: [T]) -> Bool {
  any i, each in before { each == report and identical(after, before.without(i)) }
}

// Returns how much an addition takes out of a count. A later count has already allowed for it.
fn Addition.drawn_from(self, count: Count) -> Units {
  if count.at is some(moment) and @at < moment { 0 } else { @amount }
}

pub fn Ledger.count_stock(edit self, source: Size, amount: Units, at: Moment) {
  require source < @stock.size

  spec count = Count { amount, at }
  spec is_newest = is_since(at, old @counts[source].at)

  claim fails == (is_newest and amount < added_since(old @additions, source, at))
  claim if fails {
    identical(self, old self)
  } else {
    @all_counts == (old @all_counts).with_item_at(source, old @all_counts[source] + [count])
      and @counts == if is_newest { (old @counts).with_item_at(source, count) } else { old @counts }
  }

  claim @additions == old @additions and @size == old @size

  reported = Count { amount, at }
  if not is_older(reported, @counts[source]) {
    @stock[source] = left_of(reported, source, @additions)
    @counts[source] = reported
  }

  @all_counts[source].push(reported)
}

pub fn Ledger.withdraw_count(edit self, source: Size, amount: Units, at: Moment) {
  require source < @stock.size

  spec others = without_last(Count { amount, at }, old @all_counts[source])

  claim succeeds == (old self).can_withdraw_count(source, Count { amount, at })
  claim if fails {
    identical(self, old self)
  } else {
    @all_counts == (old @all_counts).with_item_at(source, others)
  }

  claim @additions == old @additions and @size == old @size

  var standing = copy @all_counts[source]
  position =
    standing.find_last_where(each => each == Count { amount, at }) else fail Problem.not_reported

  _ = standing.remove(position)
  latest = latest_of(standing)
  @stock[source] = left_of(latest, source, @additions)
  @counts[source] = latest
  @all_counts[source] = standing
}

// Whether a count was reported, and the one that would hold without it covers what's been added.
pub spec fn Ledger.can_withdraw_count(self, source: Size, count: Count) -> Bool {
  others = without_last(count, @all_counts[source])
  @all_counts[source].has(count) and any latest in others {
    is_latest(latest, others) and latest.amount >= added_since(@additions, source, latest.at)
  }
}

// Leaves out the last of the counts that equal this one.
pub spec fn without_last(count: Count, counts: [Count]) -> [Count] {
  last = counts.find_last_where(each => each == count) else return counts
  counts.without(last)
}

// A withdrawn count leaves no trace, since all else follows from the reports that stand.
pub proof fn only_standing_reports_matter(a: Ledger, b: Ledger) {
  require a.size == b.size and a.additions == b.additions and a.all_counts == b.all_counts
  claim identical(a, b)
}

fn latest_of(counts: [Count]) -> Count {
  proved require counts.size > 0
  claim is_latest(result, counts)

  var latest = counts[0]
  for count in counts {
    if not is_older(count, latest) { latest = count }
  }

  latest
}

// Returns what's left of a count after the additions since. Fails if it's too small for them.
fn left_of(count: Count, source: Size, additions: [Addition]) -> Units {
  spec left = count.amount - added_since(additions, source, count.at)

  claim if left < 0 { fails } else { succeeds and result == left }

  used = additions.sum(each => if each.source == source { each.drawn_from(count) } else { 0 })
  if used > count.amount { fail Problem.short_of_stock(used - count.amount) }
  count.amount - used
}

pub fn Ledger.resize(edit self, size: Int) {
  claim succeeds == (size >= 1 and size >= @additions.sum(addition => addition.amount))
  claim if fails { identical(self, old self) } else { @size == size }
  claim @additions == old @additions and @counts == old @counts and @stock == old @stock
  claim @all_counts == old @all_counts

  added = @size - @remaining
  if size < 1 { fail Problem.bad_size(size) }
  if size < added { fail Problem.overfull(added - size) }
  @size = size
  @remaining = size - added
}

// Returns how much of each source had been added before a moment.
pub fn Ledger.contents_before(self, moment: Moment) -> List<Int> {
  claim result.size == @stock.size and result.sum() == mixed_before(@additions, moment)
  claim every source, amount in result { amount == added_before(@additions, source, moment) }

  var contents = List.filled(@stock.size, 0)
  for addition in @additions {
    if addition.at < moment { contents[addition.source] += addition.amount }
  }

  contents
}

// Returns how much of each source has been added.
pub fn Ledger.contents(self) -> List<Int> {
  claim result.size == @stock.size
  claim every source, amount in result { amount == added_since(@additions, source, none) }

  var contents = List.filled(@stock.size, 0)
  for addition in @additions { contents[addition.source] += addition.amount }
  contents
}

pub spec fn added_before(additions: [Addition], source: Int, moment: Moment) -> Int {
  additions.sum(addition => {
    if addition.source == source and addition.at < moment { addition.amount } else { 0 }
  })
}

// How much the mixer held, of all the sources together.
pub spec fn mixed_before(additions: [Addition], moment: Moment) -> Int {
  additions.sum(addition => if addition.at < moment { addition.amount } else { 0 })
}

pub spec fn added_since(additions: [Addition], source: Int, since: Moment?) -> Int {
  additions.sum(addition => {
    if addition.source == source and is_since(addition.at, since) { addition.amount } else { 0 }
  })
}

// Whether something happened at or after a count. Everything is after the opening stock.
pub spec fn is_since(at: Moment, count_time: Moment?) -> Bool {
  if count_time is some(moment) { at >= moment } else { true }
}
