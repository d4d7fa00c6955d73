// The amounts in a batch: what went in and when, what's still to come, and what's left in stock.
// A source is known here by its position in the setup.
import ./problem { Problem }

pub type Units = Int where it >= 0

pub data Addition { source: Size, amount: Units, at: Moment }

pub type Ledger {
  pub readonly size: Units,
  pub readonly remaining: Units,
  pub readonly stock: List<Units>,
  // These are in the order that they were reported, which may not be the order that they happened.
  pub readonly additions: List<Addition>,
}
  claim @remaining == @size - @additions.sum(addition => addition.amount)
  claim every addition in @additions { addition.source < @stock.size }

// Checks an amount that came from a caller.
pub fn units(amount: Int) -> Units {
  claim if amount < 0 { fails } else { succeeds and result == amount }

  Units.of(amount) else fail Problem.negative_amount(amount)
}

pub fn Ledger.new(size: Int, take stock: List<Units>) -> Ledger {
  if size < 1 { fail Problem.bad_size(size) }
  Ledger { size, remaining: size, stock, additions: [] }
}

pub fn Ledger.add(edit self, addition: Addition) {
  require addition.source < @stock.size

  spec left = old @stock[addition.source]
  claim fails == (addition.amount > old @remaining or addition.amount > left)
  claim if fails {
    identical(self, old self)
  } else {
    @additions == old @additions + [addition]
      and @size == old @size
      and @stock.size == old @stock.size
      and every source, now in @stock {
        now == old @stock[source] - if source == addition.source { addition.amount } else { 0 }
      }
  }

  if addition.amount > @remaining { fail Problem.overfull(addition.amount - @remaining) }
  if addition.amount > @stock[addition.source] {
    fail Problem.short_of_stock(addition.amount - @stock[addition.source])
  }

  @additions.push(addition)
  @remaining -= addition.amount
  @stock[addition.source] -= addition.amount
}

// Returns how much of each source has been added.
pub fn Ledger.contents(self) -> List<Int> {
  var contents = List.filled(@stock.size, 0)
  for addition in @additions { contents[addition.source] += addition.amount }
  contents
}

// Returns how much of each source had been added before a moment.
pub fn Ledger.contents_before(self, moment: Moment) -> List<Int> {
  claim result.size == @stock.size
  claim every source, amount in result { amount == added_before(@additions, source, moment) }

  var contents = List.filled(@stock.size, 0)
  for done, addition in @additions {
    invariant contents.size == @stock.size
    invariant every source, amount in contents {
      amount == added_before(@additions[..done], source, moment)
    }

    if addition.at < moment { contents[addition.source] += addition.amount }
  }

  contents
}

pub spec fn added_before(additions: [Addition], source: Int, moment: Moment) -> Int {
  additions.sum(addition => {
    if addition.source == source and addition.at < moment { addition.amount } else { 0 }
  })
}
