// Adjusts a batch's recipe as it's mixed, so that the finished mix meets its target ranges. It
// learns each source's real makeup from assays of the mix, however late they arrive.

pub module

import ./inner/ledger { Addition, Ledger, units }
import ./inner/problem
import ./inner/setup { Setup }

pub type Level = setup.Level
pub type Problem = problem.Problem
pub type Property = setup.Property
pub type Range = setup.Range
pub type Source = setup.Source

// An amount of a source, in whole units.
pub data Portion { source: Text, amount: Int }

// One batch, from empty to full. Every list that it returns follows the order of its sources or its
// properties.
pub type Batch { setup: Setup, ledger: Ledger }
  claim @ledger.stock.size == @setup.sources.size

// Starts an empty batch that's to hold `size` units. Use any unit, but the same one throughout.
pub fn Batch.new(size: Int, properties: [Property], sources: [Source]) -> Batch fails Problem {
  checked = Setup(properties, sources)
  Batch { setup: checked, ledger: Ledger(units(size), sources.map(source => units(source.stock))) }
}

// Reports an amount that went into the mixer. Additions may be reported in any order.
pub fn Batch.add(edit self, source: Str, amount: Int, at: Moment) fails Problem {
  claim if fails {
    identical(self, old self)
  } else {
    @remaining() == (old self).remaining() - amount
  }

  @ledger.add(Addition { source: @setup.find_source(source), amount: units(amount), at })
}

// Returns how many units the batch still lacks.
pub fn Batch.remaining(self) -> Int { @ledger.remaining }

// Returns what's left of each source.
pub fn Batch.stock(self) -> List<Portion> {
  portions(@setup.sources, @ledger.stock.map(left => Int(left)))
}

// Returns what a sample taken at this moment was drawn from, which is all that was added before it.
pub fn Batch.contents_at(self, moment: Moment) -> List<Portion> {
  portions(@setup.sources, @ledger.contents_before(moment))
}

fn portions(sources: [Source], amounts: [Int]) -> List<Portion> {
  require amounts.size == sources.size

  List.filled_by(sources.size, i => Portion { source: sources[i].name, amount: amounts[i] })
}
