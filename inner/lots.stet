// The lots that a batch's sources have had, and which of them each addition was of.
//
// A lot is known by a number. Each source's latest lot has the source's own, so a recipe's amounts
// need no translating. After those comes one for each refill, which is the lot that it replaced.
import ./ledger { Addition, Units }
import ./problem { Problem }
import ./setup { Level, Setup }

// A source's additions are of a lot with this makeup from this moment on, until its next refill.
pub data Refill { source: Size, makeup: List<Level>, at: Moment }

// An addition, with the lot that it was of in place of its source.
pub data LotAddition { lot: Size, amount: Units, at: Moment }

pub type Lots {
  pub readonly source_count: Size,
  // These are in the order that they happened, and those at one moment as they were reported.
  pub readonly refills: List<Refill> = [],
}
  claim every refill in @refills { refill.source < @source_count }
  claim every j, later in @refills {
    every earlier in @refills[..j] { earlier.at <= later.at }
  }

// Starts with just the lot that each source opens with.
pub fn Lots.new(source_count: Size) -> Lots { Lots { source_count } }

pub fn Lots.count(self) -> Int { @source_count + @refills.size }

pub fn Lots.add(edit self, take refill: Refill) {
  proved require refill.source < @source_count
  claim @source_count == old @source_count and is_inserted(old refill, old @refills, @refills)

  position = @refills.find_where(each => each.at > refill.at) else @refills.size
  @refills.insert(position, refill)
}

// Whether a refill has gone in after all that were no later, and the others are as they were.
pub spec fn is_inserted(refill: Refill, before: [Refill], after: [Refill]) -> Bool {
  any i, each in after {
    identical(each, refill)
      and identical(before, after.without(i))
      and every later in after[i + 1..] { later.at > refill.at }
  }
}

pub fn Lots.withdraw(edit self, source: Size, levels: [Level], at: Moment) {
  claim @source_count == old @source_count
  claim succeeds == any refill in old @refills { refill.is_report_of(source, levels, at) }
  claim if fails {
    identical(self, old self)
  } else {
    is_last_withdrawn(source, levels, at, old @refills, @refills)
  }

  position = @refills.find_last_where(refill => refill.is_report_of(source, levels, at))
    else fail Problem.not_reported

  _ = @refills.remove(position)
}

// Whether the last refill that was reported like this is gone, and the others are as they were.
pub spec fn is_last_withdrawn(
  source: Size,
  levels: [Level],
  at: Moment,
  before: [Refill],
  after: [Refill],
) -> Bool {
  any i, each in before {
    each.is_report_of(source, levels, at)
      and identical(after, before.without(i))
      and every later in before[i + 1..] { not later.is_report_of(source, levels, at) }
  }
}

// The levels may be in any order, as a makeup's may.
pub fn Refill.is_report_of(self, source: Size, levels: [Level], at: Moment) -> Bool {
  @source == source
    and @at == at
    and @makeup.size == levels.size
    and @makeup.all(level => levels.has(level))
}

// Returns the lot that a source had at a moment. With none, it's the lot that it opened with.
pub fn Lots.lot_at(self, source: Size, moment: Moment?) -> Size {
  next = @refills.find_where(refill => refill.source == source and refill.is_after(moment))
    else return source

  @source_count + next
}

fn Refill.is_after(self, moment: Moment?) -> Bool {
  if moment is some(time) { @at > time } else { true }
}

// Finds the lot that each addition was of.
pub fn Lots.by_lot(self, additions: [Addition]) -> List<LotAddition> {
  claim result.size == additions.size and every i, each in additions {
    result[i]
      == LotAddition { lot: @lot_at(each.source, each.at), amount: each.amount, at: each.at }
  }

  additions.map(each => {
    LotAddition { lot: @lot_at(each.source, each.at), amount: each.amount, at: each.at }
  })
}

// Returns how much has been added of each of this many lots.
pub fn lot_totals(additions: [LotAddition], count: Size) -> List<Int> {
  claim result.size == count
  claim every lot, amount in result { amount == lot_added(additions, lot) }

  var contents = List.filled(count, 0)
  for addition in additions { contents[addition.lot] += addition.amount }
  contents
}

// Returns how much of each had been added before a moment.
pub fn lot_totals_before(additions: [LotAddition], count: Size, moment: Moment) -> List<Int> {
  claim result.size == count
  claim result.sum() == additions.sum(each => if each.at < moment { each.amount } else { 0 })
  claim every lot, amount in result { amount == lot_added_before(additions, lot, moment) }

  var contents = List.filled(count, 0)
  for addition in additions {
    if addition.at < moment { contents[addition.lot] += addition.amount }
  }

  contents
}

pub spec fn lot_added(additions: [LotAddition], lot: Int) -> Int {
  additions.sum(addition => if addition.lot == lot { addition.amount } else { 0 })
}

pub spec fn lot_added_before(additions: [LotAddition], lot: Int, moment: Moment) -> Int {
  additions.sum(addition => {
    if addition.lot == lot and addition.at < moment { addition.amount } else { 0 }
  })
}

// Returns the makeup that a lot was given.
pub fn Lots.makeup_of(self, setup: Setup, lot: Size) -> [Level] {
  (source, end) = if lot < @source_count {
    (lot, @refills.size)
  } else {
    (@refills[lot - @source_count].source, lot - @source_count)
  }

  last = @refills[..end].find_last_where(refill => refill.source == source)
    else return setup.sources[source].makeup

  @refills[last].makeup
}

// Returns one property's expected level in each lot.
pub fn Lots.expected_levels(self, setup: Setup, property: Int) -> List<Level> {
  List.filled_by(@count(), lot => @makeup_of(setup, lot)[property])
}

// Two additions are of the same lot just when they're of one source, with no refill between them.
pub proof fn only_a_refill_starts_a_lot(lots: Lots, setup: Setup, a: Addition, b: Addition) {
  require lots.source_count == setup.sources.size
  require a.source < lots.source_count and b.source < lots.source_count and a.at <= b.at
  claim (lots.lot_at(a.source, a.at) == lots.lot_at(b.source, b.at))
    == (a.source == b.source and every refill in lots.refills {
      refill.source != a.source or not (a.at < refill.at <= b.at)
    })
}

// An addition's lot has the makeup of the source's last refill that's no later, or else the one
// that it opened with.
pub proof fn an_addition_has_the_last_makeup_before_it(
  lots: Lots,
  setup: Setup,
  addition: Addition,
) {
  require addition.source < lots.source_count and lots.source_count == setup.sources.size
  claim identical(
    lots.makeup_of(setup, lots.lot_at(addition.source, addition.at)),
    if lots.refills.last_where(each => each.source == addition.source and each.at <= addition.at)
        is some(last) {
      last.makeup
    } else {
      setup.sources[addition.source].makeup
    },
  )
}

// A source's own number is its lot from its last refill on, and it has its opening lot until its
// first.
pub proof fn the_first_and_last_lots(lots: Lots, setup: Setup, source: Size, moment: Moment) {
  require source < lots.source_count and lots.source_count == setup.sources.size
  claim (lots.lot_at(source, moment) == source)
    == every refill in lots.refills { refill.source != source or refill.at <= moment }

  claim (lots.lot_at(source, moment) == lots.lot_at(source, none))
    == every refill in lots.refills { refill.source != source or refill.at > moment }

  claim identical(lots.makeup_of(setup, lots.lot_at(source, none)), setup.sources[source].makeup)
}
