// What a batch remembers of the earlier ones' times, so that a series has one clock for its counts.
import ./ledger { Ledger, is_since }

// When a source was last added to an earlier batch, and when it was last counted in one.
pub data History { added_at: Moment? = none, counted_at: Moment? = none }

// Whether a count at this moment is new enough. An addition at that very moment would have to come
// out of it, so that rules it out too.
pub fn History.allows(self, moment: Moment) -> Bool {
  if @added_at is some(added) and moment <= added { return false }
  if @counted_at is some(counted) and moment < counted { return false }
  true
}

// Returns each source's history, with one more batch's reports in it.
pub fn extended(histories: [History], ledger: Ledger) -> List<History> {
  proved require histories.size == ledger.stock.size
  claim result.size == histories.size and every source, history in result {
    every moment: Moment {
      history.allows(moment)
        == (histories[source].allows(moment) and comes_after(moment, ledger, source))
    }
  }

  var longer = List.filled_by(histories.size, source => History {
    ..histories[source],
    counted_at: later(histories[source].counted_at, ledger.counts[source].at),
  })

  for done, addition in ledger.additions {
    invariant longer.size == histories.size and every source, history in longer {
      every moment: Moment {
        history.allows(moment)
          == (histories[source].allows(moment)
            and is_since(moment, ledger.counts[source].at)
            and every each in ledger.additions[..done] {
              each.source != source or each.at < moment
            })
      }
    }

    longer[addition.source].added_at = later(longer[addition.source].added_at, addition.at)
  }

  longer
}

// Whether a moment is after all of a batch's additions of a source, and before none of its counts.
pub spec fn comes_after(moment: Moment, ledger: Ledger, source: Int) -> Bool {
  (every addition in ledger.additions { addition.source != source or addition.at < moment })
    and every count in ledger.all_counts[source] { is_since(moment, count.at) }
}

fn later(a: Moment?, b: Moment?) -> Moment? {
  first = a else return b
  second = b else return a
  max(first, second)
}
