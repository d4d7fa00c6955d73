// The search's trials, which are dealt out to its stages and counted off in rounds.
import ./stage { Stage }

// How many trials a stage has in its first round. Each later round is twice as long.
const first_round = 25

pub type Budget {
  // This stage's trials that are left, and those that are kept for later stages.
  left: Int = 0,
  reserve: Int,
  round_size: Int = first_round,
  spent_in_round: Int = 0,
}

pub fn Budget.new(max_trials: Int) -> Budget { Budget { reserve: max_trials } }

// Returns the budget that a stage starts with, from all that the earlier ones left.
pub fn Budget.for_stage(self, stage: Stage) -> Budget {
  // A stage that can't finish still leaves trials for the rest, or a plan could be needlessly dear.
  all = @left + @reserve
  reserve = if stage == :cost { 0 } else { all / 10 * 3 }
  Budget { left: all - reserve, reserve }
}

pub fn Budget.is_spent(self) -> Bool { @left == 0 }

pub fn Budget.spend_trial(edit self) {
  @left -= 1
  @spent_in_round += 1
}

// Starts the next round if this one is over. Returns whether it did, and has the trials to repeat
// the one that ended, since only then is it worth starting the stage again.
pub fn Budget.start_round_if_due(edit self) -> Bool {
  if @spent_in_round < @round_size { return false }

  can_repeat = @left >= @round_size
  (@round_size, @spent_in_round) = (2 * @round_size, 0)
  can_repeat
}
