// Keeps a recipe clear of its limits. The cheapest recipe sits right on some of them, and since its
// sources are only roughly known, the real mix would fall outside each of those half the time.
import ./learning { Estimate }
import ./relaxed { Relaxed, widest_bounds }
import ./task { Target, Task }

// A margin changes the recipe, which changes its uncertainty, so it's worked out a few times over.
const rounds = 4

// Aims inside each range by this many standard deviations of the finished mix.
pub fn set_margins(edit task: Task, estimates: [Estimate], deviations: F64) {
  claim identical(task, Task { ..old task, targets: task.targets })
  claim task.targets.size == old task.targets.size and every i, target in task.targets {
    identical(target, Target { ..old task.targets[i], margin: target.margin })
  }

  for _ in 0..rounds {
    var relaxed = Relaxed(task)
    shares = task.shares(relaxed.solve(widest_bounds(task)) else return)
    for i, edit target in task.targets {
      // A margin only grows, so that it can't swing between two recipes.
      target.margin = max(target.margin, deviations * estimates[i].uncertainty_of(shares))
    }
  }
}
