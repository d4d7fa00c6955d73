// A recipe as the caller gets it, with what it's predicted to do.
import ./setup { Level, Property, Range }

// An amount of a source, in whole units.
pub data Portion { source: Text, amount: Int }

pub data Recipe {
  // What to add of every source, including those whose amount is 0.
  portions: List<Portion>,
  // The cost of those portions, and not of what's already in the mixer.
  cost: F64,
  // Every property's level in the finished batch.
  predictions: List<Level>,
  // Whether the search ruled out every other recipe, judging each by its own predictions and their
  // uncertainties. If it didn't, a better one may exist.
  is_best: Bool,
  // The sources that it would leave outside their shares. The plan may still be on target.
  off_share: List<Text>,
}

pub data Miss { property: Text, predicted: F64, target: Range }

// A caller has to tell these apart to get at the recipe, so it can't overlook a miss.
pub type Plan = on_target(Recipe) | off_target(Recipe, List<Miss>)

// Compares a recipe's predictions with the targets.
pub fn judge(take recipe: Recipe, properties: [Property]) -> Plan {
  require recipe.predictions.size == properties.size
  claim identical(recipe_in(result), old recipe) and is_frank(result, properties)

  var misses = List<Miss>()
  for done, property in properties {
    predicted = recipe.predictions[done].value
    if not property.target.has(predicted) {
      misses.push(Miss { property: property.name, predicted, target: property.target })
    }
  }

  if misses.is_empty() { :on_target(recipe) } else { :off_target(recipe, misses) }
}

pub spec fn recipe_in(plan: Plan) -> Recipe {
  match plan {
    :on_target(recipe) | :off_target(recipe, _) => recipe
  }
}

// Whether a plan is on target just when all its predictions are, and otherwise names its misses.
pub spec fn is_frank(plan: Plan, properties: [Property]) -> Bool {
  match plan {
    :on_target(recipe) => names_the_misses([], recipe.predictions, properties)
    :off_target(recipe, misses) => {
      misses.size > 0 and names_the_misses(misses, recipe.predictions, properties)
    }
  }
}

// Each property that's predicted to be out of range is named, and no other is. A miss gives that
// property's own prediction and range.
spec fn names_the_misses(misses: [Miss], predictions: [Level], properties: [Property]) -> Bool {
  predictions.size >= properties.size
    and (every i, property in properties {
      is_met(property, predictions[i]) or any miss in misses { miss.property == property.name }
    })
    and every miss in misses {
      any i, property in properties {
        miss.property == property.name
          and not is_met(property, predictions[i])
          and identical(miss.predicted, predictions[i].value)
          and identical(miss.target, property.target)
      }
    }
}

spec fn is_met(property: Property, prediction: Level) -> Bool {
  property.target.low <= prediction.value <= property.target.high
}
