// Finds a hint for a word chain. A word also decides which can follow it, so this plans a few
// drops ahead. Like the solver for free play, it only proposes drops.
import ./chain
import ./dish { Dish }
import ./game { Drop }
import ./geometry { Point }
import ./solver { Effect, total_trouble }
import ./words

// How many plans are followed up after each drop.
const breadth = 8

// Some drops to make, and the dish that they'd leave. The cost adds up the trouble after each, so
// of two plans that end alike, the one that makes its progress sooner is cheaper.
data Plan { drops: List<Drop>, dish: Dish, cost: Int }

// How much a word would change the trouble, if it were dropped here.
data Estimate { change: Int, text: Text, at: Point }

// The first drop of the best plan, or none if no word can be dropped after the earlier ones.
pub fn hint(dish: Dish, earlier: [Text]) -> Drop? {
  if dish.is_solved() { return none }

  start = Plan { drops: [], dish, cost: 0 }
  careful = try best_plan(extended(start, earlier), earlier, 2)
  if careful.dish.is_solved()
      or total_trouble(careful.dish) <= total_trouble(dish) - solver.least_progress {
    return careful.drops[0]
  }

  // Two like letters can be placed so that fetching one has to cost the other its place. Then the
  // best drop is one that sets up the next, so its own cost isn't counted.
  effects = effects_of(chain.choices(earlier), dish)
  bold = solver.bold_drops(dish, effects).flat_map(drop => {
    extended(Plan { ..start.followed_by(drop), cost: 0 }, earlier)
  })

  (best_plan(bold, earlier, 1) else careful).drops[0]
}

// The plan that wins soonest, or else the cheapest, when these are given up to so many more drops.
fn best_plan(plans: [Plan], earlier: [Text], drops_left: Int) -> Plan? {
  ranked = plans.sorted_by(plan => (not plan.dish.is_solved(), plan.cost))
  best = try ranked.first()
  if best.dish.is_solved() or drops_left == 0 { return best }

  longer = most_promising(ranked).flat_map(plan => extended(plan, earlier))
  best_plan(longer, earlier, drops_left - 1) else best
}

// The first few plans that end with different letters, so that they have different words to go on
// to.
fn most_promising(ranked: [Plan]) -> List<Plan> {
  var by_ending = Map<u8?, Plan>()
  for plan in ranked {
    ending = plan.drops.last()?.word.text.bytes.last()
    if by_ending.size < breadth and not by_ending.has(ending) { by_ending[ending] = plan }
  }

  by_ending.values()
}

fn Plan.followed_by(self, drop: Drop) -> Plan {
  dish = @dish.after(drop.word, drop.at)
  Plan { drops: @drops + [drop], dish, cost: @cost + total_trouble(dish) }
}

fn extended(plan: Plan, earlier: [Text]) -> List<Plan> {
  choices = chain.choices(earlier + plan.drops.map(drop => drop.word.text))
  proposals(plan.dish, effects_of(choices, plan.dish)).map(drop => plan.followed_by(drop))
}

fn effects_of(choices: [Text], dish: Dish) -> List<Effect> {
  choices.map(text => Effect { text, pushes: solver.pushes_of(text, dish) })
}

// For each last letter, the drop that would do the most good if nothing got in the way. That may be
// a word that pushes nothing.
fn proposals(dish: Dish, effects: [Effect]) -> List<Drop> {
  var by_ending = Map<u8?, Estimate>()
  places = solver.places(dish)
  changes = places.map(soap => {
    dish.floaters.map(floater => solver.changes_by_push_count(floater, soap, dish))
  })

  for effect in effects {
    var best = Estimate { change: Int.max_value(), text: effect.text, at: places[0] }
    for place, by_floater in changes {
      change = effect.pushes.sum(((i, count)) => by_floater[i][count])
      if change < best.change { best = Estimate { ..best, change, at: places[place] } }
    }

    edit kept = by_ending.get_or_insert(effect.text.bytes.last(), best)
    if best.change < kept.change { kept = best }
  }

  by_ending.values().map(it => {
    Drop { word: words.find(it.text) else panic("every choice is a listed word"), at: it.at }
  })
}
