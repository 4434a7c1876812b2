// Keeps the player's progress in the browser.
import storage
import ./rules/game { Game }
import ./rules/progress { Progress }
import ./rules/recipes { DishNumber }

live slot = storage.slot("progress", Progress {})

pub live kept = copy @slot.value

pub fn record(number: DishNumber, played: Game) { @slot.change(it => it.record(number, played)) }

pub fn give_up(number: DishNumber, played: Game) { @slot.change(it => it.give_up(number, played)) }

pub fn bring_back(number: DishNumber, played: Game) {
  @slot.change(it => it.bring_back(number, played))
}

pub fn set_current(number: DishNumber) { @slot.change(it => it.current = number) }

// A drop that wins without bettering the best can leave the progress just as it was. So each dish's
// drops are counted too, and other tabs can tell that there's been one.
live counter = storage.slot("drop_counts", Map<DishNumber, Int>(), shows_notice: false)

pub live drop_counts = copy @counter.value

pub fn count_drop(number: DishNumber) { @counter.change(it => it.get_or_insert(number, 0) += 1) }
