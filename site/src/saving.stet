// Keeps the player's progress in the browser.
import storage
import ./rules/game { Game }
import ./rules/progress { Progress }
import ./rules/recipes { DishNumber }

live slot = storage.slot("progress", Progress {})

pub live kept = copy @slot.value

pub fn record(number: DishNumber, played: Game) { @slot.change(it => it.record(number, played)) }

pub fn set_current(number: DishNumber) { @slot.change(it => it.current = number) }
