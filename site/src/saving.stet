// Keeps the player's progress in the browser. Each way has slots of its own, so a save in one can't
// overwrite the other's, even when two tabs save at the same moment.
import storage
import ./rules/chain { Way }
import ./rules/game { Game }
import ./rules/progress { Progress }
import ./rules/recipes { DishNumber }

live free_slot = storage.slot("progress", Progress {})
live chain_slot = storage.slot("chain_progress", Progress {})

pub fn kept(way: Way) -> Progress {
  match way {
    :free => @free_slot.value
    :chain => @chain_slot.value
  }
}

fn change(way: Way, make_change: pure fn(edit Progress)) {
  match way {
    :free => @free_slot.change(make_change)
    :chain => @chain_slot.change(make_change)
  }
}

// A game is saved under the way that it was played in.
pub fn record(number: DishNumber, played: Game) {
  change(played.way, it => it.record(number, played))
}

pub fn give_up(number: DishNumber, played: Game) {
  change(played.way, it => it.give_up(number, played))
}

pub fn bring_back(number: DishNumber, played: Game) {
  change(played.way, it => it.bring_back(number, played))
}

pub fn set_current(number: DishNumber, way: Way) { change(way, it => it.current = number) }

live way_slot = storage.slot("way", Way.free, shows_notice: false)

pub live last_way = @way_slot.value

pub fn set_way(way: Way) { @way_slot.set(way) }

// A drop that wins without bettering the best can leave the progress just as it was. So each dish's
// drops are counted too, and other tabs can tell that there's been one.
live free_counter = storage.slot("drop_counts", Map<DishNumber, Int>(), shows_notice: false)
live chain_counter = storage.slot("chain_drop_counts", Map<DishNumber, Int>(), shows_notice: false)

pub fn drop_count(number: DishNumber, way: Way) -> Int? {
  match way {
    :free => @free_counter.value.get(number)
    :chain => @chain_counter.value.get(number)
  }
}

pub fn count_drop(number: DishNumber, way: Way) {
  match way {
    :free => @free_counter.change(it => it.get_or_insert(number, 0) += 1)
    :chain => @chain_counter.change(it => it.get_or_insert(number, 0) += 1)
  }
}
