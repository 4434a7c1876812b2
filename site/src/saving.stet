// Keeps the player's progress in the browser.
import json { Json }
import storage
import ./rules/chain { Way }
import ./rules/game { Game }
import ./rules/progress { Progress }
import ./rules/recipes { DishNumber }

// Each way has a slot of its own, so a save in one can't overwrite the other's, even when two tabs
// save at the same moment.
helper by_way<T: Json + Copy + Owned>(free: storage.slot<T>, chain: storage.slot<T>) {
  pub fn value(way: Way) -> T {
    match way {
      :free => free.value
      :chain => chain.value
    }
  }

  pub fn change(way: Way, make_change: pure fn(edit T)) {
    match way {
      :free => free.change(make_change)
      :chain => chain.change(make_change)
    }
  }
}

live free_progress = storage.slot("progress", Progress {})
live chain_progress = storage.slot("chain_progress", Progress {})
live saves = by_way(@free_progress, @chain_progress)

pub fn kept(way: Way) -> Progress { @saves.value(way) }

// A game is saved under the way that it was played in.
pub fn record(number: DishNumber, played: Game) {
  @saves.change(played.way, it => it.record(number, played))
}

pub fn give_up(number: DishNumber, played: Game) {
  @saves.change(played.way, it => it.give_up(number, played))
}

pub fn bring_back(number: DishNumber, played: Game) {
  @saves.change(played.way, it => it.bring_back(number, played))
}

pub fn set_current(number: DishNumber, way: Way) { @saves.change(way, it => it.current = number) }

live way_slot = storage.slot("way", Way.free, shows_notice: false)

pub live last_way = @way_slot.value

pub fn set_way(way: Way) { @way_slot.set(way) }

// A drop that wins without bettering the best can leave the progress just as it was. So each dish's
// drops are counted too, and other tabs can tell that there's been one.
live free_counts = storage.slot("drop_counts", Map<DishNumber, Int>(), shows_notice: false)
live chain_counts = storage.slot("chain_drop_counts", Map<DishNumber, Int>(), shows_notice: false)
live drop_counts = by_way(@free_counts, @chain_counts)

pub fn drop_count(number: DishNumber, way: Way) -> Int? { @drop_counts.value(way).get(number) }

pub fn count_drop(number: DishNumber, way: Way) {
  @drop_counts.change(way, it => it.get_or_insert(number, 0) += 1)
}
