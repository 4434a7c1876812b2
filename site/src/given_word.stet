// Enter keeps a word that Hint or Undo has put in the field. Enter really picks whichever offer is
// active, so the given word is offered first, and the list is sent back to its first offer.
import widgets/combobox
import ./rules/finder

var latest: Text? = none

// This goes up even when the same word is given again.
var times_given = 0

pub fn remember(text: Str) {
  @latest = text
  @times_given += 1
}

pub fn forget() { @latest = none }

pub fn put_first(take offers: List<Text>, choices: [Text]) -> List<Text> {
  text = @latest else return offers

  // Undo can take back a word that only the original list allowed.
  if not choices.has(text) { return offers }
  offers.retain(offer => offer != text)
  offers.insert(0, text)
  offers.truncate(finder.most_offered)
  offers
}

// Left to itself, the list stays at the last word that was picked.
pub helper make_active_in(list: combobox.choices<Text>) {
  task go_to_first_offer {
    restart on @times_given

    list.start_over()
  }
}
