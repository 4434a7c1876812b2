// The field for the soap word, with the list of words under it.
import widgets/combobox { Listbox }
import ../given_word
import ../hinting
import ../art/dyes
import ../rules/finder
import ../rules/tally
import ../rules/words
import ../session
import ../soap

data Offer { heading: Text, words: List<Text> }

live choices = session.game.choices()

// Enter takes the first offer, so a refused word gets none that it could be swapped for.
live offer = if session.refusal is not none {
  Offer { heading: "From the word list", words: [] }
} else if not soap.prefix.is_empty() {
  Offer { heading: "From the word list", words: finder.starting_with(soap.prefix, @choices) }
} else if not soap.wanted_letters.is_empty() {
  Offer {
    heading: "Words that push {tally.listed(soap.wanted_letters.map(tally.capital))}",
    words: finder.pushing(soap.wanted_letters, session.game.start, @choices),
  }
} else {
  found = finder.to_try(session.seen_dish, @choices)
  Offer { heading: "Words to try", words: given_word.put_first(found, @choices) }
}

live prompt = match soap.word {
  some(word) => about_word(word.text)
  none if soap.spelling.is_empty() => about_empty_field()
  none => about_beginning(soap.spelling)
}

fn about_word(text: Str) -> Text {
  match session.refusal {
    some(:used) => "{text.upper_ascii()} has been used in this chain."
    some(:must_begin_with(letter)) => wrong_beginning(text, letter)
    none => "{tally.what_it_pushes(text, session.game.start)} {where_to_drop()}"
  }
}

fn where_to_drop() -> Str {
  if soap.hinted_place is none { "Now choose where to drop it." } else { "Try it on the cross." }
}

fn about_empty_field() -> Text {
  if hinting.find_chain_hint.running { return "Looking for a hint…" }
  "Type a word or pick one. Press any letters above to find words that push them."
}

// The field holds something that isn't a listed word, or isn't one yet.
fn about_beginning(text: Str) -> Text {
  // A dead end is offered the nearest words too, so the first offer has to be compared with it.
  if @offer.words.first()?.starts_with(text) == true { return "Keep typing, or pick a word." }

  // This comes before the chain's reasons, since a spelling that no word has would fail anywhere.
  if not words.all.any(word => word.starts_with(text)) { return "That isn't in the word list." }

  // So some words begin like that, and none is offered. A chain has two reasons for that.
  if session.next_letter is some(letter) and text[0] != letter {
    wrong_beginning(text, letter)
  } else {
    "Every word that begins like that has been used."
  }
}

fn wrong_beginning(text: Str, letter: u8) -> Text {
  "{text.upper_ascii()} can't come next. The word must begin with {tally.capital(letter)}."
}

// The field shakes while this runs.
pub action beckon() {
  skip if running

  await sleep(500ms)
}

fn pick(word: Str) {
  soap.pick(word)
  Window.focus("dish")
}

pub view WordBox() {
  live list = combobox.choices(@offer.words, mode: :always_open, on.pick: pick(value))
  live _given_word = given_word.make_active_in(@list)

  <div class="word-box" class.chained={session.way == :chain} class.beckoning={beckon.running}>
    <p id="prompt" role="status">{@prompt}</p>
    <p id="offer" class="caption">{@offer.heading}</p>
    <input
      id="word"
      type="text"
      role="combobox"
      aria-label="Soap word"
      aria-autocomplete="list"
      aria-controls={@list.id}
      aria-expanded={@list.is_showing}
      aria-activedescendant={@list.active_id}
      placeholder="Type a soap word"
      autocomplete="off"
      autocapitalize="none"
      spellcheck="false"
      maxlength="20"
      value={soap.typed}
      on.input={
        soap.type_in(value)
        @list.start_over()
      }
      on.keydown={_ = @list.press(event)}
      on.blur={@list.close()}
    />
    <Listbox
      list={@list}
      popup_label={@offer.heading}
      option_class="soap"
      checked={[soap.spelling]}
    >
      view row(word) { <Spelled word={word}/> }
    </Listbox>
    if session.refusal is not none {
      <p class="no-words">"Type another word, or clear the field for words to try."</p>
    } else if @offer.words.is_empty() and not session.game.is_won() {
      <p class="no-words">"No word fits."</p>
    }
  </div>
}

// A word, with each letter that it would push underlined in that letter's dye.
pub view Spelled(word: Str) {
  for i, letter in word.bytes key i {
    if session.game.start.has(letter) {
      <b style.--dye={dyes.color_of(letter, session.game.start)}>"{Char(letter)}"</b>
    } else {
      "{Char(letter)}"
    }
  }
}
