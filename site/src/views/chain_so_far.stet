// The words of a chain, and the letter that has to come next.
import ../rules/tally
import ../session

pub view ChainSoFar() {
  live words = session.game.words()

  <div>
    if @words.is_empty() {
      <p class="links">
        "Each word begins with the last letter of the one before, and none is used twice."
      </p>
    } else {
      <div class="links" role="group" aria-label="The chain so far" tabindex="0">
        <ol id="chain">
          for i, word in @words key i { <li>{word}</li> }
        </ol>
      </div>
    }
    <p id="next-letter" role="status">
      if session.next_letter is some(letter) {
        "The next word must begin with " <strong>{tally.capital(letter)}</strong> "."
      } else {
        "Any letter will do for the next word."
      }
    </p>
  </div>
}
