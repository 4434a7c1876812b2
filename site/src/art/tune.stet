// What a move sounds like. Each letter has a note, which rings once for every push that it gets.
import ../rules/game { Move }
import ./timeline

pub data Note { seconds: F64, frequency: F64 }

// Any notes of a pentatonic scale sound well together. These are its semitones above C.
const scale = [0, 2, 4, 7, 9, 12, 14, 16, 19, 21, 24]

fn frequency_of(letter: u8) -> F64 {
  261.63 * (F64(scale[Int(letter) % scale.size]) / 12.0).exp2()
}

fn seconds_at(tick: Int) -> F64 { F64(tick) / timeline.ticks_a_second }

pub fn notes_of(move: Move) -> List<Note> {
  var notes = List<Note>(), heard = List<u8>()
  for letter in move.drop.word.text.bytes {
    if not move.after.has(letter) { continue }

    // The notes of one beat are strummed in the word's order.
    beat = heard.count(other => other == letter)
    seconds = seconds_at(beat * timeline.push_ticks) + 0.04 * F64(heard.size)
    notes.push(Note { seconds, frequency: frequency_of(letter) })
    heard.push(letter)
  }

  // A win plays the target's own letters.
  if move.after.is_solved() {
    for i, letter in move.after.target.bytes {
      seconds = seconds_at(timeline.pushes_end(move)) + 0.2 + 0.16 * F64(i)
      notes.push(Note { seconds, frequency: frequency_of(letter) })
    }
  }

  notes
}
