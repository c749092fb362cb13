// Clues for a player who is stuck.
import ./dictionary { Entry }
import ./field
import ./lanes
import ./turn { Turn }

pub const calls_a_match = 3

// Picks a word from the best opening, of about five letters, since those tend to be familiar.
pub fn suggest(turn: Turn) -> Entry? {
  best = try lanes.openings(turn).first()
  kicks = best.stretch.entries().filter(target => field.find_foul(turn.ball, target) is none)
  kicks.min_by(target => (dictionary.word(target).size - 5).abs())
}

// Hides every third letter, as in "pe_ci_".
pub fn clue(word: Str) -> Text {
  var text = ""
  for i, letter in word.bytes {
    text.push_char(if i % 3 == 2 { '_' } else { Char(letter) })
  }

  text
}
