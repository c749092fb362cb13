// Clues for a player who is stuck.
import ./dictionary { Entry }
import ./field
import ./lanes
import ./turn { Turn }

pub const calls_a_match = 3

// Picks a word from the best opening, of about five letters, since those tend to be familiar.
pub fn suggest(turn: Turn) -> Entry? {
  claim match result {
    some(target) => lanes.gets_through(turn, :entry(target))
    none => every target: Entry { not lanes.gets_through(turn, :entry(target)) }
  }

  best = try lanes.openings(turn).first()
  kicks =
    best.stretch.entries().filter(target => field.find_foul(turn.ball, :entry(target)) is none)
  prove every target in best.stretch.first..=best.stretch.last {
    best.stretch.entries()[target - best.stretch.first] == target
  }

  prove every target in best.stretch.first..=best.stretch.last {
    if field.is_legal(turn.ball, :entry(target)) { kicks.has(target) }
  }

  prove not kicks.is_empty()
  kicks.min_by(target => (dictionary.word(target).size - 5).abs())
}

// Hides every third letter, as in "pe_ci_".
pub fn clue(word: Str) -> Text {
  var text = ""
  for i, letter in word.bytes {
    text.push_char(if i % 3 == 2 { '_' } else { Char(letter) })
  }

  text
}
