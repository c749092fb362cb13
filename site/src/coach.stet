// Clues for a player who is stuck.
import ./dictionary { Entry }
import ./lanes
import ./turn { Turn }
import ./vocabulary { Word }

pub const calls_a_match = 3

// Picks an entry from the best lane that has one, or else an extra word from the best of all.
pub fn suggest(turn: Turn) -> Word? {
  claim match result {
    some(target) => lanes.gets_through(turn, target)
    none => every target: Word { not lanes.gets_through(turn, target) }
  }

  claim if result is some(:extra(_)) {
    every entry: Entry { not lanes.gets_through(turn, :entry(entry)) }
  }

  listed = lanes.open_lanes(turn)
  for at, lane in listed {
    invariant every done in listed[..at] {
      every entry: Entry {
        not (done.stretch.has(entry) and lanes.can_kick(turn, :entry(entry)))
      }
    }

    entries = lanes.kicks_in(turn, lane.stretch).filter(target => target is :entry(_))
    prove every entry: Entry {
      if lane.stretch.has(entry) and lanes.can_kick(turn, :entry(entry)) {
        entries.has(:entry(entry))
      }
    }

    if most_familiar(entries) is some(target) { return target }
  }

  best = try listed.first()
  most_familiar(lanes.kicks_in(turn, best.stretch))
}

// Words of about five letters tend to be familiar.
fn most_familiar(words: [Word]) -> Word? { words.min_by(word => (word.text().size - 5).abs()) }

// Hides every third letter, as in "pe_ci_".
pub fn clue(word: Str) -> Text {
  var text = ""
  for i, letter in word.bytes {
    text.push_char(if i % 3 == 2 { '_' } else { Char(letter) })
  }

  text
}
