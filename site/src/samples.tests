// Words and turns for tests to use. Steps that need a page are in page_steps.tests.
import ./defense { Defense, Stretch }
import ./dictionary { Entry }
import ./field
import ./turn { Turn }
import ./vocabulary { Word }

// An entry, by its spelling.
pub fn at(word: Str) -> Entry { dictionary.find(word) else panic("{word} isn't an entry") }

// A word of either kind, to kick to.
pub fn to(word: Str) -> Word { vocabulary.find(word) else panic("{word} isn't a word") }

// The home team attacks Z from "melon", with a wind of 300.
pub fn sample_turn() -> Turn {
  defense = Defense {
    keeper: Stretch { first: at("wizard"), last: at("zygote") },
    back: Stretch { first: at("poet"), last: at("prize") },
    captain: Stretch { first: at("owl"), last: at("pearl") },
    front: Stretch { first: at("nest"), last: at("oak") },
  }

  Turn { team: :home, goal: :z, ball: at("melon"), wind: 300, defense }
}

// The extra words that can be kicked to toward the goal, found by trying them all.
pub fn extra_kicks(turn: Turn) -> List<Word> {
  List
    .filled_by(vocabulary.extras.size, i => Word.extra(i))
    .filter(
      word => field.find_foul(turn.ball, word) is none
        and (word.place() - turn.ball) * turn.goal.step > 0
    )
}
