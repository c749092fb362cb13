import ./defense { Defense, Stretch }
import ./dictionary { Entry }
import ./turn { Turn }
import ./vocabulary { Word }

// The entry of a word that a test knows to be in the dictionary.
pub fn at(word: Str) -> Entry { dictionary.find(word) else panic("{word} isn't a word") }

// A word of either kind, to kick to.
pub fn to(word: Str) -> Word { vocabulary.find(word) else panic("{word} isn't a word") }

// The home team attacks Z from "melon", with a wind of 300.
pub fn sample_turn() -> Turn {
  defense = Defense {
    keeper: Stretch { first: at("wizard"), last: at("zygote") },
    back: Stretch { first: at("poet"), last: at("prize") },
    captain: Stretch { first: at("owl"), last: at("pearl") },
    front: Stretch { first: at("nest"), last: at("oak") },
  }

  Turn { team: :home, goal: :z, ball: at("melon"), wind: 300, defense }
}
