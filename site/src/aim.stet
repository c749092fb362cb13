// What the player has typed so far, and what would come of kicking it.
import ./dictionary { Entry }
import ./field { Foul }
import ./turn { Outcome, Turn }
import ./vocabulary { Word }

pub type Aim = blank | unfinished(Entry) | unknown(Entry) | foul(Word, Foul) | legal(Word, Outcome)

pub fn tidy(typed: Str) -> Text { typed.trim().lower_ascii() }

pub fn assess(turn: Turn, typed: Str) -> Aim {
  claim never panics
  claim if result is :legal(target, outcome) {
    target.text() == tidy(typed)
      and field.is_legal(turn.ball, target)
      and outcome == turn.outcome_of(target.place())
  }

  // No good word is refused, and a bad one is refused for the rule that it breaks.
  claim every target: Word {
    if target.text() == typed or target.text() == tidy(typed) {
      if field.is_legal(turn.ball, target) {
        result == :legal(target, turn.outcome_of(target.place()))
      } else {
        result is :foul(word, foul)
          and word == target
          and field.find_foul(turn.ball, target) == foul
      }
    }
  }

  text = tidy(typed)
  if text.is_empty() { return :blank }
  target = vocabulary.find(text) else {
    whole = vocabulary.complete(text) else return :unknown(dictionary.place_of(text))
    return :unfinished(whole.place())
  }

  if field.find_foul(turn.ball, target) is some(foul) {
    :foul(target, foul)
  } else {
    :legal(target, turn.outcome_of(target.place()))
  }
}

// Where on the field the text belongs.
pub fn Aim.place(self) -> Entry? {
  match self {
    :blank => none
    :unfinished(place) | :unknown(place) => place
    :foul(target, _) | :legal(target, _) => target.place()
  }
}
