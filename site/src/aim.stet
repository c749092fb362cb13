// What the player has typed so far, and what would come of kicking it.
import ./dictionary { Entry }
import ./field { Foul }
import ./turn { Outcome, Turn }

pub type Aim =
  | blank
  | unfinished(Entry)
  | unknown(Entry)
  | foul(Entry, Foul)
  | legal(Entry, Outcome)

pub fn tidy(typed: Str) -> Text { typed.trim().lower_ascii() }

pub fn assess(turn: Turn, typed: Str) -> Aim {
  claim never panics
  claim if result is :legal(target, outcome) {
    dictionary.word(target) == tidy(typed)
      and field.is_legal(turn.ball, target)
      and outcome == turn.outcome_of(target)
  }

  // No good word is refused, and a bad one is refused for the rule that it breaks.
  claim every target: Entry {
    if dictionary.word(target) == typed or dictionary.word(target) == tidy(typed) {
      if field.is_legal(turn.ball, target) {
        result == :legal(target, turn.outcome_of(target))
      } else {
        result is :foul(entry, foul)
          and entry == target
          and field.find_foul(turn.ball, target) == foul
      }
    }
  }

  text = tidy(typed)
  if text.is_empty() { return :blank }
  target = dictionary.find(text) else {
    place = dictionary.place_of(text)
    return if dictionary.word(place).starts_with(text) {
      :unfinished(place)
    } else {
      :unknown(place)
    }
  }

  if field.find_foul(turn.ball, target) is some(foul) {
    :foul(target, foul)
  } else {
    :legal(target, turn.outcome_of(target))
  }
}

// Where on the field the text belongs.
pub fn Aim.place(self) -> Entry? {
  match self {
    :blank => none
    :unfinished(place) | :unknown(place) | :foul(place, _) | :legal(place, _) => place
  }
}
