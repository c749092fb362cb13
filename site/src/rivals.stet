// The opposing teams, and how they choose their words.
import random { Rng }
import ./dictionary { Entry }
import ./field
import ./turn { Turn }
import ./vocabulary { Word }
import ./weather

// `ideas` is how many entries a team thinks of for each kick, and `cover` is how much of the grass
// its defenders begin by guarding. `seconds` is how long it leaves the player to think. A
// team that `shows_off` uses extra words.
pub table Rival | title: Str          | ideas: Size | cover: Int | seconds: Int? | shows_off: Bool {
  pocket        | "Pocket Rovers"     | 3           | 35         | none          | false
  concise       | "Concise City"      | 6           | 50         | 45            | false
  unabridged    | "Unabridged United" | 14          | 62         | 25            | true
}

// In a gale only the longest kicks are worth a thought.
const gale_shortlist = 120

// They only pass back if no entry goes forward.
pub spec fn presses_on(turn: Turn, target: Entry) -> Bool {
  field.is_kick_toward(turn.goal, turn.ball, target)
    or every other: Entry { not field.is_kick_toward(turn.goal, turn.ball, other) }
}

// Thinks of a few entries at random, and takes a goal if there's one among them, or else a pass.
pub fn Rival.choose(self, turn: Turn, edit rng: Rng) -> Entry? {
  claim result is some(target) and field.is_legal(turn.ball, :entry(target))
  claim result is some(target) and presses_on(turn, target)

  proof field.is_never_stuck(turn.ball)
  ideas = rng.sample(shortlist(turn), @ideas)
  if ideas.first_where(idea => turn.outcome_of(idea) == :goal) is some(shot) { return shot }

  // Always taking the longest pass would make it too easy to guess.
  passes = ideas.filter(idea => turn.outcome_of(idea) is :passed(_))
  if passes.is_empty() { return ideas.first() }
  passes[..min(2, passes.size)].min_by(pass => turn.goal.depth_of(pass))
}

fn shortlist(turn: Turn) -> List<Entry> {
  forward = field.kicks_toward(turn.goal, turn.ball)
  if forward.is_empty() { return field.kicks_toward(turn.goal.opposite(), turn.ball) }
  if weather.is_gale(turn.wind) {
    forward[max(0, forward.size - gale_shortlist)..]
  } else {
    forward
  }
}

// Any other legal word that counts from the same entry is shorter, or is as long and comes later.
pub spec fn is_longest(ball: Entry, word: Word) -> Bool {
  every other: Word {
    if other.place() == word.place() and field.is_legal(ball, other) {
      other.text().size < word.text().size
        or (other.text().size == word.text().size and word.text() <= other.text())
    }
  }
}

// The word that they play, once they've chosen the entry that it's to count from.
pub fn Rival.word_for(self, ball: Entry, chosen: Entry) -> Word {
  proved require field.is_legal(ball, :entry(chosen))
  claim if self == :unabridged { is_longest(ball, result) } else { result == :entry(chosen) }

  // Showing off is never a foul, and never sends the ball anywhere else.
  claim field.is_legal(ball, result) and result.place() == chosen

  if not @shows_off { return :entry(chosen) }

  // A longer word may lack the three letters that the entry has.
  legal =
    vocabulary.counting_from(chosen, chosen).filter(word => field.find_foul(ball, word) is none)
  prove legal.has(:entry(chosen))
  legal.min_by(word => (-word.text().size, word.text())) else panic("the entry itself is legal")
}
