// The laws of a single kick: which words may be played, and where the ball comes down.
import ./dictionary { Entry }
import ./letters
import ./vocabulary { Word }

// How many entries a kick can travel before the wind takes over.
pub const range = 1_500
pub const letters_needed = 3

// How far each penalty area reaches from its goal line.
pub const penalty_area = 1_200

// How many entries the wind carries a kick.
pub type Wind = Int where 1 <= it <= dictionary.size

// The two goals. `step` is what moves an entry one place toward that goal.
pub table End | letter: Str | step: Int {
  a           | "A"         | -1
  z           | "Z"         | 1
}

pub fn End.opposite(self) -> End {
  claim result != self

  if self == :a { :z } else { :a }
}

// How many entries lie between this one and the goal line.
pub fn End.depth_of(self, entry: Entry) -> Entry {
  claim entry + @step * result == if self == :a { 0 } else { dictionary.size - 1 }

  if self == :a { entry } else { dictionary.size - 1 - entry }
}

// Counting from the goal line undoes itself, so this is also the inverse of `depth_of`.
pub fn End.entry_at(self, depth: Entry) -> Entry { @depth_of(depth) }

pub fn End.has_in_area(self, entry: Entry) -> Bool {
  claim result == if self == :a { entry < 1_200 } else { entry >= dictionary.size - 1_200 }

  @depth_of(entry) < penalty_area
}

pub type Foul = same_entry | out_of_range | too_few_letters

// The rule as the brief gives it. Nothing here depends on who is kicking. An extra word has its own
// letters, and the place of the entry that it counts from.
pub spec fn is_legal(ball: Entry, target: Word) -> Bool {
  target.place() != ball
    and -1_500 <= target.place() - ball <= 1_500
    and letters.shared(dictionary.word(ball), target.text()).size >= 3
}

pub fn find_foul(ball: Entry, target: Word) -> Foul? {
  claim (result is none) == is_legal(ball, target)

  place = target.place()
  if place == ball { return :same_entry }
  if (place - ball).abs() > range { return :out_of_range }
  shared = letters.shared(dictionary.word(ball), target.text())
  if shared.size < letters_needed { :too_few_letters } else { none }
}

pub spec fn is_kick_toward(end: End, ball: Entry, target: Entry) -> Bool {
  is_legal(ball, :entry(target)) and (target > ball) == (end == :z)
}

// Every entry that can be kicked to in the direction of `end`, from the nearest to the farthest.
pub fn kicks_toward(end: End, ball: Entry) -> List<Entry> {
  claim every target: Entry { result.has(target) == is_kick_toward(end, ball, target) }
  claim every later in 0..result.size {
    every earlier in 0..later {
      (result[earlier] - ball).abs() < (result[later] - ball).abs()
    }
  }

  var targets = List<Entry>()
  for distance in 1..=range {
    invariant every target: Entry {
      targets.has(target)
        == (is_kick_toward(end, ball, target) and (target - ball).abs() < distance)
    }

    target = Entry.of(ball + end.step * distance) else break
    if find_foul(ball, :entry(target)) is none { targets.push(target) }
  }

  targets
}

// The checks that the build makes use this, since listing every kick from every entry is slow.
pub fn nearest_kick(end: End, ball: Entry) -> Entry? {
  claim if result is some(target) { is_kick_toward(end, ball, target) }

  for distance in 1..=range {
    target = try Entry.of(ball + end.step * distance)
    if find_foul(ball, :entry(target)) is none { return target }
  }

  none
}

// One legal kick from each entry. The build stops if words.txt has an entry with none.
type WaysOut = List<Entry> where it.size == dictionary.size and are_all_legal(it)

const ways_out: WaysOut = List.filled_by(
  dictionary.size,
  ball => nearest_kick(:z, ball)
    else nearest_kick(:a, ball)
    else panic("no kick can leave {dictionary.word(ball)}"),
)

fn are_all_legal(targets: [Entry]) -> Bool {
  require targets.size == dictionary.size
  claim result == every ball, target in targets { is_legal(ball, :entry(target)) }

  for ball, target in targets {
    if find_foul(ball, :entry(target)) is not none { return false }
  }

  true
}

pub proof fn is_never_stuck(ball: Entry) {
  claim any target: Entry { is_legal(ball, :entry(target)) }

  prove is_legal(ball, :entry(ways_out[ball]))
}

pub type Landing = on(Entry) | over(End)

// The wind gets behind every kick, so it carries a back pass farther back.
pub fn land(ball: Entry, target: Entry, wind: Wind) -> Landing {
  claim match result {
    :on(entry) => (entry - target).abs() == wind and (entry > target) == (target > ball)
    :over(:z) => target > ball and target + wind >= dictionary.size
    :over(:a) => target <= ball and target - wind < 0
  }

  heading: End = if target > ball { :z } else { :a }
  if Entry.of(target + heading.step * wind) is some(entry) { :on(entry) } else { :over(heading) }
}

pub spec fn can_score(goal: End, ball: Entry, wind: Wind) -> Bool {
  any target: Entry {
    is_legal(ball, :entry(target)) and land(ball, target, wind) == :over(goal)
  }
}
