// Where the defenders stand.
import random { Rng }
import ./dictionary { Entry }
import ./field { End, Wind }

// A run of entries, which includes both of its ends.
pub data Stretch { first: Entry, last: Entry } where first <= last

pub fn Stretch.between(a: Entry, b: Entry) -> Stretch {
  Stretch { first: min(a, b), last: max(a, b) }
}

pub fn Stretch.entries(self) -> List<Entry> { List.filled_by(@size(), i => @first + i) }

pub fn Stretch.has(self, entry: Entry) -> Bool {
  claim result == any guarded in @first..=@last { guarded == entry }

  @first <= entry <= @last
}

pub fn Stretch.size(self) -> Int { @last - @first + 1 }
pub fn Stretch.middle(self) -> Entry { (@first + @last) / 2 }

pub fn Stretch.label(self) -> Text { "{dictionary.word(@first)} – {dictionary.word(@last)}" }

// A stretch of the same size, as near to being centered on `middle` as the field allows.
pub fn Stretch.moved_to(self, middle: Entry) -> Stretch {
  claim result.size() == @size() and result.has(middle)

  span = @last - @first
  first = (middle - span / 2).clamp(0, dictionary.size - 1 - span)
  Stretch { first, last: first + span }
}

// The defenders, from their own goal outward.
pub type Role = keeper | back | captain | front

pub data Defense { keeper: Stretch, back: Stretch, captain: Stretch, front: Stretch }

pub fn Defense.stretch(self, role: Role) -> Stretch {
  claim result == [@keeper, @back, @captain, @front][Int(role)]

  match role {
    :keeper => @keeper
    :back => @back
    :captain => @captain
    :front => @front
  }
}

// If stretches overlap, the ball goes to the defender whose role comes first.
pub fn Defense.guard_of(self, entry: Entry) -> Role? {
  claim match result {
    some(role) => @stretch(role).has(entry)
    none => every role: Role { not @stretch(role).has(entry) }
  }

  if @keeper.has(entry) { return :keeper }
  if @back.has(entry) { return :back }
  if @captain.has(entry) { return :captain }
  if @front.has(entry) { :front } else { none }
}

// The percentage of his beat that an outfield defender guards. It always leaves a gap.
pub type Cover = Int where 1 <= it <= 90

// The three outfield defenders split the entries where a forward kick can come down.
const beat = field.range / 3

// Spreads a team out in front of `goal`, allowing for the wind.
pub fn line_up(goal: End, ball: Entry, wind: Wind, cover: Cover, edit rng: Rng) -> Defense {
  claim result.keeper.has(goal.entry_at(0)) and result.keeper.size() <= 320
  claim every role: Role { result.stretch(role).size() < 500 }

  // No two of them guard the same entry.
  claim every role: Role {
    every other: Role {
      role == other or are_apart(result.stretch(role), result.stretch(other))
    }
  }

  keeper_reach = rng.between(180, 320)
  deepest = max(keeper_reach, goal.depth_of(ball) - wind - field.range)
  width = beat * cover / 100
  Defense {
    keeper: stretch_at(goal, 0, keeper_reach),
    back: stretch_at(goal, deepest + rng.below(beat - width), width),
    captain: stretch_at(goal, deepest + beat + rng.below(beat - width), width),
    front: stretch_at(goal, deepest + 2 * beat + rng.below(beat - width), width),
  }
}

pub spec fn are_apart(a: Stretch, b: Stretch) -> Bool { a.last < b.first or b.last < a.first }

fn stretch_at(goal: End, depth: Entry, width: Int) -> Stretch {
  Stretch.between(goal.entry_at(depth), goal.entry_at(depth + width - 1))
}

pub spec fn have_all_moved(before: Defense, after: Defense) -> Bool {
  every role: Role { before.stretch(role) != after.stretch(role) }
}

// Chance could leave a defender just where he was, and then this makes him take a step.
pub fn Defense.moved_from(self, before: Defense) -> Defense {
  claim have_all_moved(before, result)

  Defense {
    keeper: @keeper.other_than(before.keeper),
    back: @back.other_than(before.back),
    captain: @captain.other_than(before.captain),
    front: @front.other_than(before.front),
  }
}

fn Stretch.other_than(self, before: Stretch) -> Stretch {
  if self != before { return self }
  if @first > 0 {
    Stretch { first: @first - 1, last: @last }
  } else {
    Stretch { first: 0, last: @last + 1 }
  }
}
