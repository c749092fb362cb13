// Cuts the field ahead of the ball into segments, by what would come of kicking there. Those that
// have a kick that gets through are the lanes.
import ./defense { Role, Stretch }
import ./dictionary { Entry }
import ./field
import ./guide_words
import ./turn { Turn }
import ./vocabulary { Word }

// A kick's verdict without its landing, so that neighboring entries can have the same one.
pub type Prospect = open | guarded(Role) | short | goal

// A run of entries that all have the same prospect.
pub data Segment { stretch: Stretch, prospect: Prospect }

// This is only asked about entries ahead of the ball. The wind blows the way that the ball is
// kicked, so none of those is an own goal, and a ball that has a target hasn't been given up.
fn prospect_of(turn: Turn, target: Entry) -> Prospect {
  claim if is_ahead(turn, target) { (result == :goal) == (turn.outcome_of(target) == :goal) }

  match turn.verdict_on(turn.outcome_of(target)) {
    :open(_) | :given_up => :open
    :guarded(_, role) => :guarded(role)
    :short(_) => :short
    :goal | :own_goal => :goal
  }
}

spec fn is_ahead(turn: Turn, target: Entry) -> Bool {
  1 <= (if turn.goal == :z { target - turn.ball } else { turn.ball - target }) <= 1_500
}

// Covers the forward half of the range, in alphabetical order.
pub fn segments_ahead(turn: Turn) -> List<Segment> {
  claim every target: Entry {
    is_ahead(turn, target) == any segment in result { segment.stretch.has(target) }
  }

  claim every later in 0..result.size {
    every earlier in 0..later { result[earlier].stretch.last < result[later].stretch.first }
  }

  claim every segment in result {
    every target in segment.stretch.first..=segment.stretch.last {
      prospect_of(turn, target) == segment.prospect
    }
  }

  // In a closing gale no segment is open, and the entries that score are just those in a segment to
  // goal.
  claim every segment in result {
    if turn.is_closing_gale {
      segment.prospect is not :open | :guarded(_)
        and every target in segment.stretch.first..=segment.stretch.last {
          (segment.prospect == :goal) == (turn.outcome_of(target) == :goal)
        }
    }
  }

  reach = field_ahead(turn) else return []
  var segments = List<Segment>(), first = reach.first
  for target in reach.first..=reach.last {
    invariant first <= target
      and (target > reach.last
        or every entry in first..target { prospect_of(turn, entry) == prospect_of(turn, target) })

    prospect = prospect_of(turn, target)
    if target == reach.last or prospect_of(turn, target + 1) != prospect {
      segments.push(Segment { stretch: Stretch { first, last: target }, prospect })
      first = min(target + 1, reach.last)
    }
  }

  segments
}

fn field_ahead(turn: Turn) -> Stretch? {
  depth = turn.goal.depth_of(turn.ball)
  if depth == 0 { return none }
  Stretch.between(turn.goal.entry_at(depth - 1), turn.goal.entry_at(max(0, depth - field.range)))
}

// A segment that's worth aiming for. `stretch` is the whole of it, and has `words` kicks. The page
// shows one of the rivals' as a gap, which is its `landings`.
pub data Lane { stretch: Stretch, is_goal: Bool, words: Size }

pub fn Lane.label(self, ball: Entry) -> Text { guide_words.label(ball, @stretch) }

// Where the lane's kicks come down. It's none for those that cross the line.
pub fn Lane.landings(self, turn: Turn) -> Stretch? {
  shift = turn.goal.step * turn.wind
  Stretch { first: try Entry.of(@stretch.first + shift), last: try Entry.of(@stretch.last + shift) }
}

// The player's lanes count both kinds of word. The rivals' gaps count only the entries that they
// choose from, whatever word they then play.
pub spec fn can_kick(turn: Turn, target: Word) -> Bool {
  field.is_legal(turn.ball, target) and (target is :entry(_) or turn.team == :home)
}

// A legal kick toward the goal that would score, or land in the open while play goes on.
pub spec fn gets_through(turn: Turn, target: Word) -> Bool {
  can_kick(turn, target)
    and (target.place() > turn.ball) == (turn.goal == :z)
    and match turn.outcome_of(target.place()) {
      :goal => true
      :passed(_) => not turn.is_closing_gale
      else => false
    }
}

// All of its entries are ahead, and either they all score, or they all land in the open and in its
// gap.
spec fn keeps_its_promise(turn: Turn, lane: Lane) -> Bool {
  every target in lane.stretch.first..=lane.stretch.last {
    is_ahead(turn, target) and match turn.outcome_of(target) {
      :goal => lane.is_goal and lane.landings(turn) is none
      :passed(entry) => not lane.is_goal and lane.landings(turn) is some(gap) and gap.has(entry)
      else => false
    }
  }
}

// Lists the best first, which is the one that gets nearest to the goal.
pub fn open_lanes(turn: Turn) -> List<Lane> {
  // No kick that gets through is left out.
  claim every target: Word {
    if gets_through(turn, target) {
      any lane in result { lane.stretch.has(target.place()) }
    }
  }

  // Each lane is wholly nearer to the goal than those after it, so no kick is in two.
  claim every later in 0..result.size {
    every earlier in 0..later {
      (better, worse) = (result[earlier].stretch, result[later].stretch)
      if turn.goal == :z { better.first > worse.last } else { better.last < worse.first }
    }
  }

  // Its count is exact, and it has a word to kick.
  claim every lane in result {
    lane.words > 0 and lane.words == kicks_in(turn, lane.stretch).size
  }

  // Nothing is counted but kicks that get through, and each does what the lane says.
  claim every lane in result {
    every target in kicks_in(turn, lane.stretch) { gets_through(turn, target) }
  }

  claim every lane in result { keeps_its_promise(turn, lane) }

  // A closing gale lists only the way to goal.
  claim every lane in result { lane.is_goal or not turn.is_closing_gale }

  segments = segments_ahead(turn)
  var found = List<Lane>()
  for at, segment in segments {
    invariant every done in segments[..at] {
      if done.prospect is :open | :goal and kicks_in(turn, done.stretch).size > 0 {
        any lane in found { lane.stretch == done.stretch }
      }
    }

    invariant every lane in found { keeps_its_promise(turn, lane) }
    invariant every lane in found {
      every i in at..segments.size { lane.stretch.last < segments[i].stretch.first }
    }

    invariant every later in 0..found.size {
      every earlier in 0..later { found[earlier].stretch.last < found[later].stretch.first }
    }

    if segment.prospect is :guarded(_) | :short { continue }
    words = kicks_in(turn, segment.stretch).size
    if words == 0 { continue }
    lane = Lane { stretch: segment.stretch, is_goal: segment.prospect == :goal, words }
    prove is_ahead(turn, segment.stretch.first) and is_ahead(turn, segment.stretch.last)
    prove prospect_of(turn, segment.stretch.first) == segment.prospect
    prove prospect_of(turn, segment.stretch.last) == segment.prospect
    prove keeps_its_promise(turn, lane)
    found.push(lane)
  }

  if turn.goal == :z { found.reversed() } else { found }
}

// Each of the team's kicks that counts from the stretch, once.
pub fn kicks_in(turn: Turn, stretch: Stretch) -> List<Word> {
  claim every target: Word {
    result.has(target) == (stretch.has(target.place()) and can_kick(turn, target))
  }

  claim vocabulary.are_distinct(result)

  vocabulary.counting_from(stretch.first, stretch.last)
    .filter(target => turn.team == :home or target is :entry(_))
    .filter(target => field.find_foul(turn.ball, target) is none)
}
