// Which part of the field is in view. The picture is measured in percentages, so it fits any
// screen.
import ./dictionary { Entry }
import ./field { Landing }
import ./turn { Turn }
import ./weather

// An entry is a slot one unit wide, so the goal lines are at 0 and at the dictionary's size.
pub data Camera { left: F64, width: F64 }

pub const length = F64(dictionary.size)

// The share of the view that's left empty at each side, which has room for a goal.
const margin = 0.09
const narrowest = 2_200.0

pub fn Camera.x(self, place: F64) -> F64 { (place - @left) * 100.0 / @width }
pub fn Camera.x_of(self, entry: Entry) -> F64 { @x(F64(entry) + 0.5) }

pub fn Camera.entry_at(self, x: F64) -> Entry {
  (@left + x * @width / 100.0).floor().to_int_clamped(0, dictionary.size - 1)
}

pub fn Camera.is_wide(self) -> Bool { @width > length / 2.0 }

// A ball that crosses the line comes to rest in the net.
pub fn Camera.x_of_landing(self, landing: Landing) -> F64 {
  match landing {
    :on(entry) => @x_of(entry)
    :over(:a) => @x(0.0) - 2.5
    :over(:z) => @x(length) + 2.5
  }
}

// Shows the ball and all that a forward kick can reach, and the landing of `target` too. If no
// entry goes forward, it also shows all that a back pass can reach, so that the captain can be sent
// there.
pub fn following(turn: Turn, target: Entry?) -> Camera {
  if weather.is_gale(turn.wind) { return covering(0.0, length) }
  reach = turn.goal.step * (field.range + turn.wind)
  var places = [turn.ball, turn.ball + reach].map(n => F64(n))
  if field.nearest_kick(turn.goal, turn.ball) is none { places.push(F64(turn.ball - reach)) }
  if target is some(entry) and (entry - turn.ball) * turn.goal.step < 0 {
    places.push(F64(entry - turn.goal.step * turn.wind))
  }

  places.sort_with((a, b) => a < b)
  covering(max(places[0], 0.0), min(places[places.size - 1], length))
}

fn covering(from: F64, to: F64) -> Camera {
  span = max(to - from, narrowest)
  start = ((from + to - span) / 2.0).clamp(0.0, length - span)
  width = span / (1.0 - 2.0 * margin)
  Camera { left: start - width * margin, width }
}
