// The ball's path through the air. It rises to the typed word, hangs there, and rides the wind
// down.
import ./camera { Camera }
import ./dictionary { Entry }
import ./field
import ./squad { ball_y }
import ./turn { Turn }
import ./vocabulary { Word }

// The parts of a flight, whose progress runs from 0 to 1.
const risen = 0.28
const released = 0.45

pub const peak_y = 5.0

// The three points that a kick passes through, as percentages of the picture's width.
pub data Arc { start: F64, peak: F64, end: F64 }

pub fn arc(camera: Camera, turn: Turn, target: Entry) -> Arc {
  landing = field.land(turn.ball, target, turn.wind)
  Arc {
    start: camera.x_of(turn.ball),
    peak: camera.x_of(target),
    end: camera.x_of_landing(landing),
  }
}

pub fn Arc.point(self, progress: F64) -> (F64, F64) {
  height = ball_y - peak_y
  if progress < released {
    share = min(progress / risen, 1.0)
    return (@start + (@peak - @start) * share, peak_y + height * (1.0 - share) * (1.0 - share))
  }

  share = share_carried(progress)
  (@peak + (@end - @peak) * share, peak_y + height * share * share)
}

// These two curves are the ones that `point` follows.
pub fn Arc.rising_path(self) -> Text {
  "M{@start} {ball_y} Q{(@start + @peak) / 2.0} {peak_y} {@peak} {peak_y}"
}

pub fn Arc.falling_path(self) -> Text {
  "M{@peak} {peak_y} Q{(@peak + @end) / 2.0} {peak_y} {@end} {ball_y}"
}

fn share_carried(progress: F64) -> F64 {
  ((progress - released) / (1.0 - released)).clamp(0.0, 1.0)
}

// How many entries the wind has carried the ball so far.
pub fn carried(turn: Turn, progress: F64) -> Int {
  (F64(turn.wind) * share_carried(progress)).round().to_int_clamped(0, turn.wind)
}

// The typed word until the wind takes the ball, then the entry that it's over, and none once it has
// crossed a goal line.
pub fn word_below(turn: Turn, target: Word, progress: F64) -> Word? {
  distance = carried(turn, progress)
  if distance == 0 { return target }
  from = target.place()
  :entry(try Entry.of(if from > turn.ball { from + distance } else { from - distance }))
}
