import ./samples { at, extra_kicks, sample_turn, to }
import ./turn { Team }

test "the segments are the defenders' stretches, moved back by the wind" {
  segments = segments_ahead(sample_turn())
  expect segments.map(segment => segment.prospect)
    == [:open, :guarded(:front), :open, :guarded(:captain), :open, :guarded(:back), :open]
  expect segments[0].stretch.first == at("melon") + 1
    and segments[6].stretch.last == at("melon") + 1_500
  expect segments[1].stretch == Stretch { first: at("nest") - 300, last: at("oak") - 300 }
}

test "there are no segments from the goal line" {
  expect segments_ahead(Turn { ..sample_turn(), ball: at("zygote") }).is_empty()
  expect segments_ahead(Turn { ..sample_turn(), ball: at("aardvark"), goal: :a }).is_empty()
}

test "the way to goal is listed first, at either end" {
  (goal, ball) = each((field.End.z, at("thunder")), (field.End.a, at("blanket")))
  expect open_lanes(Turn { ..sample_turn(), goal, ball }).map(lane => lane.is_goal) == [true, false]
}

test "a guide word doesn't give the answer away" {
  for lane in open_lanes(sample_turn()) {
    for guide in lane.label(at("melon")).split_text(" – ") {
      expect guide.ends_with("…") or field.find_foul(at("melon"), to(guide)) is not none
    }
  }
}

test "no guide word spells out a word that can be played, forward or back" (
  goal: field.End,
  ball: Entry,
  wind: field.Wind,
) {
  kicks = field.End.all
    .flat_map(end => every_kick(Turn { ..sample_turn(), goal: end, ball }))
    .map(target => Text(target.text()))
  for lane in open_lanes(Turn { ..sample_turn(), goal, ball, wind }) {
    for guide in lane.label(ball).split_text(" – ") {
      // The ball's own word is on the screen already.
      if guide == dictionary.word(ball) { continue }
      expect kicks.filter(kick => guide.starts_with(kick)) == []
    }
  }
}

test "the guide words take in every word that's counted" (
  goal: field.End,
  ball: Entry,
  wind: field.Wind,
) {
  turn = Turn { ..sample_turn(), goal, ball, wind }
  kicks = every_kick(turn)
  for lane in open_lanes(turn) {
    label = lane.label(ball)
    for target in kicks.filter(target => lane.stretch.has(target.place())) {
      expect takes_in(label, target.text())
    }
  }
}

test "a lane has as many words as it says, and each does what it promises" (
  team: Team,
  goal: field.End,
  ball: Entry,
  wind: field.Wind,
) {
  turn = Turn { ..sample_turn(), team, goal, ball, wind }
  places = every_kick(turn).map(target => target.place())
  for lane in open_lanes(turn) {
    kicks = places.filter(target => lane.stretch.has(target))
    expect kicks.size == lane.words and lane.words > 0
    for target in kicks {
      expect if lane.is_goal {
        turn.outcome_of(target) == :goal
      } else {
        turn.outcome_of(target) is :passed(_)
      }
    }
  }
}

fn every_kick(turn: Turn) -> List<Word> {
  entries = field.kicks_toward(turn.goal, turn.ball).map(entry => Word.entry(entry))
  if turn.team == :home { entries + extra_kicks(turn) } else { entries }
}

// Reads a pair of guide words as README.md says to.
fn takes_in(label: Str, word: Str) -> Bool {
  (first, some(last)) = label.cut_text(" – ") else panic("{label} isn't a pair")
  stands_for(first, word)
    or stands_for(last, word)
    or first.replace("…", "") < word < last.replace("…", "")
}

fn stands_for(guide: Str, word: Str) -> Bool {
  guide.strip_suffix("…") is some(start) and word.starts_with(start)
}
