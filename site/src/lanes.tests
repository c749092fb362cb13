import ./samples { at, extra_kicks, sample_turn, to }
import ./turn { Team }

test "the lanes are the defenders' stretches, moved back by the wind" {
  lanes = ahead(sample_turn())
  expect lanes.map(lane => lane.prospect)
    == [:open, :guarded(:front), :open, :guarded(:captain), :open, :guarded(:back), :open]
  expect lanes[0].stretch.first == at("melon") + 1 and lanes[6].stretch.last == at("melon") + 1_500
  expect lanes[1].stretch == Stretch { first: at("nest") - 300, last: at("oak") - 300 }
}

test "there are no lanes from the goal line" {
  expect ahead(Turn { ..sample_turn(), ball: at("zygote") }).is_empty()
  expect ahead(Turn { ..sample_turn(), ball: at("aardvark"), goal: :a }).is_empty()
}

test "the way to goal is listed first, at either end" {
  (goal, ball) = each((field.End.z, at("thunder")), (field.End.a, at("blanket")))
  expect openings(Turn { ..sample_turn(), goal, ball }).map(opening => opening.is_goal)
    == [true, false]
}

test "a guide word doesn't give the answer away" {
  for opening in openings(sample_turn()) {
    for guide in opening.label(at("melon")).split_text(" – ") {
      expect guide.ends_with("…") or field.find_foul(at("melon"), to(guide)) is not none
    }
  }
}

test "no guide word spells out a word that can be played, forward or back" (
  goal: field.End,
  ball: Entry,
  wind: field.Wind,
) {
  kicks = field.End.all
    .flat_map(end => every_kick(Turn { ..sample_turn(), goal: end, ball }))
    .map(target => Text(target.text()))
  for opening in openings(Turn { ..sample_turn(), goal, ball, wind }) {
    for guide in opening.label(ball).split_text(" – ") {
      // The ball's own word is on the screen already.
      if guide == dictionary.word(ball) { continue }
      expect kicks.filter(kick => guide.starts_with(kick)) == []
    }
  }
}

test "the guide words take in every word that's counted" (
  goal: field.End,
  ball: Entry,
  wind: field.Wind,
) {
  turn = Turn { ..sample_turn(), goal, ball, wind }
  kicks = every_kick(turn)
  for opening in openings(turn) {
    label = opening.label(ball)
    for target in kicks.filter(target => opening.stretch.has(target.place())) {
      expect takes_in(label, target.text())
    }
  }
}

test "an opening has as many words as it says, and each does what it promises" (
  team: Team,
  goal: field.End,
  ball: Entry,
  wind: field.Wind,
) {
  turn = Turn { ..sample_turn(), team, goal, ball, wind }
  places = every_kick(turn).map(target => target.place())
  for opening in openings(turn) {
    kicks = places.filter(target => opening.stretch.has(target))
    expect kicks.size == opening.words and opening.words > 0
    for target in kicks {
      expect if opening.is_goal {
        turn.outcome_of(target) == :goal
      } else {
        turn.outcome_of(target) is :passed(_)
      }
    }
  }
}

fn every_kick(turn: Turn) -> List<Word> {
  entries = field.kicks_toward(turn.goal, turn.ball).map(entry => Word.entry(entry))
  if turn.team == :home { entries + extra_kicks(turn) } else { entries }
}

// Reads a pair of guide words as README.md says to.
fn takes_in(label: Str, word: Str) -> Bool {
  (first, some(last)) = label.cut_text(" – ") else panic("{label} isn't a pair")
  stands_for(first, word)
    or stands_for(last, word)
    or first.replace("…", "") < word < last.replace("…", "")
}

fn stands_for(guide: Str, word: Str) -> Bool {
  guide.strip_suffix("…") is some(start) and word.starts_with(start)
}
