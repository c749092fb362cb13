import ./helpers { at, sample_turn }

test "the lanes are the defenders' stretches, moved back by the wind" {
  lanes = ahead(sample_turn())
  expect lanes.map(lane => lane.prospect)
    == [:open, :guarded(:front), :open, :guarded(:captain), :open, :guarded(:back), :open]
  expect lanes[0].stretch.first == at("melon") + 1 and lanes[6].stretch.last == at("melon") + 1_500
  expect lanes[1].stretch == Stretch { first: at("nest") - 300, last: at("oak") - 300 }
}

test "there are no lanes from the goal line" {
  expect ahead(Turn { ..sample_turn(), ball: at("zygote") }).is_empty()
  expect ahead(Turn { ..sample_turn(), ball: at("aardvark"), goal: :a }).is_empty()
}

test "the way to goal is listed first, at either end" {
  (goal, ball) = each((field.End.z, at("thunder")), (field.End.a, at("blanket")))
  expect openings(Turn { ..sample_turn(), goal, ball }).map(opening => opening.is_goal)
    == [true, false]
}

test "a guide word doesn't give the answer away" {
  for opening in openings(sample_turn()) {
    for guide in opening.label(at("melon")).split_text(" – ") {
      expect guide.ends_with("…") or field.find_foul(at("melon"), at(guide)) == :too_few_letters
    }
  }
}

test "an opening has as many words as it says, and each does what it promises" (
  goal: field.End,
  ball: Entry,
  wind: field.Wind,
) {
  turn = Turn { ..sample_turn(), goal, ball, wind }
  for opening in openings(turn) {
    kicks = field.kicks_toward(goal, ball).filter(target => opening.stretch.has(target))
    expect kicks.size == opening.words and opening.words > 0
    for target in kicks {
      expect if opening.is_goal {
        turn.outcome_of(target) == :goal
      } else {
        turn.outcome_of(target) is :passed(_)
      }
    }
  }
}
