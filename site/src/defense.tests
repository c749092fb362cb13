const spread = Defense {
  keeper: Stretch { first: 0, last: 199 },
  back: Stretch { first: 1_000, last: 1_099 },
  captain: Stretch { first: 1_050, last: 1_299 },
  front: Stretch { first: 2_000, last: 2_099 },
}

test "a defender guards both ends of his stretch, and nothing past them" {
  expect spread.guard_of(1_999) is none and spread.guard_of(2_100) is none
  expect spread.guard_of(2_000) == :front and spread.guard_of(2_099) == :front
  expect spread.guard_of(1_099) == :back and spread.guard_of(1_100) == :captain
}

test "a stretch that's moved stops at the goal lines" {
  expect spread.back.moved_to(5_000) == Stretch { first: 4_951, last: 5_050 }
  expect spread.back.moved_to(0) == Stretch { first: 0, last: 99 }
  expect spread.back.moved_to(12_110) == Stretch { first: 12_011, last: 12_110 }
}

test "the keeper stands on the line, and the rest are in order in front of him" (
  goal: End,
  ball: Entry,
  wind: Wind,
  cover: Cover,
  seed: u32,
) {
  var rng = random.new(seed)
  defense = line_up(goal, ball, wind, cover, edit rng)
  expect defense.keeper.has(goal.entry_at(0))
  var reached = -1
  for role in Role.all {
    stretch = defense.stretch(role)
    depths = [goal.depth_of(stretch.first), goal.depth_of(stretch.last)].sorted()
    expect depths[0] > reached
    reached = depths[1]
  }
}

test "the outfield defenders stand where the wind will bring the ball down" (seed: u32) {
  var rng = random.new(seed)
  defense = line_up(:z, 6_000, 400, 50, edit rng)
  expect defense.front.first >= 6_401 and defense.back.last <= 7_900
  expect defense.front.size() == 250 and defense.captain.size() == 250
}

test "a defender who would have stayed put takes a step, and the keeper stays on the line" {
  moved = spread.moved_from(spread)
  expect moved.keeper == Stretch { first: 0, last: 200 }
  expect moved.front == Stretch { first: 1_999, last: 2_099 }
  expect spread.moved_from(moved) == spread
}
