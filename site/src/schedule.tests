test "a full match has two halves of fifteen kicks, and then a gale for each keeper" {
  periods = [0, 14, 15, 29, 30, 31, 32].map(kicks => Format.full.period(kicks))
  expect periods
    == [:first_half, :first_half, :second_half, :second_half, :closing_gales, :closing_gales, :over]
  expect [0, 14, 29, 30, 31].map(kicks => Format.full.clock(kicks))
    == ["3′", "45′", "90′", "90+1′", "90+2′"]
  expect Format.full.gale_kicker(30) == :away and Format.full.gale_kicker(31) == :home
}

test "the teams change ends at half time" {
  expect Format.full.goal_for(:home, 14) == :z and Format.full.goal_for(:away, 14) == :a
  expect Format.full.goal_for(:home, 15) == :a and Format.full.goal_for(:away, 15) == :z
}

test "a shootout has five rounds, and the player begins each of them" {
  expect Format.shootout.period(0) == :closing_gales and Format.shootout.period(10) == :over
  expect Format.shootout.gale_kicker(8) == :home and Format.shootout.clock(9) == "Round 5"
  expect Format.shootout.goal_for(:home, each(0..10)) == :z
}
