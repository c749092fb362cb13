import ./samples { at, to }

test "a kick needs three different letters of the ball's word" {
  expect find_foul(at("melon"), to("noble")) is none
  expect find_foul(at("melon"), to("money")) is none
  expect find_foul(at("melon"), to("name")) is none
  expect find_foul(at("melon"), to("moon")) is none
  expect find_foul(at("melon"), to("nook")) == :too_few_letters
  expect find_foul(at("banana"), to("canal")) == :too_few_letters
}

test "the ball has to leave its entry, and can't go beyond the range" {
  expect find_foul(at("melon"), to("melon")) == :same_entry
  expect find_foul(at("melon"), to("solemn")) == :out_of_range
  expect find_foul(at("melon"), to("element")) == :out_of_range
}

test "the range includes its 1,500th entry, either way, and no more" {
  for ball in 5_000..5_050 {
    expect find_foul(ball, :entry(ball + 1_500)) != :out_of_range
    expect find_foul(ball, :entry(ball - 1_500)) != :out_of_range
    expect find_foul(ball, :entry(ball + 1_501)) == :out_of_range
    expect find_foul(ball, :entry(ball - 1_501)) == :out_of_range
  }
}

test "the wind carries the ball on, the way that it was kicked" {
  expect land(5_000, 5_100, 300) == :on(5_400)
  expect land(5_000, 4_900, 300) == :on(4_600)
}

test "the first and last entries are in play, and one entry more is a goal" {
  expect land(500, 100, 100) == :on(at("aardvark"))
  expect land(500, 100, 101) == :over(:a)
  expect land(11_500, 12_010, 100) == :on(at("zygote"))
  expect land(11_500, 12_010, 101) == :over(:z)
}

test "the kicks toward a goal are all of the legal ones, nearest first" {
  ball = at(each("aardvark", "banana", "melon", "wizard", "zygote"))
  legal = List
    .filled_by(dictionary.size, i => i)
    .filter(target => find_foul(ball, :entry(target)) is none)
  expect kicks_toward(:a, ball).reversed() + kicks_toward(:z, ball) == legal
}

test "the ball is never stuck: every entry has a kick" {
  set_time_limit(120s)
  for ball in 0..dictionary.size { expect has_a_kick(ball) }
}

// This looks at the nearest entries first, since listing every kick from every entry is slow.
fn has_a_kick(ball: Entry) -> Bool {
  for distance in 1..=range {
    for end in End.all {
      target = Entry.of(ball + end.step * distance) else continue
      if find_foul(ball, :entry(target)) is none { return true }
    }
  }

  false
}
