import ./helpers { at, sample_turn }

test "a rival has a legal word wherever the ball is" (rival: Rival, ball: Entry, seed: u32) {
  var rng = random.new(seed)
  turn = Turn { ..sample_turn(), goal: each(field.End.a, field.End.z), ball }
  target = rival.choose(turn, edit rng) else panic("no word was chosen")
  expect field.find_foul(ball, :entry(target)) is none
}

test "a rival who can't go forward passes back" {
  var rng = random.new(1)
  target = Rival.pocket.choose(Turn { ..sample_turn(), ball: at("zygote") }, edit rng)
  expect target is some(back) and back < at("zygote")
}

fn goals_in_100_shots(rival: Rival) -> Int {
  turn = Turn { ..sample_turn(), ball: at("thunder"), wind: 300 }
  var rng = random.new(1), goals = 0
  for _ in 0..100 {
    if rival.choose(turn, edit rng) is some(shot) and turn.outcome_of(shot) == :goal { goals += 1 }
  }

  goals
}

test "a bigger dictionary finds the goal more often" {
  goals = Rival.all.map(goals_in_100_shots)
  expect 0 < goals[0] < goals[1] < goals[2] < 100
}

fn unabridged_word(ball: Str, chosen: Str) -> Text {
  expect field.find_foul(at(ball), :entry(at(chosen))) is none
  Rival.unabridged.word_for(at(ball), at(chosen)).text()
}

test unabridged_word {
  "mingle", "illusion" => "illusionists"

  // It needn't be a form of the entry, and the last entry has extra words too.
  "utensil", "sternum" => "stethoscopes"
  "voyage", "zygote"   => "zygotes"

  // No other word counts from "going", and "dears" is shorter.
  "highland", "going"  => "going"
  "frailty", "dearly"  => "dearly"

  // "implausibly" and "audibly" are as long, but come later.
  "mileage", "implant" => "implausible"
  "build", "audible"   => "audible"

  // "stethoscopes" has only two of the letters of "summer", and "implausible" one of "hint".
  "summer", "sternum"  => "stevedores"
  "hint", "implant"    => "implanting"
}

// This works from the words themselves, and shares none of the rules' code.
fn longest_from(ball: Str, chosen: Entry) -> Text {
  next = dictionary.words.get(chosen + 1) else "~"
  var longest = copy dictionary.words[chosen]
  for extra in vocabulary.extras.filter(word => dictionary.words[chosen] < word < next) {
    shared = Set.of(ball.bytes.filter(letter => extra.bytes.has(letter)))
    if shared.size >= 3 and extra.size > longest.size { longest = extra }
  }

  longest
}

test "only Unabridged United show off, with the longest word that's legal" (
  ball: Entry,
  pick: u16,
) {
  kicks = field.End.all.flat_map(end => field.kicks_toward(end, ball))
  chosen = kicks[pick % kicks.size]
  expect Rival.pocket.word_for(ball, chosen) == :entry(chosen)
  expect Rival.concise.word_for(ball, chosen) == :entry(chosen)
  word = Rival.unabridged.word_for(ball, chosen)
  expect word.text() == longest_from(dictionary.word(ball), chosen) and word.place() == chosen
}
