import test_tabs { BrowserTab, css, wait }
import ./page_steps { latest_play, open_match, settle, stand_still, text_of }
import ./samples { at, sample_turn }

test "a rival has a legal entry wherever the ball is" (rival: Rival, ball: Entry, seed: u32) {
  var rng = random.new(seed)
  turn = Turn { ..sample_turn(), goal: each(field.End.a, field.End.z), ball }
  target = rival.choose(turn, edit rng) else panic("no entry was chosen")
  expect field.find_foul(ball, :entry(target)) is none
}

test "a rival who can't go forward passes back" {
  var rng = random.new(1)
  target = Rival.pocket.choose(Turn { ..sample_turn(), ball: at("zygote") }, edit rng)
  expect target is some(back) and back < at("zygote")
}

fn goals_in_100_shots(rival: Rival) -> Int {
  turn = Turn { ..sample_turn(), ball: at("thunder"), wind: 300 }
  var rng = random.new(1), goals = 0
  for _ in 0..100 {
    if rival.choose(turn, edit rng) is some(shot) and turn.outcome_of(shot) == :goal { goals += 1 }
  }

  goals
}

test "a bigger dictionary finds the goal more often" {
  goals = Rival.all.map(goals_in_100_shots)
  expect 0 < goals[0] < goals[1] < goals[2] < 100
}

fn unabridged_word(ball: Str, chosen: Str) -> Text {
  expect field.find_foul(at(ball), :entry(at(chosen))) is none
  Rival.unabridged.word_for(at(ball), at(chosen)).text()
}

test unabridged_word {
  "mingle", "illusion" => "illusionists"

  // It needn't be a form of the entry, and the last entry has extra words too.
  "utensil", "sternum" => "stethoscopes"
  "voyage", "zygote"   => "zygotes"

  // No other word counts from "going", and "dears" is shorter.
  "highland", "going"  => "going"
  "frailty", "dearly"  => "dearly"

  // "implausibly" and "audibly" are as long, but come later.
  "mileage", "implant" => "implausible"
  "build", "audible"   => "audible"

  // "stethoscopes" has only two of the letters of "summer", and "implausible" one of "hint".
  "summer", "sternum"  => "stevedores"
  "hint", "implant"    => "implanting"
}

// This works from the words themselves, and shares none of the rules' code.
fn longest_from(ball: Str, chosen: Entry) -> Text {
  next = dictionary.words.get(chosen + 1) else "~"
  var longest = copy dictionary.words[chosen]
  for extra in vocabulary.extras.filter(word => dictionary.words[chosen] < word < next) {
    shared = Set.of(ball.bytes.filter(letter => extra.bytes.has(letter)))
    if shared.size >= 3 and extra.size > longest.size { longest = extra }
  }

  longest
}

test "only Unabridged United show off, with the longest word that's legal" (
  ball: Entry,
  pick: u16,
) {
  kicks = field.End.all.flat_map(end => field.kicks_toward(end, ball))
  chosen = kicks[pick % kicks.size]
  expect Rival.pocket.word_for(ball, chosen) == :entry(chosen)
  expect Rival.concise.word_for(ball, chosen) == :entry(chosen)
  word = Rival.unabridged.word_for(ball, chosen)
  expect word.text() == longest_from(dictionary.word(ball), chosen) and word.place() == chosen
}

// The commentary's routes so far, with the first kick first.
fn routes(tab: BrowserTab) -> List<Text> { tab.texts(css(".feed i")).reversed() }

test "the pitch and the commentary show Unabridged United's word, and the gaps count entries"
    with test_tabs {
  tab = open_match("full-unabridged-1", is_muted: true)
  stand_still(tab, 1)
  expect tab.texts(css(".lane small")) == ["209 words", "57 words", "268 words", "23 words"]
  expect tab.texts(css(".lane i"))[0] == "hearten – ibex"
  tab.click("Let them kick")
  wait(800ms)
  expect text_of(tab, ".match-ball text") == "illusionists"
  settle()
  expect latest_play(tab).sentence == "Murray finds a teammate."
  stand_still(tab, 2)
  expect routes(tab)[1..] == [
    "mingle → illusionists +250 → highland",
    "highland → going +350 → frailty",
    "frailty → dearly +410 → concur",
  ]
}

test "their word is the same after a reload while it's in the air" with test_tabs {
  tab = open_match("full-unabridged-1", is_muted: true)
  stand_still(tab, 1)
  tab.click("Let them kick")
  wait(800ms)
  tab.reload()
  expect routes(tab)[1..] == ["mingle → illusionists +250 → highland"]
}

test "they score with an extra word, and take the first of two that are as long" with test_tabs {
  tab = open_match("full-unabridged-2", is_muted: true)
  stand_still(tab, 4)
  expect text_of(tab, ".score") == "0 – 0"
  stand_still(tab, 1)
  expect routes(tab)[4] == "cart → acceptability +460 → goal" and text_of(tab, ".score") == "0 – 1"
  stand_still(tab, 2)
  expect routes(tab)[6] == "mileage → implausible +320 → heretic"
}

test "they show off in a shootout too" with test_tabs {
  set_time_limit(120s)
  tab = open_match("shootout-unabridged-2", is_muted: true)
  stand_still(tab, 10)
  expect tab.texts(css(".feed .away i")).reversed() == [
    "visible → striplings +10,020 → goal",
    "utensil → stethoscopes +9,816 → active",
    "vindicate → strawberry +9,985 → goal",
    "vulture → sublimating +10,067 → goal",
    "woodchuck → thought +10,593 → goal",
  ]
  expect text_of(tab, ".curtain strong") == "You lose" and text_of(tab, ".score") == "0 – 4"
}

test "Pocket Rovers and Concise City keep to entries" with test_tabs {
  tab = open_match(each("full-concise-1", "full-pocket-1"), is_muted: true)
  stand_still(tab, 2)
  expect routes(tab)[1] == "mingle → illusion +250 → highland"
}
