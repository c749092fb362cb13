import ./samples { at, sample_turn }

fn said(typed: Str, turn: Turn = sample_turn(), has_tried: Bool = false) -> Text {
  on_aim(turn, aim.assess(turn, typed), has_tried).text
}

expect said("nobl") == "Keep typing…"
expect said("nobl", has_tried: true) == said("noblz")
expect said("melon") == "The ball is already on “melon”."
expect said("nook") == "“nook” shares 2 letters with “melon”, and needs 3."
expect said(word(at("melon") + 1_501)).ends_with("is 1 entry out of range.")
expect said(word(at("melon") - 1_503)).ends_with("is 3 entries out of range.")
expect said("money").ends_with("where Murray is waiting.")
expect said("lemon").ends_with(", {at("melon") - at("lemon") + 300} back.")
expect said("able", turn: Turn { ..sample_turn(), ball: at("balance") }).starts_with("Careful!")

test "a closing gale falls short by just the wind that it lacks" (
  goal: field.End,
  ball: Entry,
  wind: field.Wind,
) {
  turn = Turn { ..sample_turn(), goal, ball, wind, is_closing_gale: true }
  kicks = field.kicks_toward(goal, ball)
  for target in [kicks.first(), kicks.last()].filter_map(kick => kick) {
    :passed(landing) | :caught(landing, _) = turn.outcome_of(target) else continue
    var lacking = 1
    while Turn { ..turn, wind: wind + lacking }.outcome_of(target) != :goal { lacking += 1 }
    entries = if lacking == 1 { "1 entry" } else { "{lacking.with_commas()} entries" }
    expect said(word(target), turn: turn) == "Falls {entries} short, on “{word(landing)}”."
  }
}

test "a closing gale that comes down on the last entry is 1 entry short" {
  wind = at("zygote") - at("clean")
  turn = Turn { ..sample_turn(), ball: at("balance"), wind, is_closing_gale: true }
  expect said("clean", turn: turn) == "Falls 1 entry short, on “zygote”."
}
