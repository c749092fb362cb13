import ./helpers { at, sample_turn }

fn said(typed: Str, turn: Turn = sample_turn(), has_tried: Bool = false) -> Text {
  on_aim(turn, aim.assess(turn, typed), has_tried).text
}

expect said("nobl") == "Keep typing…"
expect said("nobl", has_tried: true) == said("noblz")
expect said("melon") == "The ball is already on “melon”."
expect said("nook") == "“nook” shares 2 letters with “melon”, and needs 3."
expect said(word(at("melon") + 1_501)).ends_with("is 1 entry out of range.")
expect said(word(at("melon") - 1_503)).ends_with("is 3 entries out of range.")
expect said("money").ends_with("where Murray is waiting.")
expect said("lemon").ends_with(", {at("melon") - at("lemon") + 300} back.")
expect said("able", turn: Turn { ..sample_turn(), ball: at("balance") }).starts_with("Careful!")
