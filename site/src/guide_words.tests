import ./samples { at }

fn between(ball: Str, first: Str, last: Str) -> Text {
  label(at(ball), Stretch { first: at(first), last: at(last) })
}

test between {
  // Neither end can be played, so both are shown.
  "mingle", "outhouse", "petrel"  => "outhouse – petrel"

  // Both can, and their neighbors can't.
  "mingle", "mini", "mystique"    => "mingle – myth"

  // The ball's word may be shown though it begins with "dead", but "deal…" may not.
  "deadly", "deaf", "dealt"       => "deadly – dea…"

  // Four letters are enough to shut out "consumer", which comes just before.
  "anthem", "contact", "cookie"   => "cont… – cookie"

  // "dat…" would be no closer than "data", and "dead…" would be a word to play.
  "bandage", "date", "deadly"     => "data – deaf"

  // "performance" counts from "perform", and comes after it.
  "mingle", "outhouse", "perform" => "outhouse – performer"

  // "nests" can't be played, but "nestled" can.
  "mingle", "nest", "nestle"      => "nest – net"

  // The first and last entries have no neighbor beyond them.
  "ardor", "aardvark", "aardvark" => "a… – aback"
  "voyage", "zygote", "zygote"    => "zucchini – z…"
}
