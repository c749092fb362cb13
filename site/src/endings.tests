fn spelled(item: Str) -> Text { forms(item).join(" ") }

test spelled {
  "whereupon"            => "whereupon"
  "pencil/s"             => "pencil pencils"
  "box/v"                => "box boxes boxed boxing"
  "church/s"             => "church churches"
  "valley/s"             => "valley valleys"
  "hurry/v"              => "hurry hurries hurried hurrying"
  "play/v"               => "play plays played playing"
  "bake/v"               => "bake bakes baked baking"
  "argue/v"              => "argue argues argued arguing"
  "agree/v"              => "agree agrees agreed agreeing"
  "canoe/v"              => "canoe canoes canoed canoeing"
  "untie/v"              => "untie unties untied untying"

  // Only a short vowel that's stressed doubles the letter after it.
  "stop/v"               => "stop stops stopped stopping"
  "quip/v"               => "quip quips quipped quipping"
  "yap/v"                => "yap yaps yapped yapping"
  "admit/v+"             => "admit admits admitted admitting"
  "panic/v+"             => "panic panics panicked panicking"
  "travel/v"             => "travel travels traveled traveling"
  "rain/v"               => "rain rains rained raining"
  "snow/v"               => "snow snows snowed snowing"
  "sync/v"               => "sync syncs synced syncing"

  "bright/cl"            => "bright brighter brightest brightly"
  "big/c"                => "big bigger biggest"
  "happy/cl"             => "happy happier happiest happily"
  "gentle/cl"            => "gentle gentler gentlest gently"
  "sole/l"               => "sole solely"
  "basic/l"              => "basic basically"
  "shrill/l"             => "shrill shrilly"

  "child=children"       => "child children"
  "run/i=ran"            => "run runs running ran"
  "begin/i+=began,begun" => "begin begins beginning began begun"
}
