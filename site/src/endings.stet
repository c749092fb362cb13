// Spells a word's forms, from the marks that the word lists give it.
//
// A list has items such as "pencil/s", "admit/v+", "begin/i+=began,begun" and "whereupon". The
// marks after the slash say which endings English gives the word, and any irregular forms follow
// the "=".
//
//   s  -s, for a plural          v  -s, -ed and -ing      i  -s and -ing, for an irregular verb
//   c  -er and -est              l  -ly                   +  the last letter is doubled
//
// A word of one syllable, such as "stop", doubles its last letter without a "+".

// The item's own word comes first.
pub fn forms(item: Str) -> List<Text> {
  (regular, irregular) = item.cut('=')
  (word, marks) = regular.cut('/')
  var found: List<Text> = [Text(word)]
  if marks is some(letters) {
    doubles = letters.has('+') or is_short(word)
    for mark in letters.bytes { found += marked(word, mark, doubles) }
  }

  if irregular is some(others) {
    for other in others.split(',') { found.push(other) }
  }

  found
}

fn marked(word: Str, mark: u8, doubles: Bool) -> List<Text> {
  match mark {
    's' => [with_s(word)]
    'v' => [with_s(word), "{before_e(word, doubles)}ed", with_ing(word, doubles)]
    'i' => [with_s(word), with_ing(word, doubles)]
    'c' => ["{before_e(word, doubles)}er", "{before_e(word, doubles)}est"]
    'l' => [with_ly(word)]
    '+' => []
    else => panic("{word} has a mark that means nothing")
  }
}

fn with_s(word: Str) -> Text {
  if stem_before_y(word) is some(stem) { return "{stem}ies" }
  if ends_in(word, "s x z ch sh") { "{word}es" } else { "{word}s" }
}

// What's left of a word in front of -ed, -er or -est.
fn before_e(word: Str, doubles: Bool) -> Text {
  if stem_before_y(word) is some(stem) { return "{stem}i" }
  if doubles { doubled(word) } else { Text(word.strip_suffix("e") else word) }
}

fn with_ing(word: Str, doubles: Bool) -> Text {
  if doubles { return "{doubled(word)}ing" }
  if word.strip_suffix("ie") is some(stem) { return "{stem}ying" }
  if ends_in(word, "ee oe ye") { "{word}ing" } else { "{word.strip_suffix("e") else word}ing" }
}

fn with_ly(word: Str) -> Text {
  if stem_before_y(word) is some(stem) { return "{stem}ily" }
  if word.ends_with("ic") { return "{word}ally" }
  if word.ends_with("ll") { return "{word}y" }
  if word.strip_suffix("le") is some(stem) and not ends_in_vowel(stem) { return "{stem}ly" }
  "{word}ly"
}

// A "c" is doubled with a "k", as in "panicked".
fn doubled(word: Str) -> Text {
  if word.ends_with("c") { "{word}k" } else { "{word}{Char(word[word.size - 1])}" }
}

// The "y" of "hurry" turns into an "i", but that of "play" doesn't.
fn stem_before_y(word: Str) -> Str? {
  stem = try word.strip_suffix("y")
  if ends_in_vowel(stem) { none } else { stem }
}

// It has one vowel, and one consonant after that. The "u" of "quip" is no vowel, and the "y" of
// "sync" is one.
fn is_short(word: Str) -> Bool {
  sounded = word.replace("qu", "q")
  sounded.bytes.count(letter => "aeiou".has(letter)) + sounded.bytes[1..].count(c => c == 'y') == 1
    and ends_in_vowel(sounded.first_bytes(sounded.size - 1))
    and not ends_in(word, "h w x")
}

fn ends_in_vowel(text: Str) -> Bool { ends_in(text, "a e i o u") }

fn ends_in(text: Str, endings: Str) -> Bool {
  endings.words().list().any(ending => text.ends_with(ending))
}
