// The field: every word that can be played, in alphabetical order.

const source: [u8] = embed "words.txt"

pub const words: List<Text> = source.utf8_lossy().words().list().map(word => Text(word))

// The length of the field. A test checks it against words.txt.
pub const size = 12_111

// A place on the field, which is a word's position in the list.
pub type Entry = Int where 0 <= it < size

pub fn word(entry: Entry) -> Str { words[entry] }

// Returns where `text` belongs in alphabetical order, whether or not it's a word.
pub fn place_of(text: Str) -> Entry { min(words.partition_point(other => other < text), size - 1) }

pub fn find(text: Str) -> Entry? {
  claim if result is some(entry) { word(entry) == text }

  entry = place_of(text)
  if word(entry) == text { entry } else { none }
}

// The words that begin with one letter.
pub data Chapter { letter: Text, first: Entry, size: Int }

pub const chapters: List<Chapter> = "abcdefghijklmnopqrstuvwxyz".bytes.map(chapter_of)

fn chapter_of(letter: u8) -> Chapter {
  initial = "{Char(letter)}"
  Chapter {
    letter: initial.upper_ascii(),
    first: place_of(initial),
    size: words.count(text => text[0] == letter),
  }
}
