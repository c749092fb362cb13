// The field: its entries, in alphabetical order. The extra words are in vocabulary.stet.

const source: [u8] = embed "words.txt"

// The length of the field.
pub const size = 12_111

// The build stops if words.txt doesn't fit this, so proofs can rely on it.
type WordList = List<Text> where it.size == size and is_alphabetical(it) and it.all(is_plain)

pub fn is_alphabetical(list: [Text]) -> Bool {
  claim result == every later in 0..list.size {
    every earlier in 0..later { list[earlier] < list[later] }
  }

  for i in 1..list.size {
    if list[i - 1] >= list[i] { return false }
  }

  true
}

pub fn is_plain(text: Str) -> Bool { not text.is_empty() and text.trim().lower_ascii() == text }

// How each entry is spelled.
pub const words: WordList = source.utf8_lossy().words().list().map(word => Text(word))

// A place on the field, which is a position in `words`.
pub type Entry = Int where 0 <= it < size

pub fn word(entry: Entry) -> Str { words[entry] }

// Returns where `text` belongs in alphabetical order, whether or not it's an entry.
pub fn place_of(text: Str) -> Entry { min(words.partition_point(other => other < text), size - 1) }

// The last entry that doesn't come after `text`.
pub fn last_up_to(text: Str) -> Entry {
  require word(0) <= text
  claim every entry: Entry { (entry <= result) == (word(entry) <= text) }

  words.partition_point(other => other <= text) - 1
}

pub fn find(text: Str) -> Entry? {
  claim every entry: Entry { (result == entry) == (word(entry) == text) }

  entry = place_of(text)
  if word(entry) == text { entry } else { none }
}

// The entries that begin with one letter.
pub data Chapter { letter: Text, first: Entry, size: Int }

pub const chapters: List<Chapter> = "abcdefghijklmnopqrstuvwxyz".bytes.map(chapter_of)

fn chapter_of(letter: u8) -> Chapter {
  initial = "{Char(letter)}"
  Chapter {
    letter: initial.upper_ascii(),
    first: place_of(initial),
    size: words.count(text => text[0] == letter),
  }
}
