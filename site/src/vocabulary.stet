// Every word that the player can type: the field's entries, and the extra words that lie between
// them and take up no room.
import ./dictionary { Entry }
import ./endings

const entry_forms: Str = embed "entry_forms.txt"
const more_words: Str = embed "more_words.txt"

const spelled = spell_out("{entry_forms} {more_words}")

// A form that's an entry already is left out, and so is one that could never be played.
fn spell_out(list: Str) -> List<Text> {
  forms = Set.of(list.words().list().flat_map(endings.forms)).keys()
  forms.filter(form => dictionary.find(form) is none and Set.of(form.bytes).size >= 3).sorted()
}

// The build stops if the lists don't fit this, so proofs can rely on it.
type ExtraList = List<Text> where dictionary.is_alphabetical(it) and it.all(is_between_entries)

fn is_between_entries(text: Str) -> Bool {
  dictionary.is_plain(text) and dictionary.word(0) < text and dictionary.find(text) is none
}

// This is a constant apart from `spelled`, since proofs can't use the type of one that's slow to
// work out.
pub const extras: ExtraList = spelled

// An extra word's position in `extras`.
pub type Extra = Int where 0 <= it < extras.size

pub type Word = entry(Entry) | extra(Extra)

pub fn Word.text(self) -> Str {
  match self {
    :entry(entry) => dictionary.word(entry)
    :extra(extra) => extras[extra]
  }
}

// Where the word is on the field, which is the entry that it counts from.
pub fn Word.place(self) -> Entry {
  // An entry counts from itself, and an extra word from the last entry before it.
  claim every entry: Entry { (entry <= result) == (dictionary.word(entry) <= @text()) }

  match self {
    :entry(entry) => entry
    :extra(extra) => dictionary.last_up_to(extras[extra])
  }
}

pub fn find(text: Str) -> Word? {
  claim every word: Word { (result == word) == (word.text() == text) }

  if dictionary.find(text) is some(entry) { return :entry(entry) }
  :extra(try find_extra(text))
}

fn find_extra(text: Str) -> Extra? {
  claim every extra: Extra { (result == extra) == (extras[extra] == text) }

  extra = try first_extra_from(text)
  if extras[extra] == text { extra } else { none }
}

// The first entry that begins with `start`, or else the first extra word that does.
pub fn complete(start: Str) -> Word? {
  entry = dictionary.place_of(start)
  if dictionary.word(entry).starts_with(start) { return :entry(entry) }
  extra = try first_extra_from(start)
  if extras[extra].starts_with(start) { :extra(extra) } else { none }
}

fn first_extra_from(text: Str) -> Extra? { Extra.of(extras.partition_point(other => other < text)) }
