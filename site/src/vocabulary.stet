// Every word that the player can type: the field's entries, and the extra words that lie between
// them and take up no room.
import ./dictionary { Entry }
import ./endings

const entry_forms: Str = embed "entry_forms.txt"
const more_words: Str = embed "more_words.txt"

const spelled = spell_out("{entry_forms} {more_words}")

// A form that's an entry already is left out, and so is one that could never be played.
fn spell_out(list: Str) -> List<Text> {
  forms = Set.of(list.words().list().flat_map(endings.forms)).keys()
  forms.filter(form => dictionary.find(form) is none and Set.of(form.bytes).size >= 3).sorted()
}

// The build stops if the lists don't fit this, so proofs can rely on it.
type ExtraList = List<Text> where dictionary.is_alphabetical(it) and it.all(is_between_entries)

fn is_between_entries(text: Str) -> Bool {
  dictionary.is_plain(text) and dictionary.word(0) < text and dictionary.find(text) is none
}

// This is a constant apart from `spelled`, since proofs can't use the type of one that's slow to
// work out.
pub const extras: ExtraList = spelled

// An extra word's position in `extras`.
pub type Extra = Int where 0 <= it < extras.size

pub type Word = entry(Entry) | extra(Extra)

pub fn Word.text(self) -> Str {
  match self {
    :entry(entry) => dictionary.word(entry)
    :extra(extra) => extras[extra]
  }
}

// Where the word is on the field, which is the entry that it counts from.
pub fn Word.place(self) -> Entry {
  // An entry counts from itself, and an extra word from the last entry before it.
  claim every entry: Entry { (entry <= result) == (dictionary.word(entry) <= @text()) }

  match self {
    :entry(entry) => entry
    :extra(extra) => dictionary.last_up_to(extras[extra])
  }
}

// Every word that counts from one of these entries, once. The entries come first, and then the
// extra words in alphabetical order.
pub fn counting_from(first: Entry, last: Entry) -> List<Word> {
  require first <= last
  claim every word: Word { result.has(word) == (first <= word.place() <= last) }
  claim are_distinct(result)

  (start, end) = (extras_before(first), extras_before(last + 1))
  var words = List<Word>()
  for entry in first..=last {
    invariant every word: Word {
      words.has(word) == (word is :entry(done) and first <= done < entry)
    }

    invariant are_distinct(words)

    words.push(:entry(entry))
  }

  for extra in start..end {
    invariant every done: Entry { words.has(:entry(done)) == (first <= done <= last) }
    invariant every done: Extra { words.has(:extra(done)) == (start <= done < extra) }
    invariant are_distinct(words)

    words.push(:extra(extra))
  }

  words
}

pub spec fn are_distinct(words: [Word]) -> Bool {
  every later in 0..words.size {
    every earlier in 0..later { words[earlier] != words[later] }
  }
}

// How many extra words count from an entry before `place`.
fn extras_before(place: Size) -> Size {
  claim result <= extras.size
  claim every extra: Extra { (extra < result) == (Word.extra(extra).place() < place) }

  entry = Entry.of(place) else return extras.size
  extras.partition_point(other => other < dictionary.word(entry))
}

pub fn find(text: Str) -> Word? {
  claim every word: Word { (result == word) == (word.text() == text) }

  if dictionary.find(text) is some(entry) { return :entry(entry) }
  :extra(try find_extra(text))
}

fn find_extra(text: Str) -> Extra? {
  claim every extra: Extra { (result == extra) == (extras[extra] == text) }

  extra = try first_extra_from(text)
  if extras[extra] == text { extra } else { none }
}

// The first entry that begins with `start`, or else the first extra word that does.
pub fn complete(start: Str) -> Word? {
  entry = dictionary.place_of(start)
  if dictionary.word(entry).starts_with(start) { return :entry(entry) }
  extra = try first_extra_from(start)
  if extras[extra].starts_with(start) { :extra(extra) } else { none }
}

fn first_extra_from(text: Str) -> Extra? { Extra.of(extras.partition_point(other => other < text)) }
