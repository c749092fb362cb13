import ./dictionary { Entry }

// The entry of a word that a test knows to be in the dictionary.
pub fn at(word: Str) -> Entry { dictionary.find(word) else panic("{word} isn't a word") }
