import ./samples { at }

fn heads(list: Str) -> List<Text> {
  list.words().list().map(item => Text(item.cut('=').0.cut('/').0))
}

fn unknown(words: Str) -> List<Text> {
  words.words().list().filter(word => find(word) is none).map(word => Text(word))
}

fn counts_from(text: Str) -> Text {
  dictionary.word((find(text) else panic("{text} isn't a word")).place())
}

test counts_from {
  "pencil"    => "pencil"
  "pencils"   => "pencil"
  "playing"   => "playhouse"
  "aardvarks" => "aardvark"
  "zygotes"   => "zygote"
}

test "entry_forms.txt lists only entries, in order" {
  expect dictionary.is_alphabetical(heads(entry_forms))
  expect heads(entry_forms).filter(word => dictionary.find(word) is none) == []
}

test "more_words.txt lists no entry, and is in order" {
  expect dictionary.is_alphabetical(heads(more_words))
  expect heads(more_words).filter(word => dictionary.find(word) is not none) == []
}

test "more_words.txt has at least 1,500 long words that are no form of an entry" {
  forms = Set.of(spell_out(entry_forms))
  expect heads(more_words).count(word => word.size >= 10 and not forms.has(word)) >= 1_500
}

test "every extra word is made of three different letters or more, and isn't an entry" {
  entries = Set.of(dictionary.words)
  for text in extras {
    expect text.bytes.all(letter => letter is 'a'..='z') and Set.of(text.bytes).size >= 3
    expect not entries.has(text)
  }
}

test "every extra word is found, and counts from the last entry before it" {
  var entry = 0
  for extra, text in extras {
    while dictionary.words.get(entry + 1) is some(next) and next < text { entry += 1 }
    expect find(text) == :extra(extra) and Word.extra(extra).place() == entry
  }
}

expect find("pencil") == :entry(at("pencil")) and find("") is none and find("zzzz") is none

test "the entries have their forms, regular or not" {
  expect unknown("boxes potatoes pianos ladies monkeys quizzes stomachs shelves crises larvae")
    == []
  expect unknown("stopped hurried admitted visited traveled panicking dyeing singeing taxiing")
    == []
  expect unknown("forgotten withheld overcame undergoes bled says having") == []
  expect unknown("brighter biggest happier simplest eventually basically gloomily publicly") == []
}

test "an ending that English doesn't give a word is refused" {
  for wrong in [
    "childs womans sheeps tooths mouses knifs tomatos boxs babys informations furnitures",
    "runned goed eated thinked hurryed stoped admited visitted makeing happying",
    "gooder beautifuler bigest happyer bigly fastly publically truely",
    "travelled colours centres",
  ] {
    for word in wrong.words() { expect find(word) is none }
  }
}

test "the words of more_words.txt have their forms too" {
  expect unknown("conversations responsibilities accompanied misunderstood significantly") == []

  // These come from words that have too few letters to be played.
  expect unknown("eyes eggs added seeing") == []
  for word in ["eye", "egg", "add", "see", "sees"] { expect find(word) is none }
}

test "every word of some everyday prose is known, if it has three different letters" {
  prose = """
    Yesterday my neighbors invited their grandchildren to an afternoon of games, and the
    conversation kept returning to the development that is being planned behind the schools.
    Nobody seemed particularly interested in the official explanations. The older residents
    remembered quieter streets, cheaper groceries and friendlier shopkeepers, while the teenagers
    were busily checking messages on their phones. Eventually somebody suggested ordering pizzas,
    which immediately improved the atmosphere, although the delivery driver got hopelessly lost
    and arrived apologizing, carrying boxes that had obviously been dropped.
    """
  words = prose.lower_ascii().replace(",", "").replace(".", "").words().list().map(w => Text(w))
  expect unknown(words.filter(word => Set.of(word.bytes).size >= 3).join(" ")) == []
}

test "names are refused" {
  expect find(each("london", "john", "monday", "english", "america", "google")) is none
}
