import ./helpers { at }

fn heads(list: Str) -> List<Text> {
  list.words().list().map(item => Text(item.cut('=').0.cut('/').0))
}

fn unknown(words: Str) -> List<Text> {
  words.words().list().filter(word => find(word) is none).map(word => Text(word))
}

fn counts_from(text: Str) -> Text {
  dictionary.word((find(text) else panic("{text} isn't a word")).place())
}

test counts_from {
  "pencil"    => "pencil"
  "pencils"   => "pencil"
  "playing"   => "playhouse"
  "aardvarks" => "aardvark"
  "zygotes"   => "zygote"
}

test "entry_forms.txt lists only entries, in order" {
  expect dictionary.is_alphabetical(heads(entry_forms))
  expect heads(entry_forms).filter(word => dictionary.find(word) is none) == []
}

test "every extra word is made of three different letters or more, and isn't an entry" {
  entries = Set.of(dictionary.words)
  for text in extras {
    expect text.bytes.all(letter => letter is 'a'..='z') and Set.of(text.bytes).size >= 3
    expect not entries.has(text)
  }
}

test "every extra word is found, and counts from the last entry before it" {
  var entry = 0
  for extra, text in extras {
    while dictionary.words.get(entry + 1) is some(next) and next < text { entry += 1 }
    expect find(text) == :extra(extra) and Word.extra(extra).place() == entry
  }
}

expect find("pencil") == :entry(at("pencil")) and find("") is none and find("zzzz") is none

test "the entries have their forms, regular or not" {
  expect unknown("boxes potatoes pianos ladies monkeys quizzes stomachs shelves crises larvae")
    == []
  expect unknown("stopped hurried admitted visited traveled panicking dyeing singeing taxiing")
    == []
  expect unknown("forgotten withheld overcame undergoes bled says having") == []
  expect unknown("brighter biggest happier simplest eventually basically gloomily publicly") == []
}

test "an ending that English doesn't give a word is refused" {
  for wrong in [
    "childs womans sheeps tooths mouses knifs tomatos boxs babys informations furnitures",
    "runned goed eated thinked hurryed stoped admited visitted makeing happying",
    "gooder beautifuler bigest happyer bigly fastly publically truely",
    "travelled colours centres",
  ] {
    for word in wrong.words() { expect find(word) is none }
  }
}
