expect words.size == size
expect word(0) == "aardvark" and word(size - 1) == "zygote"

test "the entries are in alphabetical order, and none is there twice" {
  for entry in 1..size { expect word(entry - 1) < word(entry) }
}

test "every entry is made of the letters a to z" {
  for text in words { expect text.bytes.all(letter => letter is 'a'..='z') }
}

test "every entry is found at its own place" {
  for entry in 0..size { expect find(word(entry)) == entry }
}

test "text that isn't an entry has a place, but isn't found" {
  expect find(each("", "aa", "goalk", "zzz")) is none
}

expect place_of("") == 0 and word(place_of("goalk")) == "goalkeeper" and place_of("zzz") == size - 1

expect chapters.sum(chapter => chapter.size) == size
expect chapters[23].letter == "X" and word(chapters[23].first) == "xenon" and chapters[23].size == 3
