// The letters that two words have in common.

// Lists each letter from a to z that's in both words, once, however often they repeat it.
pub fn shared(a: Str, b: Str) -> List<u8> {
  claim every letter: u8 {
    result.has(letter) == ('a' <= letter <= 'z' and a.bytes.has(letter) and b.bytes.has(letter))
  }

  claim every i in 1..result.size { result[i - 1] < result[i] }

  var found = List<u8>()
  for letter in u8('a')..='z' {
    if a.bytes.has(letter) and b.bytes.has(letter) { found.push(letter) }
  }

  found
}
