// The ball's word as a row of tiles, which light up as the player uses their letters.

pub view Tiles(word: Str, lit: [u8] = []) {
  <div class="tiles" role="img" aria-label="The ball is on {word}">
    for i, letter in word.bytes key i {
      // A letter only counts once, so its repeats stay dull.
      is_repeat = word.bytes[..i].has(letter)
      <span class.repeat={is_repeat} class.lit={lit.has(letter) and not is_repeat}>
        "{Char(letter)}"
      </span>
    }
  </div>
}
