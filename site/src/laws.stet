// The rules in full, for reading during a match.
import widgets/dialog
import ./dictionary
import ./field
import ./vocabulary

pub view Laws(on.close) {
  <dialog.Dialog aria-label="Laws of the game" on.close={on.close()}>
    // The dialog opens scrolled to whatever has the focus. Enter stands for its only button.
    <h2 tabindex="-1" autofocus on.keydown.enter.prevent={if not event.repeat { on.close() }}>
      "Laws of the game"
    </h2>
    <dl>
      <Law term="kick">
        "Type another word, up to {field.range.with_commas()} entries from the ball, that has three different "
        "letters of the ball’s word. Both teams play by this. A word that’s refused costs you nothing."
      </Law>
      <Law term="wind">
        "It carries the ball on from your word by exactly the number shown, the way you kicked it. "
        "If that takes it over a goal line, it’s a goal."
      </Law>
      <Law term="defender">
        "Each takes the ball if it lands in their stretch. They’re in place before you type, move after "
        "every kick, and close in with each pass."
      </Law>
      <Law term="lane">
        "The strip below the pitch allows for the wind: words in white land in the open, and words in "
        "gold score. In a shootout or stoppage time only a goal counts, so a flag marks just those."
      </Law>
      <Law term="captain">
        "When the rivals have the ball, they choose a word first, and then you move Woolf to catch it."
      </Law>
      <Law term="gale">
        "It blows only for a keeper, who kicks whenever the ball is in their own penalty area. "
        "A match has thirty kicks, and then a gale for each keeper."
      </Law>
      <Law term="dictionary">
        "Its {dictionary.size.with_commas()} entries make up the field. It’s in American spelling, and has no names."
      </Law>
      <Law term="extra word">
        "You can also kick to {vocabulary.extras.size.with_commas()} words that take up no room on the field, such as "
        "“pencils”. Each counts from the last entry before it, whichever way you kick, and that can’t be "
        "the ball’s. The three letters must be in the word that you type. Unabridged United choose an entry, "
        "and play the longest word they can that counts from it. Pocket Rovers and Concise City keep to entries."
      </Law>
    </dl>
    <footer><button class="primary" on.click={on.close()}>"Back to the match"</button></footer>
  </dialog.Dialog>
}

view Law(term: Str, children: view()) {
  <div><dt>{term}</dt><dd>children()</dd></div>
}
