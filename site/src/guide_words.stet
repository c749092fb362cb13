// The words that mark the ends of the player's lanes, without giving away a word to kick.
import ./defense { Stretch }
import ./dictionary { Entry, word }
import ./field { End }
import ./vocabulary { Word }

pub fn label(ball: Entry, lane: Stretch) -> Text {
  // The extra words that count from the lane's last entry come after it.
  last = vocabulary.counting_from(lane.last, lane.last)
      .last_where(target => field.find_foul(ball, target) is none)
    else Word.entry(lane.last)
  "{guide(ball, :entry(lane.first), :a)} – {guide(ball, last, :z)}"
}

// Marks the `outward` side of a lane, which stops at `end`. The nearest harmless entry gives
// nothing away, so the end's own word is only cut short if that marks the place more closely.
fn guide(ball: Entry, end: Word, outward: End) -> Text {
  var passed_over = List<Word>(), neighbor: Entry? = end.place()

  // Only a lane's last word can be an extra one, and the entry that it counts from comes before it.
  if end is :extra(_) {
    passed_over.push(end)
    neighbor = Entry.of(end.place() + 1)
  }

  while neighbor is some(entry) and gives_away(ball, word(entry)) {
    passed_over.push(:entry(entry))
    neighbor = Entry.of(entry + outward.step)
  }

  // Of cuts that are equally close, this finds the shortest.
  cut = harmless_cuts(ball, end.text()).min_by(start => count_starting(passed_over, start))
    else panic("one letter can never be played")
  if neighbor is some(entry) and count_starting(passed_over, cut) == passed_over.size {
    word(entry)
  } else {
    "{cut}…"
  }
}

// The ways to cut a word short, from one letter up to about two thirds of it.
fn harmless_cuts(ball: Entry, whole: Str) -> List<Text> {
  beginnings(whole)[..(2 * whole.size + 1) / 3].filter(start => not gives_away(ball, start))
}

// Whether `text` spells out a word that can be played, as "deadl" does "dead". The ball's own word
// is on the screen already.
fn gives_away(ball: Entry, text: Str) -> Bool {
  text != word(ball)
    and beginnings(text).any(
      start => vocabulary.find(start) is some(target) and field.find_foul(ball, target) is none
    )
}

fn beginnings(text: Str) -> List<Text> {
  List.filled_by(text.size, i => Text(text.first_bytes(i + 1)))
}

fn count_starting(words: [Word], start: Str) -> Int {
  words.count(other => other.text().starts_with(start))
}
