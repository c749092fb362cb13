# The Dictionary Goalkeeper

Soccer on a field of 12,111 words, with one goal at A and the other at Z. It's a web page of HTML
and SVG, written in Stet. Stet's pages are experimental, and this one has only been tried in Chromium.

    stet run --watch    # serves it at http://127.0.0.1:8080 (needs Node 22.15 or later)
    stet test           # runs the tests, some of them in Chromium
    stet prove          # proves the claims
    stet release        # writes the site to site/dist

## How to play

- **Kick by typing** a word that's in range and shares three letters with the ball's. The page lists
  the open lanes, and shows where your word would land before you kick it. The coach gives three
  clues a match.
- **Defend by guessing.** The rivals choose their word first. Then you move your captain to where you
  think it will land, by dragging, with the arrow keys or by clicking a gap.
- **Wait for a gale.** When the ball is in a keeper's own penalty area, half of the time there's a
  wind that carries the few longest kicks the whole length of the field.

### Reading the guide words

Each of your lanes has two guide words, and every word that it counts lies between them in
alphabetical order. Neither is a word that you could kick to, or begins with one, though one may be
the ball's own word.

- **A whole word can't be played.** "data – deaf" means after "data" and before "deaf".
- **One that ends in "…" stands for every word that begins that way,** at either end of the lane. So
  "cont… – cookie" takes in "contact", and "overuse – perfo…" takes in "performer".

A guide word is the nearest word that can't be played, unless cutting the lane's end word short marks
the place more closely. A cut shows as few letters as will do that, and about two thirds of the word
at most. So the guide words can also take in words just outside the lane, as "data – deaf" does
"database". Those aren't counted, and typing one doesn't light the lane.

A gap's two words are where the rivals' kicks would land, and both are part of it. The gaps are those
that the rivals saw when they chose their word, so they stay put as you move your captain.

### Matches

A full match is thirty kicks, with a change of ends halfway, and then a gale for each keeper. A
shootout is five gales each, and ends with a link that gives a friend the same ones. There are three
rivals. The two stronger ones tackle you after 45 or 25 seconds. A match survives a reload of its
tab, and the browser keeps your results.

## What the brief left open

- The range is 1,500 entries, forward or back, and the ball has to leave its word.
- The three letters have to be different ones, so "banana" and "canal" share only two. A word with
  fewer than three different letters, such as "zoo", could never be played, and isn't in the list.
- The wind carries the ball on in the direction that it was kicked, so a back pass can be an own goal.
- Only the landing counts. Defenders can't stop a ball in the air, and one that crosses a line is a goal.
- A defender who catches the ball keeps it there, and so do the rivals if you give it up.
- The word list was written for this game. It's in American spelling, has few plurals or other
  endings, and is sure to lack some ordinary words. A word that's refused costs nothing.

## The rules that it keeps

These are proved, for calls that return:

- **Both teams obey the same range and letter rules.** No kick by either team can be recorded unless
  it's to another word, within 1,500 entries, that has three different letters of the ball's. On the
  player's turn every such word is accepted, and a refused one changes nothing.
- **The ball lands exactly the announced number of entries from the typed word,** unless it crosses a
  goal line. It's caught just when it lands in a defender's stretch. The next kick is taken from
  there, by the team that has won it, except at half time and for the closing gales.
- **A kick scores just when the ball crosses a line,** and for the team that's attacking that line.
- **Defenders commit before the player types.** A kick is judged by the wind and the defenders that
  its turn already had. In the same way, moving the captain can't change the rivals' word.
- **Every defender moves after every kick,** by one entry at least.
- **A gale can always be scored from:** a wind that's made as a gale has a legal word that it carries
  over the line. That keepers get these winds, and that nobody else does, is only tested.
- **The preview is true.** When typed text is judged a legal kick, it is one, and the outcome that's
  given is that kick's.
- **The lanes and gaps are complete.** For either team, every legal forward kick that would score or
  land in the open is in exactly one, and the one nearest the goal comes first. Each count is exact
  and at least one. Every word that's counted does what its lane says, and a gap takes in all of its
  kicks' landings. In a closing gale the page shows just the one that scores.

These are only tested:

- All that's on the screen, including that the wind and the defenders shown are the turn's own. Page
  tests read back the figures, lanes and commentary, and measure the drawing in Chromium.
- The word list is in order, every word can be looked up, and every word has at least one legal kick.
- The schedule, adding up the score, where defenders line up, which legal word the rivals choose,
  the coach, the shot clock, saving and challenge links.
- The guide words, which lane lights up, and that a closing gale lists only the way to goal.

Nothing checks how the sounds sound.

## The code

It's all in site/src. The rules have no vars or views, and build on each other in this order:
`dictionary`, `letters`, `field`, `defense`, `weather`, `turn`, `rivals`, `schedule`, `referee` and
`game`. `lanes`, `guide_words`, `aim`, `advice`, `coach`, `commentary` and `report` explain a turn or
a match, and `camera`, `flight` and `squad` lay out its picture. `session` has the state, and `saved`
keeps it. The views start at `app`, which shows `menu` or `match_screen`.

After editing words.txt, set `dictionary.size` to its new length. Many tests name words and entries,
and the menu describes one particular kick, so those will need another look too.

The page uses Stet's look, dialogs and icons. It leaves out the combobox, because suggesting words
would play the game for you, and extra/data_table, because the lanes and the commentary are short
lists with no columns to sort.
