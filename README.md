# The Dictionary Goalkeeper

Soccer on a field of 12,111 words, with one goal at A and the other at Z. It's a web page of HTML
and SVG, written in Stet. Stet's pages are experimental, and this one has only been tried in Chromium.

    stet run --watch    # serves it at http://127.0.0.1:8080 (needs Node 22.15 or later)
    stet test           # runs the tests, some of them in Chromium
    stet prove          # proves the claims
    stet release        # writes the site to site/dist

## How to play

- **Kick by typing** a word that's in range and shares three letters with the ball's. The page lists
  the open lanes, and shows where your word would land before you kick it. The coach gives three
  clues a match.
- **Defend by guessing.** The rivals choose their word first. Then you move your captain to where you
  think it will land, by dragging, with the arrow keys or by clicking a gap or the pitch. A swipe
  that scrolls the page leaves him where he was, even if it begins on the pitch or his slider.
- **Wait for a gale.** When the ball is in a keeper's own penalty area, half of the time there's a
  wind that carries the few longest kicks the whole length of the field. There's none if no entry
  goes forward, as from "ajar" toward Z or "wax" toward A.

The keys follow the turn. After a dialog, or a click on a button that doesn't end the turn, letters go
at the end of your word and Enter kicks, or the arrow keys move your captain and Enter lets them kick.
A button that you've reached with Tab takes Enter and Space itself. Choosing a gap that way
only moves the captain, and the next Enter lets them kick.

### Extra words

The 12,111 words of the field are its *entries*. The dictionary also has *extra words*, such as
"pencils" and "conversation", which you can kick to but which take up no room on the field.

- **An extra word counts from the last entry before it,** whichever way the ball is kicked. So
  "pencils" counts from "pencil", and "playing" from "playhouse". The range, the direction and the
  wind are reckoned from that entry, and the word is refused if the ball is already on it.
- **The three letters must be in the word that you type.** The entry's neither help nor hinder.
- **The ball only ever lands on an entry.** The advice begins by naming the one that your word counts
  from, and the pitch, the commentary and the report show the word that you typed.
- **Your lanes count both kinds of word.** The coach gives an entry if one works in any lane, and
  otherwise an extra word.
- **Pocket Rovers and Concise City keep to entries.**
- **Unabridged United show off,** on every kick. They choose an entry as the others do, and then play
  the longest legal word that counts from it: "illusionists" for "illusion", or "stethoscopes" for
  "sternum". Of words with as many letters they take the first in alphabetical order, so the entry
  wins a tie. The pitch and the commentary show that word, and the ball flies as it would from the entry.
- **The winds, defenders and gaps are worked out from entries alone,** against any rivals. So for the
  same moves, a link gives the winds, defenders, landings and score that it always has.
- **A save doesn't hold the rivals' words,** which are worked out again. So in a match that was saved
  before Unabridged United showed off, the commentary gives their earlier kicks the longer words too.

There are 36,620 extra words. No dictionary was to hand, so they were written from memory, in two
lists. entry_forms.txt marks each entry with the endings that English gives it, and spells out the
irregular forms. more_words.txt does the same for some 10,000 other words, about half of which have ten
letters or more. The build spells the regular forms from those marks, and leaves out any that's an
entry or has fewer than three different letters. The gaps were then looked for by running software
manuals through the result, but it hasn't been checked against a published dictionary.

It's likely to lack technical terms, slang, new coinages, rarer compounds, second spellings such as
"cancelled", and words made freely with un-, re-, -ness or -er. It also lacks the forms of a word's
rarer uses, such as a noun that's used as a verb, or the plural of one like "gravel". A few of the forms
that it has are sure to be rare.

### Reading the guide words

Each of your lanes has two guide words, and every word that it counts lies between them in
alphabetical order. Neither is a word of either kind that you could kick to, or begins with one,
though one may be the ball's own word.

- **A whole word can't be played.** "data – deaf" means after "data" and before "deaf".
- **One that ends in "…" stands for every word that begins that way,** at either end of the lane. So
  "cont… – cookie" takes in "contact", and "overuse – perfo…" takes in "performer".

Guide words give nothing away, even where that makes them inexact. Each is the nearest entry that can't
be played, unless cutting the lane's end word short marks the place more closely. A cut shows as few
letters as will do that, and about two thirds of the word at most. So the guide words can also take in
words just outside the lane, as "data – deaf" does "database". Those aren't counted, and typing one
doesn't light the lane.

A gap's two words are where the rivals' kicks would land, and both are part of it. The gaps are those
that the rivals saw when they chose their word, so they stay put as you move your captain. The stretch
that he leaves isn't listed, though about one of their kicks in sixty is aimed there.

### Matches

A full match is thirty kicks, with a change of ends halfway, and then a gale for each keeper. A
shootout is five gales each, and ends with a link that gives a friend the same ones. There are three
rivals. The two stronger ones tackle you after 45 or 25 seconds. Every turn begins with a full shot
clock, which stops while a dialog is open or the match is out of sight. The browser keeps your
results, and counts each once, as the match's last kick is taken.

A tab has one match. A reload, Back and Forward all leave it as it stands, down to the shot clock, and
a challenge link asks before replacing it. Closing the tab ends it without a question, and a match
that's abandoned isn't counted.

### Small screens

On your turn, the page scrolls just far enough to show the wind, any shot clock and the word box. It
does that as the turn begins, as you type, after a button or a dialog, and when the phone is turned or
its keyboard comes up. Otherwise it stays where you've scrolled it. These are the smallest screens that
this holds for, in pixels of the page:

| Screen | At least | What's in sight |
|-|-|-|
| Upright | 320 × 500 | The wind, the clock, the box and the whole pitch |
| On its side | 480 × 260 | The wind, the clock and the box. The pitch is cut off if the screen is under 500 high |
| Above a keyboard | 320 × 300 | As on its side |

Lanes that don't fit between the pitch and the box scroll by themselves. The page asks the browser to
leave a phone's keyboard out of the screen's height. One that doesn't, such as Safari, may still hide
the wind and the clock while its keyboard is up. No real phone or keyboard has been tried.

The laws open at their heading on any screen.

### Closing gales

A closing gale is any kick of a shootout, or either kick of stoppage time. Only a goal is worth
anything in one, so the page calls a kick good only if it scores.

- **A legal word that crosses no line is a miss,** in the open or at a defender. It previews in the
  color of a mistake, with how many more entries would have carried it over: "Falls 929 entries short,
  on “unplug”." It can still be kicked.
- **The strip below the pitch marks only the words that score,** with a gold flag.
- **The report counts a miss neither as a pass nor as the longest kick.**

In open play, a gale that lands in the open is a pass like any other.

## What the brief left open

- The range is 1,500 entries, forward or back, and the ball has to leave its entry.
- The three letters have to be different ones, so "banana" and "canal" share only two. A word with
  fewer than three different letters, such as "zoo", could never be played, and isn't in the list.
- The wind carries the ball on in the direction that it was kicked, so a back pass can be an own goal.
- Only the landing counts. Defenders can't stop a ball in the air, and one that crosses a line is a goal.
- A defender who catches the ball keeps it there, and so do the rivals if you give it up.
- The rivals have to kick, even from a dead end. From "ajar" toward Z that's always an own goal, and
  so it is from "wax" toward A in a wind of 460 or more.
- A defender may go back to an old stretch after the ball has changed hands.
- The word lists were written for this game. They're in American spelling, have no names, and are sure
  to lack some ordinary words. A word that's refused costs nothing.

## The rules that it keeps

These are proved of the code that runs a match. None of them covers what the page then draws or says,
which is only tested.

- **Both teams obey the same range and letter rules.** No kick by either team can be recorded unless
  its word has three different letters of the ball's, and counts from another entry that's at most
  1,500 away.
- **Pocket Rovers and Concise City never kick to an extra word.**
- **Unabridged United show off on every kick.** Their word counts from the entry that they chose, and
  no other legal word that does is longer, or is as long and comes earlier.
- **An extra word counts from the last entry before it,** and an entry from itself.
- **Every legal word is accepted** on the player's turn, whether it's an entry or an extra word, and
  no other word is. A refused word leaves the match as it was.
- **The ball is never stuck.** Every entry has a legal kick. The rivals always take one, and pass back
  only if no entry goes forward.
- **The ball lands exactly the announced number of entries from the one that the typed word counts
  from,** unless it crosses a goal line. It's caught just when it lands in a defender's stretch. The
  next kick is taken from there, by the team that has won it, and a ball that's given up changes
  hands where it lies. Half time and the closing gales start afresh.
- **A kick scores just when the ball crosses a line,** and for the team that's attacking that line.
  The score counts just those kicks, and the team with more of them wins.
- **A match keeps to its schedule.** The player attacks Z and the rivals A, until they change ends
  after a full match's fifteenth kick. Each half begins with a kickoff, first the player's and then
  the rivals', and a team that lets in a goal kicks off unless the half is over. A kickoff is less
  than 80 entries from the middle. The keepers take the closing gales in turn, and nobody can move
  after the last.
- **Defenders commit before the player types.** A kick is judged by the wind and the defenders that
  were announced for it, and they don't change until it's over. The player can't move the rivals'
  defenders. Moving the captain doesn't change his reach, the ball, the wind, the other defenders or
  the rivals' word.
- **Every defender moves after every kick** that leaves his team defending: one end of his stretch,
  at least, is at another entry. Once the ball has changed hands and back, he may stand where he did
  before. The defending keeper always guards the last word before his line.
- **A gale can always be scored from,** with a legal entry. It blows only for a keeper in his own
  area, and every closing kick has one.
- **The preview is true.** A word that previews as legal is legal, and kicking it gives the very pass,
  catch or goal that was previewed.
- **In a closing gale, a legal word is marked as a mistake unless it scores.** The only lane that's
  listed is the way to goal, and it has just the words that the wind carries over. This goes for every
  kick of a shootout or of stoppage time, and for no other.
- **The lanes and gaps count every kick that works, once, and nothing else.** A kick *works* if it's
  legal, goes forward, and either scores or, in open play, lands in the open. The player's lanes count
  both kinds of word. The rivals' gaps count entries, with the captain where he began the turn. The
  list begins nearest the goal, and nothing in it is empty. A lane's words either all score or all land
  in the open, as it says, and a gap takes in all of its kicks' landings.
- **The coach's word works,** and he has one whenever any word does. It's an extra word only if no
  entry works.
- **Replaying a match's moves gives the very same match,** including a kick that was still in the air.
- **The longest kick in the report** is the player's longest that worked, so it's never a back pass or
  a closing gale that missed. Measuring the kicks is only tested. The report's passes are just the
  player's kicks in open play that landed in the open.
- **A button asks before it leaves an unfinished match or starts another over it,** and goes ahead
  only on a yes. Keeping track of the tab's match is only tested.
- **Setting up a match, making a move and judging a typed word never crash.** That isn't proved of the
  rest, such as the lanes, the coach and the report, whose rules above hold whenever they give an answer.

Those proofs rely on five facts about the word lists, which the build checks and stops without:

- words.txt has 12,111 entries, in lower case and in order, with none twice.
- Every entry has a legal kick to another.
- Every entry that a kickoff can be taken from is near the middle.
- Every entry that a closing gale can start from is in the keeper's area, and has a kick forward.
- The extra words are in lower case and in order, and each comes after the first entry and isn't one.

These are only tested:

- All that's on the screen, including the words and figures in the advice and the commentary, and that
  the wind and the defenders drawn are the ones that the kick is judged by. One page test referees
  three whole matches from the screen alone. Others read back the figures, lanes and commentary, and
  measure the drawing in Chromium.
- How many entries short a miss is said to fall, the color of its arc, and where the flag stands.
- That capitals and spaces around a word are ignored, and that the longest word fits in the box and
  on a phone.
- The spelling of the regular forms, and "Counts from" and "Keep typing…" in the advice. That the extra
  words are real ones is tested only on samples.
- How strong a breeze is, how often a keeper has a gale in open play, and how many words score in it.
- Where the outfield defenders line up, when the captain can be moved, that he can get to wherever
  the rivals' kick lands, and which of their legal entries they choose.
- The stops between periods, the clock, the shot clock, the coach's three clues, and the report's
  counts of interceptions and keeper's goals.
- Writing the match and the results to the browser's storage and reading them back, after a reload or
  Back, or from before there were extra words or the rivals used them. Also that each result is counted
  once and as what it was, that a link gives the winds, defenders, landings and score that it always
  has, and that a shootout has the same gales however it's played.
- The guide words, and which lane lights up.
- What's in sight on a small screen, which touches move the captain, and where the keys go.

Nothing checks how the sounds sound.

## The code

It's all in site/src. The rules have no vars or views, and build on each other in this order:
`dictionary`, `endings`, `vocabulary`, `letters`, `field`, `defense`, `weather`, `turn`, `rivals`,
`schedule`, `referee` and `game`. `lanes`, `guide_words`, `aim`, `advice`, `coach`, `commentary` and
`report` explain a turn or a match, and `camera`, `flight` and `squad` lay out its picture. `stage` is
a match as it's shown, `session` has that and the rest of the state, and `saved` keeps it. Buttons start
and leave a match through `ask`. The views start at `app`, which shows `menu` or `match_screen`.
`sight` scrolls to the player's turn, and `keys` sees that the keyboard reaches it. The proofs stop
at `stage`, except for the one that buttons ask first.

To add a word or a form, edit more_words.txt or entry_forms.txt, whose marks endings.stet explains.
That moves no ball in any link or saved match, though it may change a word that Unabridged United
play, and some tests give those words or a lane's count. Removing a word loses any saved match in
which the player kicked to it.

After editing words.txt, set `dictionary.size` to its new length. The build then checks the facts
above. Many tests name words and entries, and the menu describes one particular kick, so those will
need another look too.

The page uses Stet's look, dialogs, tooltips and icons. It leaves out the combobox, because
suggesting words would play the game for you, and extra/data_table, because the lanes and the
commentary are short lists with no columns to sort. It leaves out shortcuts too, because its keys
aren't a list of commands: any letter has to reach the word box.
