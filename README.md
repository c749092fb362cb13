# The Dictionary Goalkeeper

This is a game of soccer that you play by typing words. The field is a list of 12,111 words in
alphabetical order, with one goal at A and the other at Z. You kick the ball to a word, and the wind
carries it on through the dictionary. It's a web page of HTML and SVG, written in Stet.

To start it, run `stet run --watch` in this folder, which needs Node 22.15 or later. Then open
http://127.0.0.1:8080, choose your rivals, and click "Full match".

## The basic rules

The 12,111 words of the field are its *entries*, and the ball is always on one of them.

1. **You kick by typing a word.** It has to be from 1 to 1,500 entries away from the ball, forward or
   back. It also needs three different letters of the ball's word, so "banana" and "canal" share only
   two. Your rivals obey the same rule.
2. **The wind carries the ball on** from that word, in the direction that it was kicked, by exactly the
   number of entries that was announced, unless that takes it over a goal line.
3. **A goal is scored just when the ball crosses a goal line.** It counts for the team that's attacking
   that line, so a back pass can be an own goal. The team with more goals wins.
4. **Defenders guard stretches of the alphabet,** and only the landing counts. A ball that lands in a
   defender's stretch is caught, and his team kicks from there. One that lands in the open is a pass,
   and the same team kicks from there. If you give up the ball, the rivals take it where it lies.
5. **You defend by guessing.** The rivals choose their word first. Then you move your captain, Woolf, to
   where you think it will land.
6. **Even a goalkeeper can score,** in a *gale*. That's a wind which carries the few longest kicks the
   whole length of the field.

## Try a kick

Open http://127.0.0.1:8080/?match=full-pocket-1 and click "Accept". The ball is on "mingle", you're
attacking Z, and the wind is 560.

Type "pencil". It has the I, N, L and E of "mingle", and it's 1,119 entries ahead, so it's legal. The
advice under the box says "Lands in the open on “prolong”, 1,679 forward." Press Enter. The ball rises
to "pencil", the wind carries it 560 entries on to "prolong", and it's your kick again from there.

## What is proved and what is only tested

A rule that's *proved* holds for every word and every match, and `stet prove` checks that. One that's
*only tested* has held in the cases that `stet test` tries.

The first four basic rules are proved, and so is that a gale can always be scored from. It's also proved
that setting up a match, making a move and judging a typed word never crash. That isn't proved of the
rest, such as the lanes, the coach and the report, whose rules hold whenever they give an answer. Each
section of "The rules in full" says which of its rules are proved.

The proofs are of the code that runs a match. All that the page then draws or says is only tested. That
includes the words and figures in the advice and the commentary, and that the wind and the defenders on
the screen are the ones that the kick is judged by. One test referees three whole matches from the screen
alone. Others read back the figures, lanes and commentary, and measure the drawing in Chromium. Nothing
checks how the sounds sound.

The proofs rely on five facts about the word lists, which the build checks and stops without:

- words.txt has 12,111 entries, in lower case and in order, with none twice.
- Every entry has a legal kick to another.
- Every entry that a kickoff can be taken from is near the middle.
- Every entry that a closing gale can start from is in the keeper's area, and has a kick forward.
- The extra words are in lower case and in order, and each comes after the first entry and isn't one.

## The rules in full

### Words

Besides its entries, the dictionary has 36,620 *extra words*, such as "pencils" and "conversation". You
can kick to them, but they take up no room on the field, so the ball only ever lands on an entry.

These rules are proved:

- **An extra word counts from the last entry before it,** whichever way the ball is kicked, and an entry
  counts from itself. So "pencils" counts from "pencil", and "playing" from "playhouse". The range, the
  direction and the wind are reckoned from that entry, and the word is refused if the ball is already on it.
- **The three letters must be in the word that you type.** The entry's neither help nor hinder.
- **Every legal word of either kind is accepted** on your turn, and no other word is. A refused word
  leaves the match as it was, so it costs nothing.
- **The preview is true.** The page shows where your word would land before you kick it. A word that
  previews as legal is legal, and kicking it gives the very pass, catch or goal that was previewed.
- **The ball is never stuck,** since every entry has a legal kick.

These are only tested:

- The dictionary is in American spelling, and has no names. That the extra words are real ones, and are
  spelled right, is tested on samples.
- Capitals and spaces around a word are ignored, and the longest word fits in the box and on a phone.
- While a word is unfinished, the advice says "Keep typing…". For an extra word, it begins by naming the
  entry that the word counts from. The pitch, the commentary and the report show the word that you typed.

### Defenders

These rules are proved:

- **Defenders commit before you type.** A kick is judged by the wind and the defenders that were
  announced for it, and they don't change until it's over.
- **Every defender moves after every kick** that leaves his team defending: one end of his stretch, at
  least, is at another entry. The defending keeper always guards the last entry before his line.
- **You can't move the rivals' defenders.** Moving your captain doesn't change his reach, the ball, the
  wind, the other defenders or the rivals' word.

These are only tested:

- The outfield defenders line up where the wind will bring the ball down, and close in with each pass.
- You can move your captain on the rivals' turn, except in a closing gale, and he can get to wherever
  their kick lands.
- You move him by dragging, with his slider or the arrow keys, or by clicking a gap or the pitch. A swipe
  that scrolls the page leaves him where he was, even if it begins on the pitch or his slider.

### The rivals

You play against Pocket Rovers, Concise City or Unabridged United. These rules are proved:

- **The rivals always kick.** They choose a legal entry, and pass back only if no entry goes forward.
- **Pocket Rovers and Concise City keep to entries.**
- **Unabridged United show off,** on every kick. They choose an entry as the others do, and then play
  the longest legal word that counts from it: "illusionists" for "illusion", or "stethoscopes" for
  "sternum". Of words with as many letters they take the first in alphabetical order, so the entry
  wins a tie. The ball flies as it would from the entry.

These are only tested:

- The stronger rivals think of more entries to choose from, so they find the goal more often.
- The pitch and the commentary show the word that they played.
- Concise City tackle you after 45 seconds, and Unabridged United after 25. Every turn begins with a full
  shot clock, which stops while a dialog is open or the match is out of sight.

### Matches

A *full match* is thirty kicks of open play, and then stoppage time, which is a gale for each keeper. A
*shootout* is five gales each. These rules are proved:

- **A match keeps to its schedule.** You attack Z and the rivals A, until you change ends after a full
  match's fifteenth kick. The keepers take their gales in turn, and nobody can move after the last.
- **Each half begins with a kickoff,** first yours and then the rivals', and a team that lets in a goal
  kicks off unless the half is over. A kickoff is less than 80 entries from the middle. The second half
  and each closing gale start afresh, wherever the ball was.
- **The report's passes** are just your kicks in open play that landed in the open.
- **The report's longest kick** is your longest that worked, as "Lanes, gaps and the coach" defines
  that. So it's never a back pass or a closing gale that missed.

These are only tested:

- Play stops at half time and before stoppage time, and the scoreboard's clock follows the kicks.
- The report measures each kick, and counts your interceptions and your keeper's goals.
- For the same moves, a link always gives the same winds, defenders, landings and score. They're worked
  out from entries alone, against any rivals.
- A shootout has the same gales however it's played, and ends with a link that gives them to a friend.

### Gales

A *closing gale* is any kick of a shootout, or either kick of stoppage time. Only a goal is worth anything
in one. In open play, a gale that lands in the open is a pass like any other. These rules are proved:

- **A gale can always be scored from,** with a legal entry. It blows only for a keeper in his own penalty
  area, and every closing kick has one.
- **In a closing gale, a legal word is marked as a mistake unless it scores,** whether it would land in the
  open or at a defender. It can still be kicked. The only lane that's listed is the way to goal, and it has
  just the words that the wind carries over. No other kick is treated that way.

These are only tested:

- In open play, a keeper who has the ball in his own area gets a gale half of the time. There's none if no
  entry goes forward. Any other wind is from 200 to 900.
- A gale carries from ten to twenty entries over the line, if that many go forward.
- In a closing gale, a miss previews in the color of a mistake, with how many more entries would have
  carried it over: "Falls 929 entries short, on “unplug”." The strip below the pitch marks only the words
  that score, with a gold flag.

### Lanes, gaps and the coach

A kick *works* if it's legal, goes forward, and either scores or, in open play, lands in the open. On your
turn the page lists the *lanes*, which are the stretches of words that work. On the rivals' turn it lists
the *gaps*, which are where their kicks that work would land. These rules are proved:

- **The lanes and gaps count every kick that works, once, and nothing else.** Your lanes count both kinds
  of word. The gaps count entries, with your captain where he began the turn.
- **The list begins nearest the goal,** and nothing in it is empty. A lane's words either all score or all
  land in the open, as it says, and a gap takes in all of its kicks' landings.
- **The coach's word works,** and he has one whenever any word does. It's an extra word only if no entry works.

These are only tested:

- The coach gives three clues a match.
- The lane that you're typing in lights up.
- A gap's two words are both part of it. The gaps are those that the rivals saw when they chose their word,
  so they stay put as you move your captain.
- Each lane has two *guide words*, and every word that it counts lies between them in alphabetical order.
  "data – deaf" means after "data" and before "deaf". One that ends in "…" stands for every word that begins
  that way, so "cont… – cookie" takes in "contact", and "overuse – perfo…" takes in "performer".
- Guide words give nothing away. Neither is a word of either kind that you could kick to, or begins with
  one, though one may be the ball's own word. Each is the nearest entry that can't be played, unless cutting
  the lane's end word short marks the place more closely. A cut shows as few letters as will do that, and
  about two thirds of the word at most.

### Saving and leaving

These rules are proved:

- **Replaying a match's moves gives the very same match,** including a kick that was still in the air.
- **A button asks before it leaves an unfinished match or starts another over it,** and goes ahead only on
  a yes. That includes accepting a challenge link.

These are only tested:

- A tab has one match, and keeps track of it. A reload, Back and Forward all leave it as it stands, down to
  the shot clock. A save doesn't hold the rivals' words, which are worked out again, and one from an earlier
  version of the game still opens.
- The browser keeps your results, and counts each once, as the match's last kick is taken. A match that's
  abandoned before then isn't counted.

### The keyboard and small screens

All of this is only tested.

The keys follow the turn. After a dialog, or a click on a button that doesn't end the turn, letters go
at the end of your word and Enter kicks, or the arrow keys move your captain and Enter lets the rivals kick.
A button that you've reached with Tab takes Enter and Space itself. Choosing a gap that way only moves the
captain, and the next Enter lets them kick.

On your turn, the page scrolls just far enough to show the wind, any shot clock and the word box. It
does that as the turn begins, as you type, after a button or a dialog, and when the phone is turned or
its keyboard comes up. Otherwise it stays where you've scrolled it. These are the smallest screens that
this holds for, in pixels of the page:

| Screen | At least | What's in sight |
|-|-|-|
| Upright | 320 × 500 | The wind, the clock, the box and the whole pitch |
| On its side | 480 × 260 | The wind, the clock and the box. The pitch is cut off if the screen is under 500 high |
| Above a keyboard | 320 × 300 | As on its side |

Lanes that don't fit between the pitch and the box scroll by themselves. The laws open at their heading on
any screen.

## Known limits

The dictionary:

- The word lists were written from memory, and haven't been checked against a published dictionary. They're
  likely to lack technical terms, slang, new coinages, rarer compounds, second spellings such as "cancelled",
  and words made freely with un-, re-, -ness or -er. They also lack the forms of a word's rarer uses, such as
  a noun that's used as a verb, or the plural of one like "gravel". A few of their forms are sure to be rare.
- A word with fewer than three different letters, such as "see", could never be played. It's refused as not
  in the dictionary.
- "grey" is an entry, though the spelling is American.
- Unabridged United may play a sexual or anatomical word.

Play:

- There are dead ends, from which no entry goes forward, and the rivals have to kick even there. From "ajar"
  toward Z that's always an own goal, and so it is from "wax" toward A in a wind of 460 or more.
- A defender may go back to an old stretch after the ball has changed hands.
- Guide words can take in words just outside their lane, as "data – deaf" does "database". Those aren't
  counted, and typing one doesn't light the lane.
- The stretch that your captain leaves isn't listed as a gap, though about one of the rivals' kicks in sixty
  is aimed there.

Saves and results:

- Closing a tab ends its match without a question.
- A match that's abandoned while its last kick is in the air is counted, and a copy of a tab counts its match again.
- A save that can't be replayed is dropped without a message.

Screens and browsers:

- Stet's pages are experimental, and this one has only been tried in Chromium, with no real phone or phone keyboard.
- The page asks the browser to leave a phone's keyboard out of the screen's height. One that doesn't, such as
  Safari, may still hide the wind and the clock while its keyboard is up.
- On a short phone, the rivals' turn may open with the wind cut off. On the smallest upright screens, the advice
  may be below the edge.

## The code

    stet run --watch    # serves the page
    stet test           # runs the tests, some of them in Chromium
    stet prove          # proves the claims
    stet release        # writes the site to site/dist

It's all in site/src, apart from site/style.css, which has the page's frame and its layout on small screens.

- **The rules** have no vars or views, and build on each other in this order: `dictionary`, `endings`,
  `vocabulary`, `letters`, `field`, `defense`, `weather`, `turn`, `rivals`, `schedule`, `referee` and `game`.
  `lanes`, `guide_words`, `aim`, `advice`, `coach`, `commentary` and `report` explain a turn or a match, and
  `camera`, `flight` and `squad` lay out its picture. `stage` is a match as it's shown. The proofs stop there,
  except for the one that buttons ask first.
- **The state** is in `session`, which has the stage and what the player is doing in this turn. `playback`
  times a play and makes its sounds. `autosave` saves the match and picks it up again, in the form that
  `saved` gives it. Buttons start and leave a match through `ask`.
- **The views** start at `app`, which shows `menu` or `match_screen`. `captain` says what moves the captain
  and what doesn't. `keys` hears the keyboard, `focus` gives it back to the turn, and `sight` scrolls there.
- **The tests** of x.stet are in x.tests. samples.tests has words and turns for them to share, and
  page_steps.tests has the steps that page tests share. extra_words.tests kicks to extra words on the page, and
  screen_referee.tests is the referee that reads the screen. That referee, the models in other tests and the
  spec functions are kept apart from the code that they check, even where they look like copies of it.

The page uses Stet's look, dialogs, tooltips and icons. It leaves out the combobox, because
suggesting words would play the game for you, and extra/data_table, because the lanes and the
commentary are short lists with no columns to sort. It leaves out shortcuts too, because its keys
aren't a list of commands: any letter has to reach the word box.

### Changing the word lists

words.txt has the entries, and the extra words come from two more lists. entry_forms.txt marks each entry
with the endings that English gives it, and spells out the irregular forms. more_words.txt does the same for
some 10,000 other words, about half of which have ten letters or more. endings.stet explains the marks. The
build spells the regular forms from them, and leaves out any that's an entry or has fewer than three
different letters.

To add a word or a form, edit one of those two. That moves no ball in any link or saved match, though it may
change a word that Unabridged United play, and some tests give those words or a lane's count. Removing a
word loses any saved match in which the player kicked to it.

After editing words.txt, set `dictionary.size` to its new length. The build then checks the five facts
above. Many tests name words and entries, and the menu and this page describe one particular kick, so those
will need another look too.
