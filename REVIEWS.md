# Reviews

## 2027-01-09, at 587360b

One small bug, on phones, and none in the rules.

### Bug: scrolling the page moves the captain

- **Input.** On a touch screen of 390 × 664 or 360 × 640, open `/?match=full-pocket-1`, accept, and
  give up the ball. Tap the gap "hearten – ibex", so that Woolf guards "hew – houseboat". "Let them
  kick" is at the bottom edge of the screen, or nearly all below it. To bring it into view, put a finger
  on the grass, three quarters of the way across, and swipe straight up. Then tap "Let them kick".
- **Right answer.** The page scrolls and Woolf stays put, since the player didn't drag him. The kick
  lands on "highland", and "Woolf cuts out Murray’s kick.", as he does without the swipe.
- **What it did.** The page scrolled, and Woolf jumped to where the swipe began, which is "marigold –
  mercenary" at 390 pixels. The commentary says "Murray finds a teammate.", so the interception is lost.

### For the owner to decide

- **Unabridged United play words that some players won't want shown.** Stand still in
  full-unabridged-1298, and kick 3 is "hearing → genitals +890 → entail". That word, "testicles" or
  "erections" came up in 6 of 3,000 matches. "pornographic" is their word for "pork".
- **A match that's abandoned during its last kick is counted.** In shootout-pocket-1, stand still for
  nine kicks, let them kick, and leave while the ball is in the air. The page asks "Abandon this
  match?", and after "Abandon" the menu says "lost 1". README.md says both that a result counts as the
  last kick is taken, and that an abandoned match isn't counted.
- **Some real words get "That isn’t in this dictionary.",** as README.md warns: "goalkeeping",
  "goalless", "cosine" and "cancelled". So do "see", "mom" and "app", where the true reason is that they
  have only two different letters.
- **A save that can't be replayed is dropped without a word,** and the menu opens. That's what a
  player would see if a word that they had kicked to were taken out of the lists.

The owner has already chosen to keep six more that README.md names: dead ends, the shot clock that stops
for a dialog, a match that ends with its tab, inexact guide words, the gap that the captain leaves, and
a defender who goes back to an old stretch.

### What was tried

All on the built page in Chromium, unless it says otherwise. Other browsers and real phones weren't tried.

- Nine whole matches (222 kicks), in both formats and against all three rivals, with back passes and
  reloads in mid-air. A separate referee checked each word, landing, catch and score, the lanes' total
  count, that the guide words take in every word that works, and Unabridged United's longest word.
- 3,000 full matches against Unabridged United, through the rules alone. None panicked, and the captain
  could reach every landing.
- Back and Forward during a kick, a dialog, a challenge and the last kick. Reloading on the last kick.
  Storage that's full, blocked or cut short. Damaged links, and the seeds 0 and 4294967295.
- Capitals, spaces, accents and markup in the word box. Enter pressed twice, a word typed as time runs
  out, a drag that ends off the pitch, and where a double click's second half lands at six screen sizes.
- The irregular forms, and the regular ones likeliest to be misspelled, read by eye. None was wrong.

## 2027-01-09, a second review, at 61e51ad

Three small bugs in the page, and none in the rules. The first review's bug wasn't tried again, and
no code has changed since.

### Bug: after a click on a gap, Enter undoes a drag and the arrow keys do nothing

- **Input.** At 1280 × 800, open `/?match=full-pocket-1`, accept, and give up the ball. Click the gap
  "keystone – lot". Then drag Woolf on the pitch to "helpful – horde", and press Enter.
- **Right answer.** Woolf stays where he was dragged, and the rivals kick: "Woolf cuts out Murray’s
  kick." That's what the same drag and Enter do if no gap was clicked first. The arrow keys should
  still move him too, since README.md offers all three ways of doing so.
- **What it did.** Nobody kicked, and Woolf jumped back to "latter – lifestyle". "Let them kick" then
  gave "Murray finds a teammate.", so the interception is lost. Once a gap has been clicked, the arrow
  keys don't move him, even after a click on the pitch.

### Bug: on a short phone, a match opens with the wind and the shot clock off the screen

- **Input.** On a touch screen of 375 × 553, open `/?match=full-unabridged-2` and accept.
- **Right answer.** The wind and the shot clock can be seen, since SPEC.md has the wind displayed, and
  the clock is running. They fit on that screen together with the word box.
- **What it did.** The page was scrolled 244 pixels down, past the score, the wind, the clock and half
  of the pitch. Typing didn't bring them back, and after 25 seconds with no clock in sight, "Poe is
  lost for words." It opens the same way at 360 × 560 and 320 × 568, and at 844 × 340 none of the
  pitch shows. Screens of 375 × 628 and taller were fine.

### Bug: the laws open at their end

- **Input.** At 390 × 664, accept `/?match=full-unabridged-2` and tap "Laws of the game".
- **Right answer.** They open at the heading and the first law, which says how to kick.
- **What it did.** They opened scrolled to the bottom, with the heading, "kick", "wind" and "defender"
  out of sight. That happens whenever they don't fit, so a laptop's 1366 × 625 hides "kick" too.

### For the owner to decide

- **After a dialog, typing goes nowhere while the shot clock runs.** In full-unabridged-1, open the
  laws, click "Back to the match", type "pencil" and press Enter. The box stays empty, and the laws
  open again. Typing is also lost after "Play on", the sound button, and a click on "Kick" that's
  refused. Going back to the button is usual on the web, but here it costs time.
- **A copy of a tab counts its match again.** Stand still for nine kicks of shootout-pocket-1, copy the
  tab (tried with `window.open`), and take the last kick in both. The results have two losses.
- **"grey" is an entry,** though the laws say that the spelling is American. Taking it out would
  change what links give.

### What was tried

All on the released page in Chromium, unless it says otherwise. Other browsers, real phones, a phone's
own keyboard and screen readers weren't tried.

- Mouse and keyboard in turn, where the focus goes after a dialog and through 40 kicks, and Enter held down.
- Where the page and the laws are scrolled to, at 15 screen sizes. Dark mode with reduced motion, and
  forced colors. With the processor slowed six times, the longest pause in four kicks was a third of a second.
- The guide words of 484,400 stretches, through the rules alone: from every entry, both ways, and at
  both ends of the range. None panicked, gave away a word, or left out one that can be kicked to.
- All of words.txt, and more_words.txt from A to D, read by eye. No misspelling was seen.
