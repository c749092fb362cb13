# Reviews

## 2027-01-09, at 587360b

One small bug, on phones, and none in the rules.

### Bug: scrolling the page moves the captain

- **Input.** On a touch screen of 390 × 664 or 360 × 640, open `/?match=full-pocket-1`, accept, and
  give up the ball. Tap the gap "hearten – ibex", so that Woolf guards "hew – houseboat". "Let them
  kick" is at the bottom edge of the screen, or nearly all below it. To bring it into view, put a finger
  on the grass, three quarters of the way across, and swipe straight up. Then tap "Let them kick".
- **Right answer.** The page scrolls and Woolf stays put, since the player didn't drag him. The kick
  lands on "highland", and "Woolf cuts out Murray’s kick.", as he does without the swipe.
- **What it did.** The page scrolled, and Woolf jumped to where the swipe began, which is "marigold –
  mercenary" at 390 pixels. The commentary says "Murray finds a teammate.", so the interception is lost.

### For the owner to decide

- **Unabridged United play words that some players won't want shown.** Stand still in
  full-unabridged-1298, and kick 3 is "hearing → genitals +890 → entail". That word, "testicles" or
  "erections" came up in 6 of 3,000 matches. "pornographic" is their word for "pork".
- **A match that's abandoned during its last kick is counted.** In shootout-pocket-1, stand still for
  nine kicks, let them kick, and leave while the ball is in the air. The page asks "Abandon this
  match?", and after "Abandon" the menu says "lost 1". README.md says both that a result counts as the
  last kick is taken, and that an abandoned match isn't counted.
- **Some real words get "That isn’t in this dictionary.",** as README.md warns: "goalkeeping",
  "goalless", "cosine" and "cancelled". So do "see", "mom" and "app", where the true reason is that they
  have only two different letters.
- **A save that can't be replayed is dropped without a word,** and the menu opens. That's what a
  player would see if a word that they had kicked to were taken out of the lists.

The owner has already chosen to keep six more that README.md names: dead ends, the shot clock that stops
for a dialog, a match that ends with its tab, inexact guide words, the gap that the captain leaves, and
a defender who goes back to an old stretch.

### What was tried

All on the built page in Chromium, unless it says otherwise. Other browsers and real phones weren't tried.

- Nine whole matches (222 kicks), in both formats and against all three rivals, with back passes and
  reloads in mid-air. A separate referee checked each word, landing, catch and score, the lanes' total
  count, that the guide words take in every word that works, and Unabridged United's longest word.
- 3,000 full matches against Unabridged United, through the rules alone. None panicked, and the captain
  could reach every landing.
- Back and Forward during a kick, a dialog, a challenge and the last kick. Reloading on the last kick.
  Storage that's full, blocked or cut short. Damaged links, and the seeds 0 and 4294967295.
- Capitals, spaces, accents and markup in the word box. Enter pressed twice, a word typed as time runs
  out, a drag that ends off the pitch, and where a double click's second half lands at six screen sizes.
- The irregular forms, and the regular ones likeliest to be misspelled, read by eye. None was wrong.
