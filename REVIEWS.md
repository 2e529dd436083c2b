# Reviews

## 2027-01-09, at aafd158

**No bug was found.**

### What was tried

The built page was played in Chromium, with a mouse, keys and emulated touch.

- **The rules, against a separate model.** 480 random moves, in meals and grazes and in eight window sizes, gave the same score, pieces, stones, coughs and allowed moves. The bubble covered no leaf's letters and no stone. The model's search of all fifteen meals gave the same best scores, and following the hints after a few random moves earned all 45 stars.
- **The word list.** I read through the pieces with a vowel that a leaf can leave, and saw no common word missing.
- **The rock.** All 887 labels that a leaf can give a stone fit, four abreast, in 18 windows from 320 by 240, with and without touch.
- **The longest game.** A graze of 307 moves that eats all 174 words resumes in about 0.1 seconds, and a second tab follows it to the end. No hint took more than about a quarter of a second.
- **Doing things twice.** A double click on a result's or a dialog's button makes no move on the leaf or stone under it, and holding Enter feeds one leaf.
- **Saved work.** Two and three tabs, a frozen tab, the Back button, and another tab's move between two taps lost no move of a graze. With storage full, the page says that it couldn't save.

### For the owner to decide

README.md names each of these rules or gaps.

1. **The worn letter isn't always offered, though the ticket makes no exception.** In the graze with seed 45, feed ALLIGATOR and BUTTERCUP. B wears away and would split SAILBOAT, so SPEC.md allows it, but the dinosaur is full and only A, C and I are offered. With seed 33, WARDROBE wears B away, and only A, D and E are offered. There SPEC.md does rule B out. In neither case does the dinosaur say why it's missing. This is README.md's open question.
2. **A stone has to be taken even if every offer does more harm than good, and its forecast gives only the gain.** In the graze with seed 41, cough up P, and just C and I are offered. "C would free A from BOOKCASE." gains 1, and doesn't say that QUICKSAND falls from 34 to 9. I gains 25 and loses 50. Only the gray letters warn of that, and a graze has no undo.
3. **Labels are too small to read on a small phone.** With touch, their text is 6.3 pixels at 320 by 480, 6.6 at 740 by 360 and 5.6 at 568 by 320. A first tap does give the same words in the bubble.
4. **One bad figure in the saved records drops them all, and the player isn't told.** Store `{"stars":{"snack":4,"zoo":3},"best_graze":900}` under "records", reload, and score in a graze. Zoo Lunch's stars and the 900 are gone, and the old text is left only under "records.unread". Playing can't write such a figure, so it would take a hand edit or another version.
5. **A meal's goal can be passed without earning it.** In Bird Table, SPARROW, G, MAGPIE, WAGTAIL, W and PARTRIDGE end with "82 / 70" and one star, since the goal is the best score that leaves nothing waiting. Forest Floor, Out on the Town and Royal Banquet can be passed too. How to play calls the goal "the most nourishment possible".

## 2027-01-09, at 0149a5d

This review looked where the one above didn't. **It found two small bugs, both with high-contrast colors,** and none in the rules, the scores or the saved games.

### Bugs

Both were seen at 1280 by 800 in Chromium's emulation of `forced-colors: active`, which is what a Windows contrast theme turns on. Each shows in the light scheme and the dark one.

1. **The Sound button is invisible while the sound is on.** Open the page with nothing saved, and keep the pointer off the top bar. The speaker should show to the right of How to play, since it's the only way to turn off sounds that start on. That corner is blank: the icon and its border are white on white, or black on black. The button still works if it's found, and it shows once the sound is off.
2. **The current meal can't be read in the menu.** Open the page, and click "1. First Bites". That meal's number and name should be as readable as the other fourteen's. They're white on #f3f2ee in the light scheme and black on #272420 in the dark one, which are contrasts of about 1.1 and 1.4 to 1.

### What was tried

The built page was played in Chromium. Touch, colors and reduced motion were emulated.

- **What the dinosaur says.** In 550 random positions of meals and grazes, every report and about 3,500 forecasts and refusals matched a separate model word for word. Another 250 forecasts promised words from a leaf, and the model got those words from it.
- **Grazes from before the ticket.** Forty saved grazes gave the same score, speech and result in this build and in ab13f83's, and kept every offer.
- **A game's last move, made twice.** With and without reduced motion, a double click or a held Enter on the last leaf doesn't press the result's button that appears there.
- **Fingers and keys.** A long press, two fingers at once, a wobbling tap, a near miss, three taps and turning the phone made no move without its forecast. No move is made by Ctrl, Alt or ⌘ with a leaf's key, by other mouse buttons, or by keys while "End this graze?" is open. The keys still work after the focused button goes or is disabled.
- **Records and storage.** A frozen tab, and one brought back by the Back button, show the stars and best graze that another tab earned meanwhile. With storage blocked altogether, the game plays and says that it can't save.
- **Windows that the tests don't try.** Five games were measured in 231 sizes, with and without touch. They had the longest reports from 2,600 random grazes, a score over 1,000 and four stones. From 320 pixels high, the bubble, the card, the labels and the bars were all whole and clear. Both dialogs scroll to their ends at 320 by 256, and the picture survives being resized to almost nothing in mid-bite.
- **Sound.** With the switch off, a feed, a swallow and a cough start no note. A browser with no audio can still play.

### For the owner to decide

The five points above still stand. README.md's tests of small screens cover thirteen windows at the usual text size, and the first two of these lie outside them.

1. **Larger text pushes the bottom bar's buttons off a phone's screen.** Set the browser's default font to 20 pixels, and feed ROWBOAT in the graze with seed 9, at 360 by 640 with touch. Start over sticks out by 21 of its 55 pixels, and the page becomes wider than the screen. With a font of 24 pixels and no touch, Undo sticks out too.
2. **A window under about 280 pixels high can cut off the last speech.** At 427 by 240, which is 1280 by 720 zoomed to 300%, play the graze with seed 12: cough up S, swallow R, and feed TUXEDO and GOLDFINCH. All but the bubble's headline is cut off by the bottom bar. After a reload the bubble shows, but the card's heading is cut off. With touch, the longest closing report loses 4 pixels off the top at 667 by 260, and half its headline at 568 by 240.
3. **A stone's key needs a Latin layout.** With a Russian one, the B key doesn't swallow B after ROWBOAT with seed 9, though Ctrl+Z still undoes in a meal. Clicking, or Tab and Enter, is the way round.
