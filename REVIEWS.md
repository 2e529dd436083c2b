# Reviews

## 2027-01-09, at aafd158

**No bug was found.**

### What was tried

The built page was played in Chromium, with a mouse, keys and emulated touch.

- **The rules, against a separate model.** 480 random moves, in meals and grazes and in eight window sizes, gave the same score, pieces, stones, coughs and allowed moves. The bubble covered no leaf's letters and no stone. The model's search of all fifteen meals gave the same best scores, and following the hints after a few random moves earned all 45 stars.
- **The word list.** I read through the pieces with a vowel that a leaf can leave, and saw no common word missing.
- **The rock.** All 887 labels that a leaf can give a stone fit, four abreast, in 18 windows from 320 by 240, with and without touch.
- **The longest game.** A graze of 307 moves that eats all 174 words resumes in about 0.1 seconds, and a second tab follows it to the end. No hint took more than about a quarter of a second.
- **Doing things twice.** A double click on a result's or a dialog's button makes no move on the leaf or stone under it, and holding Enter feeds one leaf.
- **Saved work.** Two and three tabs, a frozen tab, the Back button, and another tab's move between two taps lost no move of a graze. With storage full, the page says that it couldn't save.

### For the owner to decide

README.md names each of these rules or gaps.

1. **The worn letter isn't always offered, though the ticket makes no exception.** In the graze with seed 45, feed ALLIGATOR and BUTTERCUP. B wears away and would split SAILBOAT, so SPEC.md allows it, but the dinosaur is full and only A, C and I are offered. With seed 33, WARDROBE wears B away, and only A, D and E are offered. There SPEC.md does rule B out. In neither case does the dinosaur say why it's missing. This is README.md's open question.
2. **A stone has to be taken even if every offer does more harm than good, and its forecast gives only the gain.** In the graze with seed 41, cough up P, and just C and I are offered. "C would free A from BOOKCASE." gains 1, and doesn't say that QUICKSAND falls from 34 to 9. I gains 25 and loses 50. Only the gray letters warn of that, and a graze has no undo.
3. **Labels are too small to read on a small phone.** With touch, their text is 6.3 pixels at 320 by 480, 6.6 at 740 by 360 and 5.6 at 568 by 320. A first tap does give the same words in the bubble.
4. **One bad figure in the saved records drops them all, and the player isn't told.** Store `{"stars":{"snack":4,"zoo":3},"best_graze":900}` under "records", reload, and score in a graze. Zoo Lunch's stars and the 900 are gone, and the old text is left only under "records.unread". Playing can't write such a figure, so it would take a hand edit or another version.
5. **A meal's goal can be passed without earning it.** In Bird Table, SPARROW, G, MAGPIE, WAGTAIL, W and PARTRIDGE end with "82 / 70" and one star, since the goal is the best score that leaves nothing waiting. Forest Floor, Out on the Town and Royal Banquet can be passed too. How to play calls the goal "the most nourishment possible".
