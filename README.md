# The Stomach Stones

This is a word puzzle that you play in a browser. A dinosaur grinds its dinner with the lettered stones in its stomach, so an S stone cracks CATSUP into CAT and UP. Pieces that are words nourish it, and the rest wait in its stomach until another stone breaks them further. Your job is to choose the words and stones that nourish it most.

## Running it

You need Stet, and Node 22.15 or later. Run `stet run` in this folder, and open http://127.0.0.1:8080. To publish the game, run `stet release` and serve site/dist at the top of a site.

Stet's pages are experimental, and this one has only been tried in Chromium.

## How to play

Click a leaf to feed the dinosaur its word, or point at it first to hear what would happen. A stone's dots count the grinds that it has left. When it wears away, you pick its replacement from the rock.

The game opens at First Bites, with one S stone that has two dots. Try this:

1. Feed CATSUP. It breaks into CAT and UP, which give 9 and 4.
2. Feed PARSNIP. PAR and NIP bring you to 31, and the S stone wears away.
3. The rock offers H, P and T. Swallow the P stone.
4. Feed PANTHER. ANTHER gives 36, so you finish with 67 and three stars.

The button at the top chooses what to play. The **fifteen meals** are puzzles, with undo and hints. **The Long Graze** has neither, and deals all 174 words in a random order until the dinosaur is too full. In the graze and the last three meals, you can also click a stone in the stomach to cough it up and pick another.

With a finger, tap once to hear what would happen, and again to do it. On a keyboard, 1 to 6 feed the leaves, a stone's letter swallows it, and 7 to 9 cough up the held stones from left to right. Ctrl+Z or ⌘Z undoes a move, and ? gives a hint.

## Rules that must always hold

The first three are from SPEC.md.

1. Grinding removes exactly the letters that match a stone, and keeps the others in order.
2. Each piece is digested only once.
3. Every stone on offer can usefully split at least one uneaten word or waiting piece.
4. The usual offers are always on the rock, no letter is there twice, and every stone there can be used.
5. A stone's forecast warns of a drop exactly when some leaf would be worth less, and its figures are true.
6. A cough takes away just the chosen stone, and always puts a useful stone on offer.
7. Coughs in hand stay between 0 and 3. They rise only for digested words of five or more letters, and fall only by one for each stone that's coughed up.
8. A finger never makes a move whose forecast wasn't showing for the game as it then stood.
9. Records outlast an update, and one that can be read is never lost because another can't.

## The other rules

### Words and stars

- A piece is a word if it's in site/src/rules/short_words.txt. That list is chosen by hand, and no dictionary overrules it. It has the words found inside the long ones, including A and I, but no names or abbreviations, and little slang and few rare words.
- A word is worth its length times itself. A whole leaf is too big to digest.
- "Only once" is about a piece, and not its spelling, so the CAT in CATSUP and the one in BOBCAT both nourish.
- With 12 or more letters waiting, the dinosaur is full and won't eat. A game ends when there's no move left, and a cough counts as a move even if the tree is bare.
- A finished meal earns one star for eating every leaf, two for also leaving nothing waiting, and three for also reaching the goal that's shown beside the nourishment. That goal is the best score that leaves nothing waiting, so an ending with scraps can pass it and still earn one star.

### Stones and offers

- A stone loses one dot in each turn that it crushes anything, however many letters that is. A new stone grinds what's waiting as soon as it's swallowed.
- A split is useful if it gets more nourishment out of a leaf or a piece than the held stones would alone. Cracking a letter off the end counts, so P is offered for the I in IP, but merely crushing a scrap doesn't.
- A stone can be used if it's useful for a waiting piece, or if it's useful for a leaf and the dinosaur wouldn't be full after swallowing it.
- Whenever the stomach has room, the usual offers are up to three stones that can be used, and those that clear the most waiting letters are preferred. If there are none, the place stays empty until there is one. A stomach with no room is offered nothing, even if the dinosaur is full.
- When a stone wears away in a graze, a fresh one with its letter joins the usual offers, if it can be used. That takes a leaf that it would usefully split, and a dinosaur that isn't full. If several wear away at once, only the leftmost gets this chance, even if it's of no use. The chance is for the next choice alone, and never comes from a cough or in a meal.
- The rock runs from A to Z. One of its stones has to be taken before any other move, even if each would spoil more than it frees.

### Coughs

- A graze, Tea Time and Castaway start with one cough, and Down on the Farm with none. The bottom bar always shows how many are in hand. The first twelve meals never have or show any, and their held stones can't be picked.
- Each digested word of five or more letters earns a cough, whether a leaf or a new stone freed it. Any over three are lost, and unspent ones score nothing.
- A cough is allowed, full or not, just when no stone is on offer, a cough is in hand, and some stone would then be offered. Otherwise the dinosaur gives the first of those reasons that applies.
- Coughing grinds and wears nothing. The usual offers follow, and may include the same letter.

### What the dinosaur says

- A forecast says "It would leave no scraps." only when nothing would be waiting. If only older scraps would be, it counts their letters, and says whether the dinosaur would be full.
- A stone's warning reads like "QUICKSAND would drop from 34 to 9." It names the leaf that would lose most, or on a tie the one with the lowest number key. It replaces "The gray letters show where words would break.", or follows what's said of scraps if the stone frees words at once.
- A report of a move counts the coughs when they've risen. When coughing is the only move left, it asks for a stone, and those that can go stand out.

### With a finger

- A first tap selects a leaf or a stone, even one that a hint has lit. It lights up and gives its forecast, which ends with "Tap again to feed.", "Tap again to swallow." or "Tap again to cough." There's no time limit.
- A tap on the selected move makes it, and a tap on another selects that one. A move that isn't allowed only says why, however often it's tapped. A tap while the dinosaur chews selects nothing.
- The selection is dropped by a tap on the bare scene, any move, undo, a hint, starting over, opening a dialog, a reload, or following another tab's graze.
- A mouse, a pen and the keyboard move at once, even on a touch screen. While one of them points at another move, that move's forecast shows, so a tap on the selected one only selects it again.

### Saving

- The browser keeps your stars, your best graze and the game in progress. If two tabs play meals, the one that moved last is resumed. A move in a graze brings every tab to that graze, so that none can save over it.
- A game in progress needn't outlast an update. It's saved as its moves, which are replayed by the current rules up to the first that they refuse. So a graze has the coughs that its moves earn, and one that was saved as finished may go on. A game that can't be read at all gives way to First Bites.
- A good figure in the records is a whole number from 0 up that fits in 64 bits, and stars stop at 3. A bad one counts as 0, and if a record was saved twice, the better one counts. Records that can't be read at all start afresh. The next save keeps the damaged text under "records.replaced".
- If moves or the whole game were lost, the dinosaur says "I've forgotten my last few moves." until the game next changes, and ends with "Let's go on from here." unless the game is over. If records were lost, it says "I've forgotten some of your records." until a move, an undo or a new game is saved in any tab. When both were lost, the moves come first.
- Those notices replace the report or the greeting, but forecasts and hints still show. A first visit has neither.

### Screens

- In a window from 320 pixels wide, four stones and their labels fit on the rock without overlapping.
- The speech bubble never covers a held stone. On a small screen a long speech grows upward, and over the dinosaur's head if it must. If the result card leaves it no room there, it goes below the stomach.
- With a default font of up to 24 pixels, in a window from 320 wide, both bars' buttons and figures show whole, and the page is no wider than the screen. The bars grow with the font only as far as 16 pixels for every 320 of the window's shorter side. The menu and How to play grow all the way, and the bubble and the result card are sized by the scene.
- In a high-contrast theme, light or dark, the Sound button looks like How to play whether it's on or off. The menu's current choice has the same colors as the others, and a thick border.

## Limits

- The labels on the rock are tiny on small phones. A first tap gives the same words in the bubble.
- A window under 320 pixels high may cut off a speech.
- A stone's key needs a Latin keyboard layout. Clicking, or Tab and Enter, works with any.

## What's proved

`stet prove` proves these for every input, as long as the code doesn't crash or hang. The claims for SPEC.md's three rules are marked "SPEC.md" in grinding.stet, stomach.stet and game.stet.

- **Grinding.** Rules 1 and 2 hold, and a word breaks nowhere but at a stone's letter. The word that's fed is the one that's ground, no other letter is lost or doubled, and the next word takes its place on the tree. Every move but a cough grinds all that's waiting with all the stones. Words are digested and scored, the rest wait, and no move takes a score back.
- **Stones.** They wear as described, a new one has all its dots, and there are never more than there's room for.
- **Offers.** Rules 3 and 4 hold, and the rock has the stones described above, in order. Taking one never adds to what's waiting. It either nourishes at once, or makes a leaf worth more and leaves the dinosaur able to eat. A game never ends while there's room for a stone that can be used, and a worn letter only adds to a choice that was there anyway.
- **Moves and coughs.** Just the moves described above are allowed, and a refused one changes nothing. A game is over exactly when there's no move, and ends with words left only if the dinosaur is full. Rules 6 and 7 hold, each long word earns its cough, and a game without coughs never gets any.
- **Forecasts.** An offered stone's forecast ends with the worst drop if there is one, and its figures are true, as rule 5 asks. If there's none, its second line only tells of the gray letters or the scraps. A second line is "It would leave no scraps.", alone or before a warning, only if nothing would be waiting. That's said of every leaf that can be fed and would leave none.
- **Taps.** A tap counts as the second of two only if its move is allowed and the dinosaur is giving that move's forecast. Any other tap gives the forecast.
- **Undo and resuming.** Undo gives back the game from before the last move, and does nothing in a graze. Replaying a game's moves in the same version gives back that game, and stops at the first move that isn't allowed.
- **Stars and records.** A meal earns the stars described above. Recording a result lowers no record, and raises only that meal's stars or the best graze. Of the figures found in damaged records, every good one is kept unless the same record has a better, none is made up, and a loss is noted just if one was bad.
- **Drawing and sound.** Drawing a leaf, a piece or a stone writes its letters, and the figure over a digested word is what it scores. A note that's asked for while the sound is off isn't played. These rest on Stet's experimental model of a page.

That a meal starts with one to three stones, and no more than it has room for, is checked each time one starts.

## What's only tested

`stet test --scripts` runs the tests, which need Chromium. They cover what the proofs leave out:

- **The page.** Tests check that it doesn't crash, passes on the move that was clicked, and shows the right game and forecast. That includes the rest of rule 8, which is telling a finger from a mouse, ignoring taps while the dinosaur chews and dropping a selection. It also includes the keys, the menus, the labels on the rock and all else that the dinosaur says.
- **Saving.** Tests check that each result is recorded, written, read back and shown, in one tab or two, and that games and records from earlier versions still open. Finding the figures in saved text, and telling good from bad, is only tested, so rule 9 is too.
- **How games are set up.** Tests check each game's words, stones and coughs, that only the graze offers a worn stone again, and that no stone is held twice. A few examples show which stones are preferred among those that clear as many letters.
- **Goals and hints.** A search of every way to eat each meal finds that its goal is the best score that leaves nothing waiting, and that the last three can't be left clean without a cough. Following the hints earns three stars, and a hint undoes no more than it has to.
- **The screens and the picture.** Tests measure the layout in many windows, with larger fonts and in contrast themes, and read pixels of the leaves, stones and pieces back from the canvas. Touch, fonts and themes are only emulated.

Nothing checks the dinosaur's poses or the scenery, or compares the word list with a dictionary. Nothing listens to the sounds, or checks that every one goes through the switch.

## The code

| In site/src | What's there |
|-|-|
| rules/ | The game, with no vars or views. Start with grinding.stet, stomach.stet and game.stet. |
| scene/ | The picture, which is drawn from a game and the time. Start with picture.stet. |
| play.stet, progress.stet | The game that's being played, and what's saved. |
| playfield.stet | The canvas, and the real buttons that lie over it. |
| app.stet, menu.stet, help.stet | The bars, the dialogs and the result card. |
| narration.stet, sound.stet | Speech and sound. |
| keys.stet, pointer.stet, attention.stet | The keyboard, the mouse and fingers, and which move they're on. |

A file's tests are beside it. Those that span the page are in coughs.tests, rock.tests and two_tabs.tests. The scripts in test/ drive Chromium from Node, since Stet's page tests can't choose a default font or force colors.

Spec functions and the tests' plain models repeat some of the code on purpose. Keep them apart from it, so that one slip can't change both.

The page uses Stet's look, icons, dialogs and shortcuts. It leaves out tooltips and toasts, since the speech bubble does their job in one fixed place. It leaves out extra/undo, since there's no redo and the list of moves is needed anyway, for saving and hints.
