# The Stomach Stones

A word puzzle on a canvas. A dinosaur grinds its dinner with the lettered stones in its stomach, so an S stone cracks CATSUP into CAT and UP. Pieces that are words nourish it, and the rest sit heavily until another stone breaks them further.

It's written in Stet, whose pages are experimental. It has only been tried in Chromium.

    stet run --watch    # serves it at http://127.0.0.1:8080, and needs Node 22.15 or later
    stet test --scripts # the page's tests and the scripts in test/ need Chromium
    stet prove
    stet release        # writes the site to site/dist

## Playing

Click a leaf to feed the dinosaur its word, or point at it first to hear what would happen. When a stone wears away, choose its replacement from the rock. Where there are coughs, click a stone in the stomach to cough it up. With a finger, tap once to hear what would happen, and again to do it. From the keyboard, 1 to 6 feed the leaves, a stone's letter swallows it, 7 to 9 cough up the held stones from left to right, Ctrl+Z or ⌘Z undoes, and ? gives a hint.

- **Fifteen meals** are puzzles, with undo and hints. The last three have coughs. Eating every leaf earns a star, also leaving nothing waiting earns two, and doing that with the most nourishment possible earns three.
- **The Long Graze** deals all 174 words in a random order, with coughs and no undo, until the dinosaur is too full. A stone that wears away there can be had again, if it's still of use.

The browser keeps your stars, your best graze and the game in progress. If two tabs are playing meals, the one that moved last is resumed. A move in a graze brings every tab to that graze, so that none can save over it.

## The rules, where the brief left them open

- A word is worth its length times itself. A whole leaf is too big to digest, even though it's a word.
- A piece is a word if it's in site/src/rules/short_words.txt. That list is chosen by hand, and no dictionary overrules it. It has words found inside the long ones, without names, abbreviations, or most slang and rare words. A and I count.
- "Only once" is about a piece, and not its spelling. The CAT in CATSUP and the one in BOBCAT both nourish.
- A stone wears by one dot in each turn that it crushes anything, however many letters that is. A new stone grinds what's waiting as soon as it's swallowed.
- A split is useful if it gets more nourishment out of a word or a piece than the stones already held would. Cracking a letter off the end counts, so P is offered for the I in IP, but merely crushing a scrap doesn't.
- Up to three stones are usually offered, and those that clear the most waiting letters are preferred. A graze can add a fourth, as below. One has to be taken before the next leaf, even if each would spoil more than it frees. If no stone would be useful, the place stays empty until one would.
- With 12 or more letters waiting the dinosaur won't eat. It's offered stones for what's waiting, and a stone for a leaf only if that would crush enough to let it eat again. If it holds all that it has room for, it's offered none unless it coughs one up. A game ends when there's no move left.
- A forecast says "It would leave no scraps." only when nothing would be waiting. If only older scraps would be, it counts their letters, and says whether the dinosaur would be full.
- A meal's goal is the best score that leaves nothing waiting, so an ending with scraps can pass it and still earn one star.
- **A record that can be read is never lost because another can't.** Good figures are whole numbers from 0 up, and stars stop at 3. Only a bad figure is lost, and it counts as 0, as does one too large for 64 bits. If a record was saved twice, the better one counts. Records that can't be read at all start afresh. The next save keeps the old text in the browser, under "records.replaced".
- Records must outlast an update, but a game in progress needn't. It's saved as its moves, and resumes from before the first that the rules refuse. The dinosaur then says "I've forgotten my last few moves." in place of its report or greeting, until the game next changes. It adds "Let's go on from here." unless the game is over. Forecasts and hints still show. A game that can't be read at all opens First Bites with that same notice.
- When a figure or all of the records are lost, the dinosaur says "I've forgotten some of your records." in the same way, until a move, an undo or a new game is saved in any tab. If moves were lost too, it says that first. A first visit says neither.

### What a stone would spoil

**A stone's forecast warns of a drop exactly when some leaf would be worth less, and its figures are true.**

- If a leaf on the tree would be worth less with an offered stone than with the held stones alone, the forecast says so, in meals and grazes: "QUICKSAND would drop from 34 to 9."
- It names only the leaf that loses most, and on a tie the one with the lowest number key.
- That replaces "The gray letters show where words would break." For a stone that frees words right now, it follows what's said of scraps. "Tap again to swallow." comes last.

### The same stone again

**The usual offers are always on the rock, and no letter is there twice. Every stone on it can be used, including this one.**

- When a stone wears away in a graze, a fresh one with its letter joins the usual offers, if it would usefully split a leaf and the dinosaur isn't full. The rock is in order from A to Z, and can hold four.
- So a worn letter is offered again only when it can be used. With seed 33, WARDROBE wears B away, and no leaf would gain from a B. With seed 45, ALLIGATOR and BUTTERCUP leave the dinosaur full, so B isn't offered for SAILBOAT.
- If several wear away in one move, this is for the leftmost only. If that one is of no use, no other takes its turn.
- It's there for the choice that follows that move, and no later one. In every other way it's an offer like the rest.
- A coughed stone hasn't worn away, and the fifteen meals have only the usual offers.
- Four stones and their labels fit on the rock without overlapping, in every window from 320 pixels wide.

### Coughs

**A cough takes away just the chosen stone, and always puts a useful stone on offer. Coughs in hand stay between 0 and 3, rise only for digested words of five or more letters, and fall only by one for each stone coughed up.**

- A graze starts with one cough, Tea Time and Castaway with one, and Down on the Farm with none. The first twelve meals never have or show any, and their held stones can't be picked.
- Each digested word of five or more letters earns a cough, whether a leaf or a new stone freed it. Any over three are lost, and unspent ones score nothing.
- Coughing up a held stone is a move, and spends a cough. Nothing is ground or worn, and stones are then offered by the usual rules, perhaps with the same letter among them.
- It's allowed, full or not, just when no stone is on offer, a cough is in hand, and some stone would then be offered. Otherwise the dinosaur gives the first of those reasons that applies.
- A game isn't over while a cough is allowed, even if the tree is bare, so a meal earns no star until then. An older saved graze has the coughs that its moves would have earned, and a finished one may go on.
- A report gives the count when it has risen. When coughing is the only move left, the report asks for a stone, and those that can go stand out.
- The coughs in hand are always on show in the bottom bar, in a game that has them.
- The bubble never covers a held stone, in any game. On a small screen a long speech grows upward, and over the dinosaur's head if it must. If the result card leaves it no room there, it goes below the stomach.

### With a finger

**A finger never makes a move whose forecast wasn't showing for the game as it then stood.**

- A first tap on a leaf, an offered stone or a held one selects it, even if a hint has lit it. It lights up and gives its forecast, followed by "Tap again to feed.", "Tap again to swallow." or "Tap again to cough." That stays with no time limit.
- A tap on the selected move makes it, and a tap on another selects that one instead. A move that isn't allowed only says why, however often it's tapped. A tap while the dinosaur chews selects nothing.
- The selection is dropped by a tap on the bare scene, any move, undo, a hint, starting over, opening a dialog, a reload, or following another tab's graze.
- A mouse, a pen and the keyboard move at once, even on a device with a touch screen. While one of them points at another move, that move's forecast shows, so a tap on the selected one only selects it again.

### Larger text and contrast themes

- With a default font of up to 24 pixels, in a window from 320 wide, both bars' buttons and figures show whole, and the page is no wider than the screen. The bars grow with the font only as far as there's room, which is 16 pixels for every 320 of the window's shorter side. The menu and How to play grow all the way. The bubble and the result card are sized by the scene.
- In a high-contrast theme, light or dark, the Sound button looks like How to play whether it's on or off. The menu's current choice has the same colors as the others, and a thick border.

## Limits

- The labels on the rock are tiny on small phones. A first tap gives the same words in the bubble.
- A window under 320 pixels high may cut off a speech.
- A stone's key needs a Latin keyboard layout. Clicking, or Tab and Enter, works with any.

## What's proved

These rules hold for every input, within the limits that are listed after them. Their claims are in site/src/rules, apart from those under "The page".

**Grinding and digesting**

- Grinding removes exactly the letters that match a stone, and keeps the others in order. A word breaks at those letters and nowhere else.
- The word that's fed is the word that's ground, and none of its other letters is lost or doubled. The next word takes its place on the tree, and the other leaves stay.
- Every move but a cough grinds all the waiting pieces with all the stones. Pieces that are in the word list are digested, and the rest wait.
- Each piece is digested only once, and scores its length times itself. No move takes that back.
- A stone loses one dot in a move when it crushes anything, and none otherwise. It goes with its last dot. A new stone starts with all its dots, and there are never more stones than room for them.

**Offers**

- Every stone on offer is useful: it gets more nourishment out of some leaf or waiting piece than the held stones do alone.
- Taking one either nourishes at once, or makes a leaf worth more and leaves the dinosaur not full. It never adds to what's waiting, but it may make other leaves worth less.
- Whenever there's room, three useful stones are offered, or all of them if there are fewer. None that's passed over would clear more waiting letters. The exception is a stone that only helps with a leaf, which isn't offered if the dinosaur would still be full.
- So a game never ends while there's room for a stone that would free a waiting word, or for a useful one that would let a full dinosaur eat again.
- In a graze, the leftmost stone that the last move wore away joins those offers, unless it's no longer useful or the dinosaur is full. It only adds to a choice that was there anyway, and isn't kept for a later one. A cough adds no such stone.
- The offers run from A to Z, with no letter twice.
- A drop is found for a stone exactly when swallowing it would make some leaf worth less. It's for the leaf that loses most, or the first of those, and its figures are what that leaf is worth before and after.

**Moves and coughs**

- While stones are on offer, the only move is to take one. Otherwise any leaf can be fed while fewer than 12 letters wait, and a held stone can be coughed up if a cough is in hand and some stone would then be offered. A refused move changes nothing.
- A game is over exactly when there's no move. It ends with words left only if the dinosaur is full.
- A cough takes away just the chosen stone, and always puts a useful stone on offer, which may have the same letter. The other stones, the leaves and the pieces stay as they were.
- A cough spends one of those in hand, and nothing else does. Each digested word of five or more letters earns one, up to three in hand. A game that's played without coughs never gets any.

**Undo, resuming and stars**

- Undo gives back the game as it was before the last move, and does nothing in a graze.
- Replaying a game's moves gives back that same game, in the same version of the page. Replaying stops at the first move that isn't allowed.
- A finished meal earns one star for eating every leaf, two for also leaving nothing waiting, and three for also reaching the meal's goal, which is shown beside the nourishment.
- Recording a result can raise that meal's stars or the best graze. It lowers no record, and changes no other.
- When damaged records are put back together, every good figure that was found in them is kept, unless the same record has a better one. None is made up, and the loss is noted just if one was bad. Finding the figures in the saved text, and telling good from bad, is only tested.

**The page**

- A forecast's second line is "It would leave no scraps.", alone or followed by a stone's warning, only if nothing would be waiting. That's said of every leaf that can be fed and would leave none.
- An offered stone's forecast ends with the drop that was found for it. If none was, its second line only tells of the gray letters or the scraps.
- A tap counts as the second of two only if its move is allowed, and the dinosaur is giving that move's forecast. Any other tap gives the forecast.
- Drawing a leaf, a piece or a stone writes its letters, and the figure over a digested word is what it scores.
- A note that's asked for while the sound is off isn't played. This rule and the one before rest on Stet's experimental model of a page.

**Where the proofs stop.** These are only tested:

- **That nothing crashes.** A proof says nothing of a call that panics or never ends.
- **That the page uses the rules properly.** That includes passing on the move that was clicked, and showing the right game and forecast where they can be seen. It also includes telling a finger from a mouse, ignoring taps while the dinosaur chews, and dropping a selection when the game changes.
- **Saving.** That covers recording each result, writing moves and records to the browser, reading them back and looking a meal's stars up, as well as resuming a game from an earlier version.
- **How each game is set up:** its words, stones, dots and coughs, and that only the graze offers a worn stone again.
- **That a meal's goal is the best score that leaves nothing waiting.** In four meals, an ending with scraps can score more.
- **Hints, the labels on the rock, and all else that the dinosaur says.**

## What's checked as it runs

A meal starts with one to three stones, and no more than it has room for.

## What's only tested

- **The meals and the graze.** Each meal starts with built-in words and the stones in its row, and has no word or stone twice. A graze deals each of the 174 words once, and two grazes that were recorded by earlier versions have to replay to the same scores. Random grazes that take only the usual offers keep all their moves. In random games, no stone is ever held twice. The first twelve meals have as many endings as they had before coughs, with the same total score, and so have the last three since before a stone could be had again.
- **Best scores and hints.** A plain search of every way to eat each meal finds that its goal is exactly the best score that leaves nothing waiting. Following the hints earns three stars, and after random moves a hint undoes no more than it has to. None of the last three meals can be left clean without a cough, and none has more positions for a hint to search than Stone Soup.
- Which stones are preferred among those that clear as many waiting letters, by a few examples.
- **The page:** saving, two tabs, the menus, the keys, taps, and what the dinosaur says, including that it has forgotten moves or records. Page tests read back the figures and lists, and compare them with the rules' when a move is interrupted by undo, a hint, a reload or starting over.
- **Warnings and damaged records.** In random meals and grazes, each stone's warning is compared with feeding every leaf before and after it. Records with good and bad figures mixed at random are read back figure by figure. Six kinds of saved game are opened with five kinds of records, to see that the dinosaur tells of just what was lost.
- **Small screens.** In thirteen windows from 320 pixels wide, with and without a touch screen, the result card is clear of the bars and the bubble, and has no text under 12 pixels. Nothing in a bar is cut off but the end of a meal's name. The bubble shows whole and is clear of the held stones, with the longest reports and warnings that random grazes gave. Four stones and their labels show whole and apart, in two grazes with long labels, and the example in How to play is inside its panel. Text is measured by the height of its lines, and touch is only tried in Chromium's emulation.
- **Larger text,** by test/large_text.mjs. With default fonts of 18, 20 and 24 pixels, three games in eleven windows keep the bars' buttons and figures whole and apart, and the bubble and the result whole. The menu and How to play fit a phone's width.
- **Contrast themes,** by test/forced_colors.mjs, in Chromium's light and dark ones. Each text and icon outside the canvas has a contrast of 4.5 to 1 in the pixels that are drawn, apart from those of disabled buttons, and the menu's current choice looks different.
- **The picture,** by pixels of the leaves, stones and pieces, of the rock under four stones, of the rings round stones that can go, of a coughed stone in flight, and of the figures over CAT and UP. Letters are read back only where they're C, D, I, O, T or U.

Nothing checks the dinosaur's poses or the scenery. No test compares the word list with a dictionary. Tests play the sounds, but don't listen to them, and nothing checks that every sound goes through the switch.

## The code

| In site/src | |
|-|-|
| rules/ | The game, with no vars or views. Start with grinding.stet, stomach.stet and game.stet. |
| scene/ | The canvas picture, which is drawn from a game and the time. |
| play.stet, progress.stet | The page's state, and what's saved. |
| stage.stet | The canvas, and the real buttons that lie over it. |
| app.stet, menu.stet, help.stet | The bars and dialogs. |
| narration.stet, sound.stet | Speech and sound. |
| keys.stet, pointer.stet | The keyboard, the mouse and fingers. |
| attention.stet | Which move is pointed at or selected, and when a tap makes it. |

The scripts in test/ drive Chromium from Node, since Stet's page tests can't choose a default font or force colors.

The page uses Stet's look, icons, dialogs and shortcuts. It leaves out tooltips and toasts, since the speech bubble does their job in one fixed place. It leaves out extra/undo, since there's no redo and the list of moves is needed anyway, for saving and hints.
