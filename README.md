# The Stomach Stones

A word puzzle on a canvas. A dinosaur grinds its dinner with the lettered stones in its stomach, so an S stone cracks CATSUP into CAT and UP. Pieces that are words nourish it, and the rest sit heavily until another stone breaks them further.

It's written in Stet, whose pages are experimental. It has only been tried in Chromium.

    stet run --watch    # serves it at http://127.0.0.1:8080, and needs Node 22.15 or later
    stet test           # the page's tests need Chromium
    stet prove
    stet release        # writes the site to site/dist

## Playing

Click a leaf to feed the dinosaur its word, or point at it first to hear what would happen. When a stone wears away, choose its replacement from the rock. From the keyboard, 1 to 6 feed the leaves, a stone's letter swallows it, Ctrl+Z or ⌘Z undoes, and ? gives a hint.

- **Twelve meals** are puzzles, with undo and hints. Eating every leaf earns a star, also leaving nothing waiting earns two, and doing that with the most nourishment possible earns three.
- **The Long Graze** deals all 174 words in a random order, with no undo, until the dinosaur is too full.

The browser keeps your stars, your best graze and the game in progress. If two tabs are playing, the one that moved last is the one that's resumed.

## The rules, where the brief left them open

- A word is worth its length times itself. A whole leaf is too big to digest, even though it's a word.
- A piece is a word if it's in site/src/rules/short_words.txt. That has the words found inside the long ones, without names, abbreviations or the odder two-letter words. A and I count.
- "Only once" is about a piece, and not its spelling. The CAT in CATSUP and the one in BOBCAT both nourish.
- A stone wears by one dot in each turn that it crushes anything, however many letters that is. A new stone grinds what's waiting as soon as it's swallowed.
- A split is useful if it gets more nourishment out of a word or a piece than the stones already held would. Cracking a letter off the end counts, and merely crushing a scrap doesn't.
- Up to three stones are offered, and those that clear the most waiting letters are preferred. One has to be taken before the next leaf. If no stone would be useful, the place stays empty until one would.
- With 12 or more letters waiting the dinosaur won't eat, and is only offered stones for what's waiting. A game ends when there's no move left.

## What's proved

These hold for every input, in calls that return. The claims are in site/src/rules.

- **Grinding removes exactly the letters that match a stone, and keeps the others in order.** Each piece is a run of neighboring letters, and a word breaks nowhere else.
- **Each piece is digested only once.** No letter that was eaten is in two digested pieces, or is both digested and waiting. A move never takes back a digested piece, and each word that's fed leaves one fewer to eat.
- **Words are digested, and the rest wait.** In each turn, every stone grinds every waiting piece. The results that are in the word list are digested, and all the others wait.
- **Every stone on offer usefully splits a word on the tree or a waiting piece,** given the stones held at that moment, and so leaves a word that can be digested. The function that picks them returns three, or every useful one if there are fewer. That the game asks it whenever there's room is only tested.
- A move is taken exactly when it's among those that the game lists, and a refused one changes nothing.
- Noting a result never lowers a meal's stars or the best graze.

## What's only tested

- How stones wear, what a word is worth, which useful stones are preferred, and which moves the game lists. Random games also check that every letter is accounted for, and that taking any offered stone really pays.
- Each meal can earn three stars by following the hints, and a search of every way to eat it finds no better clean score.
- Undo, saving, stars, what the dinosaur says, the keys, and the layout on a phone. Page tests read back the figures and lists, and pixels of the leaves, stones and pieces.

The word list was compared once with a spelling dictionary, and no test shows that it's complete. Tests play the sounds, but don't listen to them.

## The code

| In site/src | |
|-|-|
| rules/ | The game, with no vars or views. Start with grinding.stet, stomach.stet and game.stet. |
| scene/ | The canvas picture, which is drawn from a game and the time. |
| play.stet, progress.stet | The page's state, and what's saved. |
| stage.stet | The canvas, and the real buttons that lie over it. |
| app.stet, menu.stet, help.stet | The bars and dialogs. |
| narration.stet, sound.stet, keys.stet | Speech, sound and the keyboard. |

The page uses Stet's look, icons, dialogs and shortcuts. It leaves out tooltips and toasts, since the speech bubble does their job in one fixed place, and also works by touch. It leaves out extra/undo, since there's no redo and the list of moves is needed anyway, for saving and hints.
