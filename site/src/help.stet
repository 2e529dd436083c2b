// The rules, in the player's words.
import icons { Icon }
import widgets/dialog
import widgets/shortcuts { KeyCaps }
import ./rules/coughs { earning_size, most_coughs }
import ./rules/stomach { full_weight }

pub view Help(on.close) {
  <dialog.Dialog class="help" aria-label="How to play" on.close={on.close()}>
    <header>
      <h2>"How to play"</h2>
      <button class="ghost icon" aria-label="Close" on.click={on.close()}>
        <Icon name={icons.x}/>
      </button>
    </header>
    <p class="example" role="img" aria-label="An S stone grinds CATSUP into CAT and UP">
      <b class="leaf">"CAT" <i>"S"</i> "UP"</b>
      "→"
      <b>"CAT"</b>
      <b>"UP"</b>
    </p>
    <ol>
      <li>
        <strong>"Feed the dinosaur a leaf. "</strong>
        "Each stone in its stomach crushes its own letter, and the word breaks there."
      </li>
      <li>
        <strong>"Pieces that are words nourish it. "</strong>
        "A word is worth its length times itself, so UP gives 4 and CHOKE gives 25. A whole leaf is too big to digest."
      </li>
      <li>
        <strong>"The other pieces wait "</strong>
        "until a new stone breaks them further. With {full_weight} or more letters waiting, it's too full to eat."
      </li>
      <li>
        <strong>"Stones wear away. "</strong>
        "The dots count the grinds that each has left. You choose its replacement, from stones that can each free a word. "
        "In The Long Graze, a fresh stone with the same letter joins them (the leftmost one's, if several wear away), so long as it would help with a leaf and the dinosaur isn't full."
      </li>
      <li>
        <strong>"Cough up a stone to make room for a better one. "</strong>
        "In The Long Graze and the last three meals, click a stone in the stomach to spend a cough on it. You then have to pick a new stone, so it can go only if one could take its place and none is on offer yet. The game isn't over while you can cough."
      </li>
      <li>
        <strong>"Long words earn coughs. "</strong>
        "A graze starts with one, and each digested word of {earning_size} or more letters earns another. The dinosaur keeps {most_coughs} at most, and unspent ones score nothing."
      </li>
    </ol>
    <p>
      "A meal earns a star for eating every leaf, two for also leaving nothing waiting, and three for doing that with the most nourishment possible."
    </p>
    <p>
      "With a finger, tap a leaf or a stone once to hear what it would do, and tap it again to feed it, swallow it or cough it up."
    </p>
    <p class="muted keys">
      <KeyCaps keys="1"/>
      " to "
      <KeyCaps keys="6"/>
      " feed the leaves in order, a stone's letter swallows it, "
      <KeyCaps keys="7"/>
      " to "
      <KeyCaps keys="9"/>
      " cough up the held stones from left to right, "
      <KeyCaps keys="mod+z"/> " undoes and " <KeyCaps keys="?"/> " gives a hint."
    </p>
  </dialog.Dialog>
}
