// How to use the page.
import widgets/dialog
import widgets/shortcuts
import ./keys
import ./sheets

pub view Guide() {
  <dialog.Dialog class="guide" aria-label="Field guide" on.close={sheets.close()}>
    <h2>"Field guide"</h2>
    <ol>
      <li>
        <b>"Read the forks. "</b>
        "Each species is its parent with the one or two changes that are marked on its branch. "
        "If a feature is “in all” of a branch and your specimen lacks it, it isn't from there."
      </li>
      <li>
        <b>"Beware of lookalikes. "</b>
        "The same feature evolves again and again. Press one in the tray to light up everywhere "
        "that it's found, or use Compare to see what two species really inherited."
      </li>
      <li>
        <b>"Place the specimen "</b>
        "at the one tip that has all sixteen of its features. That earns three stars, less one for "
        "each hint or wrong guess, and never fewer than one. For a harder hunt, turn off Mark matches."
      </li>
      <li>
        <b>"Mount an expedition "</b>
        "at any ancestor, for five of its descendants, placed by eye. Your specimen waits until "
        "you're back. Fifteen stars earn a gold medal, twelve silver, and fewer bronze."
      </li>
      <li>
        <b>"Complete the survey "</b>
        "with an expedition at each of the seven founders, two branches from the first animal. "
        "They're in the cabinet, with your plates and the family tree of your finds."
      </li>
      <li>
        <b>"Set a friend a puzzle "</b>
        "with Copy a puzzle link, at a living species. Whoever opens the link sees the animal, "
        "unnamed, and can take it as their specimen."
      </li>
    </ol>
    <p>
      "Drag the map to move it, scroll or pinch to zoom, and press any animal to go there. "
      "White stars mark your finds. Press the specimen to enlarge it."
    </p>
    <shortcuts.Sheet commands={keys.commands} class="wide-only"/>
    <footer>
      <button class="primary" autofocus on.click={sheets.close()}>"Back to the tree"</button>
    </footer>
  </dialog.Dialog>
}
