// Puzzle links, which are the page's own address with a species' code in the query.
import browser
import router
import widgets/toasts
import ./notebook { SpeciesId }
import ./puzzle
import ./sheets
import ./specimens
import ./world

// The code in the link that she has opened, until she has answered it.
pub live opened = router.query("puzzle")

// The link leaves the history too, so that neither a reload nor Back asks again.
pub fn put_away() { router.replace("/") }

// The clipboard is behind a port, so that a test can play a browser that won't copy.
pub port Copier {
  write(text: Str) within 5s -> copied | refused
}

pub data BrowserCopier {}

pub BrowserCopier is Copier {
  fn write(self, text: Str) -> Copier.write {
    if await Clipboard.write(text) { :copied } else { :refused }
  }
}

pub action copy_link(id: SpeciesId) {
  skip if running

  // No friend could accept it.
  if specimens.has_twin(world.tree, id) {
    toasts.show(
      "This species has an exact twin in the tree, so it can't be a puzzle.",
      kind: :warning,
    )
    return
  }

  link = "{window.origin}/?puzzle={puzzle.code_of(id)}"
  if await Copier.write(link) is :copied {
    toasts.show("Puzzle link copied. Send it to a friend.", kind: :success)
  } else {
    sheets.open(:link(link))
  }
}
