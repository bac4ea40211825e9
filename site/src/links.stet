// Puzzle links, which are the page's own address with a species' code in the query.
import router

// The code in the link that she has opened, until she has answered it.
pub live opened = router.query("puzzle")

// The link leaves the history too, so that neither a reload nor Back asks again.
pub fn put_away() { router.replace("/") }
