// Latin names. Siblings share a genus, and each one's epithet says what sets it apart from them.
import ./tree { Tree, root }

const openings: List<Text> = [
  "Al", "Ambr", "Arct", "Bal", "Brach", "Cal", "Cer", "Chel", "Cor", "Dasp", "Dor", "El", "Fal",
  "Gal", "Glyph", "Hal", "Hesp", "Ith", "Jun", "Lam", "Lor", "Mer", "Morm", "Nem", "Nyct", "Or",
  "Pel", "Phal", "Quil", "Rhod", "Sar", "Sel", "Tal", "Thyr", "Umbr", "Vel", "Xan", "Zeph",
]

const middles: List<Text> = [
  "ab", "ac", "ad", "ag", "am", "an", "ap", "ar", "at", "eb", "ec", "ed", "em", "en", "ep", "er",
  "et", "ib", "ic", "id", "ig", "im", "in", "ip", "is", "ob", "oc", "od", "og", "om", "on", "op",
  "os", "ub", "ud", "um", "un",
]

const endings: List<Text> = [
  "a", "ax", "aria", "ella", "ema", "ena", "era", "essa", "etta", "ia", "ica", "ida", "illa", "ina",
  "ion", "ira", "is", "ita", "ix", "odon", "oma", "ona", "ops", "ora", "osa", "otha", "ula", "una",
  "ura", "us", "yla", "yma", "yne", "yra", "ys", "yx", "alis", "ensis", "omys", "ornis", "uga",
]

// The stride and the three lists' sizes have no common factor, so a genus only repeats after the
// product of those sizes, which is more than there are species.
fn genus(parent: Size) -> Text {
  n = parent * 7919
  "{openings[n % openings.size]}{middles[n % middles.size]}{endings[n % endings.size]}"
}

pub fn name_of(tree: Tree, id: Size) -> Text {
  if id == root { return "Mater omnium" }
  parent = tree.parent(id)
  siblings = tree.children(parent).filter(child => child != id)
  gains = tree.changes(id).map(change => change.to)
  own = gains.first_where(gain => not siblings.any(sibling => tree.genome(sibling).has(gain)))
  "{genus(parent)} {(own else gains[0]).epithet}"
}

// Every species' name in lower case, in order of id, for `search`.
pub fn index_of(tree: Tree) -> List<Text> {
  List.filled_by(tree.size(), id => name_of(tree, id).lower_ascii())
}

// The first few species whose names hold every word of the query. Those whose genus is its first
// word come first, and then those that only begin with that word.
pub fn search(index: [Text], query: Str, most: Size) -> List<Size> {
  lowered = query.lower_ascii()
  words = lowered.words().list()
  opening = words.first() else return []

  whole_genus = "{opening} "
  var in_genus = List<Size>(), leading = List<Size>(), others = List<Size>()
  for id, name in index {
    if not words.all(word => name.contains(word)) { continue }
    if name.starts_with(whole_genus) {
      in_genus.push(id)
    } else if name.starts_with(opening) {
      leading.push(id)
    } else {
      others.push(id)
    }
  }

  var found = in_genus + leading + others
  found.truncate(most)
  found
}
