// The one tree that everybody explores. It's grown as the page opens.
import ./evolution

pub live tree = evolution.tree_of_life()
