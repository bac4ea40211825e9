// The pictures of what she earns: a find's stars, and an expedition's medal.
import ./notebook { Entry }
import ./plates { Medal }

pub view Stars(entry: Entry) {
  <span class="stars" role="img" aria-label="{entry.stars()} of 3 stars">
    "{"★".repeat(entry.stars())}{"☆".repeat(3 - entry.stars())}"
  </span>
}

// The words beside it say which medal it is.
pub view MedalPicture(medal: Medal) {
  <svg class="medal {medal.name}" viewBox="-50 -50 100 128" aria-hidden="true">
    <path
      class="ribbon"
      d="M -28 20 L -40 72 L -24 64 L -14 77 L 0 30 L 14 77 L 24 64 L 40 72 L 28 20 Z"
    />
    <circle class="milling" r="45"/>
    <circle class="face" r="43"/>
    <circle class="ring" r="38"/>
    for side in [-1, 1] {
      for leaf in 0..7 {
        <path
          transform="scale({side} 1) rotate({14 + leaf * 21})"
          d="M 4 30 Q -3 38 -8 33 Q -4 29 4 30 Q -1 22 -7 25 Q -4 30 4 30"
        />
      }
    }
    <path d="M 0 -18 L 4.6 -6.3 L 17 -5.6 L 7.4 2.4 L 10.6 14.6 L 0 7.8 L -10.6 14.6 L -7.4 2.4 L -17 -5.6 L -4.6 -6.3 Z"/>
  </svg>
}
