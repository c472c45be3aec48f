// A paper lily, seen from above.
import ../../share/lilies { Lily, petals_each }

// A lily by itself, at the size of the text around it. Petals that aren't folded yet are outlines.
pub view LilyIcon(lily: Lily, folded: Int = petals_each) {
  <svg class="lily-icon lily-{lily.name}" viewBox="-40 -40 80 80" aria-hidden="true">
    <circle class="pad" r="40"/>
    <Petals folded={folded}/>
    <Heart lily={lily}/>
  </svg>
}

// The three lilies on a strip of water, to head a card. `folded` has a count for each.
pub view LilyStrip(folded: List<Int>? = none) {
  <div class="strip">
    for lily in Lily.all {
      <LilyIcon lily={lily} folded={folded?.get(Int(lily)) else petals_each}/>
    }
  </div>
}

// The leaf that a lily floats on. Its point shows which way is forward.
pub view Leaf() {
  <path class="pad" d="M0 -56 L26 -30 A40 40 0 1 1 -26 -30 Z"/>
  <path class="prow" d="M0 -54 L14 -37 L0 -42 L-14 -37 Z"/>
}

pub view Petals(folded: Int) {
  for petal in 0..petals_each {
    <g class="petal" class.folded={petal < folded} transform="rotate({30 + petal * 60})">
      <path class="lit" d="M0 0 L-13 -21 L0 -38 Z"/>
      <path class="shaded" d="M0 0 L13 -21 L0 -38 Z"/>
    </g>
  }
}

// The initial tells the lilies apart without their colors.
pub view Heart(lily: Lily) {
  <circle class="heart" r="12"/>
  <text dy="5.5" aria-hidden="true">{lily.initial}</text>
}
